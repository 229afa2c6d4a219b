#!/bin/sh
# Runs 10,000 customers on 1,000 servers, with a retirement, a dead server and an attack, over a
# lossy network, and then carries that run forward.
set -eu

{
  for zone in east west north south; do
    echo "zone $zone $(seq -s ' ' -f "$zone%g" 250)"
    echo "quarantine $zone q$zone"
  done
  echo "customers $(seq -s ' ' -f 'c%g' 10000)"
  printf 'set-size 4\nmax-overlap 1\nloss 20%%\nat 20s retire east1\nat 30s attack c7\n'
  echo 'at 20s break west1'
} > large.txt

"$PROGRAM" large.txt > out
[ "$(grep -c ' is assigned ' out)" = 10000 ]
[ "$(grep -c ' would take down ' out)" = 10000 ]
[ "$(grep -c ' would take down.* east1[ ,]' out)" = 0 ]
[ "$(grep -c ' is being isolated ' out)" = 1 ]
grep -q 'c7 is being isolated' out
[ "$(grep -c ' is presumed dead' out)" = 1 ]
grep -q 'is replacing west1,' out
[ "$(grep -c '^  c[0-9]*  *east[0-9]* west1 ' out)" = 0 ]
grep -q '^  c[0-9]*  *east[0-9]* west2 ' out
grep -q 'ever shared: 1 ' out
grep -q 'Lost every server: c7 for [0-9.]*s$' out

# Its state reads back as it was written, and in far less time than drawing the sets takes.
began=$(date +%s)
"$PROGRAM" large.txt --state > state.txt
drawn=$(date +%s)
{ cat state.txt; echo 'until 0s'; } | "$PROGRAM" - --state > again.txt
[ $(($(date +%s) - drawn)) -le $((drawn - began)) ]
cmp state.txt again.txt
[ "$(grep -c '^set ' state.txt)" = 10000 ]
grep -q '^set c7 qeast qwest qnorth qsouth$' state.txt
grep -q '^leaving c[0-9]* west1$' state.txt
grep -q '^dead west1$' state.txt
grep -q '^at 0s retire east1 # empty$' state.txt

# The next day goes on from there. The attack isn't carried forward, so c7 is released.
"$PROGRAM" state.txt > out
[ "$(grep -c ' is assigned ' out)" = 0 ]
[ "$(grep -c ' would take down ' out)" = 10000 ]
grep -q '20.00s  c7 is cleared' out
grep -q 'ever shared: 1 ' out

# Writing off the dead server lets go of everyone who was still counted on it, there and then.
{ cat state.txt; printf 'at 1s write-off west1\nuntil 1s\n'; } | "$PROGRAM" - > out
[ "$(grep -c '1.00s  c[0-9]* has left west1$' out)" = "$(grep -c '^leaving c[0-9]* west1$' state.txt)" ]
[ "$(grep -c 'still counted on' out)" = 0 ]
