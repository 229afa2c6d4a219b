#!/bin/sh
# Runs 10,000 customers on 1,000 servers, with a retirement, a dead server and an attack, over a
# lossy network.
set -eu

{
  for zone in east west north south; do
    echo "zone $zone $(seq -s ' ' -f "$zone%g" 250)"
    echo "quarantine $zone q$zone"
  done
  echo "customers $(seq -s ' ' -f 'c%g' 10000)"
  printf 'set-size 4\nmax-overlap 1\nloss 20%%\nat 20s retire east1\nat 30s attack c7\n'
  echo 'at 20s break west1'
} > large.txt

"$PROGRAM" large.txt > out
[ "$(grep -c ' is assigned ' out)" = 10000 ]
[ "$(grep -c ' would take down ' out)" = 10000 ]
[ "$(grep -c ' would take down.* east1[ ,]' out)" = 0 ]
[ "$(grep -c ' is being isolated ' out)" = 1 ]
grep -q 'c7 is being isolated' out
[ "$(grep -c ' is presumed dead' out)" = 1 ]
grep -q 'is replacing west1,' out
[ "$(grep -c '^  c[0-9]*  *east[0-9]* west1 ' out)" = 0 ]
grep -q '^  c[0-9]*  *east[0-9]* west2 ' out
grep -q 'ever shared: 1 ' out
grep -q 'Lost every server: c7 for [0-9.]*s$' out
