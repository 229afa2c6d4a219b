#!/bin/sh
# Has 10,000 customers join a fleet with room for about 200, where many searches give up on the way.
set -eu

{
  for zone in east west north; do echo "zone $zone $(seq -s ' ' -f "$zone%g" 100)"; done
  echo 'zone south south1 south2 south3 south4'
  echo "customers $(seq -s ' ' -f 'c%g' 10000)"
  printf 'set-size 8\nmax-overlap 2\nuntil 10s\n'
} > lopsided.txt

code=0
"$PROGRAM" lopsided.txt > out || code=$?
[ "$code" = 1 ]

# Everyone is answered once, and goes without a search just when the last ten gave up. More than ten
# give up in all, since each newcomer who is placed starts the count again.
awk '
  /^Sets at/ { exit }
  / is assigned / { if (in_a_row == 10) wrong++; in_a_row = 0; placed++ }
  /in 100,000 tries/ { if (in_a_row == 10) wrong++; in_a_row++; gave_up++ }
  /ten searches in a row/ { if (in_a_row != 10) wrong++; unsearched++ }
  END { exit wrong || gave_up <= 10 || !unsearched || placed + gave_up + unsearched != 10000 }
' out
