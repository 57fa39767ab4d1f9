#!/bin/sh
# Plans four years for 10,000 rows of garments, far more than any family is given.
set -e

mkdir attic
printf 'date,length\n2027-01-01,50\n2028-01-01,76\n2030-12-31,103\n' > attic/growth.csv
printf 'season,from,to\nwinter,Dec,Feb\n' > attic/seasons.csv
printf 'maker,label,from,to\nWren,small,58,68\nWren,large,76,110\n' > attic/sizes.csv
printf 'kind,count,season\nkind 0,101,any\n' > attic/wanted.csv
awk 'BEGIN {
  print "bag,kind,count,maker,label,season"
  for (i = 0; i < 5000; i++) {
    print "bag " i % 200 ",kind " i % 50 ",1,Wren,small,winter"
    print "bag " i % 200 ",kind " i % 50 ",1,Wren,large,any"
  }
}' > attic/garments.csv

"$PROGRAM" attic --today 2027-01-01 --print > plan.txt
grep -q 'bag 0  needed from 1 Jan 2028, for 25 × kind 0' plan.txt
test "$(grep -c 'wrong season$' plan.txt)" = 5000
test "$(grep -c ' 101 × kind 0$' plan.txt)" = 12
test "$(grep -c ' 1 × kind 0$' plan.txt)" = 36
grep -q 'kind 0, no size listed, for 113 days$' plan.txt
grep -q '101 × kind 0, Wren small (58–68 cm), for 140 days$' plan.txt
grep -q '1 × kind 0, Wren large (76–110 cm), for 1096 days$' plan.txt

# Once the baby has outgrown it all, every bag but the opened one goes whole.
printf '2031-12-31,120\n' >> attic/growth.csv
printf 'bag 7\n' > attic/opened.txt
"$PROGRAM" attic --today 2031-12-01 --print > plan.txt
test "$(grep -c ' the whole bag, unopened (50 garments)$' plan.txt)" = 199
test "$(grep -c 'outgrown$' plan.txt)" = 50
