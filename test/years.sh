#!/bin/sh
# Three clerks race through forty years of one book, and are killed and started again. Each closes
# a year when its own work there is done, so the others' late commits are refused.
set -eu
. "$(dirname "$0")/clerks.sh"

"$PROGRAM" init office
for clerk in 1 2 3; do
  awk -v clerk=$clerk 'BEGIN {
    print "book sales 20"
    for (year = 2001; year <= 2040; year++) {
      for (month = 1; month <= 9; month++) {
        date = year "-0" month "-0" clerk
        print date ": begin\n" date ": draft sales 3 Sale\n" date ": commit " date
      }
      print "close sales " year
    }
  }' > script$clerk
done

start_clerks() {
  for clerk in 1 2 3; do start "$PROGRAM" run office script$clerk >> $clerk.told; done
}

for delay in 0.01 0.02 0.03 0.05 0.07; do
  start_clerks
  kill_after $delay 0 1
done

start_clerks
finish 0 1

# The dates never go backwards, and every closing that a clerk was told of is in the register.
"$PROGRAM" register office | sed 1d > register
awk '$1 == "No." { print $3 }' register | sort -c
sed -n 's/^  Closed for //p' register > entered
sed -n 's/^sales is closed for //p' ./*.told | sort -u > told
diff entered told

# Each year's copy has only that year's deeds, and together they make the whole register.
for year in $(seq 2001 2040); do
  "$PROGRAM" register office --year "$year" | sed 1d > bound
  [ "$(grep -c '^  No\. ' bound)" = "$(grep -c ", $year-" bound)" ]
  cat bound >> shelf
done
cmp register shelf
