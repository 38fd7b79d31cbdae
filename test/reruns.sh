#!/bin/sh
# Two clerks run one script at once, and are killed and started again. In each of its rounds, a
# mortgage and a cancellation are refused, because the sale that they name is entered after them.
set -eu
. "$(dirname "$0")/clerks.sh"

awk 'BEGIN {
  print "book sales 50\nbook loans 50"
  for (i = 1; i <= 200; i++) {
    mortgage = "draft loans 5 Mortgage on {sales/" i "}"
    t = "early" i ": "; print t "begin\n" t mortgage "\n" t "commit\n" t "rollback"
    print "cancel sales/" i " Too early"
    t = "sale" i ": "; print t "begin\n" t "draft sales 10 Sale\n" t "commit"
    t = "loan" i ": "; print t "begin\n" t mortgage "\n" t "commit"
  }
}' > script

start_clerks() {
  for clerk in ann bob; do start "$PROGRAM" run office script > $clerk.told; done
}

"$PROGRAM" init office
for delay in 0.01 0.02 0.03 0.05 0.07 0.09; do
  start_clerks
  kill_after $delay 1
done

start_clerks
finish 1
[ "$(grep -c ' refused: ' ann.told)" = 400 ]
[ "$(grep -c ' refused: ' bob.told)" = 400 ]

# The office is just what one undisturbed run makes.
"$PROGRAM" init calm
start "$PROGRAM" run calm script > /dev/null
finish 1
cmp calm/journal office/journal
"$PROGRAM" register office > register
[ "$(grep -c 'Mortgage' register)" = 200 ]
[ "$(grep -c 'CANCELLED' register)" = 0 ]
