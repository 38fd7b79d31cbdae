#!/bin/sh
# One transaction commits 200,000 deeds, while 50,000 others are open. Each deed cites its mirror.
set -eu

awk 'BEGIN {
  print "book sales 200\nbig: begin"
  for (i = 1; i <= 50000; i++) print "t" i ": begin\nt" i ": draft sales 3 Abandoned"
  for (i = 1; i <= 200000; i++) print "big: draft sales 7 See {#" (200001 - i) "}"
  print "big: commit"
}' > script

"$PROGRAM" init office
"$PROGRAM" run office script > told
"$PROGRAM" register office > register

# A volume holds 28 of them.
[ "$(grep -c '^  No\. ' register)" = 200000 ]
[ "$(sed -n 3p register)" = '  No. 1, pp. 1-7: See sales/200000 (vol. 7143, pp. 162-168)' ]
[ "$(tail -n 1 register)" = '  No. 200000, pp. 162-168: See sales/1 (vol. 1, pp. 1-7)' ]
