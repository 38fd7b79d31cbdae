#!/bin/sh
# One transaction commits 200,000 deeds, while 50,000 others are open. Each deed cites its mirror.
set -eu

awk 'BEGIN {
  print "book sales 200\nbig: begin"
  for (i = 1; i <= 50000; i++) print "t" i ": begin\nt" i ": draft sales 3 Abandoned"
  for (i = 1; i <= 200000; i++) print "big: draft sales 7 See {#" (200001 - i) "}"
  print "big: commit"
}' > script

"$PROGRAM" init office
"$PROGRAM" run office script > told
"$PROGRAM" register office > register

# A volume holds 28 of them.
[ "$(grep -c '^  No\. ' register)" = 200000 ]
[ "$(sed -n 3p register)" = '  No. 1, pp. 1-7: See sales/200000 (vol. 7143, pp. 162-168)' ]
[ "$(tail -n 1 register)" = '  No. 200000, pp. 162-168: See sales/1 (vol. 1, pp. 1-7)' ]

# As many again are dated, and cite the first lot. One closing covers them all.
awk 'BEGIN {
  print "dated: begin"
  for (i = 1; i <= 200000; i++) print "dated: draft sales 7 See {sales/" i "}"
  print "dated: commit 2026-03-02\nclose sales 2026"
}' > script

"$PROGRAM" run office script > told
"$PROGRAM" register office --year 2026 > register
[ "$(tail -n 1 told)" = 'sales is closed for 2026: 400,000 deeds, Nos. 1-400000' ]
[ "$(grep -c ', 2026-03-02, ' register)" = 200000 ]
[ "$(tail -n 1 register)" = '  Left blank: pp. 141-200' ]

# Both ends of the closed year are cancelled and restored 250 times, and a rerun enters nothing.
awk 'BEGIN {
  for (i = 1; i <= 250; i++) {
    print "cancel sales/200001 Round " i "\ncancel sales/400000 Round " i
    print "restore sales/200001 Round " i "\nrestore sales/400000 Round " i
  }
}' > script

"$PROGRAM" run office script > told
cp office/head head
"$PROGRAM" run office script > told
cmp office/head head
[ "$(grep -c 'has since been restored' told)" = 500 ]

"$PROGRAM" register office --year 2026 | grep '^    ' > marks
for i in $(seq 250) $(seq 250); do
  printf '    CANCELLED: Round %s\n    RESTORED: Round %s\n' "$i" "$i"
done | cmp - marks
