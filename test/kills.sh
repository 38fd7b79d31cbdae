#!/bin/sh
# Three clerks commit to one book at once, and are killed and started again until they finish.
set -eu
. "$(dirname "$0")/clerks.sh"

"$PROGRAM" init office
for clerk in ann bob cat; do
  awk -v clerk=$clerk 'BEGIN {
    print "book sales 50"
    for (i = 1; i <= 300; i++) {
      t = clerk i ": "
      print t "begin\n" t "draft sales " (i % 20 + 1) " " clerk i "#1 cites {#3}"
      print t "savepoint a\n" t "draft sales 9 Dropped\n" t "rollback a"
      print t "draft sales 4 " clerk i "#3\n" t (i % 3 ? "commit" : "rollback")
    }
  }' > $clerk
done

start_clerks() {
  for clerk in ann bob cat; do start "$PROGRAM" run office $clerk >> $clerk.told; done
}

for delay in 0.01 0.02 0.03 0.05 0.07 0.09 0.12 0.15; do
  start_clerks
  kill_after $delay 0
  "$PROGRAM" register office > /dev/null
done

start_clerks
finish 0

# The 600 commits made deeds 1 to 1200, and each deed that cites another names the one after it.
"$PROGRAM" register office > register
awk '$1 == "No." {
  if ($2 != ++count ",") { print "out of order: " $0; exit 1 }
  if ($6 == "cites" && $7 != "sales/" count + 1) { print "wrong citation: " $0; exit 1 }
} END { if (count != 1200) exit 1 }' register

# Every number that a clerk was ever told is the one in the register.
awk '$1 == "No." { print $5, "sales/" $2 + 0 }' register | sort > entered
awk '$2 == "is" && /\)$/ { print $1, $3 }' ann.told bob.told cat.told | sort -u > told
diff entered told
