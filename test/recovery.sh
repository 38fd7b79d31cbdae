#!/bin/sh
# Clerks commit at once after an old head is put back.
set -eu
. "$(dirname "$0")/clerks.sh"

"$PROGRAM" init office
echo 'book sales 100' | "$PROGRAM" run office > /dev/null

sell() { printf '%s\n' "$1: begin" "$1: draft sales 3 $1#1" "$1: commit" | "$PROGRAM" run office; }

for round in 1 2 3 4 5 6 7 8 9 10; do
  cp office/head old_head
  sell lost$round >> lost.told
  cp old_head office/head

  for clerk in ann bob cat; do start sell $clerk$round >> $clerk.told; done
  finish 0
done

# Every number that a clerk was told is the one in the register.
"$PROGRAM" register office | awk '$1 == "No." { print $5, "sales/" $2 + 0 }' | sort > entered
awk '$2 == "is" { print $1, $3 }' ./*.told | sort > told
diff entered told
[ "$(grep -c . entered)" = 40 ]
