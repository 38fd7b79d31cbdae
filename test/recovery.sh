#!/bin/sh
# A pipe's writer dies within a line, and then clerks commit at once after an old head is put back.
set -eu

"$PROGRAM" init office
printf 'book loans 50\nbook sales 10' > half

code=0
cat half | "$PROGRAM" run office > /dev/null 2> said || code=$?
[ $code = 2 ]
grep -q 'line 2: .* no line ending' said

# A file that's redirected is standard input too.
code=0
"$PROGRAM" run office < half > /dev/null 2>&1 || code=$?
[ $code = 2 ]
echo 'book sales 100' | "$PROGRAM" run office > /dev/null

sell() { printf '%s\n' "$1: begin" "$1: draft sales 3 $1#1" "$1: commit" | "$PROGRAM" run office; }

for round in 1 2 3 4 5 6 7 8 9 10; do
  cp office/head old_head
  sell lost$round >> lost.told
  cp old_head office/head

  pids=
  for clerk in ann bob cat; do
    sell $clerk$round >> $clerk.told &
    pids="$pids $!"
  done
  for pid in $pids; do wait $pid; done
done

# Every number that a clerk was told is the one in the register.
"$PROGRAM" register office | awk '$1 == "No." { print $5, "sales/" $2 + 0 }' | sort > entered
awk '$2 == "is" { print $1, $3 }' ./*.told | sort > told
diff entered told
[ "$(grep -c . entered)" = 40 ]
