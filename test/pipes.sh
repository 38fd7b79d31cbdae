#!/bin/sh
# However a script arrives, and wherever it's cut off, only a named ordinary file can end within a
# statement. And a pipe's lines are answered while its writer is still there.
set -eu

printf 'book loans 50\nbook sales 100\n' > whole
mkfifo fifo
ln -s script link

piped() { cat script | "$PROGRAM" run office; }
piped_by_name() { cat script | "$PROGRAM" run office /dev/stdin; }
descriptor() { cat script | "$PROGRAM" run office /dev/fd/3 3<&0 < /dev/null; }  # as by <(…)
named_pipe() { cat script > fifo & "$PROGRAM" run office fifo; }
redirected() { "$PROGRAM" run office < script; }
open_for_writing() { "$PROGRAM" run office <> script; }
named() { "$PROGRAM" run office script; }
linked() { "$PROGRAM" run office link; }

# Takes a way to run the script, and the exit code and the number of books that it should end with.
check() {
  rm -rf office
  "$PROGRAM" init office
  code=0
  $1 > told 2> said || code=$?
  wait
  [ $code = "$2" ] && [ "$(wc -l < office/journal)" -eq "$3" ] && return
  echo "$1 exited with $code, for: $(cat script)"
  exit 1
}

for size in $(seq 0 "$(wc -c < whole)"); do
  head -c "$size" whole > script
  lines=$(wc -l < script)
  for way in piped piped_by_name descriptor named_pipe redirected open_for_writing; do
    if [ -z "$(tail -c 1 script)" ]; then
      check $way 0 "$lines"
    else
      check $way 2 "$lines"
      grep -q "line $((lines + 1)): .* no line ending" said || { echo "$way: $(cat said)"; exit 1; }
    fi
  done
done

printf 'book sales 10' > script
check named 0 1
check linked 0 1

mkfifo answers
timeout 30 "$PROGRAM" run office fifo > answers &
exec 4< answers 3> fifo
for book in loans wills; do
  echo "book $book 5" >&3
  read -r answer <&4
  [ "$answer" = "book $book has volumes of 5 pages" ]
done
exec 3>&-
wait $!
