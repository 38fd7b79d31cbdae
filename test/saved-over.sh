#!/bin/sh
# A script is saved over in place while it runs, with one more line at its top.
set -eu

awk 'BEGIN {
  print "# Plots\nbook sales 100"
  for (i = 1; i <= 5000; i++) {
    print "t" i ": begin\nt" i ": draft sales 1 Plot " i ", for 125000 pounds\nt" i ": commit"
  }
}' > original
{ echo '#'; cat original; } > edited

named() { "$PROGRAM" run office script; }
redirected() { "$PROGRAM" run office < script; }
partly_read() { { read -r _; "$PROGRAM" run office; } < script; }
open_for_writing() { "$PROGRAM" run office <> script; }

"$PROGRAM" init office
for run in named redirected partly_read open_for_writing; do
  cp original script

  # The answers don't fit in a pipe, so the run can't end before the save.
  { $run; echo $? > code; } | { read -r _; cp edited script; cat > told; }
  "$PROGRAM" register office > register
  [ "$(grep -c '^  No\. \([0-9]*\), p\. [0-9]*: Plot \1, for 125000 pounds$' register)" = 5000 ]
  [ "$(grep -c 'committed 1 deed$' told)" = 5000 ]
  [ "$(cat code)" = 0 ]
  rm code
done
