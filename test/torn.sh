#!/bin/sh
# After 10,000 small commits, a failed write cuts short one of 200,000 deeds. The script is run again.
set -eu

awk 'BEGIN {
  print "book sales 100"
  for (i = 1; i <= 10000; i++) print "t" i ": begin\nt" i ": draft sales 1 Sale\nt" i ": commit"
  print "big: begin"
  for (i = 1; i <= 200000; i++) print "big: draft sales 1 Sale of plot " i
  print "big: commit"
}' > script

"$PROGRAM" init office
"$PROGRAM" run office script > /dev/null
mv office/journal whole

# The head and the journal are put as the failure would have left them.
size=$(head -n 10001 whole | wc -c)
checksum=$(sed -n '10001s/ .*//p' whole)
printf '{"size":%d,"checksum":%d}' "$size" "0x$checksum" > office/head
head -c 22000000 whole > office/journal

# It takes about a second of processor time, which a busy machine doesn't add much to.
(ulimit -t 15; "$PROGRAM" run office script > told)
grep -q '^big: committed 200,000 deeds$' told
cmp office/journal whole
