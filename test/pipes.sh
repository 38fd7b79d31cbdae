#!/bin/sh
# A pipe that's named by a path ends within a line, as if its writer had died.
set -eu

"$PROGRAM" init office

code=0
printf 'book sales 10' | "$PROGRAM" run office /dev/stdin > told 2> said || code=$?
[ $code = 2 ]
[ ! -s office/journal ]
grep -q 'line 1: .* no line ending' said
