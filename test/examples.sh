#!/bin/sh
# Runs the built program on the files in examples/, and on input from a pipe.
set -e
examples=$(dirname "$0")/../examples

"$PROGRAM" build "$examples/web.policy" "$examples/web.sample" > out
grep -qx 'line 14 is unreachable' out
grep -qx 'calls: 10000, refused: 10, comparisons per call: 0.67' out

cat "$examples/attack.trace" | "$PROGRAM" run "$examples" /dev/stdin > out
grep -qx 'line 10: worker: call 59: kill' out
grep -qx 'calls: 7, refused: 3, comparisons per call: 5.57' out

code=0
"$PROGRAM" build missing 2> err || code=$?
[ "$code" = 2 ]
grep -qx 'sysfilter: missing: no such file or folder' err
