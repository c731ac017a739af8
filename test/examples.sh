#!/bin/sh
# Runs the built program on the files in examples/, and on input from a pipe.
set -e
examples=$(dirname "$0")/../examples

"$PROGRAM" build "$examples/web.policy" "$examples/web.sample" > out
grep -qx 'line 14 is unreachable' out
grep -qx 'calls: 10000, refused: 10, comparisons per call: 0.67' out

cat "$examples/attack.trace" | "$PROGRAM" run "$examples" /dev/stdin > out
grep -qx 'line 10: worker: call 59: kill' out
grep -qx 'calls: 7, refused: 3, comparisons per call: 5.57' out

code=0
"$PROGRAM" compare "$examples/web.policy" "$examples/edited.policy" "$examples/web.sample" > out \
  || code=$?
[ "$code" = 1 ]
grep -qx 'looser for 41: errno 97 (line 10) -> allow (line 9), example 41 0x2, sampled 0' out
grep -qx 'sampled: 10000, changed: 1010' out

code=0
"$PROGRAM" build missing 2> err || code=$?
[ "$code" = 2 ]
grep -qx 'sysfilter: missing: no such file or folder' err
