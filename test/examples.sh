#!/bin/sh
# Runs the built program on the files in examples/, and on input from a pipe.
set -e
examples=$(dirname "$0")/../examples

"$PROGRAM" build "$examples/web.policy" "$examples/web.sample" > out
grep -qx 'line 14 is unreachable' out
grep -qx 'calls: 10000, refused: 10, comparisons per call: 0.67' out

cat "$examples/attack.trace" | "$PROGRAM" run "$examples" /dev/stdin > out
grep -qx 'line 10: worker: call 59: kill' out
grep -qx 'calls: 7, refused: 3, comparisons per call: 5.57' out

code=0
"$PROGRAM" compare "$examples/web.policy" "$examples/edited.policy" "$examples/web.sample" > out \
  || code=$?
[ "$code" = 1 ]
grep -qx 'looser for 41: errno 97 (line 10) -> allow (line 9), example 41 0x2, sampled 0' out
grep -qx 'sampled: 10000, changed: 1010' out

code=0
"$PROGRAM" build missing 2> err || code=$?
[ "$code" = 2 ]
grep -qx 'sysfilter: missing: no such file or folder' err

# A link out of the folder gets one line, with no advice from the runtime. Links within it work.
mkdir L
ln -s L alias
echo 'default log' > L/v1.policy
printf 'start w\nattach w web\n' > trace
for target in ../L/v1.policy ../nothing "$(pwd -P)/alias/v1.policy" /elsewhere/L/v1.policy; do
  ln -sf "$target" L/web.policy
  code=0
  "$PROGRAM" run L trace 2> err || code=$?
  [ "$code" = 2 ]
  [ "$(cat err)" = 'sysfilter: L/web.policy: the link leaves the folder' ]
done

for target in v1.policy "$(pwd -P)/L/v1.policy" "$(pwd -P)/alias/v1.policy"; do
  ln -sf "$target" L/web.policy
  "$PROGRAM" run alias trace > out
done
