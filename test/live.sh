#!/bin/sh
# Edits policies between the events of a trace that's piped in, which a simulated machine can't do.
set -e

mkfifo trace
timeout 45 "$PROGRAM" run . trace > out &
program=$!
exec 3> trace

# Sends its arguments as events, and returns once they've been played, which a logged call shows.
marks=0
send() {
  marks=$((marks + 1))
  printf '%s\n' "$@" "call marker $marks" >&3
  timeout 15 sh -c "until grep -q 'marker: call $marks: log' out; do sleep 0.02; done"
}

echo 'default log' > v1.policy
send 'start marker' 'attach marker v1'

# A policy that was refused can be corrected, and then put in place or attached.
echo 'default allow' | tee v2.policy > v3.policy
send 'start a' 'attach a v1' 'fork a b' 'replace a v1 v2' 'replace b v1 v3'
echo 'default kill' | tee v2.policy > v3.policy
send 'replace a v1 v2' 'call a 59' 'attach b v3' 'call b 59'

# Skipped events fix nothing either, even if the edit keeps the file's size and time.
echo 'default errno 1' > v4.policy
cp -p v4.policy stamp
send 'attach a v4' 'replace a v2 v4'
echo 'default errno 2' > v4.policy
touch -r stamp v4.policy
send 'start c' 'attach c v4' 'call c 59'

# A sample is read again too. This one puts call 60 first.
printf 'log 10 20 30 40 50 60\ndefault kill\n' > v5.policy
send 'start d' 'replace d v1 v5'
echo 60 > v5.sample
send 'attach d v5' 'call d 60'

# Once a process has had a policy, its name keeps its meaning, and needs no file.
echo 'default allow' > v2.policy
rm v3.policy
send 'start e' 'attach e v2' 'call e 59' 'start f' 'attach f v3' 'call f 59'

exec 3>&-
wait $program
sed -n '/marker/!s/^line [0-9]*: //p' out > reports
diff - reports <<END
a: replace refused: v2 is looser than v1
b: replace refused: v3 is looser than v1
a: call 59: kill
b: call 59: kill
c: call 59: errno 2
d: replace refused: it doesn't have v1
d: call 60: log
e: call 59: kill
f: call 59: kill
END
grep -q '^d  *running .* 1\.00$' out
