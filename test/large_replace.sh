#!/bin/sh
# Replaces policies that are far larger than a real service's, with the built program.
set -e
. "$(dirname "$0")/policies.sh"

# Takes OLD and NEW, and whether NEW is `accepted` or `looser`.
check() {
  printf 'start w\nattach w %s\nreplace w %s %s\n' "$1" "$1" "$2" > trace
  timeout $seconds "$PROGRAM" run . trace > out
  case $3 in
    accepted) [ "$(grep -c 'replace refused' out)" = 0 ] ;;
    looser) grep -qx "line 3: w: replace refused: $2 is looser than $1" out ;;
  esac
}

# Two lists of 5,000 values change places, which makes 25 million changes.
seconds=30
seq 5000 | sed 's/^/allow 16 if arg1 == /' > allows
seq 5000 | sed 's/^/kill 16 if arg2 == /' > kills
echo 'default errno 1' > default
cat allows kills default > allows_first.policy
cat kills allows default > kills_first.policy
check allows_first kills_first accepted
check kills_first allows_first looser

# However many harmless changes there are, and whatever the lists look like, they aren't listed on the
# way to the answer. One dropped value is still found among them.
for allow in 'allow any if arg1 == &' 'log 10-20 if arg0 != 0 and arg1 \& 0xffff == &'; do
  for kill in 'kill any if arg2 == &' 'trap 16 if arg2 \& 0xffffffff == &'; do
    seq 3000 | sed "s/.*/$allow/" > mild
    seq 3000 | sed "s/.*/$kill/" > strict
    cat mild strict default > before.policy
    tac strict mild | cat - default > after.policy
    tac strict mild | sed 1500d | cat - default > dropped.policy
    check before after accepted
    check before dropped looser
  done
done

# One list is reworded, with a line for each two values, so no rule of it has a copy on the other side.
seq 2 2 5000 | sed 's/^/kill 16 if arg2 \& 0xfffffffffffffffe == /' > paired_kills
seq 2 2 5000 | sed 's/^/allow 16 if arg1 \& 0xfffffffffffffffe == /' > paired_allows
cat paired_kills allows default > paired_kills.policy
cat paired_allows kills default > paired_allows.policy
echo 'kill 16 if arg2 == 5001' | cat - kills_first.policy > more_kills.policy
echo 'allow 16 if arg1 == 5001' | cat - allows_first.policy > more_allows.policy
check paired_kills more_kills accepted
check more_allows paired_allows accepted

# 400 lines on 300 calls, a fifth of them for any call, each test two or three flags. The allow lines go.
seconds=10
awk 'function draw(n) { seed = seed * 16807 % 2147483647; return int(seed / 7) % n }
     BEGIN { seed = 1; split("allow,allow,log,errno 1,errno 13,trap,kill", verdicts, ",")
             for (n = 0; n < 400; n++) {
               printf "%s %s", verdicts[1 + draw(7)], draw(5) ? draw(300) : "any"
               count = 2 + draw(2)
               for (k = 0; k < count; k++)
                 printf " %s arg%d & %d %s 0", k ? "and" : "if", draw(4), 2 ^ draw(16),
                        draw(2) ? "==" : "!="
               print ""
             } }' | cat - default > flags.policy
grep -v '^allow' flags.policy > fewer_flags.policy
check flags fewer_flags accepted
check fewer_flags flags looser

# 900 rules that each test three of 200 bits are too hard to search, but can still be locked down.
seconds=45
tangle 900 'allow 60' > tangle
echo 'default kill' > stop.policy
cat tangle default > tangled.policy
cat tangle stop.policy > tangled_stop.policy
check tangled stop accepted
check tangled tangled_stop accepted

# 100,000 workers each take a revision that drops one of 5,000 values, and each is refused the way
# back. The two policies mustn't be compared again for every worker.
ioctl_policy > ioctl.policy
grep -v '== 7919$' ioctl.policy > revised.policy
awk 'BEGIN { print "start p\nattach p ioctl"
             for (n = 0; n < 100000; n++)
               print "fork p w" n "\nreplace w" n, "ioctl revised\nreplace w" n, "revised ioctl"
             print "call p 16 0 7919\ncall w99999 16 0 7919" }' > fleet.trace
timeout 15 "$PROGRAM" run . fleet.trace > out
[ "$(grep -c ': replace refused: ioctl is looser than revised$' out)" = 100000 ]
[ "$(grep ': call ' out)" = 'line 300004: w99999: call 16: kill' ]

# Nor must they be if no process ever has the revision, so that its file is read for every refusal.
awk 'BEGIN { print "start p\nattach p revised"
             for (n = 0; n < 20000; n++) print "fork p w" n "\nreplace w" n, "revised ioctl"
           }' > refused.trace
timeout 15 "$PROGRAM" run . refused.trace > out
[ "$(grep -c ': replace refused: ioctl is looser than revised$' out)" = 20000 ]
