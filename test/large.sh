#!/bin/sh
# Builds and enforces policies that are far larger than a real service's, with the built program.
set -e
. "$(dirname "$0")/policies.sh"

# 100,000 rules on separate calls, and a million calls, of which a fifth are refused.
awk 'BEGIN { for (n = 0; n < 100000; n++) print "errno 1", n * 3, "if arg0 & 7 ==", n % 5
             print "default allow" }' > wide.policy
awk 'BEGIN { for (n = 0; n < 1000000; n++) print n % 100000 * 3, 2 }' > wide.sample
"$PROGRAM" build wide.policy wide.sample > out
grep -q '^calls: 1000000, refused: 200000,' out

# 5,000 values of one argument are searched, and not tried in turn.
ioctl_policy > ioctl.policy
"$PROGRAM" build ioctl.policy > out
grep -q 'at most 1[0-9] comparisons deep' out
[ "$(grep unreachable out)" = 'line 5001 is unreachable' ]

# One rule with 10,000 conditions doesn't overflow the stack, and they're searched too.
awk 'BEGIN { printf "allow 1 if arg0 != 0"; for (n = 1; n < 10000; n++) printf " and arg0 != %d", n
             print "\ndefault kill" }' > long.policy
printf '1 9999\n1 10000 x2\n' > long.sample
"$PROGRAM" build long.policy long.sample > out
grep -q '^calls: 3, refused: 1,' out
grep -q 'at most 2 comparisons deep' out

# 2,000 nested ranges cut the calls into 4,000 pieces, which mustn't each compare every two rules.
# In the second policy, each rule from the 1,001st is a repeat.
for values in 2000 1000; do
  awk -v values=$values 'BEGIN { for (n = 0; n < 2000; n++)
                                   print "errno", n + 1, n "-" 5000 - n, "if arg0 ==", n % values
                                 print "default kill" }' > nested.policy
  printf '999 999 x4\n998 999 x3\n4001 999 x2\n4002 999\n' > nested.sample
  timeout 15 "$PROGRAM" build nested.policy nested.sample > out
  [ "$(grep -c unreachable out)" = $((2000 - values)) ]
  [ "$(awk '$1 ~ /^[0-9]/ { printf "%s %s, ", $1, $2 }' out)" \
    = '999 errno, 998 kill, 4001 errno, 4002 kill, ' ]
done

# One line has 100,000 entries, and the line above it hides every other one.
awk 'BEGIN { printf "allow"; for (n = 0; n < 100000; n += 2) printf " %d", n
             printf "\nkill"; for (n = 0; n < 100000; n++) printf " %d", n
             print "\ndefault trap" }' > entries.policy
timeout 15 "$PROGRAM" build entries.policy > out
[ "$(grep unreachable out)" = "$(sed -n 's/^allow/line 2 is unreachable for/p' entries.policy)" ]

# 1,500 rules that each test three of 200 bits are too hard to search, so the search has to stop.
tangle 1500 'errno %d 1' > tangled.policy
printf 'errno 1 2 if arg0 == 1\nallow 2 if arg0 == 1\ndefault kill\n' >> tangled.policy
timeout 45 "$PROGRAM" build tangled.policy > out
grep -q '^line 1[0-9]* may be unreachable, but the search gave up$' out
grep -qx 'line 1502 is unreachable' out  # An ordinary mistake is still found after that.

# A filter still holds after 100,000 generations, each of which attaches one that allows everything.
echo 'default allow' > open.policy
awk 'BEGIN { print "start p0\nattach p0 ioctl"
             for (n = 1; n <= 100000; n++) print "fork p" n - 1, "p" n "\nattach p" n, "open"
             for (n = 0; n < 1000000; n++) print "call p100000 16 0", n % 5000 * 7919
             print "call p100000 16 0 1" }' > family.trace
"$PROGRAM" run . family.trace > out
grep -qx 'line 1200003: p100000: call 16: kill' out
grep -q '^calls: 1000001, refused: 1,' out
