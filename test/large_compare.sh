#!/bin/sh
# Compares policies that are far larger than a real service's, with the built program.
set -e
. "$(dirname "$0")/policies.sh"

# Takes the exit code, the last line that's expected, and the files.
check() {
  expected=$1 last=$2
  shift 2
  code=0
  timeout 45 "$PROGRAM" compare "$@" > out || code=$?
  [ "$code" = "$expected" ]
  [ "$(tail -n 1 out)" = "$last" ]
}

# 100,000 rules on separate calls are reversed, and each loses its mask.
awk 'BEGIN { for (n = 0; n < 100000; n++) print "errno 1", n * 3, "if arg0 & 7 ==", n % 5
             print "default allow" }' > wide.policy
sed 's/ & 7//' wide.policy | tac > unmasked.policy
check 1 'looser: 100000, stricter: 0, different: 0' wide.policy unmasked.policy
grep -qx 'looser for 299997: errno 1 (line 100000) -> allow (line 1), example 299997 0xc' out

# 100,000 gaps between calls all have the same 50 rules, and a new one above those.
awk 'BEGIN { for (n = 0; n < 100000; n++) print "allow", n * 3
             for (n = 0; n < 50; n++) print "errno", n + 1, "any if arg0 ==", n, "and arg1 != 0"
             print "default kill" }' > gaps.policy
sed '100000a log any if arg5 != 0' gaps.policy > gaps_logged.policy
check 1 'looser: 51, stricter: 0, different: 0' gaps.policy gaps_logged.policy

# 10,000 values of one argument are reversed and one is dropped, with a million sampled calls.
awk 'BEGIN { for (n = 0; n < 10000; n++) print "allow 16 if arg1 ==", n
             print "default kill" }' > ioctl.policy
grep -v '== 5000$' ioctl.policy | tac > fewer.policy
awk 'BEGIN { for (n = 0; n < 1000000; n++) print 16, n, n % 10000 }' > ioctl.sample
check 0 'sampled: 1000000, changed: 100' ioctl.policy fewer.policy ioctl.sample
grep -qx 'stricter for 16: allow (line 5001) -> kill (line 1), example 16 0x0 0x1388, sampled 100' out

# They gain a mask, or are reworded as one line.
sed 's/arg1/arg1 \& 0xffffffff/' ioctl.policy > masked.policy
check 1 'looser: 10000, stricter: 0, different: 0' ioctl.policy masked.policy
grep -qx 'looser for 16: kill (line 10001) -> allow (line 8), example 16 0x0 0x100000007' out
awk 'BEGIN { printf "kill 16 if arg1 != 0"; for (n = 1; n < 10000; n++) printf " and arg1 != %d", n
             print "\nallow 16\ndefault kill" }' > reworded.policy
check 0 'looser: 0, stricter: 0, different: 0' ioctl.policy reworded.policy

# They move to another argument, so each gets past all of the other policy's.
sed 's/arg1/arg2/' ioctl.policy > moved.policy
check 1 'looser: 10000, stricter: 10000, different: 0' ioctl.policy moved.policy
grep -qx 'looser for 16: kill (line 10001) -> allow (line 8), example 16 0x0 0x2710 0x7' out

# 1,500 rules that each test three of 200 bits are too hard to search, unless they stay the same.
tangle 1500 'errno %d 1' > tangle
{ cat tangle; echo 'default kill'; } > tangled.policy
{ echo 'log 2'; cat tangled.policy; } > logged.policy
{ cat tangle; echo 'errno 1 1 2'; echo 'default kill'; } > milder.policy
check 0 'looser: 0, stricter: 1, different: 0' logged.policy tangled.policy
check 1 'looser: 1, stricter: 0, different: 0' tangled.policy milder.policy
grep -qx 'unsettled for 1: the search gave up' out
