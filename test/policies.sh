# Prints the large policies that several scripts use. They read this file in, so it has no #! line.

# Rules that each test three of 200 bits, which are too hard to search. It takes their count, and
# the verdict and calls that each begins with, where %d stands for the rule's position.
tangle() {
  awk -v count="$1" -v start="$2" '
    BEGIN { seed = 1
            for (n = 1; n <= count; n++) {
              printf start, n
              for (k = 0; k < 3; k++) {
                seed = seed * 16807 % 2147483647
                bit = 2 ^ (seed % 40)
                printf " %s arg%d & %.0f %s 0", k ? "and" : "if", int(seed / 40) % 5, bit,
                       int(seed / 200) % 2 ? "==" : "!="
              }
              print ""
            } }'
}

# Allows call 16 for 5,000 multiples of 7,919 in arg1. The last rule repeats the first.
ioctl_policy() {
  awk 'BEGIN { for (n = 0; n <= 5000; n++) print "allow 16 if arg1 ==", n % 5000 * 7919
               print "default kill" }'
}
