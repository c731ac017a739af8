# Notes

## Open questions about the spec
- **Are forking and attaching themselves filtered?** The spec names no architecture, so no call
  number means "fork". Here they're events of the simulated kernel, and no filter can refuse them.
- **Which verdicts are there, and which is strictest?** The spec doesn't say. These follow Linux's
  seccomp: `allow`, `log`, `errno N`, `trap` and `kill`, from the mildest to the strictest.

## Rules that must always hold
1. The graph gives every call the verdict that I'd get by reading my rules in order.
2. The traffic sample changes how fast a verdict is reached, and never which verdict it is.
3. The bitmap never lets through a call that the rules would refuse or log.
4. With several filters attached, the strictest verdict wins.
5. Neither a process nor its children can shed a filter.
6. A rule that's reported as unreachable decides no call, so I can safely delete it.
