# Notes

## Open questions about the spec
- **Are forking and attaching themselves filtered?** The spec names no architecture, so no call
  number means "fork". Here they're events of the simulated kernel, and no filter can refuse them.
- **Which verdicts are there, and which is strictest?** The spec doesn't say. These follow Linux's
  seccomp: `allow`, `log`, `errno N`, `trap` and `kill`, from the mildest to the strictest.
- **Which errno wins when two filters give different ones?** The oldest filter's, so that a child
  can't change its parent's answer. Linux chooses the newest.

## Rules that must always hold
1. The graph gives every call the verdict that I'd get by reading my rules in order.
2. The traffic sample changes how fast a verdict is reached, and never which verdict it is.
3. The bitmap never lets through a call that the rules would refuse or log.
4. With several filters attached, the strictest verdict wins.
5. Neither a process nor its children can shed a filter.
6. A rule that's reported as unreachable decides no call, so I can safely delete it.
7. A filter is built from every range and condition that I wrote, or else my policy is refused.
8. Following the `--graph` listing by hand gives the verdict that's enforced.

## Other rules
- A policy must have exactly one `default`. It applies last wherever it's written, and is reported
  like any other line if nothing reaches it, though it can't be deleted.
- A line is unreachable only if it's hidden for all of the calls that it lists.
- The searches for hidden rules share a budget. Once hard rules have spent it, the later ones get only
  a short search, and are reported as "may be unreachable" if that doesn't settle them. Such a rule
  is kept, and isn't known to be safe to delete.
- A line ends with LF or CR LF. One that has another kind of break inside it, such as a bare CR, a form
  feed or U+2028, is a mistake, even in a comment.
- A mask of 0, a value with bits outside its mask, and a number such as `0644` are refused as
  mistakes. An errno is from 1 to 4095.
- A condition with no mask compares all 64 bits, so give a mask for a 32-bit argument.
- The sample's calls that the bitmap answers carry no weight in shaping the graph.
- The sample orders the tests of call numbers, and of the values in neighboring rules that compare the
  same bits. Each such group of tests is left as a balanced search unless the sample's order is
  quicker for the sample's own calls. Rules on different bits are tested in the order written.
- Only `kill` ends a process, and it doesn't end that process's children. A `trap` is taken to be
  handled.
- Once a process is killed, the rest of its events are skipped, and children that it would have forked
  never run. Skipped calls count as neither calls nor refusals.
- A name in a trace has letters, digits, `_`, `-` and `.`, and can't be used for a second process. An
  event for a process that's unknown, or that has had its `exit`, is a mistake.
- Attaching a policy that a process already has changes nothing.
- A process's filters run oldest first, and stop at a `kill`. Each is skipped if its own bitmap has
  the call.
- `run` prints refusals as it goes, so those before a mistake in the trace still appear.
