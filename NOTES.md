# Notes

## Open questions about the spec
- **Are forking and attaching themselves filtered?** The spec names no architecture, so no call
  number means "fork". Here they're events of the simulated kernel, and no filter can refuse them.
- **Which verdicts are there, and which is strictest?** The spec doesn't say. These follow Linux's
  seccomp: `allow`, `log`, `errno N`, `trap` and `kill`, from the mildest to the strictest.
- **Which errno wins when two filters give different ones?** The oldest filter's, so that a child
  can't change its parent's answer. Linux chooses the newest.
- **Should a line that's hidden for only some of its calls be reported?** It isn't. After `allow 59`,
  `kill 59 322` never kills call 59, and nothing says so. Reporting each hidden number or range would
  catch that, but would also flag lists that overlap on purpose.
- **Should a condition with no mask compare 64 bits?** It does, as seccomp's data has 64. But Linux
  ignores the upper half of an `int` argument, so 0x100000002 gets past `kill 41 if arg0 == 2` unless
  it has the mask 0xffffffff. Knowing each argument's width would take a table for an architecture.
- **May `run` follow a link out of its folder of policies?** It refuses to, so that a trace can't
  reach any other file. So policies that are linked in from a shared folder have to be copied.
- **Does the bitmap need calls from 1024 up?** It has none, which suits x86-64 and arm64. On MIPS or
  x32 every call would go through the graph.
- **Are policies with dozens of conditional `any` rules expected?** Those that come first are copied
  into the tests of each call that has later rules of its own (README.md has sizes). Testing them once,
  before the call's number, would be smaller, but would put them ahead of the frequent calls.
- **Should the sample reorder rules on different bits?** It doesn't, so a frequent call that gets past
  40 rules on separate flags takes 40 comparisons for them. Rules that give the same verdict or can't
  both match could be reordered or merged, at the cost of a harder proof.

## Rules that must always hold
1. The graph gives every call the verdict that I'd get by reading my rules in order.
2. The traffic sample changes how fast a verdict is reached, and never which verdict it is.
3. The bitmap never lets through a call that the rules would refuse or log.
4. With several filters attached, the strictest verdict wins.
5. Neither a process nor its children can shed a filter.
6. A rule that's reported as unreachable decides no call, so I can safely delete it.
7. A filter is built from every range and condition that I wrote, or else my policy is refused.
8. Following the `--graph` listing by hand gives the verdict that's enforced.

## Other rules
- A policy must have exactly one `default`. It applies last wherever it's written, and is reported
  like any other line if nothing reaches it, though it can't be deleted.
- The searches for hidden rules share a budget. Once hard rules have spent it, the later ones get only
  a short search, and are reported as "may be unreachable" if that doesn't settle them. Such a rule
  is kept, and isn't known to be safe to delete.
- A line ends with LF or CR LF. One that has another kind of break inside it, such as a bare CR, a form
  feed or U+2028, is a mistake, even in a comment.
- A mask of 0, a value with bits outside its mask, and a number such as `0644` are refused as
  mistakes. An errno is from 1 to 4095.
- The sample's calls that the bitmap answers carry no weight in shaping the graph.
- The sample orders the tests of call numbers, and of the values in neighboring rules that compare the
  same bits. Each such group of tests is left as a balanced search unless the sample's order is
  quicker for the sample's own calls. Rules on different bits are tested in the order written.
- Only `kill` ends a process, and it doesn't end that process's children. A `trap` is taken to be
  handled.
- Once a process is killed, the rest of its events are skipped, and children that it would have forked
  never run. Skipped calls count as neither calls nor refusals.
- A name in a trace has letters, digits, `_`, `-` and `.`, and can't be used for a second process. An
  event for a process that's unknown, or that has had its `exit`, is a mistake.
- A NAME.sample that's a broken link counts as no sample.
- Attaching a policy that a process already has changes nothing.
- A process's filters run oldest first, and stop at a `kill`. Each is skipped if its own bitmap has
  the call.
- `run` prints refusals as it goes, so those before a mistake in the trace still appear.
