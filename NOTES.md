# Notes

## Open questions about the spec
None.

## Rules that must always hold
1. The graph gives every call the verdict that I'd get by reading my rules in order.
2. The traffic sample changes how fast a verdict is reached, and never which verdict it is.
3. The bitmap never lets through a call that the rules would refuse or log.
4. With several filters attached, the strictest verdict wins.
5. Neither a process nor its children can shed a filter. One can be replaced only by a filter that
   gives no call a milder verdict.
6. I can delete every entry and every rule's line that's reported as unreachable, all at once, and no
   call's verdict changes.
7. A filter is built from every range and condition that I wrote, or else my policy is refused.
8. Following the `--graph` listing by hand gives the verdict that's enforced.
9. Every hidden entry is reported, by itself or with its whole line, unless the report says that the
   search gave up on it or on its line.
10. If `compare` exits with 0, no call gets a milder verdict from NEW than from OLD.
11. Every call whose verdict differs falls under a printed change, unless its number is reported as
    unsettled.
12. Every example really gets the two verdicts shown, from the two lines shown.
13. A replacement affects no process but the one that it names, and the children that it forks later.
14. A refused replacement changes nothing that happens later.

## Other rules
- Each number or range on a rule's line is an *entry*. It's *hidden* if its line decides no call whose
  number is in it, whatever the arguments. Earlier lines may hide it singly or together, whatever their
  verdicts. Entries of one line never hide each other, and the default has none.
- A line that's known to decide something gets `line 4 is unreachable for 59 8-9` if it has hidden
  entries, and then `line 4 may be unreachable for 60, but the search gave up` if it has unsettled
  ones. Any other line gets just one message, about the whole line. Messages are in order of line.
- Entries are listed in the order written, in decimal, and without repeats. A range whose ends are
  equal is listed as one number.
- A policy must have exactly one `default`. It applies last wherever it's written, and is reported
  like any other line if nothing reaches it, though it can't be deleted.
- The searches for hidden rules share a budget. Once hard rules have spent it, the later ones get only
  a short search, and are reported as "may be unreachable" if that doesn't settle them. Such a rule
  or entry is kept, and isn't known to be safe to delete.
- A *change* is a pair of lines with different verdicts, one from each policy, where some call is
  decided by both. `compare` prints each once, with the numbers of all such calls and the least one.
- `compare` exits with 1 if any change is looser or any number is unsettled. A sample adds counts to
  its report, which are exact even for unsettled numbers, and alters nothing else.
- A number is never unsettled if the rules that apply to it have the same conditions and verdicts, in
  the same order, in both policies. A line's conditions may be in any order, and it counts once
  however many of its entries have the number.
- `compare`'s searches share one budget, as `build`'s do, and spend it from the lowest number up. Once
  a search gives up on a number, the changes already found for it are printed, and no more are sought.
- A line ends with LF or CR LF. One that has another kind of break inside it, such as a bare CR, a form
  feed or U+2028, is a mistake, even in a comment.
- A mask of 0, a value with bits outside its mask, and a number such as `0644` are refused as
  mistakes. An errno is from 1 to 4095.
- The sample's calls that the bitmap answers carry no weight in shaping the graph.
- The sample orders the tests of call numbers, of the values in neighboring rules that compare the same
  bits, and of those in a line's neighboring `!=` conditions on the same bits. Each such group of tests
  is left as a balanced search unless the sample's order is quicker for the sample's own calls. Rules
  and conditions on different bits are tested in the order written.
- Only `kill` ends a process, and it doesn't end that process's children. A `trap` is taken to be
  handled.
- Once a process is killed, the rest of its events are skipped, and children that it would have forked
  never run. Skipped calls count as neither calls nor refusals.
- A name in a trace has letters, digits, `_`, `-` and `.`, and can't be used for a second process. An
  event for a process that's unknown, or that has had its `exit`, is a mistake.
- A NAME.policy or NAME.sample that's a link stops the run if it passes outside the folder, even if it
  comes back or is broken, and the message says that it leaves the folder. An absolute link counts as
  inside if it begins with the folder's real path, or with the path that `run` was given.
- The runtime's advice about package.stet can still come before that message in one case: the folder is
  given by a relative path that has a slash or is a link, and an absolute link goes through another
  path with that ending. Telling the two apart would take access to the working folder.
- A NAME.sample that's any other broken link counts as no sample, but one that links to itself, or into
  a loop, is an error.
- Attaching a policy that a process already has changes nothing. One that it has replaced can be
  attached again, and goes last.
- A process's filters run oldest first, and stop at a `kill`. Each is skipped if its own bitmap has
  the call. A replacement is as old as the filter whose place it took, so its errno wins over later ones.
- A replacement is refused for the first of these that applies: the process lacks OLD, it has NEW, NEW
  is found to be looser, or the search gave up. Each pair of policies gets a budget of its own, as large
  as `compare`'s, so the last two don't depend on the rest of the trace.
- A refused replacement counts nowhere in the table or the totals, and doesn't affect the exit code.
- Until some process has had a policy, each `attach` or `replace` that names it reads its file and its
  sample, even if the event is skipped or refused, and a missing policy or a mistake in either stops the
  run. After that they're never read again. `replace` never reads OLD's file.
- `run` prints refusals as it goes, so those before a mistake in the trace still appear.

### Decided by the owner
- Forking and attaching aren't filtered. They're events of the simulated kernel, with no call number.
- The verdicts and their order are seccomp's.
- When filters give different errnos, the oldest filter's wins, though Linux chooses the newest.
- A condition with no mask compares all 64 bits, even of an argument that Linux reads as an `int`.
- `run` follows no link out of its folder of policies.
- `replace` never loosens a policy, for anyone, even if another of the process's filters covers the
  difference. It may change an errno, even one that came from another filter.
- The bitmap ends at call 1023.
- Leading conditional `any` rules may be copied for each call that has later rules of its own.
- The sample needn't reorder rules on different bits.
- The shared search budget, and the measured limits on time and memory, are acceptable.
