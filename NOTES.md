# Notes

## Rules that must always hold
1. Every call gets the verdict that I'd get by reading my rules in order, whatever the sample, and
   whether it comes from the graph, from the bitmap or from following the `--graph` listing by hand.
2. A filter is built from every range and condition that I wrote, or else my policy is refused.
3. I can delete every entry and every rule's line that's reported as unreachable, all at once, and no
   call's verdict changes.
4. Every hidden entry is reported, by itself or with its whole line, unless the report says that the
   search gave up on it or on its line.
5. With several filters attached, the strictest verdict wins.
6. Neither a process nor its children can shed a filter. One can be replaced only by a filter that
   gives no call a milder verdict.
7. A replacement affects no process but the one that it names, and the children that it forks later.
   One that's refused changes nothing that happens later.
8. If `compare` exits with 0, no call gets a milder verdict from NEW than from OLD.
9. Every call whose verdict differs falls under a printed change, unless its number is reported as
   unsettled.
10. Every example really gets the two verdicts shown, from the two lines shown.

## Other rules

### Files
- A line ends with LF or CR LF. One that has another kind of break inside it, such as a bare CR, a form
  feed or U+2028, is a mistake, even in a comment.
- A mask of 0, a value with bits outside its mask, and a number such as `0644` are mistakes.
- A link that passes outside `run`'s folder gets `the link leaves the folder`, even if it's broken. An
  absolute link is inside if it begins with the folder's real path, or with the path that `run` was
  given. A NAME.sample that's any other broken link counts as no sample, but one that loops is an
  error. The runtime's advice about package.stet comes first only if the folder's path is relative and
  has a slash or is a link, and an absolute link goes through another path with that ending.

### Building
- Messages about what's unreachable are in order of line, and a line's hidden entries come before its
  unsettled ones. The default has no entries, and is reported as a whole if nothing reaches it.
- Entries are listed in the order written, in decimal, and without repeats. A range whose ends are
  equal is listed as one number.
- The sample's calls that the bitmap answers carry no weight in shaping the graph.
- The sample orders the tests of call numbers, of the values in neighboring rules that compare the same
  bits, and of those in a line's neighboring `!=` conditions on the same bits. Each such group of tests
  is a balanced search unless the sample's order is quicker for the sample's own calls. Rules and
  conditions on different bits are tested in the order written.

### Searches
- Each policy that's built, each comparison and each pair of policies in a `replace` has a budget of
  its own, of the same size. Once hard searches have spent it, the later ones get only a short try. A
  rule or an entry that isn't settled stays in the graph.
- `compare` spends its budget from the lowest number up, whatever the sample. Once it gives up on a
  number, the changes already found for it are printed, and no more are sought.
- A number is never unsettled if the rules that apply to it have the same conditions and verdicts, in
  the same order, in both policies. A line's conditions may be in any order, and it counts once
  however many of its entries have the number.

### Running
- A name in a trace has letters, digits, `_`, `-` and `.`, and can't be used for a second process. An
  event for a process that's unknown, or that has had its `exit`, is a mistake.
- Forking and attaching aren't filtered. They're events of the simulated kernel, with no call number.
- Once a process is killed, the rest of its events are skipped. Skipped calls and refused replacements
  count as neither calls nor refusals.
- Attaching a policy that a process already has changes nothing. One that it has replaced can be
  attached again, and goes last.
- A process's filters run oldest first, and stop at a `kill`. Each is skipped if its own bitmap has
  the call. A replacement is as old as the filter whose place it took, so its errno wins over later ones.
- Until some process has had a policy, even a skipped or refused event reads its file and its sample,
  and a missing policy or a mistake in either stops the run. `replace` never reads OLD's file.
- `run` prints refusals as it goes, so those before a mistake in the trace still appear.
