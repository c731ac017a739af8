# Reviews

## 2027-01-07, at f753b4e
I found no wrong verdict, no way to shed a filter and no panic. I found one bug, which is about time
and memory.

### Bug: `replace` takes minutes and gigabytes to accept a plain tightening
This revision moves a list of `kill` rules above a list of `allow` rules:

    seq 5000 | sed 's/^/allow 16 if arg1 == /' > a
    seq 5000 | sed 's/^/kill 16 if arg2 == /' > k
    { cat a k; echo 'default errno 1'; } > v1.policy
    { cat k a; echo 'default errno 1'; } > v2.policy
    printf 'start w\nattach w v1\nreplace w v1 v2\n' > t
    tmp/main run . t

- **The right answer** is to accept it in seconds. The only verdicts that change become `kill`, and
  `replace` prints no list of changes. Attaching both policies takes 3 s and 14 MB. The policy is large,
  but 10,000 values on one call is a size in README.md's tables, whose slowest comparison takes 11 s.
- **The program** accepted it after 319 s, with two other jobs on the machine, and used 8 GB. With
  lists of 3,000 and the machine to itself it took 53 s and 3 GB, and with lists of 1,000, 3 s.
  Refusing the opposite revision takes as long: 57 s for lists of 3,000.
- A much shorter policy can be slow too. One had 400 random lines on 300 calls, each testing two or
  three flag bits, and a fifth of them were `any` rules. It builds in 0.3 s, but replacing it with a
  copy that has no `allow` lines, which can't be looser, took about a minute.

### For the owner to decide
1. **A revision that permits even one more call is refused,** as is undoing a tightening. It's the
   first question in NOTES.md. The ticket's services would need a restart for such a revision.
2. **A refused replacement leaves `run`'s exit code at 0,** as the ticket says. Since the search can give
   up, that can now happen to a pure tightening. With the first 600 rules of the tangle in
   test/large_compare.sh, and `default allow`, even a NEW of just `default kill` gets "may be looser".
   The process keeps the looser policy. `attach` still works. I saw this only on contrived policies.
3. **A child can override the errno of a filter that it keeps.** A parent has `default allow` and then a
   filter with `errno 1 5`. Its child replaces the first with one that has `errno 13 5`, and now gets 13
   for call 5. NOTES.md's question speaks only of the replaced filter's own errno.
4. **`run` reads each policy once, and says nothing if the file changes.** With a trace from a pipe, I
   changed v.policy from `default allow` to `default kill` after its first `attach`. A process that
   attached it later was still allowed call 59. So each revision needs a new name, which README.md
   doesn't say.
5. **The sample doesn't order a list of `!=` conditions.** With `kill 16 if arg1 != 0 and arg1 != 7 and …`
   for 300 values, a sample of just the last value takes 301 comparisons per call. The same policy as
   300 `allow` lines takes 2.
6. **A NAME.sample that's a broken link stops `run` with 2** if it points out of the folder, or at
   itself. NOTES.md says that a broken link counts as no sample, and also that no link out is followed.

### What I tried
- 5,090 drawn families of four policies, against an independent model that's exact over all 384 bits of
  the arguments. They had masks up to 64 bits, call numbers around 1023 and 2^32 - 1, and counts of
  2^63 - 1. Unreachable lines and entries, the bitmap's size, verdicts by the `--graph` listing, the
  sample's totals, and the whole output of `compare` and of `run`, with forks and replacements, all agreed.
- Odd numbers, names, byte-order marks, line breaks and control characters. Links into and out of the
  folder, pipes as files, output appended to the trace, and a full or closed output.
- About 140 edits of large policies: lists of values, prefixes, `any` rules and flags. Also a chain of
  500,000 forks, 2,000 revisions in a row, 2,000 filters on a process and a line of 100,000 conditions.

## 2027-01-07, a second review, at 6a71968
I found no new bug. The code hasn't changed since the review above, so its bug and questions stand.

### For the owner to decide
1. **A policy that's cut short is enforced without warning, if its `default` survives.** The default may
   come first, and a last line needs no line break. The first 20 bytes of
   `default allow\nkill 59 322\nkill 101\n` end in `kill 5`, and `run` then allows call 59 and exits
   with 0. With the default last, a cut in any earlier line is refused. README.md doesn't advise that.
2. **A refused replacement fixes what NEW means for the rest of the run.** With a trace from a pipe,
   `replace w v1 v2` was refused as looser. I changed v2.policy from `default allow` to `default kill`,
   and after `attach w v2`, call 59 was only logged, by v1. Without the refused line it's killed.
   README.md says that a name keeps the filter first loaded for it, but this is an exception to "a
   refused replacement changes nothing". It's the same choice as question 4 above.
3. **An `errno` line that leaves out its code is read as another rule.** `errno 59 322`, meant to refuse
   both calls, gives errno 59 to call 322 and leaves 59 to the default. The format can't tell them apart.
4. **`run`'s memory grows with every process, even those that have exited.** Three million children that
   each make one call and exit took 4 s and 2 GB. README.md gives no figure for this.
5. **Some links that end inside the folder are refused,** with exit code 2. One is
   `L/web.policy -> ../L/v1.policy`. Another is an absolute link by way of a second name for the folder.
   The first message then tells the operator to edit package.stet, which a user of the command can't do.

### What I tried
- 3,875 drawn pairs of policies, of 20 to about 200 lines on at most 40 calls, with samples of up to 3,000
  lines. These sizes are meant to reach the shortcuts for overlapping ranges, long lists and big samples.
  An independent model made of truth tables agreed on all of `compare`'s output and its exit code, the
  unreachable lines and entries, the bitmap's size, verdicts by the listing, and whether `replace` finds
  NEW looser. No listing had a node that nothing leads to.
- Whether an ordinary policy can make a search give up. None did, among 49,000 drawn policies and edits
  that mix lists of values, `!=` lists, flags and size limits on one call. Nor did about 50 written by
  hand, such as tables over several arguments, ranges spelled as prefixes, and allow lists reworded as
  deny lists.
- A tangle that's too hard to search, above the example's rules. The example's changes were still found,
  the sample's total was exact, and reversing each tangled line's conditions left it settled.
- 3,000 drawn policies with skewed samples, following both listings. None was slower for its own sample,
  and the printed comparisons per call were right.
- Folders with odd names, including bytes that aren't UTF-8, and policies named `.`, `..` and `-`. Chains
  of links, `..` after a link, and links that try to leave the folder. Empty files, folders as files,
  UTF-16, the program's output as its input, a live trace, and signals in the middle of a command.
