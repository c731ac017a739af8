# sysfilter

Turns a service's system call policy into a compact decision graph with the frequent calls first,
enforces it on simulated processes, and shows what an edit of it changes. Build it with `stet build`,
which writes tmp/main.

## Building a filter

    $ tmp/main build examples/web.policy examples/web.sample
    graph: 28 nodes, at most 11 comparisons deep
    bitmap: 25 calls
    line 14 is unreachable

    call  verdict   count  comparisons
       0  allow      4000         0.00
       1  allow      3000         0.00
     202  allow      2500         2.00
     257  allow       400         3.00
       9  allow        90         5.00
     257  errno 13     10         3.00
    calls: 10000, refused: 10, comparisons per call: 0.67

The sample is optional, and `--graph` lists the nodes. The bitmap has the calls below 1024 that are
allowed whatever their arguments, and they take no comparisons. `--no-bitmap`, on `build` or `run`,
sends every call through the graph.

A **policy** has a rule on each line, and one default. The first rule that matches a call decides it.

    allow 0 1 11-15                            # call numbers and ranges, or `any`
    allow 41 if arg0 == 2 and arg1 & 0xf == 1  # arg0 to arg5, an optional mask, and == or !=
    errno 97 41
    default kill

From the mildest to the strictest, the verdicts are `allow`, `log`, `errno N`, `trap` and `kill`. The
last three are refusals.

**A condition with no mask compares all 64 bits,** but Linux ignores the upper half of an `int`
argument. So 0x100000002 gets past `kill 41 if arg0 == 2`, though Linux reads it as 2. To stop it,
write `kill 41 if arg0 & 0xffffffff == 2`.

A **sample** has `NUMBER [ARG]... [xCOUNT]` on each line, as in `202 0x7f00 0x80 x1500`.

In every file, words are separated by blanks and `#` starts a comment. Numbers are decimal, or begin
with `0x`, `0o` or `0b`. A call number has 32 bits and an argument 64. Missing arguments are 0.

## Unreachable lines and entries

Each number or range on a rule's line is an *entry*. It's *hidden* if its line decides no call with a
number in it, whatever the arguments. After `allow 0-60`, the line `kill 59 322` never kills call 59,
and `build` says so.

| Message | Meaning |
|-|-|
| `line 2 is unreachable` | The line decides no call |
| `line 2 is unreachable for 59 8-9` | It decides some call, but these entries are hidden |
| `line 2 may be unreachable for 60, but the search gave up` | It decides some call, and these entries may or may not be hidden |
| `line 2 may be unreachable, but the search gave up` | It isn't known to decide any call. Its entries aren't listed, even if some are hidden |

You can delete all that the first two messages name, apart from the default, and no verdict changes.

**A range that still decides some call isn't reported,** since exceptions above a range are usually
deliberate. After `allow 59`, the line `kill 50-60` never kills call 59, and draws no message. Nor do
the entries of one line hide each other, so `allow 0-10 5` draws none.

## Running processes

    $ tmp/main run examples examples/attack.trace
    line 4: web: call 57: log
    line 8: worker: call 41: errno 1
    line 9: worker: call 257: errno 13
    line 10: worker: call 59: kill
    process  state   filters  calls  refused  skipped  comparisons
    web      exited        1      3        0        0         5.67
    worker   killed        2      4        3        1         5.50
    calls: 7, refused: 3, comparisons per call: 5.57

A **trace** has one of these on each line:

| Event | What happens |
|-|-|
| `start PROCESS` | A new process starts, with no filters |
| `attach PROCESS NAME` | It adds the folder's NAME.policy, shaped by NAME.sample if there is one |
| `replace PROCESS OLD NEW` | NEW, read as for `attach`, takes OLD's place among its filters, unless that's refused |
| `fork PROCESS CHILD` | The child inherits the filters that its parent has now |
| `call PROCESS NUMBER [ARG]...` | Its filters decide the call, and the strictest verdict wins |
| `exit PROCESS` | It ends |

**Give each revision a new name.** Once any process has had a policy, its name keeps that meaning for the
rest of the run, whatever becomes of its files. Until then, each event uses the policy and its sample as
they are at that moment. So with a trace from a pipe, you can correct a policy that was refused, and try
it again.

A policy or a sample may be a link within the folder. One that passes outside it is refused, even if it
comes back, with a message such as `L/web.policy: the link leaves the folder`.

`build` and `run` exit with 0 even if they report refusals or unreachable rules. Every command exits
with 2 for a file that can't be read or has a mistake, or for output that can't be written.

### Replacing a policy

After `replace`, calls spend no comparisons on OLD, which may be a filter that the process inherited.
Children forked later inherit NEW, and every other process stays as it is.

**A replacement can't loosen a policy,** or a process could shed a filter by swapping it for one that
allows everything. It's accepted only if no call gets a milder verdict from NEW than from OLD, whatever
other filters the process has. So it may tighten verdicts or change an errno, but it can't undo a
tightening, and a revision that permits more needs a newly started process.

On a contrived policy, the search for a milder verdict can give up. **It never does on a lockdown:** a
NEW whose verdicts are all `kill`, or that differs from OLD only by a stricter default. It ignores
changes that aren't looser, so `replace` may accept what `compare` leaves unsettled.

A refused replacement changes nothing, and prints a line such as `line 7: web: replace refused: it
doesn't have v1`. For `replace web v1 v2`, the reason is the first of these that applies:

| Reason | Meaning |
|-|-|
| `it doesn't have v1` | The process lacks OLD, which then needs no file |
| `it already has v2` | It has NEW, even if that's OLD |
| `v2 is looser than v1` | Some call would get a milder verdict from NEW. `compare` shows which, unless it gives up |
| `v2 may be looser than v1, but the search gave up` | No such call was found, but there may be one |

## Comparing two policies

`compare OLD NEW [SAMPLE]` shows what an edit does to every possible call. Here, line 9 was meant to
permit IPv6, and it also permits raw sockets, though no sampled call shows that:

    $ tmp/main compare examples/web.policy examples/edited.policy examples/web.sample
    looser for 41: errno 97 (line 10) -> allow (line 9), example 41 0x2, sampled 0
    stricter for 202: allow (line 12) -> log (line 12), example 202 0x0 0x1, sampled 1000
    different for 257: errno 13 (line 7) -> errno 30 (line 7), example 257 0x0 0x0 0x1, sampled 10
    looser: 1, stricter: 1, different: 1
    sampled: 10000, changed: 1010

A *change* is a pair of lines with different verdicts, one from each policy, where some call is
decided by both. Moving, splitting or rewording rules is no change if every call keeps its verdict.

| Part | Meaning |
|-|-|
| `looser`, `stricter`, `different` | NEW's verdict is milder, or stricter, or both are errnos. Changes are listed in that order, and then by example |
| `for 41 43-45` | The numbers of all the calls that both lines decide |
| `errno 97 (line 10) -> allow (line 9)` | OLD's verdict and line, and NEW's |
| `example 41 0x2` | The least of those calls, by number, then arg0 and so on. It can be pasted into a sample |
| `sampled 10` | With a sample, how many of its calls both lines decide |
| `sampled: 10000, changed: 1010` | With a sample, all its calls, and those whose verdict differs |

On a contrived policy the search can give up, and a line such as `unsettled for 60 70-72: the search
gave up` then follows the changes. For those numbers, changes may be missing and an example needn't be
the least. The sample's counts are still exact. A number is never unsettled if its rules have the same
conditions and verdicts, in the same order, in both policies.

**`compare` exits with 1 if any change is looser or any number is unsettled,** so it can stop a
release. Otherwise it exits with 0, even if a stricter policy would break the sample's traffic.

## What's proved

**Reading a policy**, from the bytes of each line:
- The reader takes from a line exactly the verdict, ranges and conditions that it has, and keeps the
  rules in order with the default last. It refuses a line only if that's a mistake or a second default
  (`PolicyReader`). What a line means is written out separately, in src/grammar.stet.

**Building a filter**, for every policy, sample and call:
- A filter gives the verdict of the first rule that matches, whatever the sample, and with or without
  its bitmap (`Filter.new`, `Filter.decide`).
- A line that the builder finds unreachable decides no call, and one that it finds unreachable for an
  entry decides no call in that entry (`Filter.new`). Deleting such lines and entries, even all at
  once, changes no verdict (`unreachable_entries_can_be_deleted`). The default has to stay. Turning
  these findings into messages is only tested.

**The kernel:**
- A call gets `kill` if any of the process's filters says so, or else `trap`, or else the oldest
  filter's errno among those that give one, or else `log`, or else `allow`. The process dies exactly
  when that's `kill` (`Kernel.call`). So attaching a filter never loosens a verdict, or swaps one errno
  for another (`newer_filters_never_loosen`).
- `start` makes a new process with no filters, and `fork` a new one with its parent's. `attach` adds
  just the filter that it's given. No operation touches any other process, changes a filter or revives a
  process that has ended. None takes a filter from a process, except to put in its place one that gives
  no call a milder verdict (the claims on `Kernel` and its methods).
- `replace` puts NEW exactly where OLD was, or else is refused and changes no process. Either way, no
  call's verdict gets milder for that process. An errno may change, even one that came from another of
  its filters (`Kernel.replace`).
- A replacement is always refused if the process lacks OLD, or else if it has NEW, and those reasons
  are given only then. It's refused as looser only if NEW gives some call a milder verdict, and a
  lockdown is never refused because the search gave up (`Kernel.replace`).

**Playing a trace**, once a line has been read as an event:
- A name always means the same process, which no other name shares. That process loses a filter only
  to one that's at least as strict (the claims on `Simulation`).
- A policy's name is fixed exactly when a process gets that policy, and so never by an event that's
  refused or skipped. From then on it always means the same filter. Until then, each event uses the
  filter made from the bytes that it has just read (`Simulation.play`, and the claims on `Simulation`).
- An event does what the table of events says to the process that it names, and nothing to the others.
  A child gets its parent's filters, and a call gets the verdict that wins among its process's filters.
  A killed process makes no calls, and its later children never run (`Simulation.play`).
- An event is a mistake only if its process is unknown or has had its `exit`, its new name is taken, or
  its policy fails to load (`Simulation.play`).

**Comparing two policies**, for every call:
- If the comparison passes, no call gets a milder verdict from NEW than from OLD
  (`passing_lets_nothing_through`). Turning that into the exit code is only tested.
- A call whose verdict differs has its number listed under the change for its two lines, unless that
  number is unsettled. A number is listed only under changes that some call with it has
  (`Comparison.new`). A change is looser or stricter exactly when NEW's verdict is milder or stricter
  (`Change.kind`).
- Each example gets its change's two verdicts, from its two lines (`Comparison.new`).

**Where the proofs stop:**
- Any search may give up. So it isn't proved that `build` finds what's unreachable, that `compare`
  settles a number, or that `replace` accepts a policy that loosens nothing, unless it's a lockdown.
- Three of the rules above rest on a check as the program runs: that an example is real, that a listed
  number really has its change, and that a policy refused as looser really is. Each example that the
  search finds is tried against the rules, and a wrong one would panic. That the graph has no cycle is
  checked too, as each node is added.
- The proofs don't rule out a panic, and say nothing of time or memory.

## What's only tested
- Splitting files into lines and numbering them, finding NAME.policy and NAME.sample, reading samples
  and traces, and passing each step's result to the next in main. Drawn policies, samples and traces
  go through the real main, and `run`'s output is compared with a model that keeps a list of policies
  for each name. Each kind of line break is tried in each kind of file.
- That a link is said to leave the folder exactly when it does. It's Stet's runtime that refuses one, and
  drawn chains of links are compared with what that will follow.
- Everything that's printed. For drawn policies, a test follows the `--graph` listing and compares its
  verdicts with the rules', and others delete the lines and entries reported as unreachable and do the
  same. The counts of nodes, and of a call's comparisons in `build` and `run`, are checked against the
  listing, and the size of the bitmap against the rules.
- That every unreachable line and hidden entry is found, and that the bitmap has every low call that's
  always allowed. These are compared with trying all calls, on random policies over a few bits, and the
  search is also tried among dozens of rules on other bits. Finding hidden rules is NP-hard, so on a
  contrived policy the search can give up. It then says so and keeps the rule, and the bitmap may lack
  that call.
- What `compare` prints and exits with, that each example is the least, and the sample's counts. For
  drawn policies and edits over a few bits, the whole output is compared with trying all calls.
- That `compare` settles ordinary policies. Drawn policies and most of the large ones in
  test/large_compare.sh have to be settled, and so does a number with the same rules on both sides when
  no effort at all is allowed.
- That an ordinary replacement which loosens nothing is accepted. For drawn revisions, the kernel's
  answers and `run`'s output are compared with trying all calls. Adding `kill` lines, moving them to the
  top and removing `allow` lines have to be accepted when no effort at all is allowed.
- That frequent calls come first and the graph is small. The layout is a heuristic, and not optimal.
  On drawn policies, a sample's calls take no more comparisons than they would with no sample, though
  a contrived policy can break that. A drawn list of `!=` conditions takes the same comparisons as its
  values would on lines of their own.

## Speed

On one core, a trace of 10 million calls plays in about a second. A sample is held in memory, at 64
bytes a line. Building takes:

| Policy | Time | Memory |
|-|-:|-:|
| 100,000 rules on separate calls | 0.2 s | 75 MB |
| 100,000 calls with gaps between them, then 50 conditional `any` rules | 1 s | 130 MB |
| A line of a million entries, half of which the line above hides | 1.3 s | 290 MB |
| 10,000 values of one argument, on one call | 0.2 s | 8 MB |
| 50 conditional `any` rules, then one rule on each of 450 calls, which makes 23,000 nodes | 0.1 s | 13 MB |
| 2,000 nested ranges, each with its own value of one argument | 1 s | 170 MB |
| The same, alternating between two arguments, which makes 2 million nodes | 3 s | 900 MB |
| 1,500 rules on one call, each testing three random bits of 200 | 4 s | 7 MB |
| 10,000 of those | 23 s | 16 MB |

The rules' ranges cut the call numbers into pieces, and each piece is built from all the rules that
apply to it. So overlapping ranges take quadratic time and memory. The search for hidden rules is also
quadratic in the rules that apply to one call. It's shared between pieces where it can be, but a rule
that it can't settle for many at once is searched for in each, so the worst case is cubic.

Hard searches share a budget of a few seconds for the whole policy. The last two policies spend it,
and most of their lines are reported as "may be unreachable". That never affects a verdict.

Comparing takes:

| Policies | Time | Memory |
|-|-:|-:|
| 400 random lines on 300 calls, with six lines and the default edited | 0.1 s | 13 MB |
| 100,000 rules on separate calls, all of them changed | 0.5 s | 120 MB |
| 100,000 calls with gaps between them, then 50 conditional `any` rules, and one more in NEW | 2 s | 170 MB |
| A line of a million entries in each | 2 s | 640 MB |
| 10,000 values of one argument, shuffled and all changed | 0.1 s | 15 MB |
| 10,000 values of one argument, moved to another argument | 11 s | 20 MB |
| 2,000 nested ranges, with one removed | 2 s | 20 MB |
| 1,500 rules that each test three random bits, with one removed, which is unsettled | 5 s | 14 MB |

For each piece, `compare` searches every pair of rules that could decide the same call, after dividing
any long list of one argument's values. Rules that keep their order need no search, so it's slowest
when many overlapping rules are reordered or replaced.

`replace` searches only the pairs whose verdict gets milder, and stops at the first such call. These
runs attach OLD and replace it, and most of their time goes on building the two graphs:

| Policies | Time | Memory |
|-|-:|-:|
| Lists of 5,000 values on two arguments, which change places | 3 s | 16 MB |
| 400 random lines of flags on 300 calls, with the `allow` lines removed | 0.3 s | 13 MB |
| 900 rules that each test three random bits, replaced by `default kill` | 3 s | 8 MB |

It searches once for each OLD and NEW, however many processes ask. For that, `run` keeps each policy's
rules in memory beside its graph. A policy that no process has had is read for every event that names
it, but it's built and searched again only if its bytes or its sample's have changed. Each version that
was built stays in memory.

## The code

| Files in src/ | Job |
|-|-|
| grammar, rules | What a policy's lines and its rules mean, which the claims refer to |
| reach, sifting, spans | The search for hidden rules, and the call numbers for which each line isn't hidden |
| pieces, plan, switches | Rules become shared many-way switches, with no regard to traffic |
| layout, graph | The sample orders each switch's comparisons |
| bitmap, filter, kernel | Enforcing them |
| changes, comparison, impact | What a change is, all the changes between two policies, and the sample's calls under each |
| sides, pairs, least, memo | The search for one piece's changes, and for their least examples |
| loosening | The search for one call that a replacement would give a milder verdict |
| words, policy_file, sample, events, inputs, links | Reading files |
| main, report, change_report, simulation, tally | The commands |
