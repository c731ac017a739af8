# sysfilter

Turns a service's system call policy into a compact decision graph with the frequent calls first,
and enforces it on simulated processes. Build it with `stet build`, which writes tmp/main.

## Building a filter

    $ tmp/main build examples/web.policy examples/web.sample
    graph: 28 nodes, at most 11 comparisons deep
    bitmap: 25 calls
    line 14 is unreachable

    call  verdict   count  comparisons
       0  allow      4000         0.00
       1  allow      3000         0.00
     202  allow      2500         2.00
     257  allow       400         3.00
       9  allow        90         5.00
     257  errno 13     10         3.00
    calls: 10000, refused: 10, comparisons per call: 0.67

The sample is optional, and `--graph` lists the nodes. The bitmap has the calls below 1024 that are
allowed whatever their arguments, and they take no comparisons. `--no-bitmap`, on either command,
sends every call through the graph.

A **policy** has a rule on each line, and one default. The first rule that matches a call decides it.

    allow 0 1 11-15                            # call numbers and ranges, or `any`
    allow 41 if arg0 == 2 and arg1 & 0xf == 1  # arg0 to arg5, an optional mask, and == or !=
    errno 97 41
    default kill

From the mildest to the strictest, the verdicts are `allow`, `log`, `errno N`, `trap` and `kill`. The
last three are refusals.

**A condition with no mask compares all 64 bits,** but Linux ignores the upper half of an `int`
argument. So 0x100000002 gets past `kill 41 if arg0 == 2`, though Linux reads it as 2. To stop it,
write `kill 41 if arg0 & 0xffffffff == 2`.

A **sample** has `NUMBER [ARG]... [xCOUNT]` on each line, as in `202 0x7f00 0x80 x1500`.

In every file, words are separated by blanks and `#` starts a comment. Numbers are decimal, or begin
with `0x`, `0o` or `0b`. A call number has 32 bits and an argument 64. Missing arguments are 0.

## Unreachable lines and entries

Each number or range on a rule's line is an *entry*. It's *hidden* if its line decides no call with a
number in it, whatever the arguments. After `allow 0-60`, the line `kill 59 322` never kills call 59,
and `build` says so.

| Message | Meaning |
|-|-|
| `line 2 is unreachable` | The line decides no call |
| `line 2 is unreachable for 59 8-9` | It decides some call, but these entries are hidden |
| `line 2 may be unreachable for 60, but the search gave up` | It decides some call, and these entries may or may not be hidden |
| `line 2 may be unreachable, but the search gave up` | It isn't known to decide any call. Its entries aren't listed, even if some are hidden |

You can delete all that the first two messages name, apart from the default, and no verdict changes.

**A range that still decides some call isn't reported,** since exceptions above a range are usually
deliberate. After `allow 59`, the line `kill 50-60` never kills call 59, and draws no message. Nor do
the entries of one line hide each other, so `allow 0-10 5` draws none.

## Running processes

    $ tmp/main run examples examples/attack.trace
    line 4: web: call 57: log
    line 8: worker: call 41: errno 1
    line 9: worker: call 257: errno 13
    line 10: worker: call 59: kill
    process  state   filters  calls  refused  skipped  comparisons
    web      exited        1      3        0        0         5.67
    worker   killed        2      4        3        1         5.50
    calls: 7, refused: 3, comparisons per call: 5.57

A **trace** has one of these on each line:

| Event | What happens |
|-|-|
| `start PROCESS` | A new process starts, with no filters |
| `attach PROCESS NAME` | It adds the folder's NAME.policy, shaped by NAME.sample if there is one |
| `fork PROCESS CHILD` | The child inherits the filters that its parent has now |
| `call PROCESS NUMBER [ARG]...` | Its filters decide the call, and the strictest verdict wins |
| `exit PROCESS` | It ends |

Both commands exit with 0 even if they report refusals or unreachable rules, and with 2 for a file
that can't be read or has a mistake, or for output that can't be written.

## What's proved

**Reading a policy**, from the bytes of each line:
- The reader takes from a line exactly the verdict, ranges and conditions that it has, and keeps the
  rules in order with the default last. It refuses a line only if that's a mistake or a second default
  (`PolicyReader`). What a line means is written out separately, in src/grammar.stet.

**Building a filter**, for every policy, sample and call:
- A filter gives the verdict of the first rule that matches, whatever the sample, and with or without
  its bitmap (`Filter.new`, `Filter.decide`).
- A line that the builder finds unreachable decides no call, and one that it finds unreachable for an
  entry decides no call in that entry (`Filter.new`). Deleting such lines and entries, even all at
  once, changes no verdict (`unreachable_entries_can_be_deleted`). The default has to stay. Turning
  these findings into messages is only tested.

**The kernel:**
- A call gets `kill` if any of the process's filters says so, or else `trap`, or else the oldest
  filter's errno among those that give one, or else `log`, or else `allow`. The process dies exactly
  when that's `kill` (`Kernel.call`). So a newer filter never loosens a verdict, or swaps one errno
  for another (`newer_filters_never_loosen`).
- `start` makes a new process with no filters, and `fork` a new one with its parent's. `attach` adds
  just the filter that it's given. No operation touches any other process, changes a filter, takes one
  from a process or revives a process that has ended (the claims on `Kernel` and its methods).

**Playing a trace**, once a line has been read as an event:
- A name always means the same process, which no other name shares, and which keeps its filters. A
  policy's name always means the filter that was loaded for that name (the claims on `Simulation`).
- An event does to the process that it names what the table above says, and nothing to the others. A
  forked name gets its parent's filters, and a call gets the verdict that wins among its name's
  filters. A killed process makes no calls, and its later children never run (`Simulation.play`).
- An event is refused only if its process is unknown or has had its `exit`, its new name is taken, or
  its policy fails to load (`Simulation.play`).

The proofs don't rule out a panic, and say nothing of time or memory. That the graph has no cycle is
checked as each node is added.

## What's only tested
- Splitting files into lines and numbering them, finding NAME.policy and NAME.sample, reading samples
  and traces, and passing each step's result to the next in main. Drawn policies, samples and traces
  go through the real main, and `run`'s output is compared with a model that keeps a list of policies
  for each name. Each kind of line break is tried in each kind of file.
- Everything that's printed. For drawn policies, a test follows the `--graph` listing and compares its
  verdicts with the rules', and others delete the lines and entries reported as unreachable and do the
  same. The counts of nodes, and of a call's comparisons in `build` and `run`, are checked against the
  listing, and the size of the bitmap against the rules.
- That every unreachable line and hidden entry is found, and that the bitmap has every low call that's
  always allowed. These are compared with trying all calls, on random policies over a few bits, and the
  search is also tried among dozens of rules on other bits. Finding hidden rules is NP-hard, so on a
  contrived policy the search can give up. It then says so and keeps the rule, and the bitmap may lack
  that call.
- That frequent calls come first and the graph is small. The layout is a heuristic, and not optimal.
  On drawn policies, a sample's calls take no more comparisons than they would with no sample, though
  a contrived policy can break that.

## Speed

On one core, a trace of 10 million calls plays in about a second. A sample is held in memory, at 64
bytes a line. Building takes:

| Policy | Time | Memory |
|-|-:|-:|
| 100,000 rules on separate calls | 0.2 s | 75 MB |
| 100,000 calls with gaps between them, then 50 conditional `any` rules | 1 s | 130 MB |
| A line of a million entries, half of which the line above hides | 1.3 s | 290 MB |
| 10,000 values of one argument, on one call | 0.2 s | 8 MB |
| 50 conditional `any` rules, then one rule on each of 450 calls, which makes 23,000 nodes | 0.1 s | 13 MB |
| 2,000 nested ranges, each with its own value of one argument | 1 s | 170 MB |
| The same, alternating between two arguments, which makes 2 million nodes | 3 s | 900 MB |
| 1,500 rules on one call, each testing three random bits of 200 | 4 s | 7 MB |
| 10,000 of those | 23 s | 16 MB |

The rules' ranges cut the call numbers into pieces, and each piece is built from all the rules that
apply to it. So overlapping ranges take quadratic time and memory. The search for hidden rules is also
quadratic in the rules that apply to one call. It's shared between pieces where it can be, but a rule
that it can't settle for many at once is searched for in each, so the worst case is cubic.

Hard searches share a budget of a few seconds for the whole policy. The last two policies spend it,
and most of their lines are reported as "may be unreachable". That never affects a verdict.

## The code

| Files in src/ | Job |
|-|-|
| grammar, rules | What a policy's lines and its rules mean, which the claims refer to |
| reach, sifting, spans | The search for hidden rules, and the call numbers for which each line isn't hidden |
| plan, switches | Rules become shared many-way switches, with no regard to traffic |
| layout, graph | The sample orders each switch's comparisons |
| bitmap, filter, kernel | Enforcing them |
| words, policy_file, sample, events, inputs | Reading files |
| main, report, simulation, tally | The commands |
