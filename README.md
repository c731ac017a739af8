# sysfilter

Turns a service's system call policy into a compact decision graph with the frequent calls first,
and enforces it on simulated processes. Build it with `stet build`, which writes tmp/main.

## Building a filter

    $ tmp/main build examples/web.policy examples/web.sample
    graph: 28 nodes, at most 11 comparisons deep
    bitmap: 25 calls
    line 14 is unreachable

    call  verdict   count  comparisons
       0  allow      4000         0.00
       1  allow      3000         0.00
     202  allow      2500         2.00
     257  allow       400         3.00
       9  allow        90         5.00
     257  errno 13     10         3.00
    calls: 10000, refused: 10, comparisons per call: 0.67

The sample is optional, and `--graph` lists the nodes. The bitmap has the calls below 1024 that are
allowed whatever their arguments, and they take no comparisons. `--no-bitmap`, on either command,
sends every call through the graph.

A **policy** has a rule on each line, and one default. The first rule that matches a call decides it.

    allow 0 1 11-15                            # call numbers and ranges, or `any`
    allow 41 if arg0 == 2 and arg1 & 0xf == 1  # arg0 to arg5, an optional mask, and == or !=
    errno 97 41
    default kill

From the mildest to the strictest, the verdicts are `allow`, `log`, `errno N`, `trap` and `kill`. The
last three are refusals.

A **sample** has `NUMBER [ARG]... [xCOUNT]` on each line, as in `202 0x7f00 0x80 x1500`.

In every file, words are separated by blanks and `#` starts a comment. Numbers are decimal, or begin
with `0x`, `0o` or `0b`. A call number has 32 bits and an argument 64. Missing arguments are 0.

## Running processes

    $ tmp/main run examples examples/attack.trace
    line 4: web: call 57: log
    line 8: worker: call 41: errno 1
    line 9: worker: call 257: errno 13
    line 10: worker: call 59: kill
    process  state   filters  calls  refused  skipped  comparisons
    web      exited        1      3        0        0         5.67
    worker   killed        2      4        3        1         5.50
    calls: 7, refused: 3, comparisons per call: 5.57

A **trace** has one of these on each line:

| Event | What happens |
|-|-|
| `start PROCESS` | A new process starts, with no filters |
| `attach PROCESS NAME` | It adds the folder's NAME.policy, shaped by NAME.sample if there is one |
| `fork PROCESS CHILD` | The child inherits the filters that its parent has now |
| `call PROCESS NUMBER [ARG]...` | Its filters decide the call, and the strictest verdict wins |
| `exit PROCESS` | It ends |

Both commands exit with 0 even if they report refusals or unreachable rules, and with 2 for a file
that can't be read or has a mistake.

## What's proved

For every policy, sample and call, once the files have been read:
- A filter gives the verdict of the first rule that matches, whatever the sample, and with or without
  its bitmap (`Filter.new`, `Filter.decide`).
- A line that the builder finds unreachable decides no call (`Filter.new`).
- The kernel's verdict is the strictest of those that the process's filters give. No filter can undo
  another's refusal, and the process dies exactly when one of them says `kill` (`Kernel.call`).
- A child starts with its parent's filters, and no operation of the kernel changes a filter or takes
  one from a process (`Kernel.fork`, and the claims on `Kernel`).

The proofs don't rule out a panic. That the graph has no cycle is checked as each node is added.

## What's only tested
- Reading the three formats, matching a trace's names to processes and filters, and the reports,
  including their counts of comparisons.
- That every unreachable line is found, and that the bitmap has every low call that's always allowed.
  Both are compared with trying all calls, on random policies over a few bits. Finding hidden rules
  is NP-hard, so on a contrived policy the search can give up. It then says so and keeps the rule.
- That frequent calls come first and the graph is small. The layout is a heuristic, and not optimal.
- That the verdicts rank in the order given above, and which of two different errnos is returned.

## Speed

On one core, 100,000 rules on separate calls build in 0.3 s, and a trace of 10 million calls plays in
1.2 s. A sample is held in memory, at 64 bytes a line. Building takes time quadratic in the rules that
apply to one call number, which is 0.6 s for 10,000.

## The code

| Files in src/ | Job |
|-|-|
| rules, reach | What rules mean, and the search for hidden ones |
| plan, switches | Rules become shared many-way switches, with no regard to traffic |
| layout, graph | The sample orders each switch's comparisons |
| bitmap, filter, kernel | Enforcing them |
| words, policy_file, sample, events, inputs | Reading files |
| main, report, simulation, tally | The commands |
