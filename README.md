# sysfilter

sysfilter helps you limit a service to the system calls that it needs. You write a policy, which is a
list of rules, and `build` turns it into a compact decision graph with the frequent calls first. `run`
enforces policies on simulated processes, and `compare` shows what an edit of a policy changes.

## Building a filter

Run `stet build` to make the program, tmp/main. Then give that a policy and a sample of normal traffic:

    $ cat examples/web.policy
    # A web server on x86-64 Linux. The first rule that matches a call decides it.
    allow 0 1 3 5 8 19 20               # read, write, close, fstat, lseek, readv, writev
    allow 11-15 60 231                  # munmap, brk, signals, exit
    allow 44-50 54 232 233 288          # sockets and epoll
    allow 9 10 if arg2 & 4 == 0         # mmap and mprotect, without PROT_EXEC
    allow 257 if arg2 & 0o103 == 0      # openat, to read a file that exists
    errno 13 257                        # any other openat gets EACCES
    allow 41 if arg0 == 2 and arg1 & 0xf == 1   # socket, for TCP over IPv4
    allow 41 if arg0 == 10 and arg1 & 0xf == 1  # or IPv6
    errno 97 41
    allow 202 if arg1 & 0x7f == 0       # futex wait
    allow 202 if arg1 & 0x7f == 1       # futex wake
    log 56 57                           # clone and fork
    allow 257 if arg2 == 0o101          # a mistake: line 7 has already refused this
    default kill
    $ cat examples/web.sample
    # NUMBER [ARG]... [xCOUNT]
    0 5 x4000
    1 5 x3000
    202 0x7f00 0x80 x1500
    202 0x7f00 0x81 x1000
    257 3 0x7f10 0o2000000 x400
    9 0 4096 3 x90
    257 3 0x7f10 0o101 x10
    $ tmp/main build examples/web.policy examples/web.sample
    graph: 28 nodes, at most 11 comparisons deep
    bitmap: 25 calls
    line 14 is unreachable

    call  verdict   count  comparisons
       0  allow      4000         0.00
       1  allow      3000         0.00
     202  allow      2500         2.00
     257  allow       400         3.00
       9  allow        90         5.00
     257  errno 13     10         3.00
    calls: 10000, refused: 10, comparisons per call: 0.67

Line 14 is the one that's marked as a mistake. The bitmap has the calls below 1024 that are allowed
whatever their arguments, and they take no comparisons. The sample is optional. `--graph` lists the
nodes, and `--no-bitmap`, on `build` or `run`, sends every call through the graph.

### Writing a policy

Each rule has a verdict, then call numbers, ranges or `any`, and perhaps conditions. A condition
compares one of `arg0` to `arg5`, with an optional mask, by `==` or `!=`. The first rule that matches
a call decides it, and the policy's one `default` decides the rest, wherever it's written.

The verdicts are seccomp's. Here they are from the mildest to the strictest:

| Verdict | What it does |
|-|-|
| `allow` | The call goes ahead. |
| `log` | The call goes ahead, and is reported. |
| `errno N` | The call is refused with error N, from 1 to 4095, and the process goes on. |
| `trap` | The call is refused with a signal. `run` assumes that the process handles it and goes on. |
| `kill` | The call is refused and the process ends. Its children go on. |

In every file, blanks separate words and `#` starts a comment. Numbers are decimal, or begin with `0x`,
`0o` or `0b`. A call number has 32 bits and an argument has 64. Missing arguments are 0.

Some mistakes draw no message:
- **Put the default last,** so that a file that's cut short in an earlier line is refused. If the
  default survives the cut, what's left may be enforced as the whole policy.
- **The first number after `errno` is the error.** `errno 59 322` gives errno 59 to call 322, and says
  nothing of call 59.
- **A condition with no mask compares all 64 bits,** but Linux ignores the upper half of an `int`
  argument. So 0x100000002 gets past `kill 41 if arg0 == 2`. To stop it, write
  `kill 41 if arg0 & 0xffffffff == 2`.

### Unreachable lines and entries

Each number or range in a rule is an *entry*. It's *hidden* if its line decides no call with a number in
it, as 59 is when `kill 59 322` follows `allow 0-60`.

| Message | Meaning |
|-|-|
| `line 2 is unreachable` | The line decides no call. |
| `line 2 is unreachable for 59 8-9` | It decides some call, but these entries are hidden. |
| `line 2 may be unreachable for 60, but the search gave up` | It decides some call, and these entries may be hidden. |
| `line 2 may be unreachable, but the search gave up` | It isn't known to decide any call, and its entries aren't listed. |

You can delete all that the first two messages name, apart from the default, and no verdict changes.

**A range that still decides some call isn't reported.** After `allow 59`, the line `kill 50-60` never
kills call 59, and draws no message. Nor do the entries of one line hide each other.

## Running processes

`run` takes a folder of policies, and a trace of what some processes do:

    $ cat examples/attack.trace
    start web
    attach web web
    call web 41 2 1
    call web 57
    fork web worker
    attach worker worker
    call worker 0 5
    call worker 41 2 1          # its own filter refuses a socket
    call worker 257 3 0 0o101   # its parent's refuses to write a file
    call worker 59              # and kills it for execve
    call worker 1 5
    call web 1 5
    exit web
    $ tmp/main run examples examples/attack.trace
    line 4: web: call 57: log
    line 8: worker: call 41: errno 1
    line 9: worker: call 257: errno 13
    line 10: worker: call 59: kill
    process  state   filters  calls  refused  skipped  comparisons
    web      exited        1      3        0        0         5.67
    worker   killed        2      4        3        1         5.50
    calls: 7, refused: 3, comparisons per call: 5.57

| Event | What happens |
|-|-|
| `start PROCESS` | A new process starts, with no filters. |
| `attach PROCESS NAME` | It adds the folder's NAME.policy, shaped by NAME.sample if there is one. |
| `replace PROCESS OLD NEW` | NEW, read as for `attach`, takes OLD's place among its filters, unless that's refused. |
| `fork PROCESS CHILD` | The child inherits the filters that its parent has now. |
| `call PROCESS NUMBER [ARG]...` | Its filters decide the call, and the strictest verdict wins. Among errnos the oldest filter's wins, though Linux chooses the newest. |
| `exit PROCESS` | It ends. |

**Give each revision a new name.** Once any process has had a policy, its name keeps that meaning for the
rest of the run. Until then, each event reads the files again, so with a trace from a pipe you can
correct a policy that was refused.

A policy or a sample may be a link within the folder. A link that passes outside it stops the run, even
if it comes back.

`build` and `run` exit with 0 even if they report refusals or unreachable rules. Every command exits
with 2 for a file that can't be read or has a mistake, or for output that can't be written.

### Replacing a policy

**A replacement can't loosen a policy,** or a process could shed a filter by swapping it. OLD may be
inherited, and NEW may change an errno, but it must give no call a milder verdict, whatever other
filters the process has. So a revision that permits more needs a newly started process.

A refused replacement changes nothing. For `replace web v1 v2`, `run` prints the first of these reasons
that applies:

| Reason | Meaning |
|-|-|
| `it doesn't have v1` | The process lacks OLD. |
| `it already has v2` | It has NEW, even if that's OLD. |
| `v2 is looser than v1` | Some call would get a milder verdict. `compare` shows which, unless it gives up. |
| `v2 may be looser than v1, but the search gave up` | No such call was found, but there may be one. |

The search never gives up on a *lockdown*, which is a NEW whose verdicts are all `kill`, or that differs
from OLD only by a stricter default. It ignores changes that aren't looser, so `replace` may accept what
`compare` leaves unsettled.

## Comparing two policies

`compare OLD NEW [SAMPLE]` shows what an edit does to every possible call. This edit changes three lines.
Line 9 is now `allow 41 if arg0 & 2 == 2`, which permits raw sockets, though no sampled call shows that:

    $ tmp/main compare examples/web.policy examples/edited.policy examples/web.sample
    looser for 41: errno 97 (line 10) -> allow (line 9), example 41 0x2, sampled 0
    stricter for 202: allow (line 12) -> log (line 12), example 202 0x0 0x1, sampled 1000
    different for 257: errno 13 (line 7) -> errno 30 (line 7), example 257 0x0 0x0 0x1, sampled 10
    looser: 1, stricter: 1, different: 1
    sampled: 10000, changed: 1010

A *change* is a pair of lines with different verdicts, one from each policy, that decide the same call.
It's `different` if both verdicts are errnos. Each is printed once, with the numbers of all such calls,
the least of them (by number, then arg0 and so on), and how many the sample has. Changes are listed by
kind and then by example, and you can paste an example into a sample.

On a contrived policy, a line such as `unsettled for 60 70-72: the search gave up` may follow. For those
numbers, changes may be missing and an example needn't be the least, but the sample's counts are exact.

**`compare` exits with 1 if any change is looser or any number is unsettled,** so it can stop a
release. Otherwise it exits with 0, even if a stricter policy would break the sample's traffic.

## What's proved

- **A policy's line is read as it's written,** and is refused only if it's a mistake or a second default
  (`PolicyReader`, against src/grammar.stet).
- **A filter gives the verdict of the first rule that matches,** whatever the sample, and with or
  without its bitmap (`Filter.new`, `Filter.decide`).
- **What's found unreachable can be deleted,** all at once, and no verdict changes. The default has to
  stay (`unreachable_entries_can_be_deleted`).
- **The strictest verdict wins,** and among errnos the oldest filter's. A process dies exactly when
  that's `kill` (`Kernel.call`), and attaching a filter loosens nothing (`newer_filters_never_loosen`).
- **No process sheds a filter.** A child gets its parent's, and a process loses one only to one that
  gives no call a milder verdict. No filter is changed, and no process is revived (`Kernel`, `Simulation`).
- **A replacement takes OLD's place, or else changes no process.** Either way, no verdict gets milder,
  though an errno may change, even one from another filter. The first three reasons for refusing are
  given only when they're true, and the search never gives up on a lockdown (`Kernel.replace`).
- **An event does what the table says** to the process that it names, and nothing to the others. A killed
  process makes no calls, and its later children never run. An event is a mistake only if its process
  is unknown or has exited, its new name is taken, or its policy fails to load (`Simulation.play`).
- **A policy's name is fixed exactly when a process gets that policy.** Until then, each event uses the
  filter made from the bytes that it has just read (`Simulation.play`).
- **If a comparison passes, no call gets a milder verdict** (`passing_lets_nothing_through`). A call whose
  verdict differs has its number listed under its change, unless that number is unsettled. Each listed
  number and example really has its change (`Comparison.new`), which is called looser or stricter
  exactly when it is (`Change.kind`).

### Where the proofs stop

- Any search may give up. So it isn't proved that `build` finds what's unreachable, that `compare`
  settles a number, or that `replace` accepts a policy that loosens nothing, unless it's a lockdown.
- That an example is real, that a listed number has its change, and that a policy refused as looser is
  looser all rest on a check as the program runs. Each example is tried against the rules, and a wrong
  one would panic. That the graph has no cycle is also checked as it's built.
- The proofs don't rule out a panic, and say nothing of time or memory.

## What's only tested

Most of these are tested on drawn policies over a few bits, against plain models that try every call.

- Finding files, splitting them into lines, reading samples and traces, and passing each step's result
  to the next are only tested. So are the exit codes and all that's printed, including the `--graph`
  listing and the counts.
- Tests show that ordinary policies are settled: `build` finds every hidden entry, the bitmap has every
  call that it could, `compare` finds the least examples, and `replace` accepts what loosens nothing.
- Tests show that frequent calls come first and the graph is small. The layout is a heuristic, and on a
  contrived policy a sample can make its own calls slower.
- Stet's runtime refuses a link out of the folder. That the message agrees with it is only tested.

## Time and memory

On one core, 100,000 rules on separate calls are built or compared in under a second, and a trace of
10 million calls plays in about a second. These things cost more:

- Overlapping ranges take quadratic time and memory to build, and cubic time at worst. 2,000 nested
  ranges take from 1 s and 170 MB to 3 s and 900 MB.
- The search for hidden rules is quadratic in the rules on one call, and gives up on contrived ones.
  10,000 rules that each test three random bits take 23 s, and most "may be unreachable". Giving up can
  leave a call out of the bitmap, but never affects a verdict.
- `compare` is slowest when many overlapping rules are reordered or replaced. Moving 10,000 values to
  another argument takes 11 s.
- `replace` takes quadratic time when two long lists change places. Lists of 5,000 values take 3 s, and
  lists of 20,000 take a minute.
- A sample takes 64 bytes a line. `run` holds its text as well, while it loads it.
- `run` keeps about 700 bytes for every process, even one that has exited. It also keeps every version
  of a policy that it has built, and the latest text of a policy and sample that no process has had.

## The code

`stet prove` checks the proofs, and `stet test --scripts` runs the tests. NOTES.md has the finer rules.

| Files in src/ | Job |
|-|-|
| grammar, rules | What a policy's lines and its rules mean, which the claims refer to |
| reach, sifting, spans | The search for hidden rules |
| pieces, plan, switches | Turning rules into shared many-way switches, with no regard to traffic |
| layout, graph | Ordering each switch's comparisons by the sample |
| calls, bitmap, filter, kernel, simulation | Enforcing policies, and playing a trace |
| changes, comparison, impact | The changes between two policies, and the sample's calls under each |
| sides, pairs, least, memo | The search for one call number's changes, and their least examples |
| goal, loosening | How `replace` uses that search, and where it differs from `compare` |
| words, policy_file, sample, events, inputs, links | Reading files |
| main, report, run_report, change_report, tally | The commands, and what they print |
| commands/ | Tests of whole commands, by subject. A module's own tests are beside it. |
| testing/ | The models, generators and other helpers that tests share |

The scripts in test/ run the built program on the examples, on pipes and on very large inputs.
