// Replacing a policy in a trace: first what that does, and then when it's refused.
import server/scenarios { CommandResult, run_command, write_file }
import ../testing/fixtures { pigeonhole_rules }
import ../testing/tool { printed, refused, run_trace, with_tool, write_hard_policies }

fn with_revisions(scene: fn()) {
  with_tool(() => {
    write_file("v1.policy", "allow 0-3 41\nerrno 13 257\ndefault kill")
    write_file(
      "v2.policy",
      "allow 0-2\nallow 41 if arg0 == 2\nerrno 97 41\nerrno 13 257\ndefault kill",
    )
    write_file("v3.policy", "allow 0 1\nlog 2\nerrno 97 41\nerrno 13 257\ndefault kill")
    scene()
  })
}

fn refusals_in(trace: Str) -> List<Text> {
  result = run_trace(trace)
  expect result.exit_code == 0
  result.stdout.lines().filter(line => line.contains("replace refused")).map(line => "{line}")
}

test "a replacement decides the later calls, and the old policy costs nothing" with scenarios {
  with_revisions(() => {
    trace = """
      start web
      attach web v1
      call web 41 10
      call web 3
      replace web v1 v2
      call web 41 2
      call web 41 10
      call web 2
      replace web v2 v3
      call web 2
      call web 41 2
      call web 3
      """
    expect run_trace(trace) == printed("""
      line 7: web: call 41: errno 97
      line 10: web: call 2: log
      line 11: web: call 41: errno 97
      line 12: web: call 3: kill
      process  state   filters  calls  refused  skipped  comparisons
      web      killed        1      8        3        0         2.12
      calls: 8, refused: 3, comparisons per call: 2.12
      """)
  })
}

test "a replacement reaches only its process and that one's later children" with scenarios {
  with_revisions(() => {
    trace = """
      start web
      attach web v1
      fork web early
      fork web own
      replace own v1 v3
      call web 41 2
      replace web v1 v2
      fork web late
      call early 41 10
      call own 41 2
      call late 41 10
      call late 41 2
      call web 41 10
      """
    expect run_trace(trace) == printed("""
      line 10: own: call 41: errno 97
      line 11: late: call 41: errno 97
      line 13: web: call 41: errno 97
      process  state    filters  calls  refused  skipped  comparisons
      web      running        1      2        1        0         2.00
      early    running        1      1        0        0         0.00
      own      running        1      1        1        0         3.00
      late     running        1      2        1        0         4.00
      calls: 6, refused: 3, comparisons per call: 2.50
      """)
  })
}

test "a replacement keeps its place among the filters" with scenarios {
  with_revisions(() => {
    write_file("job.policy", "errno 1 257 1\ndefault allow")
    trace = """
      start web
      attach web v1
      attach web job
      call web 257
      replace web v1 v2
      call web 257
      call web 1
      call web 0
      """
    write_file("t", trace)
    expect run_command("run . t --no-bitmap") == printed("""
      line 4: web: call 257: errno 13
      line 6: web: call 257: errno 13
      line 7: web: call 1: errno 1
      process  state    filters  calls  refused  skipped  comparisons
      web      running        2      4        3        0         3.75
      calls: 4, refused: 3, comparisons per call: 3.75
      """)
  })
}

test "a replacement's errno wins over later filters', and OLD can be attached again"
    with scenarios {
  with_tool(() => {
    write_file("v1.policy", "default allow\n")
    write_file("job.policy", "errno 1 5\ndefault allow\n")
    write_file("v2.policy", "errno 13 5\ndefault allow\n")
    trace = """
      start w
      attach w v1
      attach w job
      fork w x
      replace x v1 v2
      replace x v2 v1
      attach x v1
      call x 5
      call w 5
      """
    expect run_trace(trace) == printed("""
      line 6: x: replace refused: v1 is looser than v2
      line 8: x: call 5: errno 13
      line 9: w: call 5: errno 1
      process  state    filters  calls  refused  skipped  comparisons
      w        running        2      1        1        0         1.00
      x        running        3      1        1        0         2.00
      calls: 2, refused: 2, comparisons per call: 1.50
      """)
  })
}

test "a replacement's graph is shaped by its sample" with scenarios {
  with_revisions(() => {
    write_file("v2.sample", "257 x1000\n41 2")
    trace = """
      start web
      attach web v1
      replace web v1 v2
      call web 257
      call web 257
      call web 257
      """
    expect run_trace(trace) == printed("""
      line 4: web: call 257: errno 13
      line 5: web: call 257: errno 13
      line 6: web: call 257: errno 13
      process  state    filters  calls  refused  skipped  comparisons
      web      running        1      3        3        0         1.00
      calls: 3, refused: 3, comparisons per call: 1.00
      """)
  })
}

test "a replacement is skipped for a process that was killed or never ran" with scenarios {
  with_revisions(() => {
    trace = """
      start web
      attach web v1
      call web 59
      fork web child
      replace web v1 v2
      replace web v3 v2
      replace child v1 v2
      call web 0
      """
    expect run_trace(trace) == printed("""
      line 3: web: call 59: kill
      process  state      filters  calls  refused  skipped  comparisons
      web      killed           1      1        1        1         2.00
      child    never ran        -      0        0        0            -
      calls: 1, refused: 1, comparisons per call: 2.00
      """)
  })
}

test "a replacement needs a known process and a sound NEW, even if it's skipped or refused"
    with scenarios {
  with_revisions(() => {
    expect run_trace("replace web v1 nope") == refused("t:1: there's no process named web")
    expect run_trace("start web\nattach web v1\ncall web 257\nexit web\nreplace web v1 v2")
      == CommandResult {
        ..refused("t:5: web has already exited"),
        stdout: "line 3: web: call 257: errno 13\n",
      }

    missing = refused("./nope.policy: no such file or folder")
    expect run_trace("start web\nreplace web v1 nope") == missing
    expect run_trace("start web\nattach web v1\ncall web 59\nreplace web v1 nope")
      == CommandResult { ..missing, stdout: "line 3: web: call 59: kill\n" }

    write_file("v2.sample", "x")
    expect run_trace("start web\nreplace web v1 v2")
      == refused(`./v2.sample:1: expected a call number, but found "x"`)
  })
}

test "a replacement is refused if the process lacks OLD or has NEW" with scenarios {
  with_revisions(() => {
    trace = """
      start web
      replace web v1 v2
      call web 59
      attach web v1
      replace web v1 v1
      replace web gone v1
      attach web v2
      call web 41 10
      replace web v1 v2
      replace web v2 v3
      replace web v2 v3
      call web 2
      """
    expect run_trace(trace) == printed("""
      line 2: web: replace refused: it doesn't have v1
      line 5: web: replace refused: it already has v1
      line 6: web: replace refused: it doesn't have gone
      line 8: web: call 41: errno 97
      line 9: web: replace refused: it already has v2
      line 11: web: replace refused: it doesn't have v2
      line 12: web: call 2: log
      process  state    filters  calls  refused  skipped  comparisons
      web      running        2      3        1        0         2.33
      calls: 3, refused: 1, comparisons per call: 2.33
      """)
  })
}

test "neither a process nor its child can shed a filter by replacing it" with scenarios {
  with_revisions(() => {
    write_file("open.policy", "default allow")
    trace = """
      start web
      attach web v1
      fork web child
      replace child v1 open
      call child 59
      replace web v1 v2
      replace web v2 v1
      call web 41 10
      """
    expect run_trace(trace) == printed("""
      line 4: child: replace refused: open is looser than v1
      line 5: child: call 59: kill
      line 7: web: replace refused: v1 is looser than v2
      line 8: web: call 41: errno 97
      process  state    filters  calls  refused  skipped  comparisons
      web      running        1      1        1        0         4.00
      child    killed         1      1        1        0         2.00
      calls: 2, refused: 2, comparisons per call: 3.00
      """)
  })
}

test "a list of kills can move above a list of allows, if it loses none" with scenarios {
  with_tool(() => {
    allows = List.filled_by(8, n => "allow 16 if arg1 == {n + 1}\n").join("")
    kills = List.filled_by(8, n => "kill 16 if arg2 == {n + 1}\n").join("")
    write_file("v1.policy", "{allows}{kills}default errno 1")
    write_file("v2.policy", "{kills}{allows}default errno 1")
    write_file("v3.policy", "{kills.replace("kill 16 if arg2 == 5\n", "")}{allows}default errno 1")
    trace = """
      start w
      attach w v1
      replace w v1 v3
      replace w v1 v2
      replace w v2 v1
      replace w v1 v3
      """
    expect refusals_in(trace) == [
      "line 3: w: replace refused: v3 is looser than v1",
      "line 5: w: replace refused: v1 is looser than v2",
      "line 6: w: replace refused: it doesn't have v1",
    ]
  })
}

test "a policy that was refused as a replacement can be attached, and replaced" with scenarios {
  with_tool(() => {
    write_file("v1.policy", "default log")
    write_file("v2.policy", "default allow")
    write_file("v3.policy", "default errno 1")
    trace = """
      start w
      attach w v1
      replace w v1 v2
      replace w v2 v3
      attach w v2
      replace w v1 v2
      replace w v2 v3
      call w 59
      """
    expect run_trace(trace) == printed("""
      line 3: w: replace refused: v2 is looser than v1
      line 4: w: replace refused: it doesn't have v2
      line 6: w: replace refused: it already has v2
      line 8: w: call 59: errno 1
      process  state    filters  calls  refused  skipped  comparisons
      w        running        2      1        1        0         0.00
      calls: 1, refused: 1, comparisons per call: 0.00
      """)
  })
}

test "a stricter default doesn't excuse a milder line" with scenarios {
  with_tool(() => {
    flags = "allow 60 if arg0 & 1 == 1 and arg1 & 4 == 0"
    write_file("v1.policy", "{flags}\ntrap 59\ndefault errno 1")
    write_file("v2.policy", "{flags}\nerrno 1 59\ndefault kill")
    write_file("v3.policy", "{flags}\ntrap 59\ndefault kill")
    write_file("stop.policy", "default kill")
    trace = """
      start w
      attach w v1
      replace w v1 v2
      replace w v1 v3
      replace w v3 stop
      replace w stop v3
      """
    expect refusals_in(trace) == [
      "line 3: w: replace refused: v2 is looser than v1",
      "line 6: w: replace refused: v3 is looser than stop",
    ]
  })
}

test "a lockdown is accepted, however hard the old policy is to search" with scenarios {
  with_tool(() => {
    hard = pigeonhole_rules(7).replace("kill", "allow")
    write_file("v1.policy", "{hard}default errno 1")
    write_file("v2.policy", each("default kill", "default kill\n{hard}"))
    expect refusals_in("start w\nattach w v1\nreplace w v1 v2") == []
  })
}

test "a replacement that's too hard to settle is refused" with scenarios {
  with_tool(() => {
    write_hard_policies()
    write_file("logged.policy", "log 60 70-72\nallow 5\ndefault trap")
    expect run_trace("start a\nattach a logged\nreplace a logged old\ncall a 5") == printed("""
      line 3: a: replace refused: old may be looser than logged, but the search gave up
      process  state    filters  calls  refused  skipped  comparisons
      a        running        1      1        0        0         0.00
      calls: 1, refused: 0, comparisons per call: 0.00
      """)

    // Call 5 is found to be looser, whatever becomes of the hard ones.
    expect run_trace("start a\nattach a new\nreplace a new old").stdout.lines()[0]
      == "line 3: a: replace refused: old is looser than new"

    // This way round `compare` gives up too, but only on a change that would be stricter.
    expect refusals_in("start a\nattach a old\nreplace a old new") == []
  })
}
