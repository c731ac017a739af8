// Playing a trace with `run`. Its `replace` events are in replace.tests.
import random
import server/scenarios { CommandResult, run_command, write_file }
import ../testing/generators { random_policy, random_revisions }
import ../testing/listing { Listing }
import ../testing/models { is_in_bitmap }
import ../testing/small_world { small_world_calls }
import ../testing/tool { printed, refused, run_trace, with_tool }
import ../testing/traces { policy_names, random_trace }
import ../testing/writing { call_words, write_policy, write_sample }

fn none_of(bits: Str, values: [Int]) -> Text {
  values.map(value => "{bits} != {value}").join(" and ")
}

fn without_last_word(line: Str) -> Text {
  words = line.words().list()
  words[..words.size - 1].join(" ")
}

test "run enforces inherited filters, and skips what a killed process would have done"
    with scenarios {
  with_tool(() => {
    write_file("worker.policy", "errno 1 1 9\nlog 0\ndefault allow")
    write_file(
      "t",
      """
        start web
        call web 59
        attach web web
        fork web worker
        attach worker worker
        attach worker web
        call worker 0
        call worker 1
        call web 1
        call worker 9 0 0 7
        call worker 59
        fork worker ghost
        attach ghost worker
        call ghost 0
        call worker 0
        exit worker
        exit web
        """,
    )
    expect run_command("run . t") == printed("""
      line 7: worker: call 0: log
      line 8: worker: call 1: errno 1
      line 10: worker: call 9: errno 13
      line 11: worker: call 59: kill
      process  state      filters  calls  refused  skipped  comparisons
      web      exited           1      2        0        0         0.00
      worker   killed           2      4        3        1         2.75
      ghost    never ran        -      0        0        1            -
      calls: 6, refused: 3, comparisons per call: 1.83
      """)
  })
}

test "a policy that's attached twice counts once, and a child gets no later one" with scenarios {
  with_tool(() => {
    write_file("a.policy", "default errno 1\n")
    write_file("b.policy", "trap 7\ndefault log\n")
    write_file("c.policy", "default kill\n")
    trace = """
      start w
      attach w a
      attach w b
      attach w a
      fork w x
      attach w c
      call w 7
      call x 7
      call x 8
      exit x
      """
    expect run_trace(trace) == printed("""
      line 7: w: call 7: kill
      line 8: x: call 7: trap
      line 9: x: call 8: errno 1
      process  state   filters  calls  refused  skipped  comparisons
      w        killed        3      1        1        0         1.00
      x        exited        2      2        2        0         1.00
      calls: 3, refused: 3, comparisons per call: 1.00
      """)
  })
}

test "run says nothing of hidden entries" with scenarios {
  with_tool(() => {
    write_file("web.policy", "allow 0-60\nkill 59 322\ndefault errno 1\n")
    write_file("t.trace", "start web\nattach web web\ncall web 59\ncall web 322\n")
    expect run_command("run . t.trace") == printed("""
      line 4: web: call 322: kill
      process  state   filters  calls  refused  skipped  comparisons
      web      killed        1      2        1        0         0.50
      calls: 2, refused: 1, comparisons per call: 0.50
      """)
  })
}

test "run shapes each graph by the policy's sample" with scenarios {
  with_tool(() => {
    write_file("p.policy", "log 10 20 30 40 50 60\ndefault kill")
    write_file("t", "start a\nattach a p\ncall a 60")
    expect not run_command("run . t").stdout.ends_with("comparisons per call: 1.00\n")
    write_file("p.sample", "60")
    expect run_command("run . t").stdout.ends_with("comparisons per call: 1.00\n")
  })
}

test "the busiest value in a list of != is tested first" with scenarios {
  with_tool(() => {
    sevens = none_of("arg1", List.filled_by(300, n => n * 7))
    requests = [1, 2, 3, 4, 0xf, 0x10, 0x13, 0x14, 0x1b, 0x21, 0x50, 0x51].map(n => 0x5400 + n)
    (rule, sample, calls, totals) = each(
      (
        "kill 16 if {sevens}",
        "16 0 2093 x100",
        "call w 16 0 2093",
        "1, refused: 0, comparisons per call: 2.00",
      ),
      (
        "errno 25 16 if {none_of("arg1 & 0xffffffff", requests)}",
        "16 3 0x541b x1000",
        "call w 16 3 0x541b\ncall w 16 4 0x10000541b",
        "2, refused: 0, comparisons per call: 2.00",
      ),
      (
        "errno 25 16 if arg0 == 0 and {none_of("arg1", requests)}",
        "16 0 0x541b x1000",
        "call w 16 0 0x541b\ncall w 16 1 0x5412",
        "2, refused: 0, comparisons per call: 2.50",
      ),
    )

    write_file("v.policy", "{rule}\ndefault allow")
    write_file("v.sample", sample)
    expect run_trace("start w\nattach w v\n{calls}").stdout.ends_with("\ncalls: {totals}\n")
  })
}

test "a trace that makes no sense is refused" with scenarios {
  with_tool(() => {
    expect run_trace("call a 1") == refused("t:1: there's no process named a")
    expect run_trace("start a\nattach a web\nstart a")
      == refused("t:3: there's already a process named a")
    expect run_trace("start a\nstart b\nfork a b")
      == refused("t:3: there's already a process named b")
    expect run_trace("start a\nexit a\ncall a 1") == refused("t:3: a has already exited")
    expect run_trace("start a\nattach a lost") == refused("./lost.policy: no such file or folder")

    // A mistake in a policy or a sample is placed in that file, and not in the trace.
    write_file("web.sample", "1\nx")
    expect run_trace("start a\nattach a web")
      == refused(`./web.sample:2: expected a call number, but found "x"`)
  })
}

test "refusals before a mistake in the trace are still printed" with scenarios {
  with_tool(() => {
    result = run_trace("start a\nattach a web\ncall a 59\nstop a")
    expect result.exit_code == 2 and result.stdout == "line 3: a: call 59: kill\n"
  })
}

test "run agrees with a model that keeps a list of policies for each name" (
  seed: u64,
  are_revisions: Bool,
) with scenarios {
  with_tool(() => {
    var rng = random.new(seed)
    policies = if are_revisions {
      random_revisions(edit rng, policy_names.size)
    } else {
      policy_names.map(_ => random_policy(edit rng))
    }

    for at, name in policy_names {
      write_file("{name}.policy", write_policy(edit rng, policies[at]).text())
      if rng.chance(0.5) {
        write_file("{name}.sample", write_sample(edit rng, small_world_calls()))
      }
    }

    trace = random_trace(edit rng, policies)
    write_file("t", trace.lines.join("\n"))
    result = run_command(if rng.chance(0.5) { "run . t" } else { "run . t --no-bitmap" })
    reports = trace.reports.map(report => "{report}\n").join("")
    if trace.mistake is some(mistake) {
      expect result
        == CommandResult { ..refused("t:{trace.lines.size}: {mistake}"), stdout: reports }
    } else {
      expect result.exit_code == 0 and result.stderr == ""
      expect result.stdout.first_bytes(reports.size) == reports
      expect result.stdout.trim_prefix(reports).lines().map(without_last_word) == trace.summary()
    }
  })
}

test "run's comparisons are a call's steps in each printed graph" (seed: u64, has_bitmap: Bool)
    with scenarios {
  with_tool(() => {
    var rng = random.new(seed), trace = "start a\n", comparisons = 0, is_killed = false
    flag = if has_bitmap { "" } else { " --no-bitmap" }
    calls = small_world_calls()
    call = calls[rng.below(calls.size)]
    for name in policy_names {
      policy = random_policy(edit rng)
      write_file("{name}.policy", write_policy(edit rng, policy).text())
      write_file("{name}.sample", write_sample(edit rng, calls))
      trace.add("attach a {name}\n")
      if is_killed or (has_bitmap and is_in_bitmap(policy, call.number)) { continue }

      output = run_command("build {name}.policy {name}.sample --graph{flag}").stdout
      (verdict, steps) = Listing(output).follow(call)
      comparisons += steps
      is_killed = verdict == "kill"
    }

    write_file("t", trace + "call a {call_words(edit rng, call).join(" ")}")
    output = run_command("run . t{flag}").stdout
    expect output.contains(" {comparisons}.00\ncalls: 1, ")
    expect output.ends_with("comparisons per call: {comparisons}.00\n")
  })
}
