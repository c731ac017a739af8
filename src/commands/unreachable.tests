// The lines and entries that `build` reports as unreachable.
import random
import server/scenarios { run_command, write_file }
import ../rules { Policy, Rule }
import ../testing/fixtures { default_rule, pigeonhole_policy, pigeonhole_rules, without_default }
import ../testing/generators { random_policy }
import ../testing/listing { Listing }
import ../testing/models { deciding_rule, hidden_entries }
import ../testing/small_world { small_world_calls }
import ../testing/tool { printed, with_tool }
import ../testing/writing { write_policy, write_with_entries }

fn unreachable_lines(output: Str) -> List<Int> {
  output.lines().filter_map(line => {
    (try (try line.strip_prefix("line ")).strip_suffix(" is unreachable")).to_int()
  })
}

fn spelled(entry: Rule) -> Text {
  "{entry.first}" + if entry.last > entry.first { "-{entry.last}" } else { "" }
}

fn is_reported(output: Str, entry: Rule) -> Bool {
  output.lines().any(message => {
    message == "line {entry.line} is unreachable"
      or (message.strip_prefix("line {entry.line} is unreachable for ") is some(listed)
        and listed.words().has(spelled(entry)))
  })
}

test "rules about other flags don't stop a hidden line from being found" with scenarios {
  with_tool(() => {
    var policy = ""
    for bit in 0..40 by 2 {
      policy.add("kill 56 if arg0 & {1 << bit} != 0 and arg0 & {2 << bit} != 0\n")
    }

    for mode in 0..8 { policy.add("allow 56 if arg1 & 7 == {mode}\n") }
    write_file("p", policy + "errno 1 56\ndefault trap")
    expect run_command("build p").stdout.lines()[2..] == ["line 29 is unreachable"]
  })
}

test "a rule that's too hard to settle is kept, and reported" with scenarios {
  with_tool(() => {
    write_file("p", pigeonhole_policy(7))
    expect run_command("build p").stdout
      .ends_with("calls\nline 205 may be unreachable, but the search gave up\n")
  })
}

test "a line that's hidden for one of its calls is reported for that call" with scenarios {
  with_tool(() => {
    write_file("p.policy", "allow 0-60\nkill 59 322\ndefault errno 1\n")
    expect run_command("build p.policy") == printed("""
      graph: 2 nodes, at most 2 comparisons deep
      bitmap: 61 calls
      line 2 is unreachable for 59
      """)
  })
}

test "hidden entries are listed as written, in decimal and without repeats" with scenarios {
  with_tool(() => {
    write_file(
      "p.policy",
      """
        allow 3 8
        log 9
        errno 13 59
        kill 0x3b 8-9 100 3-3 59 7-9
        default allow
        """,
    )
    expect run_command("build p.policy") == printed("""
      graph: 5 nodes, at most 3 comparisons deep
      bitmap: 1,020 calls
      line 4 is unreachable for 59 8-9 3
      """)
  })
}

test "a range that decides some call isn't reported, and entries don't hide their own line's"
    with scenarios {
  with_tool(() => {
    write_file(
      "p.policy",
      """
        allow 0-10 5 5
        allow 59
        kill 50-60 322
        allow 41 if arg0 == 2
        errno 97 41 42
        default trap
        """,
    )
    expect run_command("build p.policy") == printed("""
      graph: 10 nodes, at most 5 comparisons deep
      bitmap: 12 calls
      """)
  })
}

test "lines with conditions can hide an entry, singly or together" with scenarios {
  with_tool(() => {
    write_file(
      "p.policy",
      """
        allow 41 if arg0 & 1 == 0
        log 41 42 if arg0 & 1 == 1
        kill 41 42 43
        allow 9 if arg2 & 4 == 0
        allow 9 10 if arg2 & 7 == 3
        default errno 1
        """,
    )
    expect run_command("build p.policy") == printed("""
      graph: 11 nodes, at most 4 comparisons deep
      bitmap: 0 calls
      line 3 is unreachable for 41
      line 5 is unreachable for 9
      """)
  })
}

test "messages about entries go among those about whole lines" with scenarios {
  with_tool(() => {
    write_file(
      "p.policy",
      """
        default kill
        allow 0-10
        log 5 6-7
        # the rest
        errno 1 5 0-20 2-4
        trap 20 any
        """,
    )
    expect run_command("build p.policy") == printed("""
      graph: 2 nodes, at most 2 comparisons deep
      bitmap: 11 calls
      line 1 is unreachable
      line 3 is unreachable
      line 5 is unreachable for 5 2-4
      line 6 is unreachable for 20
      """)
  })
}

test "messages about entries come before the sample's table" with scenarios {
  with_tool(() => {
    write_file(
      "p.policy",
      """
        allow 0 1 59
        errno 13 59 257 if arg2 & 3 != 0
        allow 1 257
        default kill
        """,
    )
    write_file("p.sample", "0 x90\n59 0 0 1 x6\n257 0 0 1 x4\n")
    expect run_command("build p.policy p.sample") == printed("""
      graph: 4 nodes, at most 3 comparisons deep
      bitmap: 3 calls
      line 2 is unreachable for 59
      line 3 is unreachable for 1

      call  verdict   count  comparisons
         0  allow        90         0.00
        59  allow         6         0.00
       257  errno 13      4         2.00
      calls: 100, refused: 4, comparisons per call: 0.08
      """)
  })
}

test "unsettled entries follow hidden ones, if their line decides something" with scenarios {
  with_tool(() => {
    // Lines 1 to 204 hide call 1, but the search can't tell.
    hard = pigeonhole_rules(7)
    gave_up = ", but the search gave up"
    (line, messages): (Str, List<Text>) = each(
      ("log 1 2", ["line 206 may be unreachable for 1{gave_up}"]),
      (
        "log 1-1 8-9 2 0x1 7",
        ["line 206 is unreachable for 8-9 7", "line 206 may be unreachable for 1{gave_up}"],
      ),
      ("log 1 7", ["line 206 may be unreachable{gave_up}"]),
      ("log 1-2 7", ["line 206 is unreachable for 7"]),
    )

    write_file("p", "{hard}allow 7-9\n{line}\ndefault trap")
    expect run_command("build p").stdout.lines()[2..].join("\n") == messages.join("\n")
  })
}

test "deleting the lines that are reported changes no verdict" (seed: u64) with scenarios {
  with_tool(() => {
    var rng = random.new(seed)
    written = write_policy(edit rng, random_policy(edit rng))
    write_file("p", written.text())
    reported = unreachable_lines(run_command("build p").stdout)

    // They're the lines that decide no call, each once and in order.
    calls = small_world_calls()
    deciding = Set.of(calls.map(call => deciding_rule(written.policy, call).line))
    idle = written.policy.rules.map(rule => rule.line).filter(line => not deciding.has(line))
    expect reported == Set.of(idle).keys().sorted()

    // A policy needs its default, so that stays, and is all that can be reported again.
    var kept = List<Text>(), still_idle = List<Int>()
    for index, line in written.lines {
      is_reported = reported.has(index + 1)
      if is_reported and not line.contains("default") { continue }
      kept.push(line)
      if is_reported { still_idle.push(kept.size) }
    }

    write_file("p", kept.join("\n"))
    output = run_command("build p --graph").stdout
    expect unreachable_lines(output) == still_idle
    listing = Listing(output)
    for call in calls {
      expect listing.follow(call).0 == "{deciding_rule(written.policy, call).verdict}"
    }
  })
}

test "the report has exactly the entries that are hidden" (seed: u64, is_crowded: Bool)
    with scenarios {
  with_tool(() => {
    var rng = random.new(seed), expected = List<Text>()
    written = write_with_entries(edit rng, is_crowded)
    all_hidden = hidden_entries(written.policy)
    for line in 1..=written.lines.size {
      hidden = all_hidden.filter(entry => entry.line == line)
      if hidden.is_empty() { continue }
      if hidden.size == written.policy.rules.count(entry => entry.line == line) {
        expected.push("line {line} is unreachable")
        continue
      }

      var words = List<Text>()
      for entry in hidden { words.push_unique(spelled(entry)) }
      expected.push("line {line} is unreachable for {words.join(" ")}")
    }

    write_file("p", written.text())
    expect run_command("build p").stdout.lines()[2..].join("\n") == expected.join("\n")
  })
}

test "deleting every entry and line that's reported changes no verdict" (
  seed: u64,
  is_crowded: Bool,
) with scenarios {
  with_tool(() => {
    var rng = random.new(seed)
    written = write_with_entries(edit rng, is_crowded)
    write_file("p", written.text())
    before = run_command("build p").stdout

    fallback = default_rule(written.policy)
    kept = without_default(written.policy).filter(entry => not is_reported(before, entry))
    write_file("p", write_policy(edit rng, Policy(kept, fallback.verdict, fallback.line)).text())
    after = run_command("build p --graph").stdout
    expect not after.contains("unreachable for")
    listing = Listing(after)
    for call in small_world_calls() {
      expect listing.follow(call).0 == "{deciding_rule(written.policy, call).verdict}"
    }
  })
}
