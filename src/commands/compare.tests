// What `compare` prints, and its exit code.
import random
import server/scenarios { CommandResult, run_command, write_file }
import ../sample { Seen }
import ../testing/comparing { plain_comparison }
import ../testing/fixtures { pigeonhole_rules }
import ../testing/generators { random_edit }
import ../testing/small_world { small_world_calls }
import ../testing/tool { printed, refused, with_tool, write_hard_policies }
import ../testing/writing { call_words, write_policy, write_with_entries }

fn objected(lines: Str) -> CommandResult { CommandResult { ..printed(lines), exit_code: 1 } }

test "compare shows what a new rule lets through" with scenarios {
  with_tool(() => {
    write_file(
      "old.policy",
      """
        allow 0 1 3
        allow 41 if arg0 == 2 and arg1 & 0xf == 1
        errno 97 41
        default kill
        """,
    )
    write_file(
      "new.policy",
      """
        allow 0 1 3
        allow 41 if arg0 == 2 and arg1 & 0xf == 1
        # IPv6 too
        allow 41 if arg0 & 2 == 2
        errno 97 41
        default kill
        """,
    )
    expect run_command("compare old.policy new.policy") == objected("""
      looser for 41: errno 97 (line 3) -> allow (line 4), example 41 0x2
      looser: 1, stricter: 0, different: 0
      """)
  })
}

test "moving, splitting and rewording rules is no change" with scenarios {
  with_tool(() => {
    write_file(
      "old.policy",
      """
        allow 0-5
        allow 9 10 if arg2 & 6 != 6
        errno 13 9 10
        log 3
        default kill
        """,
    )
    write_file(
      "new.policy",
      """
        default kill
        allow 9-10 if arg2 & 2 == 0
        errno 13 10 9 if arg2 & 4 == 4
        allow 3-5 0-2 9 10
        trap 9
        kill 59
        """,
    )
    expect run_command("compare old.policy new.policy") == printed("""
      looser: 0, stricter: 0, different: 0
      """)
  })
}

test "changes are listed by kind, and then by example" with scenarios {
  with_tool(() => {
    write_file(
      "old.policy",
      """
        allow 0-10
        log 56 57
        errno 1 41
        kill 59
        default errno 38
        """,
    )
    write_file(
      "new.policy",
      """
        log 8 3 4
        allow 0-10 57 20
        log 56
        errno 13 41
        trap 59
        default kill
        """,
    )
    expect run_command("compare old.policy new.policy") == objected("""
      looser for 20: errno 38 (line 5) -> allow (line 2), example 20
      looser for 57: log (line 2) -> allow (line 2), example 57
      looser for 59: kill (line 4) -> trap (line 5), example 59
      stricter for 3-4 8: allow (line 1) -> log (line 1), example 3
      stricter for 11-19 21-40 42-55 58 60-4294967295: errno 38 (line 5) -> kill (line 6), example 11
      different for 41: errno 1 (line 3) -> errno 13 (line 4), example 41
      looser: 3, stricter: 2, different: 1
      """)
  })
}

test "compare shows what gets past a condition that has lost its mask" with scenarios {
  with_tool(() => {
    write_file("old.policy", "kill 41 if arg0 & 0xffffffff == 2\ndefault allow\n")
    write_file("new.policy", "kill 41 if arg0 == 2\ndefault allow\n")
    expect run_command("compare old.policy new.policy --no-bitmap") == objected("""
      looser for 41: kill (line 1) -> allow (line 2), example 41 0x100000002
      looser: 1, stricter: 0, different: 0
      """)
  })
}

test "a change's example is the least of its calls" with scenarios {
  with_tool(() => {
    write_file(
      "old.policy",
      """
        allow 7 if arg0 == 0
        allow 7 if arg0 & 1 == 1
        allow 8 if arg5 != 0x1f
        allow 9
        default kill
        """,
    )
    write_file(
      "new.policy",
      """
        log 7 if arg0 == 2 and arg1 & 0xf0 == 0x10
        allow 7-9
        default kill
        """,
    )
    expect run_command("compare old.policy new.policy") == objected("""
      looser for 7-8: kill (line 5) -> allow (line 2), example 7 0x2
      looser for 7: kill (line 5) -> log (line 1), example 7 0x2 0x10
      looser: 2, stricter: 0, different: 0
      """)
  })
}

test "numbers that are too hard to settle are listed, and stop a release" with scenarios {
  with_tool(() => {
    write_hard_policies()
    expect run_command("compare old.policy new.policy") == objected("""
      stricter for 5: allow (line 205) -> log (line 205), example 5
      unsettled for 60 70-72: the search gave up
      looser: 0, stricter: 1, different: 0
      """)
    expect run_command("compare old.policy old.policy")
      == printed("looser: 0, stricter: 0, different: 0")
  })
}

test "a sample shows what a stricter policy would break" with scenarios {
  with_tool(() => {
    write_file("old.policy", "allow 0 1 9 257\nerrno 1 41\ndefault kill\n")
    write_file(
      "new.policy",
      """
        allow 0 1
        allow 257 if arg2 & 0o103 == 0
        errno 13 257
        allow 9 if arg2 & 4 == 0
        errno 97 41
        default kill
        """,
    )
    write_file(
      "web.sample",
      """
        0 5 x4000
        257 3 0x7f10 0 x400
        257 3 0x7f10 0o101 x10
        9 0 4096 3 x90
        257 3 0x7f10 2
        41 2 1 x2
        59
        """,
    )
    expect run_command("compare old.policy new.policy web.sample") == printed("""
      stricter for 9: allow (line 1) -> kill (line 6), example 9 0x0 0x0 0x4, sampled 0
      stricter for 257: allow (line 1) -> errno 13 (line 3), example 257 0x0 0x0 0x1, sampled 11
      different for 41: errno 1 (line 2) -> errno 97 (line 5), example 41, sampled 2
      looser: 0, stricter: 2, different: 1
      sampled: 4504, changed: 13
      """)
  })
}

test "an empty sample still adds its counts" with scenarios {
  with_tool(() => {
    write_file(
      "old.policy",
      """
        allow 5 if arg1 & 1 == 0
        allow 5 6 if arg1 & 1 == 1
        allow 7
        default trap
        """,
    )
    write_file(
      "new.policy",
      """
        allow 5-7 if arg0 != 0
        allow 5-7 if arg5 != 0x1f
        default trap
        """,
    )
    write_file("web.sample", "# nothing yet\n")
    expect run_command("compare old.policy new.policy web.sample") == objected("""
      looser for 6: trap (line 4) -> allow (line 2), example 6, sampled 0
      looser for 6: trap (line 4) -> allow (line 1), example 6 0x1, sampled 0
      stricter for 5: allow (line 1) -> trap (line 3), example 5 0x0 0x0 0x0 0x0 0x0 0x1f, sampled 0
      stricter for 5-6: allow (line 2) -> trap (line 3), example 5 0x0 0x1 0x0 0x0 0x0 0x1f, sampled 0
      stricter for 7: allow (line 3) -> trap (line 3), example 7 0x0 0x0 0x0 0x0 0x0 0x1f, sampled 0
      looser: 2, stricter: 3, different: 0
      sampled: 0, changed: 0
      """)
  })
}

test "a change to the highest call number is found, and counted past 64 bits" with scenarios {
  with_tool(() => {
    write_file("old.policy", "kill 4294967295 if arg5 == 0xffffffffffffffff\ndefault log\n")
    write_file("new.policy", "default trap\n")
    vast = "4294967295 0 0 0 0 0 0xffffffffffffffff x9223372036854775807\n"
    write_file("p.sample", "{vast}{vast}0 x2\n")
    expect run_command("compare old.policy new.policy p.sample") == objected("""
      looser for 4294967295: kill (line 1) -> trap (line 1), example 4294967295 0x0 0x0 0x0 0x0 0x0 0xffffffffffffffff, sampled 18446744073709551614
      stricter for 0-4294967295: log (line 2) -> trap (line 1), example 0, sampled 2
      looser: 1, stricter: 1, different: 0
      sampled: 18446744073709551616, changed: 18446744073709551616
      """)
  })
}

test "a sample is counted exactly, even if it's vast and its numbers are unsettled" with scenarios {
  with_tool(() => {
    // Calls with arg5 set get past the pigeonholes, but the search gives up before it looks at
    // them.
    hard = pigeonhole_rules(7).replace("\n", " and arg5 == 0\n")
    write_file("old.policy", "{hard}allow 1 if arg5 == 0\ndefault trap")
    write_file("new.policy", "{hard}default log")
    write_file("s", "1 0 0 0 0 0 1 x9223372036854775807\n".repeat(3) + "1\n")
    expect run_command("compare old.policy new.policy s") == objected("""
      looser for 0 2-4294967295: trap (line 206) -> log (line 205), example 0, sampled 27670116110564327421
      unsettled for 1: the search gave up
      looser: 1, stricter: 0, different: 0
      sampled: 27670116110564327422, changed: 27670116110564327421
      """)
  })
}

test "compare checks its files in order, and prints nothing if one is wrong" with scenarios {
  with_tool(() => {
    write_file("old.policy", "allow 0\ndefault kill\n")
    write_file("new.policy", "allow 0 1\nallow 2 if arg6 == 1\ndefault kill\n")
    write_file("web.sample", "oops\n")
    expect run_command("compare old.policy new.policy web.sample")
      == refused(`new.policy:2: expected one of arg0 to arg5, but found "arg6"`)
    expect run_command("compare absent new.policy web.sample")
      == refused("absent: no such file or folder")
    expect run_command("compare old.policy web.policy web.sample")
      == refused(`web.sample:1: expected a call number, but found "oops"`)
  })
}

test "compare prints what trying every call finds" (seed: u64, is_crowded: Bool, has_sample: Bool)
    with scenarios {
  with_tool(() => {
    var rng = random.new(seed)
    before = write_with_entries(edit rng, is_crowded)
    edited = random_edit(edit rng, before.policy)
    after = write_policy(edit rng, edited)
    sample =
      rng.sample(small_world_calls(), 40).map(call => Seen { call, count: rng.between(1, 999) })
    write_file("a", before.text())
    write_file("b", after.text())
    write_file(
      "s",
      sample.map(seen => "{call_words(edit rng, seen.call).join(" ")} x{seen.count}").join("\n"),
    )

    stdout = plain_comparison(before.policy, after.policy, if has_sample { sample } else { none })
    expect run_command(if has_sample { "compare a b s" } else { "compare a b" })
      == CommandResult { stdout, exit_code: if stdout.starts_with("looser for") { 1 } else { 0 } }
  })
}
