// The graph, the bitmap and the sample's table that `build` prints.
import random
import server/scenarios { run_command, write_file }
import ../testing/generators { calls_near_rules, random_policy, random_wide_policy }
import ../testing/listing { Listing }
import ../testing/models { deciding_rule, is_in_bitmap }
import ../testing/small_world { small_world_calls }
import ../testing/tool { printed, with_tool }
import ../testing/writing { call_words, write_policy, write_sample }

test "build reports unreachable rules, refusals and comparisons" with scenarios {
  with_tool(() => {
    expect run_command("build web.policy web.sample --graph") == printed("""
      graph: 3 nodes, at most 2 comparisons deep
      bitmap: 2 calls
      line 3 is unreachable

      call  verdict   count  comparisons
         0  allow       700         0.00
         9  allow       200         2.00
         9  errno 13     50         2.00
         1  allow        49         0.00
        59  kill          1         2.00
      calls: 1000, refused: 51, comparisons per call: 0.50

      start at #1
      #1: if call == 9 then #3 else #2
      #2: if call <= 1 then allow else kill
      #3: if arg2 & 0x4 == 0x0 then allow else errno 13
      """)
  })
}

test "without the bitmap, the commonest calls go first in the graph" with scenarios {
  with_tool(() => {
    output = run_command("build web.policy web.sample --no-bitmap --graph").stdout
    expect output.contains("bitmap: 0 calls\n") and output.contains("#1: if call <= 1 then allow")
    expect output.contains("calls: 1000, refused: 51, comparisons per call: 1.50\n")
  })
}

test "the first number after errno is its code, and not a call" with scenarios {
  with_tool(() => {
    write_file("p.policy", "errno 59 322\ndefault allow\n")
    write_file("p.sample", "59 x3\n322\n")
    expect run_command("build p.policy p.sample --graph --no-bitmap") == printed("""
      graph: 1 node, at most 1 comparison deep
      bitmap: 0 calls

      call  verdict   count  comparisons
        59  allow         3         1.00
       322  errno 59      1         1.00
      calls: 4, refused: 1, comparisons per call: 1.00

      start at #1
      #1: if call == 322 then errno 59 else allow
      """)
  })
}

test "the sample may be missing, empty or vast" with scenarios {
  with_tool(() => {
    write_file("p", "default trap")
    write_file("empty", "")
    write_file("vast", "1 x9223372036854775807\n".repeat(3))
    expect run_command("build p --graph")
      == printed("graph: 0 nodes, at most 0 comparisons deep\nbitmap: 0 calls\n\nstart at trap")
    expect run_command("build p empty").stdout.ends_with("refused: 0, comparisons per call: -\n")
    expect run_command("build p vast").stdout.contains("refused: 27670116110564327421,")
  })
}

test "the printed graph gives the rules' verdicts" (seed: u64, is_wide: Bool) with scenarios {
  with_tool(() => {
    var rng = random.new(seed)
    policy = if is_wide { random_wide_policy(edit rng) } else { random_policy(edit rng) }
    calls = if is_wide { calls_near_rules(edit rng, policy) } else { small_world_calls() }
    write_file("p", write_policy(edit rng, policy).text())
    write_file("s", write_sample(edit rng, calls))
    flag = if rng.chance(0.5) { " --no-bitmap" } else { "" }
    output = run_command("build p s --graph{flag}").stdout

    listing = Listing(output)
    for call in calls {
      expect listing.follow(call).0 == "{deciding_rule(policy, call).verdict}"
    }

    nodes = listing.steps.size.with_noun("node", "nodes")
    depth = listing.depth().with_noun("comparison", "comparisons")
    expect output.lines()[0] == "graph: {nodes}, at most {depth} deep"
  })
}

test "a call's reported comparisons are its steps in the printed graph" (seed: u64) with scenarios {
  with_tool(() => {
    var rng = random.new(seed)
    write_file("p", write_policy(edit rng, random_policy(edit rng)).text())
    call = rng.choice(small_world_calls()) else panic("there are calls")
    count = rng.between(1, 999)
    write_file("s", "{call_words(edit rng, call).join(" ")} x{count}")
    output = run_command("build p s --graph --no-bitmap").stdout

    (verdict, steps) = Listing(output).follow(call)
    refusals = if verdict == "allow" or verdict == "log" { 0 } else { count }
    rows = output.lines().map(line => line.words().list().join(" "))
    expect rows.has("{call.number} {verdict} {count} {steps}.00")
    expect rows.has("calls: {count}, refused: {refusals}, comparisons per call: {steps}.00")
  })
}

test "the printed bitmap counts the low calls that are always allowed" (seed: u64) with scenarios {
  with_tool(() => {
    var rng = random.new(seed)
    policy = random_policy(edit rng)
    write_file("p", write_policy(edit rng, policy).text())

    // No rule starts or ends inside one of these spans.
    spans: List<(u32, Int)> = [
      (0, 1),
      (1, 1),
      (2, 1),
      (3, 1),
      (4, 59),
      (63, 1),
      (64, 1),
      (65, 958),
      (1023, 1),
    ]
    count = spans.sum(((first, size)) => if is_in_bitmap(policy, first) { size } else { 0 })
    expect run_command("build p").stdout.lines()[1] == "bitmap: {count.with_noun("call", "calls")}"
  })
}
