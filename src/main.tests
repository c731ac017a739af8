// These tests run the real main on a simulated machine.
import server/scenarios { CommandResult, run_command, write_file }
import ./fixtures { pigeonhole_policy }

const web_policy = """
  allow 0 1
  allow 9 if arg2 & 4 == 0
  log 9 if arg2 == 3
  errno 13 9
  default kill
  """

const web_sample = """
  0 3 x700
  9 0 4096 3 x200
  9 0 4096 7 x50
  1 3 x49
  59
  """

fn with_tool(scene: fn()) {
  files = [("web.policy", web_policy), ("web.sample", web_sample)]
  scenarios.run(main, autostart: false, files: files.map(x => (x.0, x.1.bytes)), scene)
}

fn printed(lines: Str) -> CommandResult { CommandResult { stdout: "{lines}\n" } }

fn refused(message: Str) -> CommandResult {
  CommandResult { exit_code: 2, stderr: "sysfilter: {message}\n" }
}

test "build reports unreachable rules, refusals and comparisons" with scenarios {
  with_tool(() => {
    expect run_command("build web.policy web.sample --graph") == printed("""
      graph: 3 nodes, at most 2 comparisons deep
      bitmap: 2 calls
      line 3 is unreachable

      call  verdict   count  comparisons
         0  allow       700         0.00
         9  allow       200         2.00
         9  errno 13     50         2.00
         1  allow        49         0.00
        59  kill          1         2.00
      calls: 1000, refused: 51, comparisons per call: 0.50

      start at #1
      #1: if call == 9 then #3 else #2
      #2: if call <= 1 then allow else kill
      #3: if arg2 & 0x4 == 0x0 then allow else errno 13
      """)
  })
}

test "without the bitmap, the commonest calls go first in the graph" with scenarios {
  with_tool(() => {
    output = run_command("build web.policy web.sample --no-bitmap --graph").stdout
    expect output.contains("bitmap: 0 calls\n") and output.contains("#1: if call <= 1 then allow")
    expect output.contains("calls: 1000, refused: 51, comparisons per call: 1.50\n")
  })
}

test "the sample may be missing, empty or vast" with scenarios {
  with_tool(() => {
    write_file("p", "default trap")
    write_file("empty", "")
    write_file("vast", "1 x9223372036854775807\n".repeat(3))
    expect run_command("build p --graph")
      == printed("graph: 0 nodes, at most 0 comparisons deep\nbitmap: 0 calls\n\nstart at trap")
    expect run_command("build p empty").stdout.ends_with("refused: 0, comparisons per call: -\n")
    expect run_command("build p vast").stdout.contains("refused: 27670116110564327421,")
  })
}

test "a rule that's too hard to settle is kept, and reported" with scenarios {
  with_tool(() => {
    write_file("p", pigeonhole_policy(7))
    expect run_command("build p").stdout
      .ends_with("calls\nline 205 may be unreachable, but the search gave up\n")
  })
}

test "a mistake is reported with its place" with scenarios {
  with_tool(() => {
    write_file("typo", "default kill\n\nalow 1")
    write_file("open", "allow 1")
    expect run_command("build typo")
      == refused(`typo:3: expected allow, log, errno, trap or kill, but found "alow"`)
    expect run_command("build open") == refused("open: the policy has no default")
    expect run_command("build web.policy open")
      == refused(`open:1: expected a call number, but found "allow"`)
    expect run_command("build absent") == refused("absent: no such file or folder")
  })
}
