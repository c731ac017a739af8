// How files are split into lines, and how a mistake in one is reported.
import io
import random
import server/scenarios { CommandResult, run_command, write_file }
import ../testing/generators { random_policy }
import ../testing/small_world { small_world_calls }
import ../testing/tool { printed, refused, run_trace, with_tool }
import ../testing/writing { add_line, call_words, write_policy, write_sample }

// All that Unicode says must start a new line.
const line_endings: List<Text> = [
  "\n",
  "\r\n",
  "\r",
  "\u{b}",
  "\u{c}",
  "\u{85}",
  "\u{2028}",
  "\u{2029}",
]

test "a mistake is reported with its place" with scenarios {
  with_tool(() => {
    write_file("typo", "default kill\n\nalow 1")
    write_file("open", "allow 1")
    expect run_command("build typo")
      == refused(`typo:3: expected allow, log, errno, trap or kill, but found "alow"`)
    expect run_command("build open") == refused("open: the policy has no default")
    expect run_command("build web.policy open")
      == refused(`open:1: expected a call number, but found "allow"`)
    expect run_command("build absent") == refused("absent: no such file or folder")
  })
}

test "run reports a mistake in a policy before a sample that can't be read" with scenarios {
  with_tool(() => {
    io.make_folders("p/v.sample")
    write_file("p/v.policy", "kill 101\nkill 5")
    write_file("t.trace", "start w\nattach w v\n")
    expect run_command("run p t.trace") == refused("p/v.policy: the policy has no default")
    write_file("p/v.policy", "default kill")
    expect run_command("run p t.trace") == refused("p/v.sample: it's a folder")
  })
}

test "a rule isn't lost in a comment that ends with a bare CR" with scenarios {
  with_tool(() => {
    write_file("p", "default allow\n# No new programs.\rkill 59\n")
    expect run_command("build p")
      == refused("p:2: there's a line break here that isn't LF or CR LF")
  })
}

test "a bare CR in a replacement's sample stops the run, and is placed in that file"
    with scenarios {
  with_tool(() => {
    write_file("v1.policy", "default log\n")
    write_file("v2.policy", "default kill\n")
    write_file("v2.sample", "0 x5\r\n\r\n# writes\r1 x5\n")
    expect run_trace("start w\nattach w v1\ncall w 59\nreplace w v1 v2\ncall w 59\n")
      == CommandResult {
        ..refused("./v2.sample:3: there's a line break here that isn't LF or CR LF"),
        stdout: "line 3: w: call 59: log\n",
      }
  })
}

test "a byte-order mark, a page break and spare CRs at a line's end do no harm" with scenarios {
  with_tool(() => {
    write_file("p", "\u{feff}allow 1\r\r\n\u{c}\n\u{c}allow 1 # à la ‘carte’\r\ndefault kill\r")
    expect run_command("build p").stdout.ends_with("bitmap: 1 call\nline 3 is unreachable\n")

    write_file("p.policy", "\u{feff}log 1\r\r\n\u{c}\n\u{c}log 2 # à la ‘carte’\r\ndefault kill\r")
    write_file("p.sample", "\u{feff}1\r\r\n\u{c}2\r")
    expect run_trace("start a\nattach a p\ncall a 1\ncall a 2").stdout.lines()[..2]
      == ["line 3: a: call 1: log", "line 4: a: call 2: log"]
  })
}

test "each kind of file may have a byte-order mark, CR LF and no last break" with scenarios {
  with_tool(() => {
    io.make_folders("p")
    write_file("p/v.policy", "\u{feff}allow 0-1024\r\n\r\ndefault trap")
    write_file("p/v.sample", "\u{feff}1023 x3\r\n1024 x2\r\n1025")
    expect run_command("build p/v.policy p/v.sample") == printed("""
      graph: 1 node, at most 1 comparison deep
      bitmap: 1,024 calls

      call  verdict  count  comparisons
      1023  allow        3         0.00
      1024  allow        2         1.00
      1025  trap         1         1.00
      calls: 6, refused: 1, comparisons per call: 0.50
      """)

    write_file(
      "t.trace",
      "\u{feff}start w\r\nattach w v\r\n\r\ncall w 1023\r\ncall w 1025\r\ncall w 1024",
    )
    expect run_command("run p t.trace") == printed("""
      line 5: w: call 1025: trap
      process  state    filters  calls  refused  skipped  comparisons
      w        running        1      3        1        0         0.67
      calls: 3, refused: 1, comparisons per call: 0.67
      """)
  })
}

test "what looks like two lines is read as two, or else refused" (seed: u64) with scenarios {
  with_tool(() => {
    var rng = random.new(seed), trace: List<Text> = ["start a", "attach a p"]
    calls = rng.sample(small_world_calls(), 9)
    for call in calls {
      add_line(edit rng, edit trace, ["call", "a"] + call_words(edit rng, call))
    }

    files: List<(Text, Text)> = [
      ("./p.policy", write_policy(edit rng, random_policy(edit rng)).text()),
      ("./p.sample", write_sample(edit rng, calls) + "\n0"),
      ("t", trace.join("\n")),
    ]

    for (name, text) in files { write_file(name, text) }
    for (name, text) in files {
      lines = "# A heading\n{text}".lines().filter(line => not line.is_blank())
      write_file(name, lines.join("\n"))
      plain = run_command("run . t")
      expect plain.exit_code == 0

      at = rng.between(1, lines.size - 1)
      for ending in line_endings {
        write_file(name, lines[..at].join("\n") + ending + lines[at..].join("\n"))
        result = run_command("run . t")
        if ending.ends_with("\n") {
          expect result == plain
        } else {
          expect result.exit_code == 2 and result.stderr.starts_with("sysfilter: {name}:{at}: ")
        }
      }

      write_file(name, text)
    }
  })
}
