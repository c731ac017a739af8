// Runs the real main on a simulated machine.
import server/scenarios { CommandResult, run_command, write_file }
import ../main
import ./fixtures { pigeonhole_rules }

const web_policy = """
  allow 0 1
  allow 9 if arg2 & 4 == 0
  log 9 if arg2 == 3
  errno 13 9
  default kill
  """

const web_sample = """
  0 3 x700
  9 0 4096 3 x200
  9 0 4096 7 x50
  1 3 x49
  59
  """

pub fn with_tool(scene: fn()) {
  files = [("web.policy", web_policy), ("web.sample", web_sample)]
  scenarios.run(main.main, autostart: false, files: files.map(x => (x.0, x.1.bytes)), scene)
}

pub fn printed(lines: Str) -> CommandResult { CommandResult { stdout: "{lines}\n" } }

pub fn refused(message: Str) -> CommandResult {
  CommandResult { exit_code: 2, stderr: "sysfilter: {message}\n" }
}

pub fn run_trace(trace: Str) -> CommandResult {
  write_file("t", trace)
  run_command("run . t")
}

// The line that comes after the pigeonholes decides none of their calls, but the search can't tell.
pub fn write_hard_policies() {
  hard = pigeonhole_rules(7).replace("kill 1", "kill 60 70-72")
  write_file("old.policy", "{hard}allow 60 70-72 5\ndefault trap")
  write_file("new.policy", "{hard}log 60 70-72 5\ndefault trap")
}
