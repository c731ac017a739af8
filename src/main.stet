import cli
import io
import system
import ./change_report { describe_comparison }
import ./comparison { Comparison }
import ./events { parse_event }
import ./filter { Filter }
import ./impact { Impact }
import ./inputs { BadInput, Stream, each_line, read_named, read_policy, read_sample }
import ./report
import ./run_report { describe_outcome, describe_processes }
import ./sample { Seen }
import ./simulation { Simulation }

// Builds system call filters, and enforces them on simulated processes.
data Options {
  no_bitmap: Bool,  // send every call through the graph
  command: Command,
}

type Command =
  | build(Build)      // build a policy's graph, and report on it
  | run(Run)          // play a trace of processes under their filters
  | compare(Compare)  // list the calls whose verdict a new policy changes

data Build {
  policy: cli.File,
  sample: cli.File?,  // normal traffic, which shapes the graph
  graph: Bool,        // list the graph's nodes
}

data Run {
  policies: cli.File,  // the folder that has NAME.policy, and perhaps NAME.sample
  trace: cli.File,
}

data Compare {
  before: cli.File,   // the policy as it was
  after: cli.File,    // the policy as it is now
  sample: cli.File?,  // normal traffic, to count the calls that change
}

Options is cli.Cli { command as "COMMAND" }
Build is cli.Cli { policy as "POLICY", sample as "SAMPLE" }
Run is cli.Cli { policies as "POLICIES", trace as "TRACE" }
Compare is cli.Cli { before as "OLD", after as "NEW", sample as "SAMPLE" }

pub fn main() -> u8 {
  options = cli.read<Options>("sysfilter") catch e { return cli.report(e) }
  {
    match options.command {
      :build(files) => build(files, not options.no_bitmap)
      :run(files) => run(files, not options.no_bitmap)
      :compare(files) => if not compare(files) { return 1 }
    }
  } catch e {
    message: Text = match e {
      BadInput(bad) => bad.message
      io.Error(failure) => failure.unquoted()
    }

    return io.report(2, "sysfilter: {system.unquoted_line(message)}")
  }

  0
}

fn build(options: Build, has_bitmap: Bool) {
  policy = read_policy(Stream(options.policy.path()))
  sample = if options.sample is some(file) {
    read_sample(Stream(file.path()))
  } else {
    List<Seen>()
  }

  filter = Filter(policy, sample, has_bitmap)

  var sections = List<Text>()
  sections.push(report.describe_filter(filter))
  if options.sample is not none { sections.push(report.describe_sample(filter, sample)) }
  if options.graph { sections.push(report.describe_graph(filter.graph)) }
  io.with_stdout(add => add(sections.join("\n")))
}

fn run(options: Run, has_bitmap: Bool) {
  var simulation = Simulation(has_bitmap)
  io.with_stdout(add => {
    each_line(Stream(options.trace.path()), (line, text) => {
      event = parse_event(text) else return
      outcome =
        simulation.play(event, name => read_named(options.policies.path(), name)) else return

      if describe_outcome(line, event, outcome) is some(message) { add(message) }
    })

    add(describe_processes(simulation))
  })
}

// Returns whether the new policy passes.
fn compare(options: Compare) -> Bool {
  before = read_policy(Stream(options.before.path()))
  after = read_policy(Stream(options.after.path()))
  impact = options.sample.map(file => Impact(before, after, read_sample(Stream(file.path()))))
  comparison = Comparison(before, after)
  io.with_stdout(add => add(describe_comparison(comparison, impact)))
  comparison.passes()
}
