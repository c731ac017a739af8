import cli
import io
import system
import ./filter { Filter }
import ./inputs { BadInput, read_policy, read_sample }
import ./report
import ./sample { Seen }

// Builds system call filters, and enforces them on simulated processes.
data Options {
  no_bitmap: Bool,  // send every call through the graph
  command: Command,
}

type Command =
  | build(Build)  // build a policy's graph, and report on it

data Build {
  policy: cli.File,
  sample: cli.File?,  // normal traffic, which shapes the graph
  graph: Bool,        // list the graph's nodes
}

Options is cli.Cli { command as "COMMAND" }
Build is cli.Cli { policy as "POLICY", sample as "SAMPLE" }

fn main() -> u8 {
  options = cli.read<Options>("sysfilter") catch e { return cli.report(e) }
  {
    match options.command {
      :build(files) => build(files, not options.no_bitmap)
    }
  } catch e {
    message: Text = match e {
      BadInput(bad) => bad.message
      io.Error(failure) => failure.unquoted()
    }

    return io.report(2, "sysfilter: {system.unquoted_line(message)}")
  }

  0
}

fn build(options: Build, has_bitmap: Bool) {
  policy = read_policy(options.policy.path())
  sample = if options.sample is some(file) { read_sample(file.path()) } else { List<Seen>() }
  filter = Filter(policy, sample, has_bitmap)

  var sections = List<Text>()
  sections.push(report.describe_filter(policy, filter))
  if options.sample is not none { sections.push(report.describe_sample(filter, sample)) }
  if options.graph { sections.push(report.describe_graph(filter.graph)) }
  io.with_stdout(add => add(sections.join("\n")))
}
