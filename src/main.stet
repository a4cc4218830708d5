// midstream [--seed N] [--requests] [WORKLOAD]
import cli
import io
import system
import ./report
import ./simulator
import ./workload

// Runs a workload on a simulated replicated service, and reports each switch of protocol.
data Options {
  file: cli.File?,  // the workload, or else standard input
  seed: u64?,       // use this seed in place of the workload's
  requests: Bool,   // list every acknowledged request
}

Options is cli.Cli { file as "WORKLOAD" }

fn read_workload(file: cli.File?) -> List<u8> {
  reader = io.reader_or_stdin(file?.path())
  reader.read_all()
}

fn report_error(exit_code: u8, message: Str) -> u8 {
  io.report(exit_code, "midstream: {system.unquoted_line(message)}")
}

fn main() -> u8 {
  options = cli.read<Options>("midstream") catch e { return cli.report(e) }
  input = read_workload(options.file) catch e { return report_error(2, "{e}") }
  text = input.utf8() else return report_error(2, "the workload isn't UTF-8")
  var plan = workload.parse(text) catch line {
    return report_error(2, "line {line.number}: {line.problem}")
  }

  if options.seed is some(seed) { plan.seed = seed }
  done = simulator.run(plan)
  output = report.render(done, plan.clients.keys(), options.requests)
  io.with_stdout(print => print(output)) catch e {
    return report_error(3, "the output is incomplete: {e}")
  }

  if done.is_complete() { 0 } else { 1 }
}
