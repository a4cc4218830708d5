// midstream [--seed N] [--requests | --compare] [WORKLOAD]
import cli
import io
import system
import ./comparison
import ./report
import ./simulator
import ./workload

// Runs a workload on a simulated replicated service, and reports each switch of protocol.
data Options {
  file: cli.File?,  // the workload, or else standard input
  seed: u64?,       // use this seed in place of the workload's
  requests: Bool,   // list every acknowledged request
  compare: Bool,    // run it under each list of modes, and print only a table of the runs
} where not (requests and compare), "--compare can't be used with --requests"

Options is cli.Cli { file as "WORKLOAD" }

fn read_workload(file: cli.File?) -> List<u8> {
  reader = io.reader_or_stdin(file?.path())
  reader.read_all()
}

fn report_error(exit_code: u8, message: Str) -> u8 {
  io.report(exit_code, "midstream: {system.unquoted_line(message)}")
}

fn main() -> u8 {
  options = cli.read<Options>("midstream") catch e { return cli.report(e) }
  input = read_workload(options.file) catch e { return report_error(2, "{e}") }
  text = input.utf8() else return report_error(2, "the workload isn't UTF-8")
  var plan = workload.parse(text) catch line {
    return report_error(2, "line {line.number}: {line.problem}")
  }

  if options.seed is some(seed) { plan.seed = seed }
  if options.compare {
    compared = comparison.run(plan)
    return finish(compared.text, compared.is_complete)
  }

  done = simulator.run(plan)
  finish(report.render(done, plan.clients.keys(), options.requests), done.is_complete())
}

// Prints the output, and returns the exit code.
fn finish(output: Str, is_complete: Bool) -> u8 {
  io.with_stdout(print => print(output)) catch e {
    return report_error(3, "the output is incomplete: {e}")
  }

  if is_complete { 0 } else { 1 }
}
