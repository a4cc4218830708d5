// Runs one workload under each list of modes, to show whether switching pays.
import ./modes { Modes, all_modes, majority_only }
import ./report
import ./simulator
import ./workload { Workload }

const lists: List<Modes> = [
  all_modes,
  Modes { direct: true, chain: false },
  Modes { direct: false, chain: true },
  majority_only,
]

// It's complete if every run acknowledged every request.
pub data Comparison { text: Text, is_complete: Bool }

// Only this much is kept of a run, so that no two are in memory at once.
type Summary { row: List<Text>, is_complete: Bool }

pub fn run(take plan: Workload) -> Comparison {
  proved require workload.is_within_limit(plan)

  // The last row is run first, so that the others can change the workload and needn't copy it.
  as_written: Summary? = if plan.has_modes_line() { summarize("as written", plan) } else { none }
  var summaries = List<Summary>()
  for modes in lists {
    plan.replace_modes_lines(modes)
    summaries.push(summarize(modes.words(), plan))
  }

  if as_written is some(last) { summaries.push(last) }
  Comparison {
    text: report.comparison_table(summaries.map(summary => summary.row)),
    is_complete: summaries.all(summary => summary.is_complete),
  }
}

fn summarize(name: Str, plan: Workload) -> Summary {
  proved require workload.is_within_limit(plan)

  done = simulator.run(plan)
  Summary { row: report.comparison_row(name, done), is_complete: done.is_complete() }
}
