// Compares each row with the ordinary report of a workload whose text was edited to be that run.
import random
import ./helpers/faults { draw_fault }
import ./helpers/generators { FewReplicas, mode_lists, with_lead_lines, with_mode_lines }
import ./helpers/printed { number, report_of, waits_of }

// A fault may be for good, so that switches go unfinished and requests unanswered.
fn plain_workload(seed: u32, replicas: FewReplicas) -> Text {
  var rng = random.new(seed), text = "seed {seed}\nreplicas {replicas}\n"
  for name in ["ann", "bob", "cy"] {
    pace = rng.below(2) * rng.below(80)
    text += "at {rng.below(300)} {name} add x 1 times {rng.between(1, 20)} every {pace}\n"
    fault = draw_fault(edit rng, replicas, [
      :crash,
      :partition([name]),
      :mishap(:duplicate, 100),
      :mishap(:lose, 30),
    ])
    text += fault.draw_lines(edit rng, strikes_before: 600, lasts_under: 600, for_good_one_in: 4)
  }

  text
}

// What the ordinary report says, in a row's order. It has nothing on the busiest replica.
type Reading { counts: List<Int>, waits: Text, is_complete: Bool }

fn reading_of(text: Str) -> Reading {
  shown = report_of(workload.parse(text), lists_requests: true)
  entries = shown.switches.sum(switch => switch.entries)
  messages = shown.switches.sum(switch => switch.messages) + shown.modes.sum(mode => mode.messages)
  Reading {
    counts: [shown.totals.acknowledged, shown.totals.switches, entries, messages],
    waits: waits_of(shown.requests),
    is_complete: shown.totals.acknowledged == shown.totals.requests,
  }
}

test "each row agrees with the ordinary report for that run" (seed: u32, replicas: FewReplicas) {
  unled = plain_workload(seed, replicas)
  plain = each(unled, with_lead_lines(unled, seed, replicas, span: 1000))
  written = each(plain, with_mode_lines(plain, seed, span: 1000))
  var runs = mode_lists.map(list => (list, reading_of("modes {list}\n{plain}")))
  if written != plain { runs.push(("as written", reading_of(written))) }

  compared = run(workload.parse(written))
  rows = compared.text.lines()[1..]
  expect rows.size == runs.size
  for index, (name, reading) in runs {
    cells = rows[index].strip_prefix("{name}  ") else panic("the row has another name")
    words = cells.words().list()
    expect words[..4].map(number) == reading.counts and words[5..].join(" ") == reading.waits
  }

  expect compared.is_complete == runs.all(((_, reading)) => reading.is_complete)
}

test "any modes line brings a fifth row, even one that lists all three" {
  line = "{each("", "at 9 ")}modes majority chain direct"
  rows = run(workload.parse("{line}\nat 0 ann get x")).text.lines()
  expect rows.size == 6 and rows[5].starts_with("as written  ")
  expect rows[5].words().list()[2..] == rows[1].words().list()[3..]
}

// Two of five replicas can ship their histories to each other, but can't start a mode.
test "a switch that never finished counts in the entries and messages, but not in the switches" {
  text = "replicas 5\nat 0 partition r1 r2 ann\nat 0 ann add x 1"
  reading = reading_of(text)
  expect reading.counts[1] == 0 and reading.counts[2] > 0
  expect run(workload.parse(text)).text.lines()[1].words().list()[3..7].map(number)
    == reading.counts
}
