// Compares each row with the ordinary report of a workload whose text was edited to be that run.
import random
import ./helpers/faults { draw_fault }
import ./helpers/generators { FewReplicas, mode_lists, with_lead_lines, with_mode_lines }

// A fault may be for good, so that switches go unfinished and requests unanswered.
fn plain_workload(seed: u32, replicas: FewReplicas) -> Text {
  var rng = random.new(seed), text = "seed {seed}\nreplicas {replicas}\n"
  for name in ["ann", "bob", "cy"] {
    pace = rng.below(2) * rng.below(80)
    text += "at {rng.below(300)} {name} add x 1 times {rng.between(1, 20)} every {pace}\n"
    fault = draw_fault(edit rng, replicas, [
      :crash,
      :partition([name]),
      :mishap(:duplicate, 100),
      :mishap(:lose, 30),
    ])
    text += fault.draw_lines(edit rng, strikes_before: 600, lasts_under: 600, for_good_one_in: 4)
  }

  text
}

fn number(word: Str) -> Int {
  word.replace(",", "").to_int() else panic("the word isn't a number")
}

// What the ordinary report says, in a row's order. It has nothing on the busiest replica.
type Reading { counts: List<Int>, waits: Text, is_complete: Bool }

fn read_report(text: Str) -> Reading {
  plan = workload.parse(text)
  printed = report.render(simulator.run(plan), plan.clients.keys(), lists_requests: true)
  var acknowledged = 0, wanted = 0, switches = 0, entries = 0, messages = 0, waits = List<Int>()
  for line in printed.lines() {
    match line.words().list() {
      ["cost", _, _, sent, _, shipped, ..] => {
        messages += number(sent)
        entries += number(shipped)
      }
      ["direct" | "chain" | "majority", _, sent, ..] => messages += number(sent)
      [_, _, "add", _, _, _, _, from, "ms", to, "ms"] => waits.push(number(to) - number(from))
      [some_of, "of", all, _, "acknowledged,", "with", finished, _] => {
        acknowledged = number(some_of)
        wanted = number(all)
        switches = number(finished)
      }
      else => {}
    }
  }

  waits.sort()
  Reading {
    counts: [acknowledged, switches, entries, messages],
    waits: if waits.last() is some(longest) {
      "{waits[waits.size / 2]} ms {longest} ms"
    } else {
      ""
    },
    is_complete: acknowledged == wanted,
  }
}

test "each row agrees with the ordinary report for that run" (seed: u32, replicas: FewReplicas) {
  unled = plain_workload(seed, replicas)
  plain = each(unled, with_lead_lines(unled, seed, replicas, span: 1000))
  written = each(plain, with_mode_lines(plain, seed, span: 1000))
  var runs = mode_lists.map(list => (list, read_report("modes {list}\n{plain}")))
  if written != plain { runs.push(("as written", read_report(written))) }

  compared = run(workload.parse(written))
  rows = compared.text.lines()[1..]
  expect rows.size == runs.size
  for index, (name, reading) in runs {
    cells = rows[index].strip_prefix("{name}  ") else panic("the row has another name")
    words = cells.words().list()
    expect words[..4].map(number) == reading.counts and words[5..].join(" ") == reading.waits
  }

  expect compared.is_complete == runs.all(((_, reading)) => reading.is_complete)
}

test "any modes line brings a fifth row, even one that lists all three" {
  line = "{each("", "at 9 ")}modes majority chain direct"
  rows = run(workload.parse("{line}\nat 0 ann get x")).text.lines()
  expect rows.size == 6 and rows[5].starts_with("as written  ")
  expect rows[5].words().list()[2..] == rows[1].words().list()[3..]
}

// Two of five replicas can ship their histories to each other, but can't start a mode.
test "a switch that never finished counts in the entries and messages, but not in the switches" {
  text = "replicas 5\nat 0 partition r1 r2 ann\nat 0 ann add x 1"
  reading = read_report(text)
  expect reading.counts[1] == 0 and reading.counts[2] > 0
  expect run(workload.parse(text)).text.lines()[1].words().list()[3..7].map(number)
    == reading.counts
}
