// Reads the printed report of a generated workload, and compares it with what the workload asked
// for.
import random
import ./helpers/audit
import ./helpers/faults { draw_fault, draw_replica }
import ./helpers/generators { FewReplicas, mode_lists, with_lead_lines, with_mode_lines }
import ./helpers/printed { read_report, waits_of }
import ./history { Entry }

// One line of the workload. Each client's are in the order of their times.
type Wish { at: Int, words: Text, operation: Operation }

// The wishes go by their requests' names in the report, such as ann#1.
type Script { text: Text, wishes: Map<Text, Wish> = Map() }

const amounts: List<Int> = [0, 1, -1, 7, Int.max_value(), Int.min_value()]
const keys: List<Text> = ["stock", "orders", "balance"]

fn wish(edit rng: random.Rng, at: Int) -> Wish {
  (key, amount) = (keys[rng.below(keys.size)], amounts[rng.below(amounts.size)])
  match rng.below(4) {
    0 => Wish { at, words: "get {key}", operation: Operation { key, action: :get } }
    1 => Wish {
      at,
      words: "put {key} {amount}",
      operation: Operation { key, action: :put(amount) },
    }
    else => Wish {
      at,
      words: "add {key} {amount}",
      operation: Operation { key, action: :add(amount) },
    }
  }
}

// A fault may be for good, so that replicas end with different histories, and requests unanswered.
fn random_script(seed: u32, replicas: FewReplicas) -> Script {
  var rng = random.new(seed), script = Script { text: "seed {seed}\nreplicas {replicas}\n" }
  for name in ["cy", "ann", "bob"] {
    var at = 0
    for sequence in 1..=rng.between(1, 15) {
      at += rng.below(2) * rng.below(200)
      wished = wish(edit rng, at)
      script.text += "at {at} {name} {wished.words}\n"
      script.wishes["{name}#{sequence}"] = wished
    }

    fault = draw_fault(edit rng, replicas, [:crash, :partition([name]), :mishap(:lose, 30)])
    script.text += fault.draw_lines(
      edit rng,
      strikes_before: 600,
      lasts_under: 600,
      for_good_one_in: 3,
    )
  }

  if each(false, true) { script.text = with_mode_lines(script.text, seed, span: 1000) }
  if each(false, true) {
    script.text = with_lead_lines(script.text, seed, replicas, span: 1000)
  }

  script
}

// The report, and the names of the requests that took effect, in order.
fn Script.play(self) -> (Text, List<Text>) {
  plan = workload.parse(@text)
  names = plan.clients.keys()
  done = simulator.run(plan)
  applied = done.nodes.history().entries.map(entry => entry.request.id)
  (render(done, names, lists_requests: true), applied.map(id => "{names[id.client]}#{id.sequence}"))
}

test "the printed answers and records are those of one copy that's given the workload's requests" (
  seed: u32,
  replicas: FewReplicas,
) {
  script = random_script(seed, replicas)
  (output, applied) = script.play()
  expect Set.of(applied).size == applied.size

  var records = Map<Text, Int>(), answers = List<Text>()
  for name in applied {
    answers.push(match audit.apply(edit records, script.wishes[name].operation) {
      :value(value) => "{value}"
      :missing => "missing"
      :overflow => "overflow"
    })
  }

  shown = read_report(output)
  rows = shown.requests
  for row in rows {
    expect row.name == applied[row.position - 1] and row.answer == answers[row.position - 1]
    expect row.words == script.wishes[row.name].words
  }

  expect shown.records == records.keys().sorted().map(key => "{key} {records[key]}")
  expect output.contains("\n{rows.size} of {script.wishes.size} requests acknowledged")
  expect output.contains("may still have changed") == (rows.size < script.wishes.size)
}

test "the printed times follow the workload and the positions, and give each mode's waits" (
  seed: u32,
  replicas: FewReplicas,
) {
  script = random_script(seed, replicas)
  shown = read_report(script.play().0)
  rows = shown.requests
  var free_at = Map<Text, Int>()
  for index, row in rows {
    client = row.name.cut('#').0
    expect row.sent == max(script.wishes[row.name].at, free_at.get(client) else 0)
    free_at[client] = row.answered
    expect rows[..index].all(above => above.position < row.position and above.sent < row.answered)
  }

  for mode in shown.modes {
    served = rows.filter(row => row.mode == mode.name)
    expect mode.requests == served.size and mode.waits == waits_of(served)
  }
}

test "the records are those of the latest epoch, though a cut-off replica has a longer history" {
  text = """
    at 0 partition r1 bob cy
    at 0 bob put stock 1
    at 0 cy put orders 1
    at 0 ann put stock 9
    """
  (output, applied) = Script { text }.play()
  expect applied == ["ann#1"] and read_report(output).records == ["stock 9"]
}

// One workload in two spellings: with `times`, and with each repeat on a line of its own.
type Spellings { repeated: Text, written_out: Text }

fn Spellings.add(edit self, line: Str) {
  @repeated += line
  @written_out += line
}

// The lines are in no order, and their times are so close that repeats keep falling in the same
// millisecond as other requests, faults, messages and timeouts.
fn random_spellings(seed: u32, replicas: FewReplicas) -> Spellings {
  var rng = random.new(seed), both = Spellings { repeated: "", written_out: "" }
  both.add("seed {seed}\nreplicas {replicas}\ndelay 1 {rng.between(1, 3)}\n")
  changes_modes = each(false, true)
  moves_lead = each(false, true)
  for _ in 0..rng.between(1, 14) {
    (at, name) = (rng.below(12), ["ann", "bob", "cy"][rng.below(3)])
    if changes_modes and rng.below(3) == 0 {
      both.add("at {rng.below(30)} modes {mode_lists[rng.below(4)]}\n")
    }

    if moves_lead and rng.below(3) == 0 {
      both.add("at {rng.below(30)} lead {draw_replica(edit rng, replicas)}\n")
    }

    if rng.below(3) == 0 {
      both.add("at {at} {random_fault(edit rng, replicas)}\n")
      continue
    }

    request = "{name} {wish(edit rng, at).words}"
    (times, interval) = (rng.between(1, 10), rng.below(2) * rng.below(8))
    pace = if interval == 0 and rng.below(2) == 0 { "" } else { " every {interval}" }
    both.repeated += "at {at} {request} times {times}{pace}\n"
    for repeat in 0..times {
      both.written_out += "at {at + repeat * interval} {request}\n"
    }
  }

  both
}

fn random_fault(edit rng: random.Rng, replicas: FewReplicas) -> Text {
  replica = draw_replica(edit rng, replicas)
  match rng.below(6) {
    0 => "crash {replica}"
    1 => "restart {replica}"
    2 => "partition {replica}"
    3 => "heal"
    else => "{workload.Mishap.all[rng.below(3)].name} {rng.below(40)}%"
  }
}

test "the report is the same whether repeats use `times` or are written out" (
  seed: u32,
  replicas: FewReplicas,
) {
  both = random_spellings(seed, replicas)
  expect Script { text: both.repeated }.play() == Script { text: both.written_out }.play()
}
