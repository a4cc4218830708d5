// Puts a finished simulation into words.
import unicode
import ./epochs { Mode, ReplicaCount, majority_of }
import ./history { Operation, Outcome, RequestId }
import ./ledger { Switch }
import ./messages { Cause }
import ./simulator { Simulation }
import ./workload { replica_name }

// `names` has each client's name, by its id.
pub fn render(done: Simulation, names: [Text], lists_requests: Bool) -> Text {
  var sections = List<Text>()
  switches = done.costs.switches()
  for index, switch in switches {
    sections.push(switch_section(index + 1, switch, done.nodes.replicas.size, names))
  }

  if lists_requests { sections.push(request_table(done, names)) }
  sections.push(mode_table(done))
  sections.push(record_table(done))

  completed = switches.count(switch => switch.start is not none)
  sections.push(
    "{done.timings.size.with_commas()} of {done.requests.with_noun("request", "requests")} "
      + "acknowledged, with {completed.with_noun("switch", "switches")}.\n"
  )
  if not done.is_complete() {
    sections.push("A request that wasn't acknowledged may still have changed the records.\n")
  }

  sections.join("\n")
}

fn switch_section(number: Int, switch: Switch, replicas: ReplicaCount, names: [Text]) -> Text {
  leader = replica_name(switch.to.leader)
  (handover, duration) = match switch.start {
    some(start) => ("{entries(start.history_size)} handed over", "{start.at - switch.began_at} ms")
    none if switch.frozen >= majority_of(replicas) =>
      ("none agreed, since too few replies reached {leader}", "never finished")
    none => ("none agreed, for lack of a majority", "never finished")
  }

  cost = switch.cost
  attempts = if switch.attempts > 1 {
    ", over {switch.attempts} attempts, the first at {switch.first_began_at} ms"
  } else {
    ""
  }

  has_late_attempt = switch.start is some(start) and switch.last_began_at > start.at
  late = if has_late_attempt { ", the last at {switch.last_began_at} ms" } else { "" }

  "Switch {number} at {switch.began_at} ms: {switch.from.name} -> {switch.to.mode.name}, "
    + "led by {leader}\n"
    + "  cause    {cause_text(switch.cause, names)}\n"
    + "  history  {handover}\n"
    + "  cost     {duration}, {cost.messages.with_noun("message", "messages")}, "
    + "{entries(cost.entries)} shipped, "
    + "{cost.retried.size.with_noun("request", "requests")} retried{attempts}{late}\n"
}

fn entries(count: Int) -> Text { count.with_noun("entry", "entries") }

fn cause_text(cause: Cause, names: [Text]) -> Text {
  match cause {
    :contention(id) => "contention: the replicas disagreed about {request_name(id, names)}"
    :timeout(id) => "failure: {request_name(id, names)} timed out"
    :quiet => "quiet: requests stopped overlapping"
    :recovered(true) => "recovery: every replica answers, and it's quiet"
    :recovered(false) => "recovery: every replica answers, but requests overlapped lately"
    :operator(left) => "operator: {left.name} is no longer allowed"
    :told_to_lead(id) => "operator: {replica_name(id)} was told to lead"
  }
}

fn request_name(id: RequestId, names: [Text]) -> Text { "{names[id.client]}#{id.sequence}" }

fn request_table(done: Simulation, names: [Text]) -> Text {
  var rows: List<List<Text>> = [
    ["position", "request", "operation", "answer", "mode", "sent", "acknowledged"],
  ]
  receipts = done.nodes.acknowledged
  for index in List.filled_by(receipts.size, i => i).sorted_by(i => receipts[i].position) {
    receipt = receipts[index]
    rows.push([
      "{receipt.position + 1}",
      request_name(receipt.entry.request.id, names),
      operation_text(receipt.entry.request.operation),
      outcome_text(receipt.entry.outcome),
      receipt.epoch.mode.name,
      "{done.timings[index].sent_at} ms",
      "{done.timings[index].acknowledged_at} ms",
    ])
  }

  unicode.format_table(rows, [:right, :left, :left, :right, :left, :right, :right])
}

fn operation_text(operation: Operation) -> Text {
  match operation.action {
    :get => "get {operation.key}"
    :put(value) => "put {operation.key} {value}"
    :add(amount) => "add {operation.key} {amount}"
  }
}

fn outcome_text(outcome: Outcome) -> Text {
  match outcome {
    :value(value) => "{value}"
    :missing => "missing"
    :overflow => "overflow"
  }
}

fn mode_table(done: Simulation) -> Text {
  var rows: List<List<Text>> = [["mode", "requests", "messages", "median wait", "longest wait"]]
  for mode in Mode.all {
    var waits = List<Int>()
    for index, timing in done.timings {
      if done.nodes.acknowledged[index].epoch.mode == mode {
        waits.push(timing.acknowledged_at - timing.sent_at)
      }
    }

    var row: List<Text> = [mode.name, "{waits.size}", "{done.costs.messages_in(mode)}"]
    row.append(wait_cells(waits))
    rows.push(row)
  }

  unicode.format_table(rows, [:left, :right, :right, :right, :right])
}

// The median and the longest, unless there are no waits.
fn wait_cells(take waits: List<Int>) -> List<Text> {
  waits.sort()
  longest = waits.last() else return []
  ["{waits[waits.size / 2]} ms", "{longest} ms"]
}

fn record_table(done: Simulation) -> Text {
  records = done.nodes.history().records
  var rows: List<List<Text>> = [["record", "value"]]
  for key in records.keys().sorted() { rows.push([key, "{records[key]}"]) }

  unicode.format_table(rows, [:left, :right])
}

pub fn comparison_row(name: Str, done: Simulation) -> List<Text> {
  switches = done.costs.switches()
  messages = Mode.all.sum(mode => done.costs.messages_in(mode))
    + switches.sum(switch => switch.cost.messages)
  var row: List<Text> = [
    name,
    "{done.timings.size}",
    "{switches.count(switch => switch.start is not none)}",
    "{switches.sum(switch => switch.cost.entries)}",
    "{messages}",
    "{done.costs.busiest()}",
  ]
  row.append(wait_cells(done.timings.map(timing => timing.acknowledged_at - timing.sent_at)))
  row
}

pub fn comparison_table(runs: [List<Text>]) -> Text {
  var rows: List<List<Text>> = [
    [
      "modes", "acknowledged", "switches", "entries", "messages", "busiest", "median wait",
      "longest wait",
    ],
  ]
  rows.extend(runs)
  unicode.format_table(rows, [:left, :right, :right, :right, :right, :right, :right, :right])
}
