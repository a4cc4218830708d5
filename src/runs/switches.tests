// The times, the order, the causes and the costs that a run's switches are given.
import ../epochs { Epoch, Mode }
import ../helpers/generators { FewReplicas, stranded_workload, troubled_workload }
import ../helpers/printed { report_of }
import ../helpers/timeline { watch }
import ../helpers/twins { overhear, service_mode }
import ../history { RequestId }
import ../ledger { Cost, Start, Switch }
import ../messages { Cause }
import ../report
import ../simulator { begin, run, simulate_text }
import ../workload

// The timeout is 19 ms, so the complaint leaves at 138. Then come two freezes, a redirect, r1's
// reply and two starts, and the last three carry both entries.
test "a switch is charged for its time, its messages and its retries" {
  done = simulate_text("delay 3 3\nat 0 ann add x 1 times 2 every 100\nat 50 crash r3")
  second = RequestId { client: 0, sequence: 2 }
  expect done.costs.switches() == [
    Switch {
      from: :direct,
      to: Epoch { number: 1, mode: :majority, leader: 1 },
      cause: :timeout(second),
      began_at: 141,
      frozen: 2,
      start: Start { at: 147, history_size: 2 },
      attempts: 1,
      first_began_at: 141,
      last_began_at: 141,
      cost: Cost { messages: 6, entries: 6, retried: Set.of([second]) },
    },
  ]
  expect done.nodes.acknowledged[1].entry.outcome == :value(2)
}

test "failed attempts are charged to the switch that they lead up to" {
  outage = "at 0 crash r1\nat 0 crash r2\nat 0 ann add x 1"
  [stuck] = simulate_text(outage).costs.switches() else panic("expected one switch")
  expect stuck.start is none and stuck.attempts > 1

  [slow] =
    simulate_text("{outage}\nat 900 restart r1").costs.switches() else panic("expected one switch")
  expect slow.attempts > 1 and slow.first_began_at < 200
  expect slow.start is some(start) and 900 < slow.began_at < start.at
}

// r1 misses the switch at 41 ms, and tries to make it again when bob complains five seconds later.
test "a cut-off replica's late attempt is charged to the switch that it missed" {
  done = simulate_text("""
    delay 3 3
    at 0 partition r1 bob
    at 0 ann add x 1
    at 5000 bob get x
    at 5100 heal
    """)
  [missed] = done.costs.switches() else panic("expected one switch")
  expect missed.start?.at == 47 and missed.attempts == 2 and missed.cost.messages == 15
}

test "rival switches stay in the order of their handovers, even if their times are out of order" {
  stalled = report_of(workload.parse("seed 605\nat 0 stall 40%\nat 0 ann add x 1")).switches
  expect stalled.map(switch => (switch.at, switch.ended_at)) == [(113, 120), (100, 158)]

  lost_leader = "delay 3 3\nat 0 partition bob r3\nat 0 bob get x\nat 100 crash r3"
  abandoned = report_of(workload.parse("{lost_leader}\nat 500 ann add x 1")).switches
  expect abandoned.map(switch => (switch.at, switch.ended_at)) == [(541, 547), (60, none)]
}

test "no switch is dated before its cause, or listed before one that was already over" (
  seed: u32,
  replicas: FewReplicas,
) {
  plan = workload.parse(troubled_workload(seed, replicas))
  sent = watch(plan).sent
  listed = report_of(plan).switches
  for index, switch in listed {
    if switch.blamed() is some(request) { expect sent[request] <= switch.at }
    if switch.ended_at is some(end) { expect listed[..index].all(above => above.at < end) }
  }
}

test "a switch's times are those at which the replicas froze and started" (
  seed: u32,
  replicas: FewReplicas,
) {
  plan = workload.parse(troubled_workload(seed, replicas))
  seen = watch(plan)
  var left = seen.first_frozen.keys().sorted_by(epoch => epoch.rank())
  for switch in report_of(plan).switches {
    shown = left.find_where(epoch => seen.started.has(epoch)) else left.size - 1
    expect switch.leader == "r{left[shown].leader + 1}"
    expect switch.at == seen.first_frozen[left[shown]]
    expect switch.ended_at == seen.started.get(left[shown])

    freezes = left[..shown + 1].map(epoch => seen.first_frozen[epoch]).sorted()
    several = ", over {freezes.size} attempts, the first at {freezes[0]} ms"
    if switch.ended_at is some(end) and freezes.any(at => at > end) {
      expect switch.cost.ends_with("retried{several}, the last at {freezes[shown]} ms")
    } else {
      expect switch.cost.ends_with(if freezes.size > 1 { "retried{several}" } else { "retried" })
    }

    left.remove_range(0, shown + 1)
  }

  expect left.is_empty()
}

fn cause_words(cause: Cause) -> Text {
  match cause {
    :contention(id) => "contention: the replicas disagreed about c{id.client}#{id.sequence}"
    :timeout(id) => "failure: c{id.client}#{id.sequence} timed out"
    :quiet => "quiet: requests stopped overlapping"
    :recovered(true) => "recovery: every replica answers, and it's quiet"
    :recovered(false) => "recovery: every replica answers, but requests overlapped lately"
    :operator(left) => "operator: {left.name} is no longer allowed"
    :told_to_lead(id) => "operator: r{id + 1} was told to lead"
  }
}

test "the report's modes, causes and costs are those of the messages that the nodes sent" (
  seed: u32,
  replicas: FewReplicas,
) {
  is_stranded = each(false, true)
  plan = workload.parse(
    if is_stranded { stranded_workload(seed, replicas) } else { troubled_workload(seed, replicas) }
  )
  (heard, seen) = (overhear(plan), watch(plan))
  output = report_of(plan)
  var left = heard.causes.keys().sorted_by(epoch => epoch.rank())
  first = begin(plan).nodes.replicas[0].served
  var above = List<Epoch>()
  for switch in output.switches {
    shown = left.find_where(epoch => heard.inherited.has(epoch)) else left.size - 1
    to = left[shown]
    from = above.last_where(epoch => {
      seen.started.has(to) or seen.started[epoch] <= seen.first_frozen[to]
    }) else first

    expect switch.from == from.mode.name and switch.to == to.mode.name
    expect switch.cause == cause_words(heard.causes[to])
    expect switch.history == match heard.inherited.get(to) {
      some(size) => "{size.with_noun("entry", "entries")} handed over"
      none if 2 * seen.bound_for[to].size > replicas =>
        "none agreed, since too few replies reached r{to.leader + 1}"
      none => "none agreed, for lack of a majority"
    }

    heard.expect_cost(switch.cost, left[..shown + 1])
    left.remove_range(0, shown + 1)
    above.push(to)
  }

  expect left.is_empty()
  expect output.modes.map(row => row.messages)
    == Mode.all.map(mode => Int(heard.sent.count(each => service_mode(each) == mode)))
}

test "a comparison's messages, and its busiest replica's, are those that the nodes sent" (
  seed: u32,
  replicas: FewReplicas,
) {
  plan = workload.parse(troubled_workload(seed, replicas))
  heard = overhear(plan)
  expect report.comparison_row("run", run(plan))[4..6]
    == ["{heard.sent.size}", "{heard.sent_by.values().max() else 0}"]
}
