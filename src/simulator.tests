import ./client { Client }
import ./epochs { Epoch, Mode, ReplicaCount }
import ./helpers/audit
import ./helpers/generators {
  FewReplicas, hopeless_workload, lagging_workload, noisy_workload, stalled_workload,
  stormy_workload, stranded_workload, troubled_workload, variants,
}
import ./helpers/printed { report_of }
import ./helpers/timeline { watch }
import ./helpers/twins { overhear, service_mode }
import ./ledger { Cost, Switch }
import ./messages { Cause }
import ./receipts { Receipt }
import ./report

pub fn simulate_text(text: Str) -> Simulation { run(workload.parse(text)) }

// A run that hasn't begun, for a test to take through its events with `advance`.
pub fn begin(plan: Workload) -> Simulation { Simulation(plan) }

// A message that arrives isn't heard if its link was cut, or its recipient went down, on the way.
pub type Occasion = line(Step) | arrival(Envelope, is_heard: Bool) | timeout(RequestId)

// One event of a run, and what came of it.
pub data Happening {
  at: Int,
  occasion: Occasion,
  has_sent: Bool,               // Some node sent a message.
  acknowledged: List<Receipt>,  // These acknowledgements are new.
  next_at: Int?,                // This is when the next event is due, if there's one.
}

// Handles the next event, as `run` does. Returns none once the run is over.
pub fn advance(edit simulation: Simulation) -> Happening? {
  next = try simulation.agenda.pop(is_earlier)
  occasion: Occasion = match next.event {
    :step(step) => :line(step)
    :arrival(from, ticket) => {
      envelope = simulation.nodes.in_flight[ticket]
      :arrival(envelope, simulation.links.connects(from, recipient(envelope)))
    }
    :timeout(request) => :timeout(request)
  }

  (tickets, answered) = (simulation.nodes.next_ticket, simulation.nodes.acknowledged.size)
  simulation.handle(next)
  Happening {
    at: next.at,
    occasion,
    has_sent: simulation.nodes.next_ticket > tickets,
    acknowledged: simulation.nodes.acknowledged[answered..],
    next_at: simulation.agenda.peek()?.at,
  }
}

pub fn is_down(simulation: Simulation, id: ReplicaId) -> Bool { simulation.links.is_down(id) }

// The modes in which requests were acknowledged, in order.
pub fn modes_used(done: Simulation) -> List<Mode> {
  var modes = done.nodes.acknowledged.map(receipt => receipt.epoch.mode)
  modes.dedup()
  modes
}

test "a later put overwrites all of an earlier line's repeats" {
  done = simulate_text("at 0 ann put x 1 times 2\nat 0 ann put x 2")
  expect done.nodes.history().records["x"] == 2
}

// Each request goes to the head, and then over 12 links, as it does without the doubling.
test "doubled messages don't double again at each link of the chain" {
  done = simulate_text("replicas 12\nat 0 duplicate 100%\nat 0 ann add x 1\nat 0 bob add x 1")
  expect modes_used(done) == [:chain] and done.is_complete()
  expect done.costs.messages_in(:chain) == 2 * (1 + 12)
}

test "doubling a tenth of the messages doesn't multiply what a crowd's switch ships" {
  var text = "at 0 crash r3\nat 900 restart r3\n"
  for client in 0..200 { text += "at 0 c{client} add x 1 times 100\n" }
  shipped = ["0%", "10%"].map(share => {
    simulate_text("at 0 duplicate {share}\n{text}").costs.switches()[1].cost.entries
  })

  expect shipped[1] <= 3 * shipped[0]
}

// The client sends three messages at first, three at each of 199 timeouts, and 198 complaints.
test "a new list isn't a fault, and so doesn't keep a client from giving up" {
  done = simulate_text("at 0 partition ann\nat 0 ann get x\nat 1000000000 modes majority")
  expect done.costs.messages_in(:direct) == 798
}

test "a lead line isn't a fault either" {
  fault = each("partition ann", "lose 100%")
  done = simulate_text("at 0 {fault}\nat 0 ann get x\nat 1000000000 lead r2")
  expect done.costs.messages_in(:direct) == 798
}

test "nor does a later lead line change how long a client with only a minority keeps trying" {
  text = "replicas 4\nat 0 {each("partition ann r1 r2", "crash r3\nat 0 crash r4")}\nat 0 ann get x"
  expect simulate_text("{text}\nat 1000000000 lead r3").costs.messages_in(:majority)
    == simulate_text(text).costs.messages_in(:majority)
}

// Only a complaint can end the direct mode here, and each move of the lead makes ann's out of date.
test "a client in reach of a majority outlasts any run of lead lines" {
  var text = "delay 60000 60000\nat 0 {each("crash r3", "partition r3")}\nat 0 ann get x\n"
  for turn in 1..1500 { text += "at {turn * 600_000} lead r{1 + turn % 2}\n" }
  expect modes_used(simulate_text(text)) == [:majority]
}

test "without a majority the run ends, with nothing acknowledged" {
  done = simulate_text("at 0 {each("partition ann r1", "lose 100%")}\nat 0 ann add x 1 times 2")
  expect done.requests == 2 and done.timings == []
}

test "a request outlasts the longest outage" {
  done = simulate_text("at 0 crash r1\nat 0 crash r2\nat 0 ann add x 1\nat 1000000000 restart r1")
  expect modes_used(done) == [:majority]
}

// The timeout is 19 ms, so the complaint leaves at 138. Then come two freezes, a redirect, r1's
// reply and two starts, and the last three carry both entries.
test "a switch is charged for its time, its messages and its retries" {
  done = simulate_text("delay 3 3\nat 0 ann add x 1 times 2 every 100\nat 50 crash r3")
  second = RequestId { client: 0, sequence: 2 }
  expect done.costs.switches() == [
    Switch {
      from: :direct,
      to: Epoch { number: 1, mode: :majority, leader: 1 },
      cause: :timeout(second),
      began_at: 141,
      frozen: 2,
      start: Start { at: 147, history_size: 2 },
      attempts: 1,
      first_began_at: 141,
      last_began_at: 141,
      cost: Cost { messages: 6, entries: 6, retried: Set.of([second]) },
    },
  ]
  expect done.nodes.acknowledged[1].entry.outcome == :value(2)
}

test "failed attempts are charged to the switch that they lead up to" {
  outage = "at 0 crash r1\nat 0 crash r2\nat 0 ann add x 1"
  [stuck] = simulate_text(outage).costs.switches() else panic("expected one switch")
  expect stuck.start is none and stuck.attempts > 1

  [slow] =
    simulate_text("{outage}\nat 900 restart r1").costs.switches() else panic("expected one switch")
  expect slow.attempts > 1 and slow.first_began_at < 200
  expect slow.start is some(start) and 900 < slow.began_at < start.at
}

// r1 misses the switch at 41 ms, and tries to make it again when bob complains five seconds later.
test "a cut-off replica's late attempt is charged to the switch that it missed" {
  done = simulate_text("""
    delay 3 3
    at 0 partition r1 bob
    at 0 ann add x 1
    at 5000 bob get x
    at 5100 heal
    """)
  [missed] = done.costs.switches() else panic("expected one switch")
  expect missed.start?.at == 47 and missed.attempts == 2 and missed.cost.messages == 15
}

test "after a storm of faults, every request has been answered as one copy would" (
  seed: u32,
  replicas: FewReplicas,
) {
  plan = workload.parse(each(variants(stormy_workload(seed, replicas), seed, replicas, span: 4000)))
  done = run(plan)
  receipts = done.nodes.acknowledged
  expect receipts.size == 160 and done.nodes.in_flight.is_empty()
  audit.expect_positions_kept(done.nodes)
  for each in done.nodes.replicas { audit.expect_single_copy(each.history.entries) }
  started = done.costs.switches().filter(each => each.start is not none).map(each => each.to)
  used = receipts.map(each => each.epoch) + done.nodes.replicas.map(each => each.served)
  first = begin(plan).nodes.replicas[0].served
  expect used.all(epoch => epoch == first or started.has(epoch))

  for i, earlier in done.timings {
    for j, later in done.timings {
      if earlier.acknowledged_at <= later.sent_at {
        expect receipts[i].position < receipts[j].position
      }
    }
  }
}

// A try takes at most six rounds of messages: three to switch, and three to be served. One doubled
// message may get two answers, each doubled in turn, so a round has up to four for each replica.
test "whatever the network does, each try at a request costs a few messages for each replica" (
  seed: u32,
  replicas: ReplicaCount,
) {
  var simulation = begin(noisy_workload(seed, replicas)), tries = 0
  while advance(edit simulation) is some(event) {
    is_clients_move = event.occasion is not :arrival(_, _) or not event.acknowledged.is_empty()
    if is_clients_move and event.has_sent { tries += 1 }
    expect simulation.nodes.next_ticket <= tries * 6 * 4 * replicas
  }

  expect simulation.is_complete()
}

type Percent = Int where 1 <= it <= 100

// What a run's time and memory go on: the messages that arrive, second copies included, and those
// among them that carry a history or part of one.
type Load { messages: Int, histories: Int, attempts: Int }

fn load_of(plan: Workload) -> Load {
  var simulation = begin(plan), messages = 0, histories = 0
  while advance(edit simulation) is some(event) {
    :arrival(envelope, _) = event.occasion else continue
    messages += 1
    if envelope is :to_replica(_, :frozen(_) | :start(_, _) | :catch_up(_, _, _, _)) {
      histories += 1
    }
  }

  expect simulation.is_complete()
  Load { messages, histories, attempts: simulation.costs.switches().sum(each => each.attempts) }
}

// An attempt has a reply and a start for each replica, and either may be doubled. Catching up is
// allowed as much as one more. The two runs draw different delays, so their attempts may differ.
test "however many messages are doubled, a crowd's run has only a few histories for each attempt" (
  seed: u32,
  share: Percent,
) {
  text = lagging_workload(seed)
  plan = workload.parse("{text}at 0 duplicate {share}%")
  doubled = load_of(plan)
  expect doubled.histories <= 4 * plan.replicas * (doubled.attempts + 1)
  expect doubled.messages <= 4 * load_of(workload.parse(text)).messages
}

// Gives each replica, in a later millisecond, a second copy of all that reached it in one.
test "a second copy never makes a replica ask for entries, or go through its backlog again" (
  seed: u32,
  replicas: FewReplicas,
) {
  var simulation = begin(workload.parse(stormy_workload(seed, replicas) + "at 0 stall 20%"))
  var heard = List<Envelope>()
  while advance(edit simulation) is some(event) {
    if event.occasion is :arrival(envelope, true) { heard.push(envelope) }
    later = event.next_at else break
    if later == event.at { continue }

    for envelope in replace(edit heard, []) {
      :to_replica(id, message) = envelope else continue
      var twin = copy simulation.nodes.replicas[id]
      for sent in twin.receive(message, later) {
        expect sent is not :to_replica(_, :behind(_, _, _, _) | :request(_, _, _))
        if sent is :to_replica(to, :forward(_, _)) { expect to != id }
      }
    }
  }
}

// Whether the faults leave this client in reach of a majority, with nothing being lost.
fn ends_in_reach(plan: Workload, client: ClientId) -> Bool {
  var is_up = List.filled(plan.replicas, true), apart = List<Node>(), loss = 0
  for (_, step) in plan.steps.sorted_by(((at, _)) => at) {
    match step {
      :fault(:crash(id)) => is_up[id] = false
      :fault(:restart(id)) => is_up[id] = true
      :fault(:partition(nodes)) => apart = nodes
      :fault(:percent(:lose, percent)) => loss = percent
      else => {}
    }
  }

  var reached = 0
  for id, up in is_up {
    if up and apart.has(:replica(id)) == apart.has(:client(client)) { reached += 1 }
  }

  loss == 0 and 2 * reached > plan.replicas
}

// Few workloads keep a client waiting for long, so each request is taken to be at its last timeout
// already.
test "a client that's left in reach of a majority is answered, however long it has waited" (
  seed: u32,
  replicas: FewReplicas,
) {
  plan = each(workload.parse(troubled_workload(seed, replicas)), stalled_workload(seed, replicas))
  var simulation = begin(plan)
  while advance(edit simulation) is not none {
    for edit caller in simulation.callers {
      caller.timeouts = max(caller.timeouts, max_timeouts - 1)
    }
  }

  for id, caller in simulation.callers {
    if ends_in_reach(plan, id) {
      expect simulation.nodes.clients[id].pending is none and caller.queue.is_empty()
    }
  }
}

test "a client tries until a request's 200th timeout, and after that does nothing at all" (
  seed: u32,
  replicas: FewReplicas,
) {
  var simulation = begin(workload.parse(hopeless_workload(seed, replicas)))
  var timeouts = Map<RequestId, Int>(), gone = Map<ClientId, Client>()
  while advance(edit simulation) is some(event) {
    clients = simulation.nodes.clients
    if event.occasion is :timeout(request) and clients[request.client].pending?.id == request {
      timeouts.increment(request)
      expect event.has_sent == (timeouts[request] < 200)
      if not event.has_sent { gone[request.client] = clients[request.client] }
    }

    is_for_gone = event.occasion is :arrival(:to_client(id, _), _) and gone.has(id)
    expect not (is_for_gone and event.has_sent)
    expect gone.all((id, client) => clients[id] == client)
    expect event.acknowledged.all(each => not gone.has(each.client()))
  }
}

test "no switch is dated before its cause, or listed before one that was already over" (
  seed: u32,
  replicas: FewReplicas,
) {
  plan = workload.parse(troubled_workload(seed, replicas))
  sent = watch(plan).sent
  listed = report_of(plan).switches
  for index, switch in listed {
    if switch.blamed() is some(request) { expect sent[request] <= switch.at }
    if switch.ended_at is some(end) { expect listed[..index].all(above => above.at < end) }
  }
}

test "a switch's times are those at which the replicas froze and started" (
  seed: u32,
  replicas: FewReplicas,
) {
  plan = workload.parse(troubled_workload(seed, replicas))
  seen = watch(plan)
  var left = seen.first_frozen.keys().sorted_by(epoch => epoch.rank())
  for switch in report_of(plan).switches {
    shown = left.find_where(epoch => seen.started.has(epoch)) else left.size - 1
    expect switch.leader == "r{left[shown].leader + 1}"
    expect switch.at == seen.first_frozen[left[shown]]
    expect switch.ended_at == seen.started.get(left[shown])

    freezes = left[..shown + 1].map(epoch => seen.first_frozen[epoch]).sorted()
    several = ", over {freezes.size} attempts, the first at {freezes[0]} ms"
    if switch.ended_at is some(end) and freezes.any(at => at > end) {
      expect switch.cost.ends_with("retried{several}, the last at {freezes[shown]} ms")
    } else {
      expect switch.cost.ends_with(if freezes.size > 1 { "retried{several}" } else { "retried" })
    }

    left.remove_range(0, shown + 1)
  }

  expect left.is_empty()
}

test "rivals stay in the order of their handovers, even if their times are out of order" {
  stalled = report_of(workload.parse("seed 605\nat 0 stall 40%\nat 0 ann add x 1")).switches
  expect stalled.map(switch => (switch.at, switch.ended_at)) == [(113, 120), (100, 158)]

  lost_leader = "delay 3 3\nat 0 partition bob r3\nat 0 bob get x\nat 100 crash r3"
  abandoned = report_of(workload.parse("{lost_leader}\nat 500 ann add x 1")).switches
  expect abandoned.map(switch => (switch.at, switch.ended_at)) == [(541, 547), (60, none)]
}

fn cause_words(cause: Cause) -> Text {
  match cause {
    :contention(id) => "contention: the replicas disagreed about c{id.client}#{id.sequence}"
    :timeout(id) => "failure: c{id.client}#{id.sequence} timed out"
    :quiet => "quiet: requests stopped overlapping"
    :recovered(true) => "recovery: every replica answers, and it's quiet"
    :recovered(false) => "recovery: every replica answers, but requests overlapped lately"
    :operator(left) => "operator: {left.name} is no longer allowed"
    :told_to_lead(id) => "operator: r{id + 1} was told to lead"
  }
}

test "the report's modes, causes and costs are those of the messages that the nodes sent" (
  seed: u32,
  replicas: FewReplicas,
) {
  is_stranded = each(false, true)
  plan = workload.parse(
    if is_stranded { stranded_workload(seed, replicas) } else { troubled_workload(seed, replicas) }
  )
  (heard, seen) = (overhear(plan), watch(plan))
  output = report_of(plan)
  var left = heard.causes.keys().sorted_by(epoch => epoch.rank())
  first = begin(plan).nodes.replicas[0].served
  var above = List<Epoch>()
  for switch in output.switches {
    shown = left.find_where(epoch => heard.inherited.has(epoch)) else left.size - 1
    to = left[shown]
    from = above.last_where(epoch => {
      seen.started.has(to) or seen.started[epoch] <= seen.first_frozen[to]
    }) else first

    expect switch.from == from.mode.name and switch.to == to.mode.name
    expect switch.cause == cause_words(heard.causes[to])
    expect switch.history == match heard.inherited.get(to) {
      some(size) => "{size.with_noun("entry", "entries")} handed over"
      none if 2 * seen.bound_for[to].size > replicas =>
        "none agreed, since too few replies reached r{to.leader + 1}"
      none => "none agreed, for lack of a majority"
    }

    heard.expect_cost(switch.cost, left[..shown + 1])
    left.remove_range(0, shown + 1)
    above.push(to)
  }

  expect left.is_empty()
  expect output.modes.map(row => row.messages)
    == Mode.all.map(mode => Int(heard.sent.count(each => service_mode(each) == mode)))
}

test "a comparison's messages, and its busiest replica's, are those that the nodes sent" (
  seed: u32,
  replicas: FewReplicas,
) {
  plan = workload.parse(troubled_workload(seed, replicas))
  heard = overhear(plan)
  expect report.comparison_row("run", run(plan))[4..6]
    == ["{heard.sent.size}", "{heard.sent_by.values().max() else 0}"]
}
