import ./client { Client }
import ./epochs { Epoch, Mode, ReplicaCount }
import ./helpers/audit
import ./helpers/generators {
  FewReplicas, SpareReplicas, calm_workload, crowded_outage, hopeless_workload, lagging_workload,
  noisy_workload, stalled_workload, stormy_workload, stranded_workload, troubled_workload, variants,
}
import ./helpers/printed { report_of }
import ./helpers/samples { first_epoch }
import ./helpers/timeline { watch }
import ./helpers/twins { overhear, service_mode }
import ./ledger { Cost, Switch }
import ./messages { Cause }
import ./receipts { Receipt }
import ./report

fn simulate_text(text: Str) -> Simulation { run(workload.parse(text)) }

// A run that hasn't begun, for a test to take through its events with `advance`.
pub fn begin(plan: Workload) -> Simulation { Simulation(plan) }

// A message that arrives isn't heard if its link was cut, or its recipient went down, on the way.
pub type Occasion = line(Step) | arrival(Envelope, is_heard: Bool) | timeout(RequestId)

// One event of a run, and what came of it.
pub data Happening {
  at: Int,
  occasion: Occasion,
  has_sent: Bool,               // Some node sent a message.
  acknowledged: List<Receipt>,  // These acknowledgements are new.
  next_at: Int?,                // This is when the next event is due, if there's one.
}

// Handles the next event, as `run` does. Returns none once the run is over.
pub fn advance(edit simulation: Simulation) -> Happening? {
  next = try simulation.agenda.pop(is_earlier)
  occasion: Occasion = match next.event {
    :step(step) => :line(step)
    :arrival(from, ticket) => {
      envelope = simulation.nodes.in_flight[ticket]
      :arrival(envelope, simulation.links.connects(from, recipient(envelope)))
    }
    :timeout(request) => :timeout(request)
  }

  (tickets, answered) = (simulation.nodes.next_ticket, simulation.nodes.acknowledged.size)
  simulation.handle(next)
  Happening {
    at: next.at,
    occasion,
    has_sent: simulation.nodes.next_ticket > tickets,
    acknowledged: simulation.nodes.acknowledged[answered..],
    next_at: simulation.agenda.peek()?.at,
  }
}

pub fn is_down(simulation: Simulation, id: ReplicaId) -> Bool { simulation.links.is_down(id) }

// The modes in which requests were acknowledged, in order.
fn Simulation.modes(self) -> List<Mode> {
  var modes = @nodes.acknowledged.map(receipt => receipt.epoch.mode)
  modes.dedup()
  modes
}

const crowd = """
  at 0 ann add x 1 times 20
  at 0 bob add x 1 times 20
  at 0 cy add x 1 times 20
  """

test "a lone client stays in the direct mode, at two delays a request" {
  done = simulate_text("delay 3 3\nat 10 ann add x 1 times 2")
  expect done.modes() == [:direct]
  expect done.timings
    == [Timing { sent_at: 10, acknowledged_at: 16 }, Timing { sent_at: 16, acknowledged_at: 22 }]
}

test "a later put overwrites all of an earlier line's repeats" {
  done = simulate_text("at 0 ann put x 1 times 2\nat 0 ann put x 2")
  expect done.nodes.history().records["x"] == 2
}

test "a crowd moves to the chain, and no further" (seed: u32) {
  done = simulate_text("seed {seed}\nreplicas {each(3, 5)}\n{crowd}")
  expect done.timings.size == 60
  expect done.nodes.replicas.all(each => each.served.mode is :chain and each.served.number == 1)
}

// Each request goes to the head, and then over 12 links, as it does without the doubling.
test "doubled messages don't double again at each link of the chain" {
  done = simulate_text("replicas 12\nat 0 duplicate 100%\nat 0 ann add x 1\nat 0 bob add x 1")
  expect done.modes() == [:chain] and done.is_complete()
  expect done.costs.messages_in(:chain) == 2 * (1 + 12)
}

test "doubling a tenth of the messages doesn't multiply what a crowd's switch ships" {
  var text = "at 0 crash r3\nat 900 restart r3\n"
  for client in 0..200 { text += "at 0 c{client} add x 1 times 100\n" }
  shipped = ["0%", "10%"].map(share => {
    simulate_text("at 0 duplicate {share}\n{text}").costs.switches()[1].cost.entries
  })

  expect shipped[1] <= 3 * shipped[0]
}

test "the crash of any one replica brings the majority mode" {
  done = simulate_text("{crowd}\nat 150 crash r{each(1, 2, 3)}")
  expect done.modes().last_items(2) == [:chain, :majority] and done.timings.size == 60
}

test "the direct mode returns once requests stop overlapping" {
  done = simulate_text(
    "{crowd}\nat 1000 ann get x times 9 every 100\nat 1050 bob get x times 9 every 100"
  )
  expect done.modes().last_items(2) == [:chain, :direct]
}

test "the majority mode lasts until the replica is back" {
  outage = "at 0 crash r2\nat 0 ann add x 1 times 60 every 20"
  expect simulate_text(outage).nodes.replicas[0].served.number == 1
  expect simulate_text("{outage}\nat 500 restart r2").modes() == [:majority, :direct]
  expect simulate_text("at 0 crash r2\n{crowd}\nat 150 restart r2").modes() == [:majority, :chain]
}

test "a crowd doesn't keep the majority mode going once the replica is back" {
  var text = "replicas 25\ndelay 1 50\nat 0 crash r3\nat 0 ann get x\nat 6000 restart r3\n"
  for client in 0..100 { text += "at 6000 c{client} add x 1 times 20\n" }
  modes = simulate_text(text).nodes.acknowledged.map(receipt => receipt.epoch.mode)
  expect modes.count(mode => mode is :chain) > 1500
}

// The timeout is 85 ms, and all nine of bob's requests reach the leader within 73 ms of cy's.
test "a run of one client's requests isn't quiet if they all overlap another's" {
  done = simulate_text("""
    replicas 25
    delay 3 3
    at 0 crash r3
    at 0 ann get x times 7
    at 1000 cy get x
    at 1001 bob get x times 9
    at 1030 restart r3
    """)
  expect done.recoveries().map(switch => switch.cause) == [:recovered(is_quiet: false)]
}

test "the service starts in the quickest listed mode, led by r1, without a switch" {
  (list, mode) = each(
    ("majority direct", Mode.direct),
    ("majority chain", Mode.chain),
    ("majority", Mode.majority),
  )
  done = simulate_text("replicas {each(1, 2, 5)}\nmodes {list}\nat 0 ann add x 1 times 20")
  expect done.is_complete() and done.costs.switches() == []
  expect done.nodes.acknowledged.all(each => each.epoch == Epoch { number: 0, mode, leader: 0 })
}

test "a new list reaches a replica that's down or cut off" {
  (fault, repair) = each(("crash r1", "restart r1"), ("partition r1", "heal"))
  done = simulate_text("at 0 {fault}\nat 10 modes majority\nat 20 {repair}\nat 30 ann get x")
  expect done.costs.switches().map(switch => (switch.cause, switch.to))
    == [(:operator(:direct), first_epoch.next(:majority, 0))]
}

test "a new list starts no switch while the service is idle" {
  expect simulate_text("at 0 ann get x\nat 100 modes majority").costs.switches() == []
}

// r1 freezes at 3 ms, and starts the chain at 9 ms.
test "a switch that's under way carries on, though its mode is no longer listed" {
  done = simulate_text("""
    delay 3 3
    at 0 modes chain majority
    at 0 ann get x
    at 4 modes majority
    at 100 ann get x
    """)
  expect done.costs.switches().map(switch => (switch.began_at, switch.to.mode, switch.start?.at))
    == [(3, :chain, 9), (109, :majority, 115)]
}

// r3 leads the direct mode, and is cut off while the others move to the majority.
test "a leader that missed a switch names the mode that it was still serving" {
  done = simulate_text("""
    delay 3 3
    at 0 crash r2
    at 0 ann get x
    at 100 restart r2
    at 100 bob get x times 10 every 30
    at 500 partition r3
    at 500 ann get x
    at 700 heal
    at 700 modes majority
    at 700 bob get x
    """)
  last = done.costs.switches()[3]
  expect (last.from, last.to.mode, last.cause) == (:majority, :majority, :operator(:direct))
  expect done.is_complete()
}

// The client sends three messages at first, three at each of 199 timeouts, and 198 complaints.
test "a new list isn't a fault, and so doesn't keep a client from giving up" {
  done = simulate_text("at 0 partition ann\nat 0 ann get x\nat 1000000000 modes majority")
  expect done.costs.messages_in(:direct) == 798
}

test "a lead line isn't a fault either" {
  fault = each("partition ann", "lose 100%")
  done = simulate_text("at 0 {fault}\nat 0 ann get x\nat 1000000000 lead r2")
  expect done.costs.messages_in(:direct) == 798
}

test "nor does a later lead line change how long a client with only a minority keeps trying" {
  text = "replicas 4\nat 0 {each("partition ann r1 r2", "crash r3\nat 0 crash r4")}\nat 0 ann get x"
  expect simulate_text("{text}\nat 1000000000 lead r3").costs.messages_in(:majority)
    == simulate_text(text).costs.messages_in(:majority)
}

// Only a complaint can end the direct mode here, and each move of the lead makes ann's out of date.
test "a client in reach of a majority outlasts any run of lead lines" {
  var text = "delay 60000 60000\nat 0 {each("crash r3", "partition r3")}\nat 0 ann get x\n"
  for turn in 1..1500 { text += "at {turn * 600_000} lead r{1 + turn % 2}\n" }
  expect simulate_text(text).modes() == [:majority]
}

// The epoch that each switch tried for, and when it started.
fn outcomes(text: Str) -> List<(Epoch, Int?)> {
  simulate_text("delay 3 3\n{text}").costs.switches().map(switch => (switch.to, switch.start?.at))
}

test "a lead line takes its turn in its millisecond" {
  moved = first_epoch.next(:direct, 1)
  expect outcomes("at 5 crash r2\nat 5 lead r2\nat 5 restart r2") == []
  expect outcomes("at 5 crash r2\nat 5 restart r2\nat 5 lead r2") == [(moved, 11)]
  expect outcomes("at 5 lead r2\nat 5 crash r2") == [(moved, none)]
  expect outcomes("at 5 lead r2\nat 5 lead r2") == [(moved.next(:direct, 1), 11)]
  expect outcomes("at 5 lead r2\nat 5 modes majority") == [(moved, 11)]
  expect outcomes("at 5 modes majority\nat 5 lead r2") == [(first_epoch.next(:majority, 1), 11)]
}

test "of two replicas that are told to lead at once, the higher wins" {
  lines = each("at 5 lead r2\nat 5 lead r3", "at 5 lead r3\nat 5 lead r2")
  expect outcomes(lines) == [(first_epoch.next(:direct, 2), 11)]
}

test "a replica that missed a switch and is told to lead is only that switch's rival" {
  missed = "at 0 crash r3\nat 0 ann get x\nat 100 restart r3\nat 100 lead r3"
  expect outcomes(missed) == [(first_epoch.next(:majority, 1), 47)]
}

test "an attempt to lead that failed isn't made again, and doesn't block later requests" {
  failed = "at 0 partition r2\nat 5 lead r2\nat 10 heal"
  expect outcomes(failed) == [(first_epoch.next(:direct, 1), none)]
  expect simulate_text("{failed}\nat 100 ann get x").is_complete()
}

test "without a majority the run ends, with nothing acknowledged" {
  done = simulate_text("at 0 {each("partition ann r1", "lose 100%")}\nat 0 ann add x 1 times 2")
  expect done.requests == 2 and done.timings == []
}

test "a request outlasts the longest outage" {
  done = simulate_text("at 0 crash r1\nat 0 crash r2\nat 0 ann add x 1\nat 1000000000 restart r1")
  expect done.modes() == [:majority]
}

// The timeout is 19 ms, so the complaint leaves at 138. Then come two freezes, a redirect, r1's
// reply and two starts, and the last three carry both entries.
test "a switch is charged for its time, its messages and its retries" {
  done = simulate_text("delay 3 3\nat 0 ann add x 1 times 2 every 100\nat 50 crash r3")
  second = RequestId { client: 0, sequence: 2 }
  expect done.costs.switches() == [
    Switch {
      from: :direct,
      to: Epoch { number: 1, mode: :majority, leader: 1 },
      cause: :timeout(second),
      began_at: 141,
      frozen: 2,
      start: Start { at: 147, history_size: 2 },
      attempts: 1,
      first_began_at: 141,
      last_began_at: 141,
      cost: Cost { messages: 6, entries: 6, retried: Set.of([second]) },
    },
  ]
  expect done.nodes.acknowledged[1].entry.outcome == :value(2)
}

test "failed attempts are charged to the switch that they lead up to" {
  outage = "at 0 crash r1\nat 0 crash r2\nat 0 ann add x 1"
  [stuck] = simulate_text(outage).costs.switches() else panic("expected one switch")
  expect stuck.start is none and stuck.attempts > 1

  [slow] =
    simulate_text("{outage}\nat 900 restart r1").costs.switches() else panic("expected one switch")
  expect slow.attempts > 1 and slow.first_began_at < 200
  expect slow.start is some(start) and 900 < slow.began_at < start.at
}

// r1 misses the switch at 41 ms, and tries to make it again when bob complains five seconds later.
test "a cut-off replica's late attempt is charged to the switch that it missed" {
  done = simulate_text("""
    delay 3 3
    at 0 partition r1 bob
    at 0 ann add x 1
    at 5000 bob get x
    at 5100 heal
    """)
  [missed] = done.costs.switches() else panic("expected one switch")
  expect missed.start?.at == 47 and missed.attempts == 2 and missed.cost.messages == 15
}

fn Simulation.recoveries(self) -> List<Switch> {
  @costs.switches().filter(switch => switch.cause is :recovered(_))
}

test "once every replica is back, recovery waits for only eight requests and a round trip" (
  seed: u32,
  replicas: SpareReplicas,
) {
  outage = crowded_outage(seed, replicas)
  done = simulate_text(outage.text)
  later = done.timings.filter(timing => timing.sent_at >= outage.back_at)
  [recovery] = done.recoveries() else panic("expected one recovery")
  expect outage.back_at < recovery.began_at <= later[7].acknowledged_at + 2 * outage.most_delay
}

test "there's no recovery if another replica goes down as the first comes back" (
  seed: u32,
  replicas: SpareReplicas,
) {
  outage = crowded_outage(seed, replicas)
  done = simulate_text("{outage.text}at {outage.back_at} crash r{replicas}")
  expect done.is_complete() and done.recoveries() == []
}

test "after a storm of faults, every request has been answered as one copy would" (
  seed: u32,
  replicas: FewReplicas,
) {
  plan = workload.parse(each(variants(stormy_workload(seed, replicas), seed, replicas, span: 4000)))
  done = run(plan)
  receipts = done.nodes.acknowledged
  expect receipts.size == 160 and done.nodes.in_flight.is_empty()
  audit.expect_positions_kept(done.nodes)
  for each in done.nodes.replicas { audit.expect_single_copy(each.history.entries) }
  started = done.costs.switches().filter(each => each.start is not none).map(each => each.to)
  used = receipts.map(each => each.epoch) + done.nodes.replicas.map(each => each.served)
  first = begin(plan).nodes.replicas[0].served
  expect used.all(epoch => epoch == first or started.has(epoch))

  for i, earlier in done.timings {
    for j, later in done.timings {
      if earlier.acknowledged_at <= later.sent_at {
        expect receipts[i].position < receipts[j].position
      }
    }
  }
}

// A try takes at most six rounds of messages: three to switch, and three to be served. One doubled
// message may get two answers, each doubled in turn, so a round has up to four for each replica.
test "whatever the network does, each try at a request costs a few messages for each replica" (
  seed: u32,
  replicas: ReplicaCount,
) {
  var simulation = begin(noisy_workload(seed, replicas)), tries = 0
  while advance(edit simulation) is some(event) {
    is_clients_move = event.occasion is not :arrival(_, _) or not event.acknowledged.is_empty()
    if is_clients_move and event.has_sent { tries += 1 }
    expect simulation.nodes.next_ticket <= tries * 6 * 4 * replicas
  }

  expect simulation.is_complete()
}

type Percent = Int where 1 <= it <= 100

// What a run's time and memory go on: the messages that arrive, second copies included, and those
// among them that carry a history or part of one.
type Load { messages: Int, histories: Int, attempts: Int }

fn load_of(plan: Workload) -> Load {
  var simulation = begin(plan), messages = 0, histories = 0
  while advance(edit simulation) is some(event) {
    :arrival(envelope, _) = event.occasion else continue
    messages += 1
    if envelope is :to_replica(_, :frozen(_) | :start(_, _) | :catch_up(_, _, _, _)) {
      histories += 1
    }
  }

  expect simulation.is_complete()
  Load { messages, histories, attempts: simulation.costs.switches().sum(each => each.attempts) }
}

// An attempt has a reply and a start for each replica, and either may be doubled. Catching up is
// allowed as much as one more. The two runs draw different delays, so their attempts may differ.
test "however many messages are doubled, a crowd's run has only a few histories for each attempt" (
  seed: u32,
  share: Percent,
) {
  text = lagging_workload(seed)
  plan = workload.parse("{text}at 0 duplicate {share}%")
  doubled = load_of(plan)
  expect doubled.histories <= 4 * plan.replicas * (doubled.attempts + 1)
  expect doubled.messages <= 4 * load_of(workload.parse(text)).messages
}

// Gives each replica, in a later millisecond, a second copy of all that reached it in one.
test "a second copy never makes a replica ask for entries, or go through its backlog again" (
  seed: u32,
  replicas: FewReplicas,
) {
  var simulation = begin(workload.parse(stormy_workload(seed, replicas) + "at 0 stall 20%"))
  var heard = List<Envelope>()
  while advance(edit simulation) is some(event) {
    if event.occasion is :arrival(envelope, true) { heard.push(envelope) }
    later = event.next_at else break
    if later == event.at { continue }

    for envelope in replace(edit heard, []) {
      :to_replica(id, message) = envelope else continue
      var twin = copy simulation.nodes.replicas[id]
      for sent in twin.receive(message, later) {
        expect sent is not :to_replica(_, :behind(_, _, _, _) | :request(_, _, _))
        if sent is :to_replica(to, :forward(_, _)) { expect to != id }
      }
    }
  }
}

// Whether the faults leave this client in reach of a majority, with nothing being lost.
fn ends_in_reach(plan: Workload, client: ClientId) -> Bool {
  var is_up = List.filled(plan.replicas, true), apart = List<Node>(), loss = 0
  for (_, step) in plan.steps.sorted_by(((at, _)) => at) {
    match step {
      :fault(:crash(id)) => is_up[id] = false
      :fault(:restart(id)) => is_up[id] = true
      :fault(:partition(nodes)) => apart = nodes
      :fault(:percent(:lose, percent)) => loss = percent
      else => {}
    }
  }

  var reached = 0
  for id, up in is_up {
    if up and apart.has(:replica(id)) == apart.has(:client(client)) { reached += 1 }
  }

  loss == 0 and 2 * reached > plan.replicas
}

// Few workloads keep a client waiting for long, so each request is taken to be at its last timeout
// already.
test "a client that's left in reach of a majority is answered, however long it has waited" (
  seed: u32,
  replicas: FewReplicas,
) {
  plan = each(workload.parse(troubled_workload(seed, replicas)), stalled_workload(seed, replicas))
  var simulation = begin(plan)
  while advance(edit simulation) is not none {
    for edit caller in simulation.callers {
      caller.timeouts = max(caller.timeouts, max_timeouts - 1)
    }
  }

  for id, caller in simulation.callers {
    if ends_in_reach(plan, id) {
      expect simulation.nodes.clients[id].pending is none and caller.queue.is_empty()
    }
  }
}

test "a client tries until a request's 200th timeout, and after that does nothing at all" (
  seed: u32,
  replicas: FewReplicas,
) {
  var simulation = begin(workload.parse(hopeless_workload(seed, replicas)))
  var timeouts = Map<RequestId, Int>(), gone = Map<ClientId, Client>()
  while advance(edit simulation) is some(event) {
    clients = simulation.nodes.clients
    if event.occasion is :timeout(request) and clients[request.client].pending?.id == request {
      timeouts.increment(request)
      expect event.has_sent == (timeouts[request] < 200)
      if not event.has_sent { gone[request.client] = clients[request.client] }
    }

    is_for_gone = event.occasion is :arrival(:to_client(id, _), _) and gone.has(id)
    expect not (is_for_gone and event.has_sent)
    expect gone.all((id, client) => clients[id] == client)
    expect event.acknowledged.all(each => not gone.has(each.client()))
  }
}

test "no switch is dated before its cause, or listed before one that was already over" (
  seed: u32,
  replicas: FewReplicas,
) {
  plan = workload.parse(troubled_workload(seed, replicas))
  sent = watch(plan).sent
  listed = report_of(plan).switches
  for index, switch in listed {
    if switch.blamed() is some(request) { expect sent[request] <= switch.at }
    if switch.ended_at is some(end) { expect listed[..index].all(above => above.at < end) }
  }
}

test "a switch's times are those at which the replicas froze and started" (
  seed: u32,
  replicas: FewReplicas,
) {
  plan = workload.parse(troubled_workload(seed, replicas))
  seen = watch(plan)
  var left = seen.first_frozen.keys().sorted_by(epoch => epoch.rank())
  for switch in report_of(plan).switches {
    shown = left.find_where(epoch => seen.started.has(epoch)) else left.size - 1
    expect switch.leader == "r{left[shown].leader + 1}"
    expect switch.at == seen.first_frozen[left[shown]]
    expect switch.ended_at == seen.started.get(left[shown])

    freezes = left[..shown + 1].map(epoch => seen.first_frozen[epoch]).sorted()
    several = ", over {freezes.size} attempts, the first at {freezes[0]} ms"
    if switch.ended_at is some(end) and freezes.any(at => at > end) {
      expect switch.cost.ends_with("retried{several}, the last at {freezes[shown]} ms")
    } else {
      expect switch.cost.ends_with(if freezes.size > 1 { "retried{several}" } else { "retried" })
    }

    left.remove_range(0, shown + 1)
  }

  expect left.is_empty()
}

// The words of the list that's in force for a millisecond's messages, read from the workload's
// text. Before time 0, that's the setting.
fn listed_at(text: Str, now: Int) -> List<Text> {
  var listed = Mode.all.map(mode => Text(mode.name)), since = -1
  for line in text.lines() {
    words = line.words().map(word => Text(word))
    if words is ["modes", ..] { listed = words[1..] }
    if words is ["at", time, "modes", ..] and time.to_int() is some(at) and since <= at <= now {
      listed = words[3..]
      since = at
    }
  }

  listed
}

test "no attempt begins while its mode isn't listed, and the first mode is in the setting" (
  seed: u32,
  replicas: FewReplicas,
) {
  text = troubled_workload(seed, replicas)
  plan = workload.parse(text)
  expect begin(plan).nodes.replicas.all(node => listed_at(text, -1).has(node.served.mode.name))
  for epoch, at in watch(plan).first_frozen { expect listed_at(text, at).has(epoch.mode.name) }
}

// A rival is any other attempt that the replica hadn't heard of, and that began before a reply
// could have come back.
test "with no faults and no rival, the replica that's told to lead becomes the leader" (
  seed: u32,
  replicas: FewReplicas,
) {
  plan = workload.parse(calm_workload(seed, replicas))
  seen = watch(plan)
  var simulation = begin(plan)
  loop {
    known = simulation.nodes.replicas.map(node => node.promised)
    event = advance(edit simulation) else break
    :line(:lead(id)) = event.occasion else continue
    (tried, due) = (simulation.nodes.replicas[id].promised, event.at + 2 * plan.most_delay)
    has_rival = seen.first_frozen.any((other, at) => {
      other != tried and known[id].is_before(other) and at <= due
    })

    if has_rival { continue }
    expect tried.leader == id and (tried.number == 0 or seen.started[tried] <= due)
  }

  expect simulation.is_complete()
}

test "rivals stay in the order of their handovers, even if their times are out of order" {
  stalled = report_of(workload.parse("seed 605\nat 0 stall 40%\nat 0 ann add x 1")).switches
  expect stalled.map(switch => (switch.at, switch.ended_at)) == [(113, 120), (100, 158)]

  lost_leader = "delay 3 3\nat 0 partition bob r3\nat 0 bob get x\nat 100 crash r3"
  abandoned = report_of(workload.parse("{lost_leader}\nat 500 ann add x 1")).switches
  expect abandoned.map(switch => (switch.at, switch.ended_at)) == [(541, 547), (60, none)]
}

fn cause_words(cause: Cause) -> Text {
  match cause {
    :contention(id) => "contention: the replicas disagreed about c{id.client}#{id.sequence}"
    :timeout(id) => "failure: c{id.client}#{id.sequence} timed out"
    :quiet => "quiet: requests stopped overlapping"
    :recovered(true) => "recovery: every replica answers, and it's quiet"
    :recovered(false) => "recovery: every replica answers, but requests overlapped lately"
    :operator(left) => "operator: {left.name} is no longer allowed"
    :told_to_lead(id) => "operator: r{id + 1} was told to lead"
  }
}

test "the report's modes, causes and costs are those of the messages that the nodes sent" (
  seed: u32,
  replicas: FewReplicas,
) {
  is_stranded = each(false, true)
  plan = workload.parse(
    if is_stranded { stranded_workload(seed, replicas) } else { troubled_workload(seed, replicas) }
  )
  (heard, seen) = (overhear(plan), watch(plan))
  output = report_of(plan)
  var left = heard.causes.keys().sorted_by(epoch => epoch.rank())
  first = begin(plan).nodes.replicas[0].served
  var above = List<Epoch>()
  for switch in output.switches {
    shown = left.find_where(epoch => heard.inherited.has(epoch)) else left.size - 1
    to = left[shown]
    from = above.last_where(epoch => {
      seen.started.has(to) or seen.started[epoch] <= seen.first_frozen[to]
    }) else first

    expect switch.from == from.mode.name and switch.to == to.mode.name
    expect switch.cause == cause_words(heard.causes[to])
    expect switch.history == match heard.inherited.get(to) {
      some(size) => "{size.with_noun("entry", "entries")} handed over"
      none if 2 * seen.bound_for[to].size > replicas =>
        "none agreed, since too few replies reached r{to.leader + 1}"
      none => "none agreed, for lack of a majority"
    }

    heard.expect_cost(switch.cost, left[..shown + 1])
    left.remove_range(0, shown + 1)
    above.push(to)
  }

  expect left.is_empty()
  expect output.modes.map(row => row.messages)
    == Mode.all.map(mode => Int(heard.sent.count(each => service_mode(each) == mode)))
}

test "a comparison's messages, and its busiest replica's, are those that the nodes sent" (
  seed: u32,
  replicas: FewReplicas,
) {
  plan = workload.parse(troubled_workload(seed, replicas))
  heard = overhear(plan)
  expect report.comparison_row("run", run(plan))[4..6]
    == ["{heard.sent.size}", "{heard.sent_by.values().max() else 0}"]
}
