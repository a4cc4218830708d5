// What a run costs when the network doubles messages.
import ../epochs { ReplicaCount }
import ../helpers/generators { FewReplicas, lagging_workload, noisy_workload, stormy_workload }
import ../messages { Envelope }
import ../simulator { advance, begin, modes_used, simulate_text }
import ../workload { Workload }

// Each request goes to the head, and then over 12 links, as it does without the doubling.
test "doubled messages don't double again at each link of the chain" {
  done = simulate_text("replicas 12\nat 0 duplicate 100%\nat 0 ann add x 1\nat 0 bob add x 1")
  expect modes_used(done) == [:chain] and done.is_complete()
  expect done.costs.messages_in(:chain) == 2 * (1 + 12)
}

test "doubling a tenth of the messages doesn't multiply what a crowd's switch ships" {
  var text = "at 0 crash r3\nat 900 restart r3\n"
  for client in 0..200 { text += "at 0 c{client} add x 1 times 100\n" }
  shipped = ["0%", "10%"].map(share => {
    simulate_text("at 0 duplicate {share}\n{text}").costs.switches()[1].cost.entries
  })

  expect shipped[1] <= 3 * shipped[0]
}

// A try takes at most six rounds of messages: three to switch, and three to be served. One doubled
// message may get two answers, each doubled in turn, so a round has up to four for each replica.
test "whatever the network does, each try at a request costs a few messages for each replica" (
  seed: u32,
  replicas: ReplicaCount,
) {
  var simulation = begin(noisy_workload(seed, replicas)), tries = 0
  while advance(edit simulation) is some(event) {
    is_clients_move = event.occasion is not :arrival(_, _) or not event.acknowledged.is_empty()
    if is_clients_move and event.has_sent { tries += 1 }
    expect simulation.nodes.next_ticket <= tries * 6 * 4 * replicas
  }

  expect simulation.is_complete()
}

type Percent = Int where 1 <= it <= 100

// What a run's time and memory go on: the messages that arrive, second copies included, and those
// among them that carry a history or part of one.
type Load { messages: Int, histories: Int, attempts: Int }

fn load_of(plan: Workload) -> Load {
  var simulation = begin(plan), messages = 0, histories = 0
  while advance(edit simulation) is some(event) {
    :arrival(envelope, _) = event.occasion else continue
    messages += 1
    if envelope is :to_replica(_, :frozen(_) | :start(_, _) | :catch_up(_, _, _, _)) {
      histories += 1
    }
  }

  expect simulation.is_complete()
  Load { messages, histories, attempts: simulation.costs.switches().sum(each => each.attempts) }
}

// An attempt has a reply and a start for each replica, and either may be doubled. Catching up is
// allowed as much as one more. The two runs draw different delays, so their attempts may differ.
test "however many messages are doubled, a crowd's run has only a few histories for each attempt" (
  seed: u32,
  share: Percent,
) {
  text = lagging_workload(seed)
  plan = workload.parse("{text}at 0 duplicate {share}%")
  doubled = load_of(plan)
  expect doubled.histories <= 4 * plan.replicas * (doubled.attempts + 1)
  expect doubled.messages <= 4 * load_of(workload.parse(text)).messages
}

// Gives each replica, in a later millisecond, a second copy of all that reached it in one.
test "a second copy never makes a replica ask for entries, or go through its backlog again" (
  seed: u32,
  replicas: FewReplicas,
) {
  var simulation = begin(workload.parse(stormy_workload(seed, replicas) + "at 0 stall 20%"))
  var heard = List<Envelope>()
  while advance(edit simulation) is some(event) {
    if event.occasion is :arrival(envelope, true) { heard.push(envelope) }
    later = event.next_at else break
    if later == event.at { continue }

    for envelope in replace(edit heard, []) {
      :to_replica(id, message) = envelope else continue
      var twin = copy simulation.nodes.replicas[id]
      for sent in twin.receive(message, later) {
        expect sent is not :to_replica(_, :behind(_, _, _, _) | :request(_, _, _))
        if sent is :to_replica(to, :forward(_, _)) { expect to != id }
      }
    }
  }
}
