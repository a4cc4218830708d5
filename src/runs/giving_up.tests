// When a client gives up, and when it mustn't.
import ../client { Client }
import ../helpers/generators { FewReplicas, hopeless_workload, stalled_workload, troubled_workload }
import ../history { ClientId, RequestId }
import ../simulator { advance, begin, has_queued, modes_used, simulate_text, skip_to_last_timeout }
import ../workload { Node, Workload }

test "without a majority the run ends, with nothing acknowledged" {
  done = simulate_text("at 0 {each("partition ann r1", "lose 100%")}\nat 0 ann add x 1 times 2")
  expect done.requests == 2 and done.timings == []
}

test "a request outlasts the longest outage" {
  done = simulate_text("at 0 crash r1\nat 0 crash r2\nat 0 ann add x 1\nat 1000000000 restart r1")
  expect modes_used(done) == [:majority]
}

// The client sends three messages at first, three at each of 199 timeouts, and 198 complaints.
test "a new list isn't a fault, and so doesn't keep a client from giving up" {
  done = simulate_text("at 0 partition ann\nat 0 ann get x\nat 1000000000 modes majority")
  expect done.costs.messages_in(:direct) == 798
}

test "a lead line isn't a fault, and so doesn't keep a client from giving up" {
  fault = each("partition ann", "lose 100%")
  done = simulate_text("at 0 {fault}\nat 0 ann get x\nat 1000000000 lead r2")
  expect done.costs.messages_in(:direct) == 798
}

test "a later lead line doesn't change how long a client with only a minority keeps trying" {
  text = "replicas 4\nat 0 {each("partition ann r1 r2", "crash r3\nat 0 crash r4")}\nat 0 ann get x"
  expect simulate_text("{text}\nat 1000000000 lead r3").costs.messages_in(:majority)
    == simulate_text(text).costs.messages_in(:majority)
}

// Only a complaint can end the direct mode here, and each move of the lead makes ann's out of date.
test "a client in reach of a majority outlasts any run of lead lines" {
  var text = "delay 60000 60000\nat 0 {each("crash r3", "partition r3")}\nat 0 ann get x\n"
  for turn in 1..1500 { text += "at {turn * 600_000} lead r{1 + turn % 2}\n" }
  expect modes_used(simulate_text(text)) == [:majority]
}

// Whether the faults leave this client in reach of a majority, with nothing being lost.
fn ends_in_reach(plan: Workload, client: ClientId) -> Bool {
  var is_up = List.filled(plan.replicas, true), apart = List<Node>(), loss = 0
  for (_, step) in plan.steps.sorted_by(((at, _)) => at) {
    match step {
      :fault(:crash(id)) => is_up[id] = false
      :fault(:restart(id)) => is_up[id] = true
      :fault(:partition(nodes)) => apart = nodes
      :fault(:percent(:lose, percent)) => loss = percent
      else => {}
    }
  }

  var reached = 0
  for id, up in is_up {
    if up and apart.has(:replica(id)) == apart.has(:client(client)) { reached += 1 }
  }

  loss == 0 and 2 * reached > plan.replicas
}

// Few workloads keep a client waiting for long, so each request is taken to be at its last timeout
// already.
test "a client that's left in reach of a majority is answered, however long it has waited" (
  seed: u32,
  replicas: FewReplicas,
) {
  plan = each(workload.parse(troubled_workload(seed, replicas)), stalled_workload(seed, replicas))
  var simulation = begin(plan)
  while advance(edit simulation) is not none { skip_to_last_timeout(edit simulation) }

  for id, client in simulation.nodes.clients {
    if ends_in_reach(plan, id) {
      expect client.pending is none and not has_queued(simulation, id)
    }
  }
}

test "a client tries until a request's 200th timeout, and after that does nothing at all" (
  seed: u32,
  replicas: FewReplicas,
) {
  var simulation = begin(workload.parse(hopeless_workload(seed, replicas)))
  var timeouts = Map<RequestId, Int>(), gone = Map<ClientId, Client>()
  while advance(edit simulation) is some(event) {
    clients = simulation.nodes.clients
    if event.occasion is :timeout(request) and clients[request.client].pending?.id == request {
      timeouts.increment(request)
      expect event.has_sent == (timeouts[request] < 200)
      if not event.has_sent { gone[request.client] = clients[request.client] }
    }

    is_for_gone = event.occasion is :arrival(:to_client(id, _), _) and gone.has(id)
    expect not (is_for_gone and event.has_sent)
    expect gone.all((id, client) => clients[id] == client)
    expect event.acknowledged.all(each => not gone.has(each.client()))
  }
}
