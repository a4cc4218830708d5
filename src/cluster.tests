import random
import ./epochs { Mode }
import ./helpers/audit
import ./helpers/generators { FewReplicas }
import ./helpers/samples { add_one, no_chain, no_direct }
import ./history { Action }
import ./modes { all_modes, majority_only }

fn Cluster.deliver_all(edit self, down: [Int] = []) {
  while @in_flight.keys().min() is some(ticket) {
    if @in_flight[ticket] is :to_replica(id, _) and down.has(id) {
      @lose(ticket)
    } else {
      @deliver(ticket, now: 0)
    }
  }
}

// Gives every client ten timeouts, on a network that loses only what's sent to `down`.
fn Cluster.settle(edit self, down: [Int] = []) {
  for _ in 0..10 {
    @deliver_all(down)
    for id in 0..@clients.size { @time_out(id) }
  }
}

fn Cluster.modes(self) -> List<Mode> { @acknowledged.map(receipt => receipt.epoch.mode) }

test "contention brings the chain, and a failure the majority mode" {
  var nodes = Cluster(3, 2, all_modes, overlap_window: 0)
  nodes.submit(0, add_one())
  nodes.deliver_all()

  nodes.submit(0, add_one())
  nodes.submit(1, add_one())
  nodes.deliver(nodes.next_ticket - 1, now: 0)
  nodes.deliver_all()

  nodes.submit(0, add_one())
  nodes.settle(down: [each(0, 1, 2)])
  expect nodes.modes() == [:direct, :chain, :chain, :majority]
  expect nodes.acknowledged[3].entry.outcome == :value(4)
}

test "the lead moves with the history, and a request that's caught by it counts once" {
  var nodes = Cluster(3, 1, each(all_modes, no_direct, majority_only), overlap_window: 0)
  first = nodes.replicas[0].served
  nodes.submit(0, add_one())
  nodes.deliver_all()

  nodes.submit(0, add_one())
  nodes.tell_to_lead(2)
  nodes.deliver_all()
  expect nodes.replicas.all(node => node.served == first.next(first.mode, 2))
  expect nodes.acknowledged.map(receipt => receipt.entry.outcome) == [:value(1), :value(2)]
  expect nodes.history().records["stock"] == 2
}

test "half of the replicas acknowledge nothing" {
  var nodes = Cluster(4, 1, all_modes, overlap_window: 0)
  nodes.submit(0, add_one())
  nodes.settle(down: [0, 3])
  expect nodes.acknowledged == []
}

const actions: List<Action> = [:get, :put(3), :add(1)]
const lists: List<Modes> = [all_modes, no_chain, no_direct, majority_only]

test "the rules hold whatever the network does" (seed: u32, replicas: FewReplicas) {
  var rng = random.new(seed)
  changes_modes = each(false, true)
  moves_lead = each(false, true)
  first = if changes_modes { lists[rng.below(4)] } else { all_modes }
  var nodes = Cluster(replicas, 3, first, overlap_window: 0)
  var earliest = [0; 3]  // A request has to come after all that were acknowledged before it began.
  for _ in 0..1500 {
    if changes_modes and rng.below(100) == 0 { nodes.set_modes(lists[rng.below(4)]) }
    if moves_lead and rng.below(100) == 0 { nodes.tell_to_lead(rng.below(replicas)) }
    id = rng.below(3)
    known = nodes.acknowledged.size
    if nodes.clients[id].pending is none and rng.below(8) == 0 {
      earliest[id] = nodes.acknowledged.map(receipt => receipt.position + 1).max() else 0
      nodes.submit(id, Operation { key: "{rng.below(2)}", action: actions[rng.below(3)] })
    }

    match (rng.choice(nodes.in_flight.keys()), rng.below(100)) {
      (none, _) | (_, 0..=2) => nodes.time_out(id)
      (some(ticket), 3..=9) => nodes.lose(ticket)
      (some(ticket), 10..=14) => nodes.duplicate(ticket)
      (some(ticket), _) => nodes.deliver(ticket, now: 0)
    }

    for receipt in nodes.acknowledged[known..] {
      expect receipt.position >= earliest[receipt.client()]
      audit.expect_positions_kept(nodes)
    }
  }

  nodes.settle(down: if replicas > 2 { [rng.below(replicas)] } else { [] })
  expect nodes.clients.all(each => each.pending is none)
  audit.expect_positions_kept(nodes)
  for each in nodes.replicas { audit.expect_single_copy(each.history.entries) }
}
