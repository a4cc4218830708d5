// When things happened in a run, as seen in the nodes themselves and not in the ledger.
import ../epochs { Epoch, ReplicaId }
import ../simulator { advance, begin }
import ../workload { Workload }

pub data Timeline {
  sent: Map<Text, Int> = Map(),  // The requests go by their names in the report.
  first_frozen: Map<Epoch, Int> = Map(),
  bound_for: Map<Epoch, Set<ReplicaId>> = Map(),  // These replicas froze for it, or started it.
  started: Map<Epoch, Int> = Map(),
}

pub fn watch(plan: Workload) -> Timeline {
  var simulation = begin(plan), seen = Timeline {}
  first = simulation.nodes.replicas[0].served
  while advance(edit simulation) is some(event) {
    for name, id in plan.clients {
      request = simulation.nodes.clients[id].pending else continue
      _ = seen.sent.get_or_insert("{name}#{request.id.sequence}", event.at)
    }

    for replica in simulation.nodes.replicas {
      if replica.promised != first {
        _ = seen.first_frozen.get_or_insert(replica.promised, event.at)
        seen.bound_for.get_or_insert(replica.promised, Set()).add(replica.id)
      }

      if replica.served != first { _ = seen.started.get_or_insert(replica.served, event.at) }
    }
  }

  seen
}
