// The rules of NOTES.md, as slow checks that share no logic with the protocol.
import ./cluster { Cluster }
import ./history { Entry, Outcome }

// Each replica that has moved on has every request that was acknowledged before, where it was.
pub fn expect_positions_kept(nodes: Cluster) {
  for receipt in nodes.acknowledged {
    for replica in nodes.replicas {
      if replica.served.number > receipt.epoch.number {
        expect replica.history.entries.get(receipt.position) == receipt.entry
      }
    }

    expect nodes.acknowledged.count(other => other.position == receipt.position) == 1
    holders = nodes.replicas.count(replica => {
      replica.history.entries.get(receipt.position) == receipt.entry
    })

    expect 2 * holders > nodes.replicas.size
  }
}

// A single copy of the records, given each request once, answers as these entries say.
pub fn expect_single_copy(entries: [Entry]) {
  expect Set.of(entries.map(entry => entry.request.id)).size == entries.size
  var records = Map<Text, Int>()
  for entry in entries {
    key = entry.request.operation.key
    match entry.request.operation.action {
      :get => {}
      :put(value) => records[key] = value
      :add(amount) => records.get_or_insert(key, 0) += amount
    }

    expected: Outcome = if records.get(key) is some(value) { :value(value) } else { :missing }
    expect entry.outcome == expected
  }
}
