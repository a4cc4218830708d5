// The rules of NOTES.md, as slow checks that share no logic with the protocol.
import ../cluster { Cluster }
import ../history { Entry, Operation, Outcome }

// Each replica that has moved on has every request that was acknowledged before, where it was.
pub fn expect_positions_kept(nodes: Cluster) {
  for receipt in nodes.acknowledged {
    for replica in nodes.replicas {
      if replica.served.number > receipt.epoch.number {
        expect replica.history.entries.get(receipt.position) == receipt.entry
      }
    }

    expect nodes.history().entries.get(receipt.position) == receipt.entry
    expect nodes.acknowledged.count(other => other.position == receipt.position) == 1
    holders = nodes.replicas.count(replica => {
      replica.history.entries.get(receipt.position) == receipt.entry
    })

    expect 2 * holders > nodes.replicas.size
  }
}

// Applies an operation to a single copy of the records, and returns its answer.
pub fn apply(edit records: Map<Text, Int>, operation: Operation) -> Outcome {
  key = operation.key
  match operation.action {
    :get => {}
    :put(value) => records[key] = value
    :add(amount) => {
      total = Int.of(i128(records.get(key) else 0) + i128(amount)) else return :overflow
      records[key] = total
    }
  }

  if records.get(key) is some(value) { :value(value) } else { :missing }
}

// A single copy of the records, given each request once, answers as these entries say. Returns the
// records that it's left with.
pub fn expect_single_copy(entries: [Entry]) -> ignorable Map<Text, Int> {
  expect Set.of(entries.map(entry => entry.request.id)).size == entries.size
  var records = Map<Text, Int>()
  for entry in entries {
    expect apply(edit records, entry.request.operation) == entry.outcome
  }

  records
}
