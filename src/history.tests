import ./helpers/audit

fn request(sequence: Size, action: Action) -> Request {
  Request { id: RequestId { client: 0, sequence }, operation: Operation { key: "stock", action } }
}

fn outcomes(actions: [Action]) -> List<Outcome> {
  var history = History()
  for sequence, action in actions { _ = history.execute(request(sequence, action)) }
  history.entries.map(entry => entry.outcome)
}

test "each operation answers with the record's new value" {
  expect outcomes([:get, :add(2), :put(7), :add(-9), :get])
    == [:missing, :value(2), :value(7), :value(-2), :value(-2)]
}

test "an add that would overflow changes nothing" {
  most = Int.max_value()
  expect outcomes([:put(most), :add(1), :get]) == [:value(most), :overflow, :value(most)]

  least = Int.min_value()
  expect outcomes([:add(least), :add(-1), :add(most)]) == [:value(least), :overflow, :value(-1)]
}

test "a retried request keeps its position, and takes effect once" {
  var history = History()
  expect history.execute(request(1, :add(5))) == 0
  expect history.execute(request(2, :add(1))) == 1
  expect history.execute(request(1, :add(5))) == 0
  expect history.records.get("stock") == 6
}

type Record = stock | orders

test "any requests leave the answers and records of a single copy" (asked: List<(Record, Action)>) {
  var history = History()
  for sequence, (record, action) in asked {
    id = RequestId { client: 0, sequence }
    _ = history.execute(Request { id, operation: Operation { key: record.name, action } })
  }

  expect history.entries.size == asked.size
  expect audit.expect_single_copy(history.entries) == history.records
}
