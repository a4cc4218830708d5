// The record service that every replica runs: a list of requests, and the records that they leave.
import ./single_copy

pub type ClientId = Size

// A client numbers its requests from 1, and keeps the number when it retries.
pub data RequestId { client: ClientId, sequence: Size }

pub type Action = get | put(Int) | add(Int)
pub data Operation { key: Text, action: Action }
pub data Request { id: RequestId, operation: Operation }

// The record's value after an operation. An add that would overflow changes nothing.
pub type Outcome = value(Int) | missing | overflow

pub data Entry { request: Request, outcome: Outcome }

pub type History {
  pub readonly entries: List<Entry> = [],
  pub readonly records: Map<Text, Int> = Map(),
  positions: Map<RequestId, Size> = Map(),
}
  // No request is in a history twice.
  claim has_no_repeats(@entries)
  // The records are what comes of applying each entry once, in order.
  claim every key: Text { @records.get(key) == single_copy.value_after(@entries, key) }
  // Each answer is the one that a single copy would give, after the requests before it.
  claim single_copy.gives_every_answer(@entries)
  claim every at, entry in @entries { @positions.get(entry.request.id) == at }
  claim every id, at in @positions { at < @entries.size and @entries[at].request.id == id }

pub spec fn has_no_repeats(entries: [Entry]) -> Bool {
  every i, a in entries {
    every j, b in entries { i == j or a.request.id != b.request.id }
  }
}

// The entry could come next: its request is new, and its answer is the right one.
pub spec fn can_follow(entries: [Entry], next: Entry) -> Bool {
  single_copy.answers(entries, next.request.operation, next.outcome)
    and every entry in entries { entry.request.id != next.request.id }
}

// Each of these entries can follow those before it.
pub spec fn is_valid(entries: [Entry]) -> Bool {
  has_no_repeats(entries) and single_copy.gives_every_answer(entries)
}

fn Action.outcome(self, current: Int?) -> Outcome {
  match self {
    :get => if current is some(value) { :value(value) } else { :missing }
    :put(value) => :value(value)
    :add(amount) => :value(amount.checked_add(current else 0) else return :overflow)
  }
}

pub fn History.new() -> History {
  claim result.entries.is_empty()

  History {}
}

// Applies the request unless it's here already, and returns its position either way.
pub fn History.execute(edit self, request: Request) -> Size {
  claim result < @entries.size and @entries[result].request.id == request.id
  claim @entries == old @entries
    or (@entries == old @entries + [@entries[result]] and @entries[result].request == request)

  // A request that's new is always applied.
  claim (@entries == old @entries) == (old @entries).any(entry => entry.request.id == request.id)

  if @positions.get(request.id) is some(known) { return known }

  position = @entries.size
  outcome = request.operation.action.outcome(@records.get(request.operation.key))
  if outcome is :value(value) { @records[request.operation.key] = value }
  @positions[request.id] = position
  @entries.push(Entry { request, outcome })
  position
}

// Applies a request that another replica has put next, after the same entries as these.
pub fn History.replay(edit self, entry: Entry) {
  proved require can_follow(@entries, entry)

  // It's applied afresh, and gets the same position and answer.
  claim @entries == old @entries + [entry]

  _ = @execute(entry.request)
}
