// What a single copy of the records would do, given some requests in order. This is what answers
// are judged by, so it shares no code with History, and it never reads an earlier answer.
import ./history { Entry, Operation, Outcome }

spec fn fits(number: Int) -> Bool { Int.min_value() <= number <= Int.max_value() }

// A record's value once each of these requests has been applied, or none if it's missing.
pub spec fn value_after(entries: [Entry], key: Text) -> Int? {
  last = entries.last() else return none
  before = value_after(entries[..entries.size - 1], key)
  if last.request.operation.key != key { return before }
  match last.request.operation.action {
    :get => before
    :put(value) => value
    :add(amount) => {
      total = (before else 0) + amount
      if fits(total) { total } else { before }
    }
  }
}

// This is the answer that the operation gets after the earlier requests.
pub spec fn answers(earlier: [Entry], operation: Operation, outcome: Outcome) -> Bool {
  current = value_after(earlier, operation.key)
  match operation.action {
    :get => if current is some(held) {
      outcome is :value(value) and value == held
    } else {
      outcome is :missing
    }
    :put(given) => outcome is :value(value) and value == given
    :add(amount) => {
      total = (current else 0) + amount
      if fits(total) { outcome is :value(value) and value == total } else { outcome is :overflow }
    }
  }
}

pub spec fn gives_every_answer(entries: [Entry]) -> Bool {
  every at, entry in entries {
    answers(entries[..at], entry.request.operation, entry.outcome)
  }
}
