const reactions: List<Reaction> = [
  :relay(0, 1),
  :hold(0, 1),
  :answer(0, 1),
  :answer(1, 1),
  :catch_up(1),
]

test "each reaction is admitted once in an epoch, and none is taken for another" {
  var filter = CopyFilter()
  for _ in 0..2 {
    for reaction in reactions { expect filter.admit(reaction) }
    for reaction in reactions { expect not filter.admit(reaction) }
    filter.start_epoch()
  }
}

test "only work that was held is admitted again when the backlog is released" {
  var filter = CopyFilter()
  for reaction in reactions { _ = filter.admit(reaction) }
  filter.forget_held()
  for reaction in reactions { expect filter.admit(reaction) == (reaction is :hold(_, _)) }
}

test "an ask's number isn't used again in a later epoch" {
  var filter = CopyFilter()
  first = filter.next_ask()
  filter.start_epoch()
  expect filter.next_ask() != first
}
