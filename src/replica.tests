import ./samples { chain_epoch, history_of, majority_epoch, receipt_for, request_from }

const window = 10
const crowded = Cause.contention(request_from(0).id)

fn serving(id: ReplicaId, epoch: Epoch, clients: [ClientId]) -> Replica {
  var replica = Replica(id, 3, window)
  _ = replica.receive(:start(epoch, history_of(clients)), 0)
  replica
}

test "in the direct mode, any replica answers the client at once" {
  var replica = Replica(2, 3, window)
  expect replica.receive(:request(first_epoch, request_from(7)), 0)
    == [:to_client(7, :receipt(receipt_for(7, first_epoch, 0, [2])))]
}

test "in the chain, a request goes from the head to the tail, which answers" {
  var head = serving(0, chain_epoch, []), tail = serving(2, chain_epoch, [])
  expect head.receive(:request(chain_epoch, request_from(7)), 0)
    == [:to_replica(1, :forward(receipt_for(7, chain_epoch, 0, [0]), 0))]
  expect tail.receive(:request(chain_epoch, request_from(7)), 0) == []
  expect tail.receive(:forward(receipt_for(7, chain_epoch, 0, [0, 1]), 0), 0)
    == [:to_client(7, :receipt(receipt_for(7, chain_epoch, 0, [0, 1, 2])))]
}

test "the chain passes on a retry, even out of order, but not a doubled message" {
  var head = serving(0, chain_epoch, []), middle = serving(1, chain_epoch, [])
  first = head.receive(:request(chain_epoch, request_from(7)), 0)[0]
  retry = head.receive(:request(chain_epoch, request_from(7)), 0)[0]
  signed = receipt_for(7, chain_epoch, 0, [0, 1])
  expect middle.open(retry) == [:to_replica(2, :forward(signed, 1))]
  expect middle.open(first) == [:to_replica(2, :forward(signed, 0))]
  expect middle.open(first) == [] and middle.open(retry) == []

  // The next chain's head has numbers of its own.
  later = chain_epoch.next(:chain, 2)
  _ = middle.receive(:start(later, history_of([7])), 0)
  expect middle.receive(:forward(receipt_for(7, later, 0, [2, 0]), 0), 0)
    == [:to_client(7, :receipt(receipt_for(7, later, 0, [2, 0, 1])))]
}

test "in the majority mode, the leader votes and asks the others to" {
  var leader = serving(0, majority_epoch, [])
  vote = receipt_for(7, majority_epoch, 0, [0])
  expect leader.receive(:request(majority_epoch, request_from(7)), 0) == [
    :to_client(7, :receipt(vote)),
    :to_replica(1, :forward(vote, 0)),
    :to_replica(2, :forward(vote, 0)),
  ]
}

test "a frozen replica redirects work, and signs for none" {
  var replica = serving(each(0, 1, 2), chain_epoch, [])
  _ = replica.receive(:freeze(majority_epoch, crowded), 0)
  redirect = Envelope.to_client(7, :redirect(majority_epoch))
  expect replica.receive(:request(chain_epoch, request_from(7)), 0) == [redirect]
  expect replica.receive(:forward(receipt_for(7, chain_epoch, 0, [0]), 0), 0) == [redirect]
  expect replica.history.entries.is_empty()
}

test "a late start doesn't thaw a frozen epoch" {
  var replica = Replica(1, 3, window)
  _ = replica.receive(:freeze(majority_epoch, crowded), 0)
  _ = replica.receive(:start(chain_epoch, history_of([7])), 0)
  expect replica.served == first_epoch and replica.has_frozen(chain_epoch)
}

test "a leader starts its epoch once, when a majority has frozen" {
  var leader = Replica(0, 3, window)
  expect leader.receive(:complaint(7, first_epoch, crowded), 0)
    .has(:to_replica(2, :freeze(chain_epoch, crowded)))

  own = FrozenReply { replica: 0, next: chain_epoch, served: first_epoch, history: History() }
  expect leader.receive(:frozen(own), 0) == [] and leader.receive(:frozen(own), 0) == []

  start = ToReplica.start(chain_epoch, history_of([7]))
  expect leader.receive(:frozen(FrozenReply { ..own, replica: 1, history: history_of([7]) }), 0)
    == [:to_replica(1, start), :to_replica(2, start)]
  expect leader.receive(:frozen(FrozenReply { ..own, replica: 2, history: history_of([8, 7]) }), 0)
    == []
}

test "a request that's retried across a switch keeps its position" {
  var head = serving(0, chain_epoch, [7, 8])
  expect head.receive(:request(chain_epoch, request_from(7)), 0)
    == [:to_replica(1, :forward(receipt_for(7, chain_epoch, 0, [0]), 0))]
  expect head.history.records.get("stock") == 2
}

// Delivers a message from one replica to another, and returns what that sends.
fn Replica.open(edit self, envelope: Envelope) -> List<Envelope> {
  :to_replica(id, message) = envelope else panic("the message is for a client")
  expect id == @id
  @receive(message, 0)
}

test "a replica that missed some entries, or the start, catches up and then votes" {
  var leader = serving(0, majority_epoch, [5, 6, 7, 8])
  var follower = each(serving(1, majority_epoch, [5]), Replica(1, 3, window))
  asked = follower.receive(:forward(receipt_for(7, majority_epoch, 2, [0]), 0), 0)
  expect follower.receive(:forward(receipt_for(8, majority_epoch, 3, [0]), 1), 0) == []

  released = follower.open(leader.open(asked[0])[0])
  expect follower.history == leader.history and released.size == 2
  expect follower.open(released[0])
    == [:to_client(7, :receipt(receipt_for(7, majority_epoch, 2, [0, 1])))]
}

test "a replica takes only the entries that come next, and only in the epoch that it serves" {
  ordered = history_of([5, 6, 7])
  var follower = serving(1, majority_epoch, [5])
  _ = follower.receive(:catch_up(majority_epoch, 2, ordered.entries[2..]), 0)
  _ = follower.receive(:catch_up(majority_epoch.next(:chain, 0), 1, ordered.entries[1..]), 0)
  expect follower.history == history_of([5])

  _ = follower.receive(:catch_up(majority_epoch, 0, ordered.entries), 0)
  expect follower.history == ordered
}

test "a frozen replica asks for the start only when a request is retried" {
  var replica = Replica(1, 3, window)
  next = chain_epoch.next(:direct, 0)
  _ = replica.receive(:freeze(next, crowded), 0)
  expect replica.receive(:request(next, request_from(7)), 0) == []
  expect replica.receive(:request(next, request_from(7)), 0)
    == [:to_replica(0, :behind(1, next, none))]
}

test "a quiet chain stays longer if it inherited a long history" {
  (inherited, stay) = each((0, 8), (320, 20))
  var head = serving(0, chain_epoch, List.filled_by(inherited, client => client))
  for turn in 0..stay {
    expect not head.has_frozen(chain_epoch)
    _ = head.receive(:request(chain_epoch, request_from(inherited + turn)), turn * window)
  }

  expect head.promised == chain_epoch.next(:direct, 0)
}
