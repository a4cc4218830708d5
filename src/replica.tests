import ./epochs { Mode }
import ./helpers/samples {
  chain_epoch, first_epoch, history_of, majority_epoch, no_chain, no_direct, receipt_for,
  request_from,
}
import ./modes { all_modes }

const window = 10
const crowded = Cause.contention(request_from(0).id)

fn serving(id: ReplicaId, epoch: Epoch, clients: [ClientId], modes: Modes = all_modes) -> Replica {
  var replica = Replica(id, 3, modes, window)
  _ = replica.receive(:start(epoch, history_of(clients)), 0)
  replica
}

test "in the direct mode, any replica answers the client at once" {
  var replica = Replica(2, 3, all_modes, window)
  expect replica.receive(:request(first_epoch, request_from(7), 0), 0)
    == [:to_client(7, :receipt(receipt_for(7, first_epoch, 0, [2])))]
}

test "in the chain, a request goes from the head to the tail, which answers" {
  var head = serving(0, chain_epoch, []), tail = serving(2, chain_epoch, [])
  expect head.receive(:request(chain_epoch, request_from(7), 0), 0)
    == [:to_replica(1, :forward(receipt_for(7, chain_epoch, 0, [0]), 0))]
  expect tail.receive(:request(chain_epoch, request_from(7), 0), 0) == []
  expect tail.receive(:forward(receipt_for(7, chain_epoch, 0, [0, 1]), 0), 0)
    == [:to_client(7, :receipt(receipt_for(7, chain_epoch, 0, [0, 1, 2])))]
}

test "the chain passes on a retry, even out of order, but not a doubled message" {
  var head = serving(0, chain_epoch, []), middle = serving(1, chain_epoch, [])
  first = head.receive(:request(chain_epoch, request_from(7), 0), 0)[0]
  retry = head.receive(:request(chain_epoch, request_from(7), 1), 0)[0]
  expect head.receive(:request(chain_epoch, request_from(7), each(0, 1)), 0) == []
  signed = receipt_for(7, chain_epoch, 0, [0, 1])
  expect middle.open(retry) == [:to_replica(2, :forward(signed, 1))]
  expect middle.open(first) == [:to_replica(2, :forward(signed, 0))]
  expect middle.open(first) == [] and middle.open(retry) == []

  // What it passed on doesn't count in the next chain.
  later = chain_epoch.next(:chain, 2)
  _ = middle.receive(:start(later, history_of([7])), 0)
  expect middle.receive(:forward(receipt_for(7, later, 0, [2, 0]), 0), 0)
    == [:to_client(7, :receipt(receipt_for(7, later, 0, [2, 0, 1])))]
}

test "in the majority mode, the leader votes and asks the others to" {
  var leader = serving(0, majority_epoch, [])
  vote = receipt_for(7, majority_epoch, 0, [0])
  expect leader.receive(:request(majority_epoch, request_from(7), 0), 0) == [
    :to_client(7, :receipt(vote)),
    :to_replica(1, :forward(vote, 0)),
    :to_replica(2, :forward(vote, 0)),
  ]
  expect leader.receive(:request(majority_epoch, request_from(7), 0), 0) == []
  expect leader.receive(:request(majority_epoch, request_from(7), 1), 0).size == 3
}

test "a frozen replica redirects work, and signs for none" {
  var replica = serving(each(0, 1, 2), chain_epoch, [])
  _ = replica.receive(:freeze(majority_epoch, crowded), 0)
  redirect = Envelope.to_client(7, :redirect(majority_epoch))
  expect replica.receive(:request(chain_epoch, request_from(7), 0), 0) == [redirect]
  expect replica.receive(:forward(receipt_for(7, chain_epoch, 0, [0]), 0), 0) == [redirect]
  expect replica.history.entries.is_empty()
}

test "a late start doesn't thaw a frozen epoch" {
  var replica = Replica(1, 3, all_modes, window)
  _ = replica.receive(:freeze(majority_epoch, crowded), 0)
  _ = replica.receive(:start(chain_epoch, history_of([7])), 0)
  expect replica.served == first_epoch and replica.has_frozen(chain_epoch)
}

test "a leader starts its epoch once, when a majority has frozen" {
  var leader = Replica(0, 3, all_modes, window)
  expect leader.receive(:complaint(7, first_epoch, crowded), 0)
    .has(:to_replica(2, :freeze(chain_epoch, crowded)))

  own = FrozenReply { replica: 0, next: chain_epoch, served: first_epoch, history: history_of([]) }
  expect leader.receive(:frozen(own), 0) == [] and leader.receive(:frozen(own), 0) == []

  start = ToReplica.start(chain_epoch, history_of([7]))
  expect leader.receive(:frozen(FrozenReply { ..own, replica: 1, history: history_of([7]) }), 0)
    == [:to_replica(1, start), :to_replica(2, start)]
  expect leader.receive(:frozen(FrozenReply { ..own, replica: 2, history: history_of([8, 7]) }), 0)
    == []
}

test "a request that's retried across a switch keeps its position" {
  var head = serving(0, chain_epoch, [7, 8])
  expect head.receive(:request(chain_epoch, request_from(7), 0), 0)
    == [:to_replica(1, :forward(receipt_for(7, chain_epoch, 0, [0]), 0))]
  expect head.history.records.get("stock") == 2
}

// Delivers a message from one replica to another, and returns what that sends.
fn Replica.open(edit self, envelope: Envelope) -> List<Envelope> {
  :to_replica(id, message) = envelope else panic("the message is for a client")
  expect id == @id
  @receive(message, 0)
}

test "a replica that missed some entries, or the start, catches up and then votes" {
  var leader = serving(0, majority_epoch, [5, 6, 7, 8])
  var follower = each(serving(1, majority_epoch, [5]), Replica(1, 3, all_modes, window))
  asked = follower.receive(:forward(receipt_for(7, majority_epoch, 2, [0]), 0), 0)
  expect follower.receive(:forward(receipt_for(8, majority_epoch, 3, [0]), 1), 0) == []

  released = follower.open(leader.open(asked[0])[0])
  expect follower.history == leader.history and released.size == 2
  expect follower.open(released[0])
    == [:to_client(7, :receipt(receipt_for(7, majority_epoch, 2, [0, 1])))]
}

test "a replica takes only the entries that come next, and only in the epoch that it serves" {
  ordered = history_of([5, 6, 7])
  var follower = serving(1, majority_epoch, [5])
  _ = follower.receive(:catch_up(majority_epoch, 2, ordered.entries[2..], 1), 0)
  _ = follower.receive(:catch_up(majority_epoch.next(:chain, 0), 1, ordered.entries[1..], 2), 0)
  expect follower.history == history_of([5])

  _ = follower.receive(:catch_up(majority_epoch, 0, ordered.entries, 3), 0)
  expect follower.history == ordered
}

test "a frozen replica asks for the start only when a request is retried" {
  var replica = Replica(1, 3, all_modes, window)
  next = chain_epoch.next(:direct, 0)
  _ = replica.receive(:freeze(next, crowded), 0)
  expect replica.receive(:request(next, request_from(7), 0), 0) == []
  expect replica.receive(:request(next, request_from(7), 0), 0) == []
  expect replica.receive(:request(next, request_from(7), 1), 0)
    == [:to_replica(0, :behind(1, next, none, 1))]
}

test "a quiet chain stays longer if it inherited a long history" {
  (inherited, stay) = each((0, 8), (320, 20))
  var head = serving(0, chain_epoch, List.filled_by(inherited, client => client))
  for turn in 0..stay {
    expect not head.has_frozen(chain_epoch)
    _ = head.receive(:request(chain_epoch, request_from(inherited + turn), 0), turn * window)
  }

  expect head.promised == chain_epoch.next(:direct, 0)
}

// Gives a leader requests from this many new clients, `gap` ms apart. Returns all that it sends.
fn Replica.serve(edit self, requests: Int, gap: Int) -> ignorable List<Envelope> {
  var sent = List<Envelope>()
  for _ in 0..requests {
    turn = @history.entries.size
    sent += @receive(:request(@served, request_from(turn), 0), turn * gap)
  }

  sent
}

fn Replica.hear_roll(edit self, roll: Roll) -> List<Envelope> {
  var sent = List<Envelope>()
  for replica in 0..3 { sent += @receive(:present(replica, majority_epoch, roll), 0) }
  sent
}

// The mode and the cause of the switch that these messages begin.
fn switch_in(sent: [Envelope]) -> (Mode, Cause)? {
  :to_replica(_, :freeze(next, cause)) = try sent.last() else return none
  (next.mode, cause)
}

test "contention leads to the chain only if it's listed" {
  (modes, next) = each((all_modes, Mode.chain), (no_chain, Mode.majority))
  var leader = Replica(0, 3, modes, window)
  _ = leader.receive(:complaint(7, first_epoch, crowded), 0)
  expect leader.promised == first_epoch.next(next, 0)
}

test "a quiet chain stays if direct isn't listed" {
  var head = serving(0, chain_epoch, [], no_direct)
  head.serve(30, gap: window)
  expect head.promised == chain_epoch
}

fn after_roll_call(modes: Modes, gap: Int) -> (Mode, Cause)? {
  var leader = serving(0, majority_epoch, [], modes)
  expect leader.serve(8, gap).has(:to_replica(2, :roll_call(majority_epoch, 1)))
  switch_in(leader.hear_roll(1))
}

test "a full roll call leads to direct if it's quiet, or else to the chain, if they're listed" {
  expect after_roll_call(each(all_modes, no_chain), gap: window) == (:direct, :recovered(true))
  expect after_roll_call(no_direct, gap: window) == (:chain, :recovered(true))
  expect after_roll_call(each(all_modes, no_direct), gap: 0) == (:chain, :recovered(false))
  expect after_roll_call(no_chain, gap: 0) is none
}

test "no roll is called while only the majority is listed" {
  var leader = serving(0, majority_epoch, [], majority_only)
  expect not leader.serve(30, gap: window).any(sent => sent is :to_replica(_, :roll_call(_, _)))
}

test "a doubled answer doesn't reopen a roll call after which the leader stayed" {
  var leader = serving(0, majority_epoch, [], no_chain)
  leader.serve(8, gap: 0)
  expect leader.hear_roll(1) == []

  leader.serve(8, gap: window)
  expect leader.hear_roll(1) == []
  expect switch_in(leader.hear_roll(2)) == (:direct, :recovered(true))
}

test "the leader of an unlisted mode handles a request as usual, and then leads a switch" {
  (epoch, modes, next) = each(
    (first_epoch, no_direct, Mode.chain),
    (first_epoch, majority_only, Mode.majority),
    (chain_epoch, no_chain, Mode.majority),
    (chain_epoch, majority_only, Mode.majority),
  )
  var usual = serving(0, epoch, []), leader = serving(0, epoch, [])
  leader.set_modes(modes)
  sent = leader.serve(1, gap: 0)
  expect sent[..1] == usual.serve(1, gap: 0)
  expect switch_in(sent) == (next, :operator(epoch.mode))
}

test "neither a retry nor a replica that isn't the leader ends an unlisted mode" {
  var head = serving(0, chain_epoch, [7], majority_only), follower = serving(1, first_epoch, [])
  follower.set_modes(majority_only)
  _ = head.receive(:request(chain_epoch, request_from(7), 0), 0)
  follower.serve(1, gap: 0)
  expect head.promised == chain_epoch and follower.promised == first_epoch
}

test "an unlisted chain gives way to the majority, even just as it turns quiet" {
  var head = serving(0, chain_epoch, [])
  head.serve(7, gap: window)
  head.set_modes(no_chain)
  expect switch_in(head.serve(1, gap: window)) == (:majority, :operator(:chain))
}

test "a roll call is decided by the list as it is at the last answer" {
  var leader = serving(0, majority_epoch, []), other = serving(0, majority_epoch, [])
  leader.serve(8, gap: window)
  leader.set_modes(no_direct)
  expect switch_in(leader.hear_roll(1)) == (:chain, :recovered(true))

  other.serve(8, gap: window)
  other.set_modes(majority_only)
  expect other.hear_roll(1) == []
}

test "a replica that's told to lead tries for the next epoch, in the same mode" {
  epoch = each(first_epoch, chain_epoch, majority_epoch)
  var replica = serving(1, epoch, [])
  next = epoch.next(epoch.mode, 1)
  own = FrozenReply { replica: 1, next, served: epoch, history: history_of([]) }
  freeze = ToReplica.freeze(next, :told_to_lead(1))
  expect replica.take_lead() == [
    :to_replica(1, :frozen(own)),
    :to_replica(0, freeze),
    :to_replica(1, freeze),
    :to_replica(2, freeze),
  ]
}

test "a leader that's told to lead does nothing, even in an unlisted mode" {
  var leader = serving(0, chain_epoch, [7], each(all_modes, majority_only))
  expect leader.take_lead() == [] and leader.promised == chain_epoch
}

test "a replica that's told to lead goes by an epoch that hasn't started, even its own" {
  var replica = serving(0, chain_epoch, [])
  unstarted = chain_epoch.next(:majority, each(0, 2))
  _ = replica.receive(:freeze(unstarted, crowded), 0)
  expect switch_in(replica.take_lead()) == (:majority, :told_to_lead(0))
  expect replica.promised == unstarted.next(:majority, 0)
}

test "a replica that's told to lead an unlisted mode tries for the next sturdier one" {
  (epoch, modes, next) = each(
    (first_epoch, no_direct, Mode.chain),
    (first_epoch, majority_only, Mode.majority),
    (chain_epoch, no_chain, Mode.majority),
    (chain_epoch, majority_only, Mode.majority),
  )
  var replica = serving(1, epoch, [], modes)
  expect switch_in(replica.take_lead()) == (next, :told_to_lead(1))
}
