// The rules that a replica follows, in each mode and between them.
import ./backlog { Backlog, Work }
import ./conduct
import ./copies { CopyFilter }
import ./epochs { Epoch, Mode, ReplicaCount, ReplicaId }
import ./handover { FrozenReply }
import ./history { ClientId, Entry, History, Request }
import ./messages { Ask, Cause, Envelope, Roll, ToReplica, broadcast }
import ./modes { Modes, majority_only }
import ./monitor { Monitor }
import ./policy
import ./receipts { Receipt }
import ./trips { Trip }

pub type Replica {
  pub readonly id: ReplicaId,
  pub readonly replicas: ReplicaCount,
  pub readonly modes: Modes,
  pub readonly served: Epoch,  // The history belongs to this epoch.
  pub readonly promised: Epoch,  // Every epoch before this one is frozen here.
  pub readonly history: Frozen<History>,  // Replies and starts share it until it's next changed.
  pub readonly replies: List<FrozenReply> = [],  // These are for a switch that it's leading.
  pub readonly backlog: Backlog,
  watcher: Monitor,
  copies: CopyFilter = CopyFilter(),
}
  claim not @promised.is_before(@served)
  claim @replies.all_distinct(reply => reply.replica)
  claim every reply in @replies { reply.next == @promised }

pub fn Replica.new(
  id: ReplicaId,
  replicas: ReplicaCount,
  modes: Modes,
  overlap_window: Int,
) -> Replica {
  first = policy.first_epoch(modes)
  Replica {
    id,
    replicas,
    modes,
    served: first,
    promised: first,
    history: Frozen.of(History()),
    backlog: Backlog(),
    watcher: Monitor(overlap_window),
  }
}

pub fn Replica.receive(edit self, take message: ToReplica, now: Int) -> List<Envelope> {
  proved require conduct.can_receive(self, message)

  // A frozen epoch stays frozen, and the replica never sends a client another receipt for it.
  claim every epoch: Epoch {
    if (old self).has_frozen(epoch) { @has_frozen(epoch) }
  }

  claim every sent in result {
    if sent is :to_client(_, :receipt(receipt)) { not (old self).has_frozen(receipt.epoch) }
  }

  // A freeze always takes hold.
  claim if old message is :freeze(next, _) { not @promised.is_before(next) }

  // It asks for a switch only to a listed mode, and no message changes the list.
  claim @modes == old @modes
  claim every sent in result {
    if sent is :to_replica(_, :freeze(next, _)) { @modes.has(next.mode) }
  }

  // It's bound for an unlisted mode only if it's told of a switch that's under way already.
  claim @promised == old @promised
    or @modes.has(@promised.mode)
    or old message is :freeze(_, _) | :start(_, _)

  // Once a leader has added a request in an unlisted mode, it's leading a switch to a sturdier one.
  claim if old message is :request(_, _, _)
      and @history.entries.size > (old @history).entries.size
      and @served.leader == @id
      and not @modes.has(@served.mode) {
    @has_frozen(@served) and @promised.leader == @id and Int(@promised.mode) > Int(@served.mode)
  }

  claim conduct.may_become(old self, old message, self)
  claim conduct.may_keep(old self, old message, self)
  claim every sent in result { conduct.may_send(old self, old message, self, sent) }

  match take message {
    :request(epoch, request, trip) => @on_request(epoch, request, trip, now)
    :forward(receipt, trip) => @on_forward(receipt, trip)
    :complaint(client, epoch, cause) => @on_complaint(client, epoch, cause)
    :freeze(next, _) => @on_freeze(next)
    :frozen(reply) => @on_frozen(reply)
    :start(epoch, history) => @on_start(epoch, history)
    :behind(replica, epoch, size, ask) => @on_behind(replica, epoch, size, ask)
    :catch_up(epoch, from, entries, ask) => @on_catch_up(epoch, from, entries, ask)
    :roll_call(epoch, roll) => [:to_replica(epoch.leader, :present(@id, epoch, roll))]
    :present(replica, epoch, roll) => @on_present(replica, epoch, roll)
  }
}

// This starts no switch, and stops none. A leader leaves an unlisted mode at its next new request.
pub fn Replica.set_modes(edit self, modes: Modes) { @modes = modes }

// Makes one attempt to lead the epoch after the latest that it knows of, started or not.
pub fn Replica.take_lead(edit self) -> List<Envelope> {
  // A leader that's serving that epoch does nothing.
  spec latest = old @promised
  spec is_leading = old @served == latest and latest.leader == old @id
  claim if is_leading { result.is_empty() and identical(self, old self) }

  // Any other replica freezes for the next epoch, as its leader, and asks every replica to.
  claim is_leading or (@promised.number == latest.number + 1 and @promised.leader == @id)
  claim is_leading or every id in 0..@replicas {
    any sent in result { sent is :to_replica(to, :freeze(_, _)) and to == id }
  }

  claim every sent in result {
    if sent is :to_replica(_, :freeze(next, cause)) {
      next == @promised and cause == :told_to_lead(@id)
    }
  }

  // That's in the same mode if it's listed, and otherwise in the next sturdier one that is.
  claim @modes == old @modes
  claim is_leading or (@modes.has(@promised.mode) and Int(@promised.mode) >= Int(latest.mode))
  claim every mode: Mode {
    if Int(latest.mode) <= Int(mode) < Int(@promised.mode) { not @modes.has(mode) }
  }

  // It does no more than it may on being sent that freeze.
  claim conduct.may_become(old self, @own_freeze(), self)
  claim conduct.may_keep(old self, @own_freeze(), self)
  claim every sent in result { conduct.may_send(old self, @own_freeze(), self, sent) }

  if @served == @promised and @served.leader == @id { return [] }
  @lead_switch(@promised, :told_to_lead(@id))
}

pub spec fn Replica.own_freeze(self) -> ToReplica { :freeze(@promised, :told_to_lead(@id)) }

pub fn Replica.has_frozen(self, epoch: Epoch) -> Bool { epoch.is_before(@promised) }

fn Replica.on_request(
  edit self,
  epoch: Epoch,
  request: Request,
  trip: Trip,
  now: Int,
) -> List<Envelope> {
  if @has_frozen(epoch) { return [@redirect(request.id.client)] }
  if epoch.mode is not :direct and epoch.leader != @id { return [] }
  if epoch != @served { return @defer(:request(epoch, request, trip)) }

  known = @history.entries.size
  position = @history.edit_value(history => history.execute(request))
  sent = @pass_on(Receipt(epoch, position, @history.entries[position], @id), trip)
  if position < known { return sent }

  @watcher.note_request(request.id.client, now)
  sent + @seek_other_mode()
}

fn Replica.on_forward(edit self, take receipt: Receipt, trip: Trip) -> List<Envelope> {
  proved require conduct.can_receive(self, :forward(receipt, trip))

  if @has_frozen(receipt.epoch) { return [@redirect(receipt.client())] }
  if receipt.epoch != @served or receipt.position > @history.entries.size {
    return @defer(:forward(receipt, trip))
  }

  if receipt.position == @history.entries.size {
    @history.edit_value(history => history.replay(receipt.entry))
  }

  receipt.sign(@id)
  @pass_on(receipt, trip)
}

// The modes differ in where a signed receipt goes next. The chain runs from the leader through the
// replicas in the order of their ids, wrapping around.
fn Replica.pass_on(edit self, receipt: Receipt, trip: Trip) -> List<Envelope> {
  leader = receipt.epoch.leader
  is_relay = receipt.epoch.mode is :chain or (receipt.epoch.mode is :majority and @id == leader)
  if is_relay and not @copies.admit(:relay(receipt.client(), trip)) { return [] }

  next = (@id + 1) % @replicas
  reply: List<Envelope> = [:to_client(receipt.client(), :receipt(receipt))]
  match receipt.epoch.mode {
    :direct => reply
    :chain => if next == leader { reply } else { [:to_replica(next, :forward(receipt, trip))] }
    :majority => if @id == leader { reply + @tell_others(:forward(receipt, trip)) } else { reply }
  }
}

fn Replica.on_complaint(edit self, client: ClientId, epoch: Epoch, cause: Cause) -> List<Envelope> {
  if @has_frozen(epoch) { return [@redirect(client)] }
  sent = @lead_switch(epoch, cause)
  sent + [@redirect(client)]
}

fn Replica.seek_other_mode(edit self) -> List<Envelope> {
  if @served.leader == @id and not @modes.has(@served.mode) {
    return @lead_switch(@served, :operator(@served.mode))
  }

  match @served.mode {
    :direct => []
    :chain => if @watcher.is_quiet() { @lead_switch(@served, :quiet) } else { [] }
    :majority => if @modes != majority_only and @watcher.due_roll() is some(roll) {
      broadcast(@replicas, :roll_call(@served, roll))
    } else {
      []
    }
  }
}

fn Replica.on_present(edit self, replica: ReplicaId, epoch: Epoch, roll: Roll) -> List<Envelope> {
  if @has_frozen(epoch) or not @watcher.note_present(replica, roll, @replicas) { return [] }
  @lead_switch(epoch, :recovered(@watcher.is_quiet()))
}

// The freeze goes to this replica too, so that even a lone replica's switch can be observed.
fn Replica.lead_switch(edit self, abandoned: Epoch, cause: Cause) -> List<Envelope> {
  mode = policy.next_mode(cause, abandoned.mode, @modes) else return []
  next = abandoned.next(mode, @id)
  sent = @on_freeze(next)
  sent + broadcast(@replicas, :freeze(next, cause))
}

fn Replica.on_freeze(edit self, next: Epoch) -> List<Envelope> {
  if not @promised.is_before(next) { return [] }

  @promised = next
  @replies.clear()
  [:to_replica(next.leader, :frozen(@frozen_reply()))]
}

fn Replica.frozen_reply(self) -> FrozenReply {
  // An outage may bring thousands of attempts, so a reply mustn't copy the history.
  claim never allocates

  FrozenReply { replica: @id, next: @promised, served: @served, history: @history }
}

fn Replica.on_frozen(edit self, take reply: FrozenReply) -> List<Envelope> {
  next = reply.next
  if next.leader != @id or next != @promised or next == @served { return [] }
  if @replies.any(earlier => earlier.replica == reply.replica) { return [] }

  @replies.push(reply)
  chosen = handover.choose(@replies, @replicas) else return []
  history = @replies[chosen].history
  sent = @tell_others(:start(next, history))
  sent + @on_start(next, history)
}

fn Replica.on_start(edit self, epoch: Epoch, take history: Frozen<History>) -> List<Envelope> {
  if @has_frozen(epoch) or epoch == @served { return [] }

  @served = epoch
  @promised = epoch
  @watcher.restart(history.entries.size)
  @history = history
  @replies.clear()
  @copies.start_epoch()
  @backlog.release(@id)
}

// Keeps work that the replica isn't ready for, and asks the leader for what's missing.
fn Replica.defer(edit self, take work: Work) -> List<Envelope> {
  (client, trip) = work.origin()
  if not @copies.admit(:hold(client, trip)) { return [] }

  epoch = work.epoch()
  has_started = epoch == @served
  should_ask = match @backlog.hold(work) {
    :first_round => has_started or epoch != @promised  // Otherwise the start is likely on its way.
    :new_round => true
    :same_round => false
  }

  if not should_ask { return [] }
  size: Size? = if has_started { @history.entries.size } else { none }
  [:to_replica(epoch.leader, :behind(@id, epoch, size, @copies.next_ask()))]
}

fn Replica.on_behind(
  edit self,
  replica: ReplicaId,
  epoch: Epoch,
  size: Size?,
  ask: Ask,
) -> List<Envelope> {
  proved require conduct.can_receive(self, :behind(replica, epoch, size, ask))

  if epoch != @served or epoch.leader != @id { return [] }
  if not @copies.admit(:answer(replica, ask)) { return [] }

  from = size else return [:to_replica(replica, :start(epoch, @history))]
  [:to_replica(replica, :catch_up(epoch, from, @history.entries[from..], ask))]
}

fn Replica.on_catch_up(
  edit self,
  epoch: Epoch,
  from: Size,
  entries: [Entry],
  ask: Ask,
) -> List<Envelope> {
  proved require epoch != @served or conduct.can_catch_up(@history.entries, from, entries)

  if @has_frozen(epoch) or epoch != @served { return [] }
  if not @copies.admit(:catch_up(ask)) { return [] }

  for offset, entry in entries {
    if from + offset == @history.entries.size {
      @history.edit_value(history => history.replay(entry))
    }
  }

  @copies.forget_held()
  @backlog.release(@id)
}

fn Replica.redirect(self, client: ClientId) -> Envelope { :to_client(client, :redirect(@promised)) }

fn Replica.tell_others(self, message: ToReplica) -> List<Envelope> {
  claim every sent in result { sent is :to_replica(_, said) and identical(said, message) }

  var envelopes = broadcast(@replicas, message)
  _ = envelopes.remove(@id)
  envelopes
}
