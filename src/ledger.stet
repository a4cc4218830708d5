// Watches a run from outside, and charges each message to a switch or to a mode.
import ./epochs { Epoch, Mode, ReplicaCount }
import ./history { RequestId }
import ./messages { Cause, Envelope }
import ./workload { Node }

pub data Cost {
  messages: Int = 0,
  entries: Int = 0,                 // These are the entries of history that the messages carried.
  retried: Set<RequestId> = Set(),  // These requests had to be sent again in the new mode.
}

pub data Start { at: Int, history_size: Int }

// One switch, with the failed attempts that led up to it. Its cost is that of them all, and the
// rest is that of the attempt with the latest epoch.
pub data Switch {
  from: Mode,
  to: Epoch,
  cause: Cause,
  began_at: Int,
  frozen: Int,    // This many replicas ever froze for it.
  start: Start?,  // This is none if the run ended first.
  attempts: Int,
  first_began_at: Int,  // This is the earliest freeze of any of the attempts.
  last_began_at: Int,   // This is the latest first freeze, which may come after `start`.
  cost: Cost,
}

type Attempt {
  epoch: Epoch,
  cause: Cause,
  began_at: Int,
  frozen: Int = 1,  // Its leader freezes as it begins.
  start: Start? = none,
  cost: Cost = Cost {},
}

pub type Ledger {
  first_mode: Mode,
  attempts: Map<Epoch, Attempt> = Map(),
  traffic: Map<Mode, Int> = Map(),
  sent_by: List<Int>,  // This counts each replica's messages, for modes and switches alike.
}
  claim every epoch, attempt in @attempts { attempt.epoch == epoch }

// What a message is for. A handover's message may carry entries.
type Purpose = handover(Epoch, entries: Int) | service(Epoch)

fn purpose(envelope: Envelope) -> Purpose {
  match envelope {
    :to_client(_, :redirect(epoch)) => :handover(epoch, 0)
    :to_client(_, :receipt(receipt)) => :service(receipt.epoch)
    :to_replica(_, message) => match message {
      :freeze(epoch, _) => :handover(epoch, 0)
      :frozen(reply) => :handover(reply.next, reply.history.entries.size)
      :start(epoch, shipped) => :handover(epoch, shipped.entries.size)
      :forward(receipt, _) => :service(receipt.epoch)
      :request(epoch, _, _) | :complaint(_, epoch, _) => :service(epoch)
      :behind(_, epoch, _, _) | :catch_up(epoch, _, _, _) => :service(epoch)
      :roll_call(epoch, _) | :present(_, epoch, _) => :service(epoch)
    }
  }
}

pub fn Ledger.new(first_mode: Mode, replicas: ReplicaCount) -> Ledger {
  Ledger { first_mode, sent_by: List.filled(replicas, 0) }
}

// A node's message to itself is free, though it may be the first sign of an attempt.
pub fn Ledger.note_sent(edit self, now: Int, envelope: Envelope, from: Node, to: Node) {
  if envelope is :to_replica(_, :freeze(epoch, cause)) and not @attempts.has(epoch) {
    @attempts[epoch] = Attempt { epoch, cause, began_at: now }
  }

  if from == to { return }
  if from is :replica(id) { @sent_by[id] += 1 }
  if envelope is :to_replica(_, :frozen(reply)) { @attempts[reply.next].frozen += 1 }
  match purpose(envelope) {
    :service(epoch) => @traffic.increment(epoch.mode)
    :handover(epoch, entries) => {
      edit cost = @attempts[epoch].cost
      cost.messages += 1
      cost.entries += entries
    }
  }
}

pub fn Ledger.note_start(edit self, epoch: Epoch, start: Start) { @attempts[epoch].start = start }

pub fn Ledger.note_retry(edit self, epoch: Epoch, request: RequestId) {
  @attempts[epoch].cost.retried.add(request)
}

// The messages that were sent in a mode, apart from those of switches.
pub fn Ledger.messages_in(self, mode: Mode) -> Int { @traffic.get(mode) else 0 }

// The most messages that any one replica sent.
pub fn Ledger.busiest(self) -> Int { @sent_by.max() else panic("a cluster has a replica") }

// The switch's leader, cause, times and count of frozen replicas are all this one attempt's.
spec fn shows(switch: Switch, attempt: Attempt) -> Bool {
  switch.to == attempt.epoch
    and switch.cause == attempt.cause
    and switch.began_at == attempt.began_at
    and switch.frozen == attempt.frozen
    and switch.start == attempt.start
}

// An attempt leads up to the first one after it that started its mode, or else to the last of all.
// That goes by their epochs, and not by when they began.
spec fn leads_up_to(attempt: Attempt, to: Epoch, all: [Attempt]) -> Bool {
  not to.is_before(attempt.epoch) and every other in all {
    other.start is none or other.epoch.is_before(attempt.epoch) or not other.epoch.is_before(to)
  }
}

// The switch's cost is that of the attempts that led up to it, and it has the time of the last to
// begin. A request retried in several of them counts once.
spec fn pays_for(switch: Switch, all: [Attempt]) -> Bool {
  costs(switch, all.filter(attempt => leads_up_to(attempt, switch.to, all)))
}

spec fn costs(switch: Switch, attempts: [Attempt]) -> Bool {
  switch.attempts == attempts.size
    and attempts.all(attempt => attempt.began_at <= switch.last_began_at)
    and attempts.any(attempt => attempt.began_at == switch.last_began_at)
    and switch.cost.messages == attempts.sum(attempt => attempt.cost.messages)
    and switch.cost.entries == attempts.sum(attempt => attempt.cost.entries)
    and every request: RequestId {
      switch.cost.retried.has(request) == attempts.any(attempt => attempt.cost.retried.has(request))
    }
}

spec fn was_over(switch: Switch, now: Int) -> Bool {
  switch.start is some(start) and start.at <= now
}

// It's the new mode of the last of these switches that was over by then, or else the first mode.
spec fn is_mode_at(mode: Mode, now: Int, switches: [Switch], first_mode: Mode) -> Bool {
  (mode == first_mode and switches.all(switch => not was_over(switch, now)))
    or any at, last in switches {
      mode == last.to.mode
        and was_over(last, now)
        and every later in at + 1..switches.size { not was_over(switches[later], now) }
    }
}

// The switches are in the order of their epochs, which is how histories were handed on.
pub fn Ledger.switches(self) -> List<Switch> {
  claim every switch in result {
    any attempt in @attempts.values() { shows(switch, attempt) }
  }

  // No attempt that started its mode is left out.
  claim every attempt in @attempts.values() {
    if attempt.start is not none {
      any switch in result { shows(switch, attempt) }
    }
  }

  // Each switch pays for its own attempts, and for no others.
  claim every switch in result { pays_for(switch, @attempts.values()) }

  // A switch that never finished leaves the mode that the service had reached when it began.
  claim every at, switch in result {
    if switch.start is none {
      is_mode_at(switch.from, switch.began_at, result[..at], @first_mode)
    }
  }

  // No attempt goes unpaid for, even if it never led to a start.
  claim result.sum(switch => switch.attempts) == @attempts.size

  var switches = List<Switch>(), from = @first_mode, first = 0
  ranked = @attempts.values().sorted_by(each => each.epoch.rank())
  prove is_ranked(ranked)
  for at, attempt in ranked {
    invariant 0 <= first <= at and switches.sum(switch => switch.attempts) == first
    invariant at < ranked.size or first == at
    invariant first == ranked.size or is_open_run(ranked, first, at)

    // Only the last switch can be unfinished.
    invariant every index, switch in switches {
      switch.start is not none or (at == ranked.size and index == switches.size - 1)
    }

    invariant if switches.last() is some(last) and last.start is none {
      is_mode_at(last.from, last.began_at, switches[..switches.size - 1], @first_mode)
    }

    invariant every earlier in ranked[..at] {
      if earlier.start is not none {
        any switch in switches { shows(switch, earlier) }
      }
    }

    end = at + 1
    if attempt.start is none and end < ranked.size { continue }
    if attempt.start is none { from = @mode_at(attempt.began_at, switches) }
    switch = combine(from, ranked[first..end])
    proof run_is_paid_for(switch, @attempts.values(), ranked, first, end)
    switches.push(switch)
    from = attempt.epoch.mode
    first = end
  }

  switches
}

// A replica that's cut off may begin an attempt long before the switches that are listed above it.
fn Ledger.mode_at(self, now: Int, switches: [Switch]) -> Mode {
  claim is_mode_at(result, now, switches, @first_mode)

  last = switches.last_where(switch => switch.start is some(start) and start.at <= now)
  last?.to.mode else @first_mode
}

fn combine(from: Mode, attempts: [Attempt]) -> Switch {
  claim costs(result, attempts)
  claim attempts.last() is some(latest) and shows(result, latest)

  last = attempts[attempts.size - 1]
  var cost = Cost {}, first_began_at = last.began_at, last_began_at = last.began_at
  for attempt in attempts {
    first_began_at = min(first_began_at, attempt.began_at)
    last_began_at = max(last_began_at, attempt.began_at)
    cost.messages += attempt.cost.messages
    cost.entries += attempt.cost.entries
    cost.retried.add_all(attempt.cost.retried)
  }

  Switch {
    from,
    to: last.epoch,
    cause: last.cause,
    began_at: last.began_at,
    frozen: last.frozen,
    start: last.start,
    attempts: attempts.size,
    first_began_at,
    last_began_at,
    cost,
  }
}

spec fn is_ranked(attempts: [Attempt]) -> Bool {
  every i, a in attempts {
    every j, b in attempts { (i < j) == a.epoch.is_before(b.epoch) }
  }
}

// These attempts come straight after one that started its mode, and none of them did.
spec fn is_open_run(ranked: [Attempt], first: Int, end: Int) -> Bool {
  0 <= first <= end <= ranked.size
    and (first == 0 or ranked[first - 1].start is not none)
    and every at in first..end { ranked[at].start is none }
}

proof fn run_is_paid_for(switch: Switch, all: [Attempt], ranked: [Attempt], first: Int, end: Int) {
  require is_permutation(all, ranked), is_ranked(ranked)
  require end <= ranked.size, is_open_run(ranked, first, end - 1)
  require switch.to == ranked[end - 1].epoch, costs(switch, ranked[first..end])
  claim pays_for(switch, all)

  prove every at, attempt in ranked { leads_up_to(attempt, switch.to, all) == (first <= at < end) }

  filter_none(ranked[..first], attempt => leads_up_to(attempt, switch.to, all))
  filter_all(ranked[first..end], attempt => leads_up_to(attempt, switch.to, all))
  prove identical(
    ranked.filter(attempt => leads_up_to(attempt, switch.to, all)),
    ranked[first..end],
  )
  permutation_filter(all, ranked, attempt => leads_up_to(attempt, switch.to, all))
  charged = all.filter(attempt => leads_up_to(attempt, switch.to, all))
  permutation_sum(charged, ranked[first..end], attempt => attempt.cost.messages)
  permutation_sum(charged, ranked[first..end], attempt => attempt.cost.entries)
}
