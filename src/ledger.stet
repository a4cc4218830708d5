// Watches a run from outside, and charges each message to a switch or to a mode.
import ./epochs { Epoch, Mode, first_epoch }
import ./history { RequestId }
import ./messages { Cause, Envelope }

pub data Cost {
  messages: Int = 0,
  entries: Int = 0,                 // These are the entries of history that the messages carried.
  retried: Set<RequestId> = Set(),  // These requests had to be sent again in the new mode.
}

pub data Start { at: Int, history_size: Int }

// One switch, with the failed attempts that led up to it. Its epoch, cause and times are those of
// the attempt with the latest epoch, and its cost is that of them all.
pub data Switch {
  from: Mode,
  to: Epoch,
  cause: Cause,
  began_at: Int,
  start: Start?,  // This is none if the run ended first.
  attempts: Int,
  first_began_at: Int,  // This is the earliest freeze of any of the attempts.
  cost: Cost,
}

type Attempt {
  epoch: Epoch,
  cause: Cause,
  began_at: Int,
  start: Start? = none,
  cost: Cost = Cost {},
}

pub type Ledger { attempts: Map<Epoch, Attempt> = Map(), traffic: Map<Mode, Int> = Map() }

// What a message is for. A handover's message may carry entries.
type Purpose = handover(Epoch, entries: Int) | service(Epoch)

fn purpose(envelope: Envelope) -> Purpose {
  match envelope {
    :to_client(_, :redirect(epoch)) => :handover(epoch, 0)
    :to_client(_, :receipt(receipt)) => :service(receipt.epoch)
    :to_replica(_, message) => match message {
      :freeze(epoch, _) => :handover(epoch, 0)
      :frozen(reply) => :handover(reply.next, reply.history.entries.size)
      :start(epoch, shipped) => :handover(epoch, shipped.entries.size)
      :forward(receipt) => :service(receipt.epoch)
      :request(epoch, _) | :complaint(_, epoch, _) => :service(epoch)
      :behind(_, epoch, _) | :catch_up(epoch, _, _) => :service(epoch)
      :roll_call(epoch) | :present(_, epoch) => :service(epoch)
    }
  }
}

pub fn Ledger.new() -> Ledger { Ledger {} }

// A node's message to itself is free, though it may be the first sign of an attempt.
pub fn Ledger.note_sent(edit self, now: Int, envelope: Envelope, is_to_self: Bool) {
  if envelope is :to_replica(_, :freeze(epoch, cause)) and not @attempts.has(epoch) {
    @attempts[epoch] = Attempt { epoch, cause, began_at: now }
  }

  if is_to_self { return }
  match purpose(envelope) {
    :service(epoch) => @traffic.increment(epoch.mode)
    :handover(epoch, entries) => {
      edit cost = @attempts[epoch].cost
      cost.messages += 1
      cost.entries += entries
    }
  }
}

pub fn Ledger.note_start(edit self, epoch: Epoch, start: Start) { @attempts[epoch].start = start }

pub fn Ledger.note_retry(edit self, epoch: Epoch, request: RequestId) {
  @attempts[epoch].cost.retried.add(request)
}

// The messages that were sent in a mode, apart from those of switches.
pub fn Ledger.messages_in(self, mode: Mode) -> Int { @traffic.get(mode) else 0 }

// The switch's leader, cause and times are all this one attempt's.
spec fn shows(switch: Switch, attempt: Attempt) -> Bool {
  switch.to == attempt.epoch
    and switch.cause == attempt.cause
    and switch.began_at == attempt.began_at
    and switch.start == attempt.start
}

// The switches are in the order of their epochs, which is how histories were handed on.
pub fn Ledger.switches(self) -> List<Switch> {
  claim every switch in result {
    any attempt in @attempts.values() { shows(switch, attempt) }
  }

  // No attempt that started its mode is left out.
  claim every attempt in @attempts.values() {
    if attempt.start is not none {
      any switch in result { shows(switch, attempt) }
    }
  }

  var switches = List<Switch>(), from = first_epoch.mode, run = List<Attempt>()
  ranked = @attempts.values().sorted_by(each => each.epoch.rank())
  for at, attempt in ranked {
    invariant every earlier in ranked[..at] {
      if earlier.start is not none {
        any switch in switches { shows(switch, earlier) }
      }
    }

    run.push(attempt)
    if attempt.start is none { continue }
    switches.push(combine(from, run))
    from = attempt.epoch.mode
    run.clear()
  }

  if not run.is_empty() { switches.push(combine(from, run)) }
  switches
}

fn combine(from: Mode, attempts: [Attempt]) -> Switch {
  last = attempts[attempts.size - 1]
  var cost = Cost {}, first_began_at = last.began_at
  for attempt in attempts {
    first_began_at = min(first_began_at, attempt.began_at)
    cost.messages += attempt.cost.messages
    cost.entries += attempt.cost.entries
    cost.retried.add_all(attempt.cost.retried)
  }

  Switch {
    from,
    to: last.epoch,
    cause: last.cause,
    began_at: last.began_at,
    start: last.start,
    attempts: attempts.size,
    first_began_at,
    cost,
  }
}
