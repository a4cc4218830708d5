// Lets the tests in runs/ take a simulation one event at a time, and see what it keeps private.
import ./epochs { Mode }
import ./receipts { Receipt }

pub fn simulate_text(text: Str) -> Simulation { run(workload.parse(text)) }

// The modes in which requests were acknowledged, in order.
pub fn modes_used(done: Simulation) -> List<Mode> {
  var modes = done.nodes.acknowledged.map(receipt => receipt.epoch.mode)
  modes.dedup()
  modes
}

// A run that hasn't begun, for a test to take through its events with `advance`.
pub fn begin(plan: Workload) -> Simulation { Simulation(plan) }

// A message that arrives isn't heard if its link was cut, or its recipient went down, on the way.
pub type Occasion = line(Step) | arrival(Envelope, is_heard: Bool) | timeout(RequestId)

// One event of a run, and what came of it.
pub data Happening {
  at: Int,
  occasion: Occasion,
  has_sent: Bool,               // Some node sent a message.
  acknowledged: List<Receipt>,  // These acknowledgements are new.
  next_at: Int?,                // This is when the next event is due, if there's one.
}

// Handles the next event, as `run` does. Returns none once the run is over.
pub fn advance(edit simulation: Simulation) -> Happening? {
  next = try simulation.agenda.pop(is_earlier)
  occasion: Occasion = match next.event {
    :step(step) => :line(step)
    :arrival(from, ticket) => {
      envelope = simulation.nodes.in_flight[ticket]
      :arrival(envelope, simulation.links.connects(from, recipient(envelope)))
    }
    :timeout(request) => :timeout(request)
  }

  (tickets, answered) = (simulation.nodes.next_ticket, simulation.nodes.acknowledged.size)
  simulation.handle(next)
  Happening {
    at: next.at,
    occasion,
    has_sent: simulation.nodes.next_ticket > tickets,
    acknowledged: simulation.nodes.acknowledged[answered..],
    next_at: simulation.agenda.peek()?.at,
  }
}

pub fn is_down(simulation: Simulation, id: ReplicaId) -> Bool { simulation.links.is_down(id) }

pub fn has_queued(simulation: Simulation, id: ClientId) -> Bool {
  not simulation.callers[id].queue.is_empty()
}

// Has every client give up at the next timeout that counts.
pub fn skip_to_last_timeout(edit simulation: Simulation) {
  for edit caller in simulation.callers { caller.timeouts = max(caller.timeouts, max_timeouts - 1) }
}
