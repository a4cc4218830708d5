// Runs a workload: keeps the clock, and tells the cluster what happens next.
import ./cluster { Cluster, Ticket }
import ./epochs { ReplicaId }
import ./history { ClientId, Operation, RequestId }
import ./ledger { Ledger, Start }
import ./messages { Envelope }
import ./modes { all_modes }
import ./network { Network }
import ./policy
import ./workload { Batch, Node, Step, Workload }

// A client that's out of reach of a majority, or whose messages are being lost, gives up on a
// request after this many timeouts, counted from the workload's last fault.
const max_timeouts = 200

const longest_backoff = 3_600_000

type Event = step(Step) | arrival(Node, Ticket) | timeout(RequestId)

// Events in the same millisecond go by `order`. The workload's lines have the lowest, as in the
// file.
type Scheduled { at: Int, order: Int, event: Event }

// What the simulator knows about a client, beyond the protocol's own state.
type Caller { queue: Deque<Operation> = Deque(), sent_at: Int = 0, timeouts: Int = 0 }

pub data Timing { sent_at: Int, acknowledged_at: Int }

pub type Simulation {
  pub readonly nodes: Cluster,
  pub readonly timings: List<Timing> = [],  // There's one for each of `nodes.acknowledged`.
  pub readonly requests: Int = 0,
  pub readonly costs: Ledger,
  links: Network,
  callers: List<Caller>,
  timeout: Int,
  last_fault_at: Int = 0,
  now: Int = 0,
  agenda: Heap<Scheduled> = Heap(),
  scheduled: Int = 0,
}

pub fn run(plan: Workload) -> Simulation {
  proved require workload.is_within_limit(plan)

  var simulation = Simulation(plan)
  while simulation.agenda.pop(is_earlier) is some(next) { simulation.handle(next) }

  simulation
}

pub fn Simulation.is_complete(self) -> Bool { @timings.size == @requests }

fn is_earlier(a: Scheduled, b: Scheduled) -> Bool { (a.at, a.order) < (b.at, b.order) }

fn Simulation.new(plan: Workload) -> Simulation {
  // This outlasts a trip down the chain, and a round trip for a replica to catch up.
  timeout = (plan.replicas + 3) * plan.most_delay + 1
  modes = plan.modes else all_modes
  var simulation = Simulation {
    nodes: Cluster(plan.replicas, plan.clients.size, modes, overlap_window: timeout),
    costs: Ledger(policy.first_epoch(modes).mode, plan.replicas),
    links: Network(plan),
    callers: List.filled(plan.clients.size, Caller {}),
    timeout,
  }

  for (at, step) in plan.steps {
    simulation.schedule(at, :step(step))
    if step is :fault(_) { simulation.last_fault_at = max(simulation.last_fault_at, at) }
  }

  simulation
}

fn Simulation.schedule(edit self, at: Int, take event: Event) {
  @agenda.push(Scheduled { at, order: @scheduled, event }, is_earlier)
  @scheduled += 1
}

fn Simulation.handle(edit self, next: Scheduled) {
  @now = next.at
  match next.event {
    :step(:fault(fault)) => @links.apply(fault)
    :step(:modes(modes)) => @nodes.set_modes(modes)
    :step(:lead(id)) => @tell_to_lead(id)
    :step(:requests(batch)) => @enqueue(batch, next.order)
    :arrival(from, ticket) => @arrive(from, ticket)
    :timeout(request) => @time_out(request)
  }
}

fn Simulation.tell_to_lead(edit self, id: ReplicaId) {
  if @links.is_down(id) { return }
  @act(:replica(id), (edit nodes) => nodes.tell_to_lead(id))
}

// Only a line's next repeat is on the agenda, and it keeps the line's place in the order.
fn Simulation.enqueue(edit self, batch: Batch, order: Int) {
  @requests += 1
  @callers[batch.client].queue.push_back(batch.operation)
  @submit_next(batch.client)
  if batch.times > 1 {
    rest = Event.step(:requests(Batch { ..batch, times: batch.times - 1 }))
    @agenda.push(Scheduled { at: @now + batch.interval, order, event: rest }, is_earlier)
  }
}

fn Simulation.submit_next(edit self, id: ClientId) {
  if @nodes.clients[id].pending is not none { return }
  operation = @callers[id].queue.pop_front() else return
  @callers[id].sent_at = @now
  @callers[id].timeouts = 0
  @act(:client(id), (edit nodes) => nodes.submit(id, operation))
  @set_timer(id)
}

// The longer that a request has waited, the less often it's retried.
fn Simulation.set_timer(edit self, id: ClientId) {
  request = @nodes.clients[id].pending else panic("only a pending request has a timer")
  backoff = min((@now - @callers[id].sent_at) / 8, longest_backoff)
  @schedule(@now + max(@timeout, backoff), :timeout(request.id))
}

fn Simulation.time_out(edit self, request: RequestId) {
  id = request.client
  if @nodes.clients[id].pending?.id != request { return }
  if @counts_timeouts(id) { @callers[id].timeouts += 1 }
  if @callers[id].timeouts == max_timeouts { return @nodes.give_up(id) }
  @act(:client(id), (edit nodes) => nodes.time_out(id))
  @set_timer(id)
}

// Whether this timeout brings the client closer to giving up. It doesn't until the workload's last
// fault line is past, since that may be the repair that the client is waiting for.
//
// Nor does it while the service could answer. Each switch makes a client start its request over, so
// enough of them would use up any limit. That run still ends, because switches stop coming once the
// workload's lines and requests have run out.
fn Simulation.counts_timeouts(self, id: ClientId) -> Bool {
  if @now <= @last_fault_at { return false }
  @links.is_lossy() or not @links.reaches_majority(:client(id), @nodes.replicas.size)
}

fn Simulation.arrive(edit self, from: Node, ticket: Ticket) {
  to = recipient(@nodes.in_flight[ticket])
  if not @links.connects(from, to) { return @nodes.lose(ticket) }

  match to {
    :replica(id) => @deliver_to_replica(id, ticket)
    :client(id) => @deliver_to_client(id, ticket)
  }
}

fn Simulation.deliver_to_replica(edit self, id: ReplicaId, ticket: Ticket) {
  (now, served) = (@now, @nodes.replicas[id].served)
  @act(:replica(id), (edit nodes) => nodes.deliver(ticket, now))
  replica = @nodes.replicas[id]
  if replica.served != served and replica.served.leader == id {
    @costs.note_start(replica.served, Start { at: now, history_size: replica.history.entries.size })
  }
}

fn Simulation.deliver_to_client(edit self, id: ClientId, ticket: Ticket) {
  (now, epoch) = (@now, @nodes.clients[id].epoch)
  @act(:client(id), (edit nodes) => nodes.deliver(ticket, now))
  client = @nodes.clients[id]
  if client.epoch != epoch and client.pending is some(request) {
    @costs.note_retry(client.epoch, request.id)
  }

  if @nodes.acknowledged.size > @timings.size {
    @timings.push(Timing { sent_at: @callers[id].sent_at, acknowledged_at: @now })
    @submit_next(id)
  }
}

// Lets one node take a step, and puts what it sends on the network.
fn Simulation.act(edit self, actor: Node, step: fn(edit Cluster)) {
  first = @nodes.next_ticket
  step(edit @nodes)
  end = @nodes.next_ticket
  for ticket in first..end { @send(actor, ticket) }
}

fn Simulation.send(edit self, from: Node, ticket: Ticket) {
  to = recipient(@nodes.in_flight[ticket])
  @costs.note_sent(@now, @nodes.in_flight[ticket], from, to)
  times = @links.arrivals(@now, from, to)
  first = times.first() else return @nodes.lose(ticket)
  @schedule(first, :arrival(from, ticket))
  for at in times[1..] {
    @schedule(at, :arrival(from, @nodes.next_ticket))
    @nodes.duplicate(ticket)
  }
}

fn recipient(envelope: Envelope) -> Node {
  match envelope {
    :to_replica(id, _) => :replica(id)
    :to_client(id, _) => :client(id)
  }
}
