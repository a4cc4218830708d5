// All of the nodes, and the messages between them. It has no clock: its caller chooses which
// message is delivered, lost or duplicated next, and can't forge or alter one.
import ./agreement
import ./client { Client }
import ./conduct
import ./epochs { Epoch, Mode, ReplicaCount, ReplicaId }
import ./handover
import ./history { ClientId, History, Operation, Request, RequestId }
import ./messages { Envelope, ToClient, ToReplica }
import ./modes { Modes }
import ./origins { Submissions }
import ./policy
import ./precedence
import ./receipts { Receipt }
import ./replica { Replica }
import ./single_copy
import ./worlds { World, honors }

// Messages are numbered from 0, in the order that they're sent.
pub type Ticket = Size

pub type Cluster {
  pub readonly replicas: List<Replica>,
  pub readonly clients: List<Client>,
  pub readonly in_flight: Map<Ticket, Envelope> = Map(),
  pub readonly next_ticket: Ticket = 0,
  pub readonly acknowledged: List<Receipt> = [],
  submitted: ProofOnly<Submissions>,
  world: ProofOnly<World>,
}
  // An acknowledged request has the same position and answer at every replica in a later epoch.
  claim every receipt in @acknowledged {
    every node in @replicas {
      if receipt.epoch.is_before(node.served) {
        node.history.entries.get(receipt.position) == receipt.entry
      }
    }
  }
  // No position is acknowledged for two requests, and no request in two positions.
  claim every a in @acknowledged {
    every b in @acknowledged { agreement.are_consistent(a, b) }
  }
  // Each acknowledgement is of a request that a client made, and no request gets two.
  claim every receipt in @acknowledged { @submitted.has(receipt.entry.request) }
  claim @acknowledged.all_distinct(receipt => receipt.entry.request.id)
  // A request is ordered after all those that were acknowledged before it was made.
  claim every earlier in @acknowledged {
    every later in @acknowledged {
      if @submitted.came_after(later.entry.request.id, earlier) {
        earlier.position < later.position
      }
    }
  }
  // No history has a request that no client made.
  claim every node in @replicas { @submitted.has_all(node.history.entries) }
  // A request is made only by `submit`, and an acknowledgement is never taken back.
  claim every method except [submit] { identical(@submitted, old @submitted) }
  claim every method { (old @acknowledged).is_prefix_of(@acknowledged) }
  // Nothing that the cluster does thaws an epoch at any replica, or changes its frozen history.
  claim every method {
    @replicas.size == (old @replicas).size and every id, was in old @replicas {
      node = @replicas[id]
      not node.promised.is_before(was.promised)
        and (not node.served.is_before(was.promised)
          or (node.served == was.served and node.history.entries == was.history.entries))
    }
  }
  // A client stops waiting only when it's given the acknowledgement of that very request.
  claim every method {
    @clients.size == (old @clients).size and every id, node in old @clients {
      if node.pending is some(request) and @clients[id].pending != request {
        @acknowledged.last() is some(receipt) and receipt.entry.request == request
      }
    }
  }
  // A client that has given up stays just as it was, and has no more requests acknowledged.
  claim every method {
    every id, node in old @clients {
      if node.has_given_up {
        identical(@clients[id], node)
          and every receipt in @acknowledged[(old @acknowledged).size..] { receipt.client() != id }
      }
    }
  }
  // No attempt to switch to a mode begins unless every replica lists it. A freeze that's on its
  // way stays so, and may be doubled, whatever becomes of the list.
  claim every method {
    every _, envelope in @in_flight { may_be_in_flight(envelope, @replicas, old @in_flight) }
  }
  // The replicas all have the same list, and only the operator changes it.
  claim every node in @replicas { node.modes == @replicas[0].modes }
  claim every method except [set_modes] {
    every id, node in @replicas { node.modes == (old @replicas)[id].modes }
  }
  // The rest is what it takes to prove those.
  claim agreement.is_sound(@world) and @replicas.size == @world.replicas
  claim every id, node in @replicas { node.id == id and agreement.describes(@world, node) }
  claim every node in @clients { agreement.describes_client(@world, node) }
  claim every id, node in @clients { node.id == id and @submitted.describe(node, @acknowledged) }
  claim every _, envelope in @in_flight { agreement.is_true(@world, envelope) }
  claim every _, envelope in @in_flight { @submitted.cover_message(envelope) }
  claim every node in @replicas { @submitted.cover_backlog(node) }
  claim @submitted.cover_histories(@world)
  claim precedence.is_respected(@submitted, @world)
  claim every receipt in @acknowledged { agreement.is_acknowledged(@world, receipt) }

spec fn may_be_in_flight(
  envelope: Envelope,
  nodes: [Replica],
  earlier: Map<Ticket, Envelope>,
) -> Bool {
  :to_replica(_, :freeze(next, _)) = envelope else return true
  (every node in nodes { node.modes.has(next.mode) })
    or any _, other in earlier { other is :to_replica(_, :freeze(same, _)) and same == next }
}

spec fn is_first(epoch: Epoch, modes: Modes) -> Bool {
  epoch.leader == 0 and modes.has(epoch.mode) and every mode: Mode {
    if modes.has(mode) { Int(epoch.mode) <= Int(mode) }
  }
}

pub fn Cluster.new(
  replicas: ReplicaCount,
  clients: Size,
  modes: Modes,
  overlap_window: Int,
) -> Cluster {
  // Every node starts in the quickest listed mode, led by r1.
  claim every node in result.replicas {
    node.modes == modes and node.promised == node.served and is_first(node.served, modes)
  }

  claim every node in result.clients { is_first(node.epoch, modes) }

  first = policy.first_epoch(modes)
  Cluster {
    replicas: List.filled_by(replicas, id => Replica(id, replicas, modes, overlap_window)),
    clients: List.filled_by(clients, id => Client(id, replicas, first)),
    submitted: proof_only(Submissions()),
    world: proof_only(World(replicas, first)),
  }
}

// The history that speaks for the whole service, which is the longest one of the latest epoch.
pub fn Cluster.history(self) -> read History {
  // Every acknowledged request is in its position here, whichever mode acknowledged it.
  claim every receipt in @acknowledged { honors(result.entries, receipt) }

  // Its answer is the one that a single copy would give, after the requests in earlier positions.
  claim every receipt in @acknowledged {
    single_copy.answers(
      result.entries[..receipt.position],
      receipt.entry.request.operation,
      receipt.entry.outcome,
    )
  }

  // Even a request that took effect unanswered is after those acknowledged before it was made.
  claim every at, entry in result.entries {
    every earlier in @acknowledged {
      if @submitted.came_after(entry.request.id, earlier) { earlier.position < at }
    }
  }

  // It's a replica's own history, and none has a fresher one.
  claim any best in @replicas {
    best.history.entries == result.entries and every other in @replicas {
      other.served.is_before(best.served)
        or (other.served == best.served and other.history.entries.size <= result.entries.size)
    }
  }

  at = @replicas.find_max_by(each => handover.freshness(each.served, each.history))
    else panic("a cluster has a replica")
  prove every receipt in @acknowledged {
    honors(@replicas[at].history.entries, receipt)
      and not @replicas[at].served.is_before(receipt.epoch)
  } by {
    agreement.freshest_honors(@world, @replicas, at, receipt)
  }

  @replicas[at].history
}

pub fn Cluster.submit(edit self, id: ClientId, operation: Operation) {
  // The client now waits for a new request, which is for this operation and comes after every
  // acknowledgement so far.
  claim @clients[id].pending is some(request)
    and request.id.client == id
    and request.operation == operation
    and not (old @submitted).by_id.has(request.id)
    and identical(@submitted, (old @submitted).adding(request, old @acknowledged))
    and every receipt in old @acknowledged { @submitted.came_after(request.id, receipt) }

  sent = @clients[id].submit(operation)
  spec request = Request {
    id: RequestId { client: id, sequence: @clients[id].sequence },
    operation,
  }

  @submitted = proof_only(@submitted.adding(request, @acknowledged))
  @post(sent)
}

pub fn Cluster.time_out(edit self, id: ClientId) {
  sent = @clients[id].time_out()
  @post(sent)
}

pub fn Cluster.give_up(edit self, id: ClientId) {
  claim @clients[id].has_given_up

  @clients[id].give_up()
}

// The operator needs no messages, and so reaches even a replica that's down or cut off.
pub fn Cluster.set_modes(edit self, modes: Modes) {
  claim every node in @replicas { node.modes == modes }

  for edit node in @replicas { node.set_modes(modes) }
}

// Telling a replica takes no message either, but the switch that it begins is an ordinary one.
pub fn Cluster.tell_to_lead(edit self, id: ReplicaId) {
  // The replica is now bound for an epoch that it leads, and no history has changed.
  claim @replicas[id].promised.leader == id
  claim every other, node in @replicas {
    node.history.entries == (old @replicas)[other].history.entries
  }

  sent = @replicas[id].take_lead()
  @world = proof_only(agreement.recording(@world, @replicas[id]))

  // It's as safe as if the replica had been sent its own freeze.
  proof replica_step_is_safe(old self, id, @replicas[id].own_freeze(), @replicas[id], sent, @world)
  @post(sent)
}

pub fn Cluster.deliver(edit self, ticket: Ticket, now: Int) {
  envelope = @in_flight.swap_remove(ticket) else panic("the message isn't in flight")
  match take envelope {
    :to_replica(id, message) => @deliver_to_replica(id, message, now)
    :to_client(id, message) => @deliver_to_client(id, message)
  }
}

pub fn Cluster.lose(edit self, ticket: Ticket) { _ = @in_flight.swap_remove(ticket) }

pub fn Cluster.duplicate(edit self, ticket: Ticket) { @post([@in_flight[ticket]]) }

fn Cluster.deliver_to_replica(edit self, id: ReplicaId, take message: ToReplica, now: Int) {
  require id < @replicas.size
  proved require agreement.is_true_message(@world, message)
  proved require if message is :request(_, request, _) { @submitted.has(request) }

  // This is why the replica can't get a different answer from the leader's.
  proof agreement.truth_can_be_received(@world, @replicas[id], message)
  sent = @replicas[id].receive(message, now)
  @world = proof_only(agreement.recording(@world, @replicas[id]))
  proof replica_step_is_safe(old self, id, old message, @replicas[id], sent, @world)
  @post(sent)
}

fn Cluster.deliver_to_client(edit self, id: ClientId, message: ToClient) {
  proved require agreement.is_true(@world, :to_client(id, message))

  sent = @clients[id].receive(message)
  @post(sent)
  receipt = @clients[id].take_acknowledgement() else return
  prove agreement.is_acknowledged(@world, receipt) and @world.is_possible(receipt)
  prove every other in @acknowledged { agreement.are_consistent(other, receipt) } by {
    agreement.acknowledgements_agree(@world, other, receipt)
  }

  @acknowledged.push(receipt)
  prove every earlier in @acknowledged {
    every later in @acknowledged {
      if @submitted.came_after(later.entry.request.id, earlier) {
        earlier.position < later.position
      }
    }
  } by {
    precedence.acknowledgement_comes_later(@submitted, @world, earlier, later)
  }
}

fn Cluster.post(edit self, take envelopes: List<Envelope>) {
  proved require every envelope in envelopes { agreement.is_true(@world, envelope) }
  proved require every envelope in envelopes { @submitted.cover_message(envelope) }
  proved require every envelope in envelopes { may_be_in_flight(envelope, @replicas, @in_flight) }

  for envelope in take envelopes {
    @in_flight[@next_ticket] = envelope
    @next_ticket += 1
  }
}

// One replica of `was` takes a true message and follows its rules, becoming `after` and sending
// `sent`. All that the cluster's claims say of the world is then true of the later one.
proof fn replica_step_is_safe(
  was: Cluster,
  id: ReplicaId,
  message: ToReplica,
  after: Replica,
  sent: [Envelope],
  later: World,
) {
  require id < was.replicas.size
  require agreement.is_step(was.world, was.replicas[id], message, after, later)
  require if message is :request(_, request, _) { was.submitted.has(request) }
  require every envelope in sent { conduct.may_send(was.replicas[id], message, after, envelope) }
  claim was.world.leads_to(later) and agreement.is_sound(later)
  claim agreement.describes(later, after)
  claim every other, node in was.replicas {
    if other != id { agreement.describes(later, node) }
  }

  claim every node in was.clients { agreement.describes_client(later, node) }
  claim every envelope in sent { agreement.is_true(later, envelope) }
  claim every _, envelope in was.in_flight { agreement.is_true(later, envelope) }
  claim every receipt in was.acknowledged {
    agreement.is_acknowledged(later, receipt) and later.is_possible(receipt)
  }

  claim was.submitted.cover_histories(later) and was.submitted.cover_backlog(after)
  claim precedence.is_respected(was.submitted, later)

  before = was.replicas[id]
  agreement.step_is_sound(was.world, before, message, after, later)
  origins.step_invents_nothing(was.submitted, was.world, before, message, after, later)
  precedence.step_respects(was.submitted, was.world, before, message, after, later)
  agreement.truths_last(was.world, later)
  prove every envelope in sent { agreement.is_true(later, envelope) } by {
    agreement.sends_the_truth(was.world, before, message, after, later, envelope)
  }

  prove every _, envelope in was.in_flight { agreement.is_true(later, envelope) } by {
    agreement.stays_true(was.world, later, envelope)
  }

  prove every other, node in was.replicas {
    if other != id { agreement.describes(later, node) }
  } by {
    agreement.bystander_is_described(was.world, after, later, node)
  }
}
