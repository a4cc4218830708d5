// All of the nodes, and the messages between them. It has no clock: its caller chooses which
// message is delivered, lost or duplicated next, and can't forge or alter one.
import ./client { Client }
import ./epochs { ReplicaCount }
import ./history { ClientId, Operation }
import ./messages { Envelope }
import ./receipts { Receipt }
import ./replica { Replica }

// Messages are numbered from 0, in the order that they're sent.
pub type Ticket = Size

pub type Cluster {
  pub readonly replicas: List<Replica>,
  pub readonly clients: List<Client>,
  pub readonly in_flight: Map<Ticket, Envelope> = Map(),
  pub readonly next_ticket: Ticket = 0,
  pub readonly acknowledged: List<Receipt> = [],
}

pub fn Cluster.new(replicas: ReplicaCount, clients: Size, overlap_window: Int) -> Cluster {
  Cluster {
    replicas: List.filled_by(replicas, id => Replica(id, replicas, overlap_window)),
    clients: List.filled_by(clients, id => Client(id, replicas)),
  }
}

pub fn Cluster.submit(edit self, id: ClientId, operation: Operation) {
  sent = @clients[id].submit(operation)
  @post(sent)
}

pub fn Cluster.time_out(edit self, id: ClientId) {
  sent = @clients[id].time_out()
  @post(sent)
}

pub fn Cluster.deliver(edit self, ticket: Ticket, now: Int) {
  envelope = @in_flight.swap_remove(ticket) else panic("the message isn't in flight")
  match take envelope {
    :to_replica(id, message) => {
      sent = @replicas[id].receive(message, now)
      @post(sent)
    }
    :to_client(id, message) => {
      sent = @clients[id].receive(message)
      @post(sent)
      if @clients[id].take_acknowledgement() is some(receipt) { @acknowledged.push(receipt) }
    }
  }
}

pub fn Cluster.lose(edit self, ticket: Ticket) { _ = @in_flight.swap_remove(ticket) }

pub fn Cluster.duplicate(edit self, ticket: Ticket) { @post([@in_flight[ticket]]) }

fn Cluster.post(edit self, take envelopes: List<Envelope>) {
  for envelope in take envelopes {
    @in_flight[@next_ticket] = envelope
    @next_ticket += 1
  }
}
