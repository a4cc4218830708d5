// Work that reached a replica before the history that it builds on.
import ./epochs { Epoch, ReplicaId }
import ./history { ClientId, Request }
import ./messages { Envelope, Trip }
import ./receipts { Receipt }

pub type Work = request(Epoch, Request) | forward(Receipt, Trip)

pub type Backlog {
  pub readonly held: List<Work> = [],
  round: Set<ClientId> = Set(),  // A round ends when one of these clients has more work.
}

// Where some work falls among the rounds. A replica asks for what it lacks once in each round,
// since asking for each piece of work would have a crowd's worth of histories sent to it.
pub type Turn = first_round | new_round | same_round

pub fn Work.epoch(self) -> Epoch {
  match self {
    :request(epoch, _) => epoch
    :forward(receipt, _) => receipt.epoch
  }
}

fn Work.client(self) -> ClientId {
  match self {
    :request(_, request) => request.id.client
    :forward(receipt, _) => receipt.client()
  }
}

pub fn Backlog.new() -> Backlog { Backlog {} }

pub fn Backlog.hold(edit self, take work: Work) -> Turn {
  client = work.client()
  @held.push(work)
  if @round.has(client) {
    @round = Set.of([client])
    return :new_round
  }

  @round.add(client)
  if @held.size == 1 { :first_round } else { :same_round }
}

// Empties the backlog into messages from the replica to itself.
pub fn Backlog.release(edit self, replica: ReplicaId) -> List<Envelope> {
  claim @held.is_empty()
  claim every sent in result {
    (sent is :to_replica(_, :request(epoch, request))
        and (old @held).has(Work.request(epoch, request)))
      or (sent is :to_replica(to, :forward(receipt, trip))
        and to == replica
        and (old @held).has(Work.forward(receipt, trip)))
  }

  var envelopes = List<Envelope>()
  for work in @held {
    match work {
      :request(epoch, request) => envelopes.push(:to_replica(replica, :request(epoch, request)))
      :forward(receipt, trip) => envelopes.push(:to_replica(replica, :forward(receipt, trip)))
    }
  }

  self = Backlog()
  envelopes
}
