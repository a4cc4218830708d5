// Work that reached a replica before the history that it builds on.
import ./epochs { Epoch, ReplicaId }
import ./history { ClientId, Request }
import ./messages { Envelope }
import ./receipts { Receipt }
import ./trips { Trip }

pub type Work = request(Epoch, Request, Trip) | forward(Receipt, Trip)

pub type Backlog {
  pub readonly held: List<Work> = [],
  round: Set<ClientId> = Set(),  // A round ends when one of these clients has more work.
}

// Where some work falls among the rounds. A replica asks for what it lacks once in each round,
// since asking for each piece of work would have a crowd's worth of histories sent to it.
pub type Turn = first_round | new_round | same_round

pub fn Work.epoch(self) -> Epoch {
  match self {
    :request(epoch, _, _) => epoch
    :forward(receipt, _) => receipt.epoch
  }
}

pub fn Work.origin(self) -> (ClientId, Trip) {
  match self {
    :request(_, request, trip) => (request.id.client, trip)
    :forward(receipt, trip) => (receipt.client(), trip)
  }
}

pub fn Backlog.new() -> Backlog { Backlog {} }

// The caller leaves out second copies. In a crowd, each of them would end a round.
pub fn Backlog.hold(edit self, take work: Work) -> Turn {
  (client, _) = work.origin()
  @held.push(work)
  if @round.has(client) {
    @round = Set.of([client])
    return :new_round
  }

  @round.add(client)
  if @held.size == 1 { :first_round } else { :same_round }
}

// Empties the backlog into messages from the replica to itself.
pub fn Backlog.release(edit self, replica: ReplicaId) -> List<Envelope> {
  claim @held.is_empty()
  claim every sent in result {
    (sent is :to_replica(_, :request(epoch, request, trip))
        and (old @held).has(Work.request(epoch, request, trip)))
      or (sent is :to_replica(to, :forward(receipt, trip))
        and to == replica
        and (old @held).has(Work.forward(receipt, trip)))
  }

  var envelopes = List<Envelope>()
  for work in @held {
    match work {
      :request(epoch, request, trip) =>
        envelopes.push(:to_replica(replica, :request(epoch, request, trip)))
      :forward(receipt, trip) => envelopes.push(:to_replica(replica, :forward(receipt, trip)))
    }
  }

  self = Backlog()
  envelopes
}
