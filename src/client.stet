// The rules that a client follows. It has one request in progress at a time.
import ./epochs { Epoch, Mode, ReplicaCount }
import ./history { ClientId, Operation, Request, RequestId }
import ./messages { Envelope, ToClient, broadcast }
import ./receipts { Receipt }
import ./trips { Trip }

pub type Client {
  pub readonly id: ClientId,
  pub readonly replicas: ReplicaCount,
  pub readonly epoch: Epoch,  // This is the latest one that it has heard of.
  pub readonly sequence: Size = 0,
  pub readonly pending: Request? = none,
  pub readonly progress: Progress = Progress {},
  pub readonly has_given_up: Bool = false,  // Its request then stays pending for good.
  trip: Trip = 0,                           // This is the number of its latest sending.
}
  claim if @pending is some(request) {
    request.id == RequestId { client: @id, sequence: @sequence }
  }
  // It counts signatures only for the request that it's waiting for.
  claim if @progress.tally is some(receipt) { receipt.entry.request == @pending }
  // Nothing revives a client that has given up, and it can't submit another request.
  claim if @has_given_up { @pending is not none }
  claim every method {
    if old @has_given_up { identical(self, old self) }
  }

// How far the pending request has got in the client's current epoch.
pub type Progress {
  pub readonly tally: Receipt? = none,
  timeouts: Size = 0,
  has_conflict: Bool = false,
}

// How many timeouts it takes before a client complains. One alone may just be a lost message, and
// in the majority mode a switch can only bring another leader.
table patience(mode: Mode) -> Int {
  :direct or :chain => 2
  :majority         => 3
}

pub fn Client.new(id: ClientId, replicas: ReplicaCount, epoch: Epoch) -> Client {
  Client { id, replicas, epoch }
}

pub fn Client.submit(edit self, take operation: Operation) -> List<Envelope> {
  require @pending is none

  @sequence += 1
  @pending = Request { id: RequestId { client: @id, sequence: @sequence }, operation }
  @send_afresh()
}

pub fn Client.receive(edit self, message: ToClient) -> List<Envelope> {
  claim if old @has_given_up { result.is_empty() }

  if @has_given_up { return [] }
  match message {
    :receipt(receipt) => @count(receipt)
    :redirect(epoch) => {
      if not @epoch.is_before(epoch) { return [] }
      @epoch = epoch
      @send_afresh()
    }
  }
}

// Ends the pending request if a quorum has signed for it.
pub fn Client.take_acknowledgement(edit self) -> Receipt? {
  if @has_given_up or not (try @progress.tally).has_quorum(@replicas) { return none }
  @pending = none
  @progress.tally.take()
}

// A retry goes to every replica, since any of them may know of a later epoch. Complaints go to one
// replica at a time, so that they seldom start rival switches.
pub fn Client.time_out(edit self) -> List<Envelope> {
  claim if old @has_given_up { result.is_empty() }

  if @has_given_up { return [] }
  request = @pending else return []
  @progress.timeouts += 1
  @trip += 1
  var sent = broadcast(@replicas, :request(@epoch, request, @trip))
  overdue = @progress.timeouts - patience(@epoch.mode)
  if overdue >= 0 {
    successor = (@epoch.leader + 1 + overdue) % @replicas
    sent.push(:to_replica(successor, :complaint(@id, @epoch, :timeout(request.id))))
  }

  sent
}

pub fn Client.give_up(edit self) {
  require @pending is not none

  @has_given_up = true
}

fn Client.send_afresh(edit self) -> List<Envelope> {
  proved require not @has_given_up

  @progress = Progress {}
  request = @pending else return []
  @trip += 1
  match @epoch.mode {
    :direct => broadcast(@replicas, :request(@epoch, request, @trip))
    :chain | :majority => [:to_replica(@epoch.leader, :request(@epoch, request, @trip))]
  }
}

fn Client.count(edit self, receipt: Receipt) -> List<Envelope> {
  proved require not @has_given_up

  if receipt.entry.request != @pending or receipt.epoch != @epoch { return [] }
  edit tally = @progress.tally else {
    @progress.tally = receipt
    return []
  }

  if tally.agrees_with(receipt) {
    tally.add_signers(receipt)
    return []
  }

  if @progress.has_conflict { return [] }
  @progress.has_conflict = true
  [:to_replica(@epoch.leader, :complaint(@id, @epoch, :contention(receipt.entry.request.id)))]
}
