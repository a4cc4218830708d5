// A second set of nodes, which hear all that the real ones do. What they send is what the real ones
// sent, even if it was lost, so the messages can be counted without the ledger.
import ../client { Client }
import ../epochs { Epoch, Mode, ReplicaId }
import ../history { RequestId }
import ../messages { Cause, Envelope }
import ../replica { Replica }
import ../simulator { advance, begin, is_down }
import ../workload { Workload }

pub data Twins {
  replicas: List<Replica>,
  clients: List<Client>,
  sent: List<Envelope> = [],       // This leaves out a replica's messages to itself.
  sent_by: Map<Int, Int> = Map(),  // This is how many of those each replica sent.
  causes: Map<Epoch, Cause> = Map(),
  inherited: Map<Epoch, Int> = Map(),  // This is the size of each epoch's starting history.
  asked_in: Map<RequestId, Epoch> = Map(),
  retries: List<(Epoch, RequestId)> = [],
}

pub fn overhear(plan: Workload) -> Twins {
  var simulation = begin(plan)
  var twins = Twins { replicas: simulation.nodes.replicas, clients: simulation.nodes.clients }
  while advance(edit simulation) is some(event) {
    match event.occasion {
      :arrival(envelope, true) => twins.hear(envelope, event.at)
      :line(:modes(modes)) => for edit twin in twins.replicas { twin.set_modes(modes) }
      :line(:lead(id)) if not is_down(simulation, id) =>
        twins.note_from_replica(id, twins.replicas[id].take_lead())
      :timeout(request) if event.has_sent =>
        twins.note_from_client(twins.clients[request.client].time_out())
      else => {}
    }

    for id, real in simulation.nodes.clients {
      if real.has_given_up { twins.clients[id].give_up() }
      if twins.clients[id].pending is none and real.pending is some(request) {
        twins.note_from_client(twins.clients[id].submit(request.operation))
      }
    }
  }

  expect twins.replicas == simulation.nodes.replicas and twins.clients == simulation.nodes.clients
  twins
}

fn Twins.hear(edit self, envelope: Envelope, now: Int) {
  match envelope {
    :to_replica(id, message) => {
      @note_from_replica(id, @replicas[id].receive(message, now))
      _ = @inherited.get_or_insert(@replicas[id].served, @replicas[id].history.entries.size)
    }
    :to_client(id, message) => {
      @note_from_client(@clients[id].receive(message))
      _ = @clients[id].take_acknowledgement()
    }
  }
}

fn Twins.note_from_replica(edit self, id: ReplicaId, envelopes: [Envelope]) {
  for envelope in envelopes {
    if envelope is :to_replica(_, :freeze(epoch, cause)) { @causes[epoch] = cause }
    if envelope is :to_replica(to, _) and to == id { continue }
    @sent.push(envelope)
    @sent_by.increment(id)
  }
}

fn Twins.note_from_client(edit self, envelopes: [Envelope]) {
  @sent.extend(envelopes)
  for envelope in envelopes {
    :to_replica(_, :request(epoch, request, _)) = envelope else continue
    if @asked_in.get_or_insert(request.id, epoch) != epoch { @retries.push((epoch, request.id)) }
  }
}

pub fn Twins.expect_cost(self, cost_line: Str, attempts: [Epoch]) {
  carried = @sent.filter_map(as_handover).filter(((epoch, _)) => attempts.has(epoch))
  retries = @retries.filter(((epoch, _)) => attempts.has(epoch))
  expect cost_line.split_text(", ").list()[1..4] == [
    carried.size.with_noun("message", "messages"),
    "{carried.sum(((_, entries)) => entries).with_noun("entry", "entries")} shipped",
    "{Set.of(retries.map(((_, request)) => request)).size.with_noun("request", "requests")} retried",
  ]
}

// README.md's "freezes, replies, starts and redirects": each one's epoch, and the entries in it.
fn as_handover(envelope: Envelope) -> (Epoch, Int)? {
  match envelope {
    :to_replica(_, :freeze(epoch, _)) | :to_client(_, :redirect(epoch)) => (epoch, 0)
    :to_replica(_, :frozen(reply)) => (reply.next, reply.history.entries.size)
    :to_replica(_, :start(epoch, start)) => (epoch, start.entries.size)
    else => none
  }
}

// The mode of any other message.
pub fn service_mode(envelope: Envelope) -> Mode? {
  match envelope {
    :to_client(_, :receipt(receipt)) | :to_replica(_, :forward(receipt, _)) => receipt.epoch.mode
    :to_replica(_, :request(epoch, _, _) | :complaint(_, epoch, _) | :catch_up(epoch, _, _, _)) =>
      epoch.mode
    :to_replica(_, :behind(_, epoch, _, _) | :roll_call(epoch, _) | :present(_, epoch, _)) =>
      epoch.mode
    else => none
  }
}
