// Ties requests to the clients that made them. None of this is built into the program.
import ./agreement
import ./client { Client }
import ./epochs { Epoch, ReplicaId }
import ./history { Entry, Operation, Request, RequestId }
import ./messages { Envelope, ToReplica }
import ./receipts { Receipt }
import ./replica { Replica }
import ./worlds { World }

// `earlier` has the acknowledgements that any client had been given when the request was made.
pub spec data Submission { operation: Operation, earlier: List<Receipt> }

// Every request that a client has made.
pub spec data Submissions { by_id: SpecMap<RequestId, Submission> }

pub spec fn Submissions.new() -> Submissions {
  Submissions { by_id: SpecMap<RequestId, Submission>() }
}

pub spec fn Submissions.adding(self, request: Request, earlier: List<Receipt>) -> Submissions {
  made = Submission { operation: request.operation, earlier }
  Submissions { by_id: @by_id.with_entry(request.id, made) }
}

// A client made this request, with this very operation.
pub spec fn Submissions.has(self, request: Request) -> Bool {
  @by_id.get(request.id) is some(made) and made.operation == request.operation
}

// The request was made after this acknowledgement was given.
pub spec fn Submissions.came_after(self, request: RequestId, receipt: Receipt) -> Bool {
  @by_id.get(request) is some(made) and made.earlier.has(receipt)
}

// A client's next number is unused, and what it's waiting for was submitted and is unanswered.
pub spec fn Submissions.describe(self, node: Client, acknowledged: [Receipt]) -> Bool {
  (every id: RequestId {
    if id.client == node.id and @by_id.has(id) { id.sequence <= node.sequence }
  })
    and if node.pending is some(request) {
      @has(request) and every receipt in acknowledged { receipt.entry.request.id != request.id }
    } else {
      true
    }
}

pub spec fn Submissions.has_all(self, entries: [Entry]) -> Bool {
  every entry in entries { @has(entry.request) }
}

// Every other message carries only what some replica's history has had.
pub spec fn Submissions.cover_message(self, envelope: Envelope) -> Bool {
  if envelope is :to_replica(_, :request(_, request, _)) { @has(request) } else { true }
}

pub spec fn Submissions.cover_backlog(self, node: Replica) -> Bool {
  every work in node.backlog.held {
    if work is :request(_, request, _) { @has(request) }
  }
}

pub spec fn Submissions.cover_histories(self, world: World) -> Bool {
  every id: ReplicaId {
    every epoch: Epoch { @has_all(world.history(id, epoch)) }
  }
}

pub proof fn step_invents_nothing(
  submitted: Submissions,
  world: World,
  before: Replica,
  message: ToReplica,
  after: Replica,
  later: World,
) {
  require agreement.is_step(world, before, message, after, later)
  require submitted.cover_histories(world), submitted.cover_backlog(before)
  require if message is :request(_, request, _) { submitted.has(request) }
  claim submitted.cover_histories(later)
  claim submitted.cover_backlog(after)

  prove submitted.has_all(after.history.entries)
}
