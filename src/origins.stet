// Ties requests to the clients that made them. None of this is built into the program.
import ./client { Client }
import ./history { Operation, Request, RequestId }
import ./receipts { Receipt }

pub spec data Submission { operation: Operation }

// Every request that a client has made.
pub spec data Submissions { by_id: SpecMap<RequestId, Submission> }

pub spec fn Submissions.new() -> Submissions {
  Submissions { by_id: SpecMap<RequestId, Submission>() }
}

pub spec fn Submissions.adding(self, request: Request) -> Submissions {
  Submissions { by_id: @by_id.with_entry(request.id, Submission { operation: request.operation }) }
}

// A client made this request, with this very operation.
pub spec fn Submissions.has(self, request: Request) -> Bool {
  @by_id.get(request.id) is some(made) and made.operation == request.operation
}

// A client's next number is unused, and what it's waiting for was submitted and is unanswered.
pub spec fn Submissions.describe(self, node: Client, acknowledged: [Receipt]) -> Bool {
  (every id: RequestId {
    if id.client == node.id and @by_id.has(id) { id.sequence <= node.sequence }
  })
    and if node.pending is some(request) {
      @has(request) and every receipt in acknowledged { receipt.entry.request.id != request.id }
    } else {
      true
    }
}
