// Everything that the nodes say to each other.
import ./epochs { Epoch, Mode, ReplicaCount, ReplicaId }
import ./handover { FrozenReply }
import ./history { ClientId, Entry, History, Request, RequestId }
import ./receipts { Receipt }
import ./trips { Trip }

// Why a switch is wanted.
pub type Cause =
  | contention(RequestId)      // The replicas gave this request different positions or answers.
  | timeout(RequestId)         // This request went unanswered.
  | quiet                      // Requests have stopped overlapping.
  | recovered(is_quiet: Bool)  // Every replica answers again.
  | operator(Mode)             // This mode, which the leader was serving, is no longer listed.
  | told_to_lead(ReplicaId)    // The operator wants this replica to be the leader.

// A replica numbers its requests for missing entries, so that a doubled one is answered only once.
pub type Ask = Size

// A leader numbers its roll calls, since several may be under way at once.
pub type Roll = Size

pub type ToReplica =
  | request(Epoch, Request, Trip)
  | forward(Receipt, Trip)  // Asks the replica to sign for a request that the leader has ordered.
  | complaint(ClientId, Epoch, Cause)  // Asks the replica to lead a switch out of this epoch.
  | freeze(Epoch, Cause)  // Asks it to abandon every epoch before this one.
  | frozen(FrozenReply)
  | start(Epoch, Frozen<History>)
  | behind(ReplicaId, Epoch, Size?, Ask)  // The size is its history's, if it has started the epoch.
  | catch_up(Epoch, Size, List<Entry>, Ask)  // These are the leader's entries from this position.
  | roll_call(Epoch, Roll)
  | present(ReplicaId, Epoch, Roll)

pub type ToClient =
  | receipt(Receipt)
  | redirect(Epoch)  // Every epoch before this one is being abandoned.

pub type Envelope = to_replica(ReplicaId, ToReplica) | to_client(ClientId, ToClient)

pub fn broadcast(replicas: ReplicaCount, message: ToReplica) -> List<Envelope> {
  claim every sent in result { sent is :to_replica(_, said) and identical(said, message) }

  var envelopes = List<Envelope>()
  for replica in 0..replicas { envelopes.push(:to_replica(replica, message)) }
  envelopes
}
