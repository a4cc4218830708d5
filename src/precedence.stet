// The argument that a request is ordered after all those that were acknowledged before it was made.
// None of this is built into the program.
//
// When a request is made, it's in no history. An earlier receipt's position is taken by then, in
// every history that could still matter, so the request can only be added further on.
import ./agreement { describes, is_acknowledged, is_sound, is_step }
import ./epochs { Epoch, ReplicaId }
import ./history { Entry, RequestId }
import ./messages { ToReplica }
import ./origins { Submissions }
import ./receipts { Receipt }
import ./replica { Replica }
import ./worlds { World, honors, quorums_overlap }

// If these entries have the request at all, it's beyond the receipt's position.
pub spec fn is_beyond(entries: [Entry], request: RequestId, earlier: Receipt) -> Bool {
  every at, entry in entries { entry.request.id != request or at > earlier.position }
}

// A replica that didn't sign the receipt may still serve an older epoch, and put the request
// anywhere in it. But no quorum can acknowledge that, and no handover chooses it.
spec fn keeps_beyond(world: World, request: RequestId, earlier: Receipt) -> Bool {
  every id: ReplicaId {
    every epoch: Epoch {
      if earlier.signers.has(id) or not epoch.is_before(earlier.epoch) {
        is_beyond(world.history(id, epoch), request, earlier)
      }
    }
  }
}

pub spec fn is_respected(submitted: Submissions, world: World) -> Bool {
  every request: RequestId {
    every earlier: Receipt {
      if submitted.came_after(request, earlier) {
        is_acknowledged(world, earlier) and keeps_beyond(world, request, earlier)
      }
    }
  }
}

pub proof fn step_respects(
  submitted: Submissions,
  world: World,
  before: Replica,
  message: ToReplica,
  after: Replica,
  later: World,
) {
  require is_step(world, before, message, after, later), is_respected(submitted, world)
  claim is_respected(submitted, later)

  prove every request: RequestId {
    every earlier: Receipt {
      if submitted.came_after(request, earlier) { keeps_beyond(later, request, earlier) }
    }
  } by {
    step_keeps_beyond(world, before, message, after, later, request, earlier)
  }
}

proof fn step_keeps_beyond(
  world: World,
  before: Replica,
  message: ToReplica,
  after: Replica,
  later: World,
  request: RequestId,
  earlier: Receipt,
) {
  require is_step(world, before, message, after, later)
  require is_acknowledged(world, earlier), keeps_beyond(world, request, earlier)
  claim keeps_beyond(later, request, earlier)

  // A signer has reached the receipt's epoch, and never goes back.
  prove if earlier.signers.has(before.id) { not before.served.is_before(earlier.epoch) }

  if not after.served.is_before(earlier.epoch) {
    // Whoever orders requests in the receipt's epoch has filled the receipt's position.
    orderer = if earlier.epoch.mode is :direct { before.id } else { earlier.epoch.leader }
    if earlier.epoch.mode is :direct {
      quorums_overlap(earlier.signers, [before.id], world.replicas)
    }

    prove honors(world.history(earlier.signers[0], earlier.epoch), earlier)
    prove honors(world.history(orderer, earlier.epoch), earlier)
    prove world.is_possible(earlier)

    if message is :frozen(reply) and after.served != before.served {
      // A signer is among those who replied, so the chosen history isn't from an older epoch.
      prove earlier.epoch.is_before(after.served)
      replies = before.replies + [reply]
      quorums_overlap(earlier.signers, replies.map(each => each.replica), world.replicas)
      if replies.first_where(each => earlier.signers.has(each.replica)) is some(witness) {
        prove not witness.served.is_before(earlier.epoch)
      }
    }

    prove is_beyond(after.history.entries, request, earlier)
  }
}

pub proof fn acknowledgement_comes_later(
  submitted: Submissions,
  world: World,
  earlier: Receipt,
  later: Receipt,
) {
  require is_respected(submitted, world), is_acknowledged(world, later)
  require submitted.came_after(later.entry.request.id, earlier)
  claim earlier.position < later.position

  // One replica signed both.
  quorums_overlap(earlier.signers, later.signers, world.replicas)
}
