// The argument that an acknowledged request never moves. None of this is built into the program.
//
// A world remembers every history that a replica has had. A receipt is *possible* if each replica
// in some quorum either holds its entry, or hasn't frozen its epoch and so still could. A history
// is *safe* for an epoch if it has the entry of every possible receipt from before that epoch.
//
// Receipts only ever stop being possible, so a safe history stays safe. What's left is to show that
// a handover yields a safe one.
import ./epochs { Epoch, ReplicaCount, ReplicaId }
import ./handover { FrozenReply }
import ./history { Entry }
import ./receipts { Receipt }

pub spec data World {
  replicas: ReplicaCount,
  first_epoch: Epoch,
  promises: SpecMap<ReplicaId, Epoch>,
  histories: SpecMap<(ReplicaId, Epoch), List<Entry>>,
}

pub spec fn World.new(replicas: ReplicaCount, first_epoch: Epoch) -> World {
  World {
    replicas,
    first_epoch,
    promises: SpecMap<ReplicaId, Epoch>(),
    histories: SpecMap<(ReplicaId, Epoch), List<Entry>>(),
  }
}

pub spec fn World.promise(self, id: ReplicaId) -> Epoch { @promises.get(id) else @first_epoch }

pub spec fn World.history(self, id: ReplicaId, epoch: Epoch) -> [Entry] {
  @histories.get((id, epoch)) else []
}

// These entries have the receipt's entry, in the receipt's position.
pub spec fn honors(entries: [Entry], receipt: Receipt) -> Bool {
  receipt.position < entries.size and entries[receipt.position] == receipt.entry
}

pub spec fn World.is_possible(self, receipt: Receipt) -> Bool {
  receipt.has_quorum(@replicas) and every id in receipt.signers {
    id < @replicas
      and (honors(@history(id, receipt.epoch), receipt)
        or not receipt.epoch.is_before(@promise(id)))
  }
}

pub spec fn World.is_safe(self, epoch: Epoch, entries: [Entry]) -> Bool {
  every receipt: Receipt {
    if @is_possible(receipt) and receipt.epoch.is_before(epoch) { honors(entries, receipt) }
  }
}

// Outside the direct mode, an epoch has one order, which is its leader's.
pub spec fn World.follows_leaders(self) -> Bool {
  every id: ReplicaId {
    every epoch: Epoch {
      epoch.mode is :direct or @history(id, epoch).is_prefix_of(@history(epoch.leader, epoch))
    }
  }
}

pub spec fn World.is_true_receipt(self, receipt: Receipt) -> Bool {
  every id in receipt.signers {
    id < @replicas and honors(@history(id, receipt.epoch), receipt)
  }
}

pub spec fn World.is_true_reply(self, reply: FrozenReply) -> Bool {
  reply.replica < @replicas
    and reply.served.is_before(reply.next)
    and not @promise(reply.replica).is_before(reply.next)
    and @history(reply.replica, reply.served) == reply.history.entries
    and @is_safe(reply.served, reply.history.entries)
    and every skipped: Epoch {
      if reply.served.is_before(skipped) and skipped.is_before(reply.next) {
        @history(reply.replica, skipped).size == 0
      }
    }
}

// Promises only rise, and histories only grow, until they're frozen.
pub spec fn World.leads_to(self, later: World) -> Bool {
  later.replicas == @replicas
    and (every id: ReplicaId { not later.promise(id).is_before(@promise(id)) })
    and every id: ReplicaId {
      every epoch: Epoch {
        @history(id, epoch).is_prefix_of(later.history(id, epoch))
          and (not epoch.is_before(@promise(id)) or @history(id, epoch) == later.history(id, epoch))
      }
    }
}

pub proof fn stays_safe(world: World, later: World, epoch: Epoch, entries: [Entry]) {
  require world.leads_to(later), world.is_safe(epoch, entries)
  claim later.is_safe(epoch, entries)

  // No receipt becomes possible, since a frozen history never grows.
  prove every receipt: Receipt {
    if later.is_possible(receipt) { world.is_possible(receipt) }
  }
}

pub proof fn handover_is_safe(world: World, next: Epoch, replies: [FrozenReply], entries: [Entry]) {
  require world.follows_leaders(), handover.yields(replies, world.replicas, entries)
  require every reply in replies { reply.next == next and world.is_true_reply(reply) }
  claim world.is_safe(next, entries)

  if replies.first_where(
    best => best.history.entries == entries and handover.is_freshest(best, replies)
  ) is some(best) {
    prove every receipt: Receipt {
      if world.is_possible(receipt) and receipt.epoch.is_before(next) { honors(entries, receipt) }
    } by {
      quorums_overlap(receipt.signers, replies.map(reply => reply.replica), world.replicas)
      if replies.first_where(reply => receipt.signers.has(reply.replica)) is some(witness) {
        fresher_reply_honors(world, receipt, witness, best)
      }
    }
  }
}

// The witness signed the receipt, and has since frozen its epoch.
proof fn fresher_reply_honors(
  world: World,
  receipt: Receipt,
  witness: FrozenReply,
  best: FrozenReply,
) {
  require world.follows_leaders(), world.is_true_reply(witness), world.is_true_reply(best)
  require world.is_possible(receipt), receipt.signers.has(witness.replica)
  require witness.next == best.next, receipt.epoch.is_before(best.next)
  require handover.is_freshest(best, [witness])
  claim honors(best.history.entries, receipt)

  // What it signed is in its history for that epoch.
  prove honors(world.history(witness.replica, receipt.epoch), receipt)

  // So the best reply is from that epoch, or from a later one and therefore safe already.
  prove not witness.served.is_before(receipt.epoch)

  if best.served == receipt.epoch {
    if receipt.epoch.mode is :direct {
      // Every replica signed, so the best one did.
      quorums_overlap(receipt.signers, [best.replica], world.replicas)
    } else {
      // Both histories are prefixes of the leader's, and the best is at least as long.
      prove honors(world.history(receipt.epoch.leader, receipt.epoch), receipt)
    }
  }
}

pub proof fn quorums_overlap(a: [ReplicaId], b: [ReplicaId], replicas: ReplicaCount) {
  require a.all_distinct(id => id), b.all_distinct(id => id), a.size + b.size > replicas
  require every id in a { id < replicas }, every id in b { id < replicas }
  claim any id in b { a.has(id) }

  if every id in b { not a.has(id) } { pigeonhole_in_range(a + b, id => id, 0, replicas) }
}
