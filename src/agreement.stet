// Ties the real nodes and messages to a world, and shows that each step keeps them tied.
import ./client { Client }
import ./conduct
import ./epochs { Epoch, ReplicaId }
import ./handover { FrozenReply }
import ./history { is_valid }
import ./messages { Envelope, ToReplica }
import ./receipts { Receipt }
import ./replica { Replica }
import ./worlds { World, handover_is_safe, honors, quorums_overlap, stays_safe }

pub spec fn is_sound(world: World) -> Bool {
  world.follows_leaders() and every id: ReplicaId {
    every epoch: Epoch {
      is_valid(world.history(id, epoch))
        and (world.history(id, epoch).size == 0 or world.is_safe(epoch, world.history(id, epoch)))
    }
  }
}

pub spec fn is_true(world: World, envelope: Envelope) -> Bool {
  match envelope {
    :to_client(_, :receipt(receipt)) => world.is_true_receipt(receipt)
    :to_client(_, :redirect(_)) => true
    :to_replica(_, message) => is_true_message(world, message)
  }
}

pub spec fn is_true_message(world: World, message: ToReplica) -> Bool {
  match message {
    :forward(receipt, _) => is_true_forward(world, receipt)
    :frozen(reply) => world.is_true_reply(reply)
    :start(epoch, start) => {
      world.is_safe(epoch, start.entries)
        and start.entries.is_prefix_of(world.history(epoch.leader, epoch))
    }
    :behind(_, epoch, some(size), _) => {
      epoch.mode is not :direct and size <= world.history(epoch.leader, epoch).size
    }
    :catch_up(epoch, from, entries, _) => {
      ordered = world.history(epoch.leader, epoch)
      epoch.mode is not :direct and from <= ordered.size and entries.is_prefix_of(ordered[from..])
    }
    else => true
  }
}

spec fn is_true_forward(world: World, receipt: Receipt) -> Bool {
  receipt.epoch.mode is not :direct
    and world.is_true_receipt(receipt)
    and honors(world.history(receipt.epoch.leader, receipt.epoch), receipt)
}

pub spec fn describes(world: World, node: Replica) -> Bool {
  node.replicas == world.replicas
    and node.id < world.replicas
    and world.promise(node.id) == node.promised
    and world.history(node.id, node.served) == node.history.entries
    and world.is_safe(node.served, node.history.entries)
    and (every later: Epoch {
      if node.served.is_before(later) { world.history(node.id, later).size == 0 }
    })
    and (every reply in node.replies { world.is_true_reply(reply) })
    and every work in node.backlog.held {
      if work is :forward(receipt, _) { is_true_forward(world, receipt) }
    }
}

pub spec fn describes_client(world: World, node: Client) -> Bool {
  node.replicas == world.replicas
    and if node.progress.tally is some(receipt) { world.is_true_receipt(receipt) } else { true }
}

pub spec fn is_acknowledged(world: World, receipt: Receipt) -> Bool {
  world.is_true_receipt(receipt) and receipt.has_quorum(world.replicas)
}

// Entries are passed on only outside the direct mode, where a replica has a prefix of the leader's
// history. So the next of the leader's entries follows from the same requests at both.
pub proof fn truth_can_be_received(world: World, node: Replica, message: ToReplica) {
  require is_sound(world), describes(world, node), is_true_message(world, message)
  claim conduct.can_receive(node, message)
}

// The world once a replica has reached this state.
pub spec fn recording(world: World, node: Replica) -> World {
  World {
    ..world,
    promises: world.promises.with_entry(node.id, node.promised),
    histories: world.histories.with_entry((node.id, node.served), node.history.entries),
  }
}

// A replica takes a true message, follows its rules, and so brings about the later world.
pub spec fn is_step(
  world: World,
  before: Replica,
  message: ToReplica,
  after: Replica,
  later: World,
) -> Bool {
  is_sound(world)
    and describes(world, before)
    and is_true_message(world, message)
    and conduct.may_become(before, message, after)
    and conduct.may_keep(before, message, after)
    and identical(later, recording(world, after))
}

pub proof fn step_is_sound(
  world: World,
  before: Replica,
  message: ToReplica,
  after: Replica,
  later: World,
) {
  require is_step(world, before, message, after, later)
  claim world.leads_to(later)
  claim is_sound(later)
  claim describes(later, after)

  prove world.leads_to(later)

  new_history_is_safe(world, before, message, after)
  stays_safe(world, later, after.served, after.history.entries)
  truths_last(world, later)
  prove later.follows_leaders()
  prove every id: ReplicaId {
    every epoch: Epoch {
      if world.history(id, epoch).size > 0 { later.is_safe(epoch, world.history(id, epoch)) }
    }
  } by {
    stays_safe(world, later, epoch, world.history(id, epoch))
  }
}

proof fn new_history_is_safe(world: World, before: Replica, message: ToReplica, after: Replica) {
  require world.follows_leaders(), describes(world, before), is_true_message(world, message)
  require conduct.may_become(before, message, after)
  claim world.is_safe(after.served, after.history.entries)

  if message is :frozen(reply) and after.served != before.served {
    handover_is_safe(world, after.served, before.replies + [reply], after.history.entries)
  }
}

pub proof fn sends_the_truth(
  world: World,
  before: Replica,
  message: ToReplica,
  after: Replica,
  later: World,
  sent: Envelope,
) {
  require is_step(world, before, message, after, later),
    conduct.may_send(before, message, after, sent)
  claim is_true(later, sent)

  step_is_sound(world, before, message, after, later)
  truths_last(world, later)
}

pub proof fn truths_last(world: World, later: World) {
  require world.leads_to(later)
  claim every receipt: Receipt {
    if world.is_true_receipt(receipt) { later.is_true_receipt(receipt) }
  }

  claim every receipt: Receipt {
    if is_true_forward(world, receipt) { is_true_forward(later, receipt) }
  }

  claim every reply: FrozenReply {
    if world.is_true_reply(reply) { later.is_true_reply(reply) }
  }
}

pub proof fn stays_true(world: World, later: World, envelope: Envelope) {
  require world.leads_to(later), is_true(world, envelope)
  claim is_true(later, envelope)
}

pub proof fn bystander_is_described(
  world: World,
  actor: Replica,
  later: World,
  bystander: Replica,
) {
  require identical(later, recording(world, actor)), world.leads_to(later)
  require describes(world, bystander), bystander.id != actor.id
  claim describes(later, bystander)

  truths_last(world, later)
}

// Two acknowledgements are of the same entry in the same position, or share neither.
pub spec fn are_consistent(a: Receipt, b: Receipt) -> Bool {
  if a.position == b.position {
    a.entry == b.entry
  } else {
    a.entry.request.id != b.entry.request.id
  }
}

pub proof fn acknowledgements_agree(world: World, a: Receipt, b: Receipt) {
  require is_sound(world), is_acknowledged(world, a), is_acknowledged(world, b)
  claim are_consistent(a, b)

  // One replica signed both, and its history in the later of their epochs has both.
  quorums_overlap(a.signers, b.signers, world.replicas)
}

pub proof fn freshest_honors(world: World, nodes: [Replica], at: Int, receipt: Receipt) {
  require is_sound(world), is_acknowledged(world, receipt)
  require nodes.size == world.replicas, 0 <= at < nodes.size
  require every id, node in nodes { node.id == id and describes(world, node) }
  require every node in nodes {
    handover.freshness(node.served, node.history)
      <= handover.freshness(nodes[at].served, nodes[at].history)
  }

  claim honors(nodes[at].history.entries, receipt)
  claim not nodes[at].served.is_before(receipt.epoch)

  // A signer has reached the receipt's epoch, so the freshest replica has too.
  signer = nodes[receipt.signers[0]]
  prove not signer.served.is_before(receipt.epoch)
  if receipt.epoch.mode is :direct {
    // Every replica signed, so the freshest one did.
    quorums_overlap(receipt.signers, [nodes[at].id], world.replicas)
  }
}
