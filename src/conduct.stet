// All that a replica may do on one message. `Replica.receive` is proved to stay within this, and
// the proof about the whole cluster relies on nothing else about it. In return, the cluster proves
// `can_receive` of each message that it delivers.
import ./backlog { Work }
import ./epochs { Epoch }
import ./handover
import ./history { Entry, can_follow }
import ./messages { Envelope, ToReplica }
import ./receipts { Receipt }
import ./replica { Replica }

// The leader's entries fit on this replica's history, so applying them gives the leader's answers.
pub spec fn can_receive(replica: Replica, message: ToReplica) -> Bool {
  has = replica.history.entries
  match message {
    :forward(receipt, _) => {
      receipt.epoch != replica.served
        or receipt.position != has.size
        or can_follow(has, receipt.entry)
    }
    :catch_up(epoch, from, entries, _) =>
      epoch != replica.served or can_catch_up(has, from, entries)
    :behind(_, epoch, some(size), _) => not leads(replica, epoch) or size <= has.size
    else => true
  }
}

pub spec fn can_catch_up(has: [Entry], from: Int, entries: [Entry]) -> Bool {
  known = has.size - from
  every at, entry in entries {
    if 0 <= known <= at { can_follow(has + entries[known..at], entry) }
  }
}

// A promise is never taken back, and a frozen epoch's history never changes.
pub spec fn may_become(before: Replica, message: ToReplica, after: Replica) -> Bool {
  is_unchanged = after.served == before.served and after.history.entries == before.history.entries
  after.id == before.id
    and after.replicas == before.replicas
    and not after.promised.is_before(before.promised)
    and (is_unchanged
      or (not before.has_frozen(after.served) and may_write(before, message, after)))
}

spec fn may_write(before: Replica, message: ToReplica, after: Replica) -> Bool {
  had = before.history.entries
  has = after.history.entries
  extends = after.served == before.served and had.is_prefix_of(has)
  starts = before.served.is_before(after.served)
  match message {
    :request(_, request, _) => {
      extends
        and (after.served.mode is :direct or after.served.leader == after.id)
        and every at in had.size..has.size { has[at].request == request }
    }
    :forward(receipt, _) => {
      extends
        and receipt.epoch == after.served
        and receipt.position == had.size
        and has == had + [receipt.entry]
    }
    :catch_up(epoch, from, entries, _) => {
      extends and epoch == after.served and every at in had.size..has.size {
        0 <= at - from < entries.size and entries[at - from] == has[at]
      }
    }
    :start(epoch, history) => starts and epoch == after.served and has == history.entries
    :frozen(reply) => {
      starts
        and after.served == before.promised
        and reply.next == after.served
        and after.served.leader == after.id
        and handover.yields(before.replies + [reply], before.replicas, has)
    }
    else => false
  }
}

// It keeps only replies and work that it was sent.
pub spec fn may_keep(before: Replica, message: ToReplica, after: Replica) -> Bool {
  keeps_replies = after.replies.is_empty()
    or identical(after.replies, before.replies)
    or (message is :frozen(reply) and identical(after.replies, before.replies + [reply]))
  keeps_replies and every work in after.backlog.held {
    before.backlog.held.has(work) or match work {
      :request(_, request, _) => message is :request(_, given, _) and given == request
      :forward(receipt, _) => message is :forward(given, _) and given == receipt
    }
  }
}

// What it says about its own state is true.
pub spec fn may_send(before: Replica, message: ToReplica, after: Replica, sent: Envelope) -> Bool {
  has = after.history.entries
  match sent {
    :to_client(_, :receipt(receipt)) => may_sign(before, message, after, receipt)
    :to_replica(_, :request(epoch, request, trip)) =>
      before.backlog.held.has(Work.request(epoch, request, trip))
    :to_replica(to, :forward(receipt, trip)) => {
      (may_sign(before, message, after, receipt)
          and receipt.epoch.mode is not :direct
          and (receipt.epoch.leader == after.id or message is :forward(_, _)))
        or (to == after.id and before.backlog.held.has(Work.forward(receipt, trip)))
    }
    :to_replica(_, :frozen(reply)) => {
      reply.replica == after.id
        and reply.next == after.promised
        and reply.served == after.served
        and reply.served.is_before(reply.next)
        and reply.history.entries == has
    }
    :to_replica(_, :start(epoch, history)) => leads(after, epoch) and history.entries == has
    :to_replica(_, :behind(_, epoch, some(size), _)) => {
      epoch == after.served
        and size == has.size
        and message is :forward(given, _)
        and given.epoch == epoch
    }
    :to_replica(_, :catch_up(epoch, from, entries, _)) => {
      leads(after, epoch)
        and from <= has.size
        and entries == has[from..]
        and message is :behind(_, asked, some(_), _)
        and asked == epoch
    }
    else => true
  }
}

spec fn leads(replica: Replica, epoch: Epoch) -> Bool {
  epoch == replica.served and epoch.leader == replica.id
}

// It signs only in an epoch that it hasn't frozen, and never in another replica's name.
spec fn may_sign(before: Replica, message: ToReplica, after: Replica, receipt: Receipt) -> Bool {
  if before.has_frozen(receipt.epoch) or receipt.epoch != after.served { return false }
  if receipt.position >= after.history.entries.size { return false }
  if message is :forward(given, _) {
    receipt.agrees_with(given)
      and every signer in receipt.signers { signer == after.id or given.signers.has(signer) }
  } else {
    receipt.signers == [after.id] and after.history.entries[receipt.position] == receipt.entry
  }
}
