// How the replies of frozen replicas yield the history that the next epoch starts from.
import ./epochs { Epoch, ReplicaCount, ReplicaId, majority_of }
import ./history { Entry, History }

// The replica has frozen every epoch before `next`. The last one that it served left this history.
pub data FrozenReply { replica: ReplicaId, next: Epoch, served: Epoch, history: Frozen<History> }

// The freshest history is the longest one of the latest epoch.
pub fn freshness(served: Epoch, history: History) -> ((Int, Int, Int), Int) {
  (served.rank(), history.entries.size)
}

// These entries are the freshest history among the replies of a majority.
pub spec fn yields(replies: [FrozenReply], replicas: ReplicaCount, entries: [Entry]) -> Bool {
  2 * replies.size > replicas
    and replies.all_distinct(reply => reply.replica)
    and any best in replies {
      best.history.entries == entries and is_freshest(best, replies)
    }
}

pub spec fn is_freshest(best: FrozenReply, replies: [FrozenReply]) -> Bool {
  every other in replies {
    other.served.is_before(best.served)
      or (other.served == best.served and other.history.entries.size <= best.history.entries.size)
  }
}

// Returns the position of the reply to start from, or none until a majority has replied.
//
// Every acknowledged request is held by a majority, and so by one of the repliers. In the chain and
// the majority mode, each history is a prefix of the leader's, so the longest has them all. In the
// direct mode, histories may conflict, but each of them has every acknowledged request.
pub fn choose(replies: [FrozenReply], replicas: ReplicaCount) -> Int? {
  claim (result is not none) == (2 * replies.size > replicas)
  claim if result is some(at) { 0 <= at < replies.size and is_freshest(replies[at], replies) }

  if replies.size < majority_of(replicas) { return none }
  replies.find_max_by(reply => freshness(reply.served, reply.history))
}
