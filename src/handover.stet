// How the replies of frozen replicas yield the history that the next epoch starts from.
import ./epochs { Epoch, ReplicaCount, ReplicaId, majority_of }
import ./history { History }

// The replica has frozen every epoch before `next`. The last one that it served left this history.
pub data FrozenReply { replica: ReplicaId, next: Epoch, served: Epoch, history: History }

// The freshest history is the longest one of the latest epoch.
pub fn freshness(served: Epoch, history: History) -> ((Int, Int, Int), Int) {
  (served.rank(), history.entries.size)
}

// Returns the position of the reply to start from, or none until a majority has replied.
//
// Every acknowledged request is held by a majority, and so by one of the repliers. In the chain and
// the majority mode, each history is a prefix of the leader's, so the longest has them all. In the
// direct mode, histories may conflict, but each of them has every acknowledged request.
pub fn choose(replies: [FrozenReply], replicas: ReplicaCount) -> Int? {
  if replies.size < majority_of(replicas) { return none }
  replies.find_max_by(reply => freshness(reply.served, reply.history))
}
