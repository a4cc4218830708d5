import ./helpers/samples { chain_epoch, first_epoch, history_of, majority_epoch }

fn reply(replica: ReplicaId, served: Epoch, clients: [Size]) -> FrozenReply {
  FrozenReply { replica, next: majority_epoch, served, history: history_of(clients) }
}

test "half of the replicas aren't enough" {
  expect choose([reply(0, chain_epoch, [0]), reply(1, chain_epoch, [0])], 4) is none
}

test "the longest history of an epoch is chosen" {
  expect choose([reply(0, chain_epoch, [0]), reply(1, chain_epoch, [0, 1])], 3) == 1
}

test "a later epoch's history beats a longer one" {
  expect choose([reply(0, chain_epoch, [0]), reply(1, first_epoch, [1, 2, 0])], 3) == 0
}
