// An epoch is one stretch of one mode. A switch freezes an epoch and starts a later one.

pub const max_replicas = 99

pub type ReplicaCount = Int where 1 <= it <= max_replicas
pub type ReplicaId = Int where 0 <= it < max_replicas

// These are in order, from the quickest to the sturdiest.
pub type Mode = direct | chain | majority

// Only the leader may start an epoch. It also orders the requests, except in the direct mode.
pub data Epoch { number: Size, mode: Mode, leader: ReplicaId }

// Of two rival epochs with the same number, the one with the sturdier mode is later, and so wins.
pub fn Epoch.rank(self) -> (Int, Int, Int) { (@number, Int(@mode), @leader) }

pub fn Epoch.is_before(self, other: Epoch) -> Bool { @rank() < other.rank() }

pub fn Epoch.next(self, mode: Mode, leader: ReplicaId) -> Epoch {
  Epoch { number: @number + 1, mode, leader }
}

pub fn majority_of(replicas: ReplicaCount) -> Int { replicas / 2 + 1 }

// How many replicas have to hold a request before it's acknowledged.
pub fn Mode.quorum(self, replicas: ReplicaCount) -> Int {
  match self {
    :direct | :chain => replicas
    :majority => majority_of(replicas)
  }
}

test "epochs go by their numbers, and rivals by their modes" {
  first = Epoch { number: 0, mode: each(Mode.all), leader: 0 }
  expect first.is_before(first.next(:direct, 0))
  expect first.next(:chain, 2).is_before(first.next(:majority, 1))
}

expect Mode.all.map(mode => mode.quorum(4)) == [4, 4, 3]
