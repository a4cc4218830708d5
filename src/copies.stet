// How a replica ignores the second copy of a message that the network doubled.
//
// Most copies need nothing from here. A replica's state already shows that it has frozen, started,
// or counted a reply, and a second receipt or redirect does a client no harm. But these reactions
// lead to more messages, which may be doubled in turn, so it has each of them only once.
import ./epochs { ReplicaId }
import ./history { ClientId }
import ./messages { Ask }
import ./trips { Trip, TripSet }

pub type Reaction =
  // Passing a request on. Otherwise the copies would double again at each link of the chain.
  | relay(ClientId, Trip)
  // Putting work in the backlog. A copy would pass for a retry, and have the replica ask again.
  | hold(ClientId, Trip)
  // Sending another replica the entries that it asked for, which may be the whole history.
  | answer(ReplicaId, Ask)
  // Taking the answer to its own ask. That releases the backlog, whose work may then ask again.
  | catch_up(Ask)

// The reactions that a replica has had since it last started an epoch.
pub type CopyFilter {
  relayed: TripSet = TripSet(),
  held: TripSet = TripSet(),
  answered: Set<(ReplicaId, Ask)> = Set(),
  caught_up: Set<Ask> = Set(),
  latest_ask: Ask = 0,
}

pub fn CopyFilter.new() -> CopyFilter { CopyFilter {} }

// Records the reaction, and returns false if the replica has had it already.
pub fn CopyFilter.admit(edit self, reaction: Reaction) -> Bool {
  match reaction {
    :relay(client, trip) => @relayed.add(client, trip)
    :hold(client, trip) => @held.add(client, trip)
    :answer(replica, ask) => @answered.add((replica, ask))
    :catch_up(ask) => @caught_up.add(ask)
  }
}

// A number for the replica's next ask, by which both ends can tell a copy from a new one.
pub fn CopyFilter.next_ask(edit self) -> Ask {
  @latest_ask += 1
  @latest_ask
}

// Work that leaves the backlog may have to be held again, and isn't a copy then.
pub fn CopyFilter.forget_held(edit self) { @held = TripSet() }

// The asks go on counting, since the new epoch's leader may have answered an earlier one.
pub fn CopyFilter.start_epoch(edit self) { self = CopyFilter { latest_ask: @latest_ask } }
