// How a replica tells a retry of a request from a second copy that the network made.
import ./history { ClientId }

// A client numbers each sending of a request, and the number is passed on with its receipt.
pub type Trip = Size

// A replica may have to remember millions of trips, so each word has a bit for 64 of a client's.
pub type TripSet { words: Map<(ClientId, Size), u64> = Map() }

pub fn TripSet.new() -> TripSet { TripSet {} }

// Returns false if the trip is here already.
pub fn TripSet.add(edit self, client: ClientId, trip: Trip) -> Bool {
  edit word = @words.get_or_insert((client, trip / 64), 0)
  bit = u64(1) << (trip % 64)
  is_new = (word & bit) == 0
  word |= bit
  is_new
}

test "it agrees with a plain set" (trips: List<(Bool, u8)>) {
  var compact = TripSet(), plain = Set<(ClientId, Trip)>()
  for (is_first, trip) in trips + trips {
    client: ClientId = if is_first { 0 } else { 1 }
    expect compact.add(client, trip) == plain.add((client, trip))
  }
}

test "no trip is taken for another" {
  var seen = TripSet()
  for trip in 0..200 { expect seen.add(0, trip) and seen.add(1, trip) }
}
