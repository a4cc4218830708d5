// What a leader watches for, so that it can return to a quicker mode. Safety never depends on it.
import ./epochs { ReplicaCount, ReplicaId }
import ./history { ClientId }
import ./messages { Roll }

const least_stay = 8

// A switch ships the whole history, so an epoch that inherits a long one stays for one request for
// each of this many entries. That keeps a flapping service's cost in proportion to its work.
const entries_per_request = 16

pub type Monitor {
  window: Int,  // Two clients' requests overlap if they come within this many milliseconds.
  stay: Int = least_stay,
  requests: Size = 0,
  quiet_streak: Size = 0,
  latest: (ClientId, Int)? = none,
  other_client_at: Int? = none,  // This is when a client other than the latest last had a request.
  present: Map<Roll, Set<ReplicaId>> = Map(),
}

pub fn Monitor.new(window: Int) -> Monitor { Monitor { window } }

pub fn Monitor.restart(edit self, inherited: Size) {
  self = Monitor { window: @window, stay: max(least_stay, inherited / entries_per_request) }
}

pub fn Monitor.note_request(edit self, client: ClientId, now: Int) {
  if @latest is some((other, at)) and other != client { @other_client_at = at }
  overlaps = @other_client_at is some(at) and now - at < @window
  @quiet_streak = if overlaps { 0 } else { @quiet_streak + 1 }
  @latest = (client, now)
  @requests += 1
}

pub fn Monitor.is_quiet(self) -> Bool { @quiet_streak >= @stay }

// Returns the roll call's number, if it's time to ask which replicas are there.
pub fn Monitor.due_roll(self) -> Roll? {
  if @requests % @stay == 0 { @requests / @stay } else { none }
}

// Returns true if this was the last answer that the roll call needed. A leader may stay where it is
// after that, and a doubled answer mustn't have it decide again.
pub fn Monitor.note_present(
  edit self,
  replica: ReplicaId,
  roll: Roll,
  replicas: ReplicaCount,
) -> Bool {
  edit present = @present.get_or_insert(roll, Set())
  present.add(replica) and present.size == replicas
}
