// What a leader watches for, so that it can return to a quicker mode. Safety never depends on it.
import ./epochs { ReplicaCount, ReplicaId }
import ./history { ClientId }

const least_stay = 8

// A switch ships the whole history, so an epoch that inherits a long one stays for one request for
// each of this many entries. That keeps a flapping service's cost in proportion to its work.
const entries_per_request = 16

pub type Monitor {
  window: Int,  // Two clients' requests overlap if they come within this many milliseconds.
  stay: Int = least_stay,
  requests: Size = 0,
  quiet_streak: Size = 0,
  latest: (ClientId, Int)? = none,
  present: Set<ReplicaId> = Set(),
}

pub fn Monitor.new(window: Int) -> Monitor { Monitor { window } }

pub fn Monitor.restart(edit self, inherited: Size) {
  self = Monitor { window: @window, stay: max(least_stay, inherited / entries_per_request) }
}

pub fn Monitor.note_request(edit self, client: ClientId, now: Int) {
  overlaps = @latest is some((other, at)) and other != client and now - at < @window
  @quiet_streak = if overlaps { 0 } else { @quiet_streak + 1 }
  @latest = (client, now)
  @requests += 1
}

pub fn Monitor.is_quiet(self) -> Bool { @quiet_streak >= @stay }

// Returns true if it's time to ask which replicas are there, and then forgets the earlier answers.
pub fn Monitor.begin_roll_call(edit self) -> Bool {
  if @requests % @stay != 0 { return false }
  @present.clear()
  true
}

// Returns true if every replica has now answered.
pub fn Monitor.note_present(edit self, replica: ReplicaId, replicas: ReplicaCount) -> Bool {
  @present.add(replica)
  @present.size == replicas
}

test "a longer history needs a longer quiet spell, and an overlap starts it again" {
  var watcher = Monitor(10)
  watcher.restart(160)
  watcher.note_request(0, 0)
  watcher.note_request(1, 9)
  for turn in 0..10 {
    expect not watcher.is_quiet()
    watcher.note_request(turn % 2, 19 + 10 * turn)
  }

  expect watcher.is_quiet()
}
