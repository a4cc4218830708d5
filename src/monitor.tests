import random

test "a longer history needs a longer quiet spell, and an overlap starts it again" {
  var watcher = Monitor(10)
  watcher.restart(160)
  watcher.note_request(0, 0)
  watcher.note_request(1, 9)
  for turn in 0..10 {
    expect not watcher.is_quiet()
    watcher.note_request(turn % 2, 19 + 10 * turn)
  }

  expect watcher.is_quiet()
}

test "an answer counts once, and only for its own roll call, however late it comes" {
  var watcher = Monitor(10)
  expect not watcher.note_present(0, roll: 1, replicas: 2)
  expect not watcher.note_present(0, roll: 1, replicas: 2)
  expect not watcher.note_present(1, roll: 2, replicas: 2)
  expect watcher.note_present(1, roll: 1, replicas: 2)
}

test "it's quiet just when none of the last eight requests came soon after another client's" (
  seed: u32,
  window: u8,
) {
  var watcher = Monitor(window), rng = random.new(seed)
  var seen = List<(ClientId, Int)>(), overlaps = List<Bool>(), client = 0, now = 0
  for _ in 0..100 {
    if rng.below(8) == 0 { client = rng.below(3) }
    now += rng.below(40)
    overlaps.push(seen.any(((other, at)) => other != client and now - at < window))
    seen.push((client, now))
    watcher.note_request(client, now)
    expect watcher.is_quiet() == (seen.size >= 8 and not overlaps.last_items(8).has(true))
  }
}
