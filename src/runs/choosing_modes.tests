// Which mode a run is in, as crowds and crashes come and go.
import ../helpers/generators { SpareReplicas, crowded_outage }
import ../ledger { Switch }
import ../simulator { Simulation, Timing, modes_used, simulate_text }

const crowd = """
  at 0 ann add x 1 times 20
  at 0 bob add x 1 times 20
  at 0 cy add x 1 times 20
  """

test "a lone client stays in the direct mode, at two delays a request" {
  done = simulate_text("delay 3 3\nat 10 ann add x 1 times 2")
  expect modes_used(done) == [:direct]
  expect done.timings
    == [Timing { sent_at: 10, acknowledged_at: 16 }, Timing { sent_at: 16, acknowledged_at: 22 }]
}

test "a crowd moves to the chain, and no further" (seed: u32) {
  done = simulate_text("seed {seed}\nreplicas {each(3, 5)}\n{crowd}")
  expect done.timings.size == 60
  expect done.nodes.replicas.all(each => each.served.mode is :chain and each.served.number == 1)
}

test "the crash of any one replica brings the majority mode" {
  done = simulate_text("{crowd}\nat 150 crash r{each(1, 2, 3)}")
  expect modes_used(done).last_items(2) == [:chain, :majority] and done.timings.size == 60
}

test "the direct mode returns once requests stop overlapping" {
  done = simulate_text(
    "{crowd}\nat 1000 ann get x times 9 every 100\nat 1050 bob get x times 9 every 100"
  )
  expect modes_used(done).last_items(2) == [:chain, :direct]
}

test "the majority mode lasts until the replica is back" {
  outage = "at 0 crash r2\nat 0 ann add x 1 times 60 every 20"
  expect simulate_text(outage).nodes.replicas[0].served.number == 1
  expect modes_used(simulate_text("{outage}\nat 500 restart r2")) == [:majority, :direct]
  expect modes_used(simulate_text("at 0 crash r2\n{crowd}\nat 150 restart r2"))
    == [:majority, :chain]
}

test "a crowd doesn't keep the majority mode going once the replica is back" {
  var text = "replicas 25\ndelay 1 50\nat 0 crash r3\nat 0 ann get x\nat 6000 restart r3\n"
  for client in 0..100 { text += "at 6000 c{client} add x 1 times 20\n" }
  modes = simulate_text(text).nodes.acknowledged.map(receipt => receipt.epoch.mode)
  expect modes.count(mode => mode is :chain) > 1500
}

fn recoveries(done: Simulation) -> List<Switch> {
  done.costs.switches().filter(switch => switch.cause is :recovered(_))
}

// The timeout is 85 ms, and all nine of bob's requests reach the leader within 73 ms of cy's.
test "a run of one client's requests isn't quiet if they all overlap another's" {
  done = simulate_text("""
    replicas 25
    delay 3 3
    at 0 crash r3
    at 0 ann get x times 7
    at 1000 cy get x
    at 1001 bob get x times 9
    at 1030 restart r3
    """)
  expect recoveries(done).map(switch => switch.cause) == [:recovered(is_quiet: false)]
}

test "once every replica is back, recovery waits for only eight requests and a round trip" (
  seed: u32,
  replicas: SpareReplicas,
) {
  outage = crowded_outage(seed, replicas)
  done = simulate_text(outage.text)
  later = done.timings.filter(timing => timing.sent_at >= outage.back_at)
  [recovery] = recoveries(done) else panic("expected one recovery")
  expect outage.back_at < recovery.began_at <= later[7].acknowledged_at + 2 * outage.most_delay
}

test "there's no recovery if one replica goes down as another comes back" (
  seed: u32,
  replicas: SpareReplicas,
) {
  outage = crowded_outage(seed, replicas)
  done = simulate_text("{outage.text}at {outage.back_at} crash r{replicas}")
  expect done.is_complete() and recoveries(done) == []
}
