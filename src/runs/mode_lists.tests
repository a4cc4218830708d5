// What a `modes` setting, or a new list in midstream, does to a run.
import ../epochs { Epoch, Mode }
import ../helpers/generators { FewReplicas, troubled_workload }
import ../helpers/samples { first_epoch }
import ../helpers/timeline { watch }
import ../simulator { begin, simulate_text }
import ../workload

test "the service starts in the quickest listed mode, led by r1, without a switch" {
  (list, mode) = each(
    ("majority direct", Mode.direct),
    ("majority chain", Mode.chain),
    ("majority", Mode.majority),
  )
  done = simulate_text("replicas {each(1, 2, 5)}\nmodes {list}\nat 0 ann add x 1 times 20")
  expect done.is_complete() and done.costs.switches() == []
  expect done.nodes.acknowledged.all(each => each.epoch == Epoch { number: 0, mode, leader: 0 })
}

test "a new list reaches a replica that's down or cut off" {
  (fault, repair) = each(("crash r1", "restart r1"), ("partition r1", "heal"))
  done = simulate_text("at 0 {fault}\nat 10 modes majority\nat 20 {repair}\nat 30 ann get x")
  expect done.costs.switches().map(switch => (switch.cause, switch.to))
    == [(:operator(:direct), first_epoch.next(:majority, 0))]
}

test "a new list starts no switch while the service is idle" {
  expect simulate_text("at 0 ann get x\nat 100 modes majority").costs.switches() == []
}

// r1 freezes at 3 ms, and starts the chain at 9 ms.
test "a switch that's under way carries on, though its mode is no longer listed" {
  done = simulate_text("""
    delay 3 3
    at 0 modes chain majority
    at 0 ann get x
    at 4 modes majority
    at 100 ann get x
    """)
  expect done.costs.switches().map(switch => (switch.began_at, switch.to.mode, switch.start?.at))
    == [(3, :chain, 9), (109, :majority, 115)]
}

// r3 leads the direct mode, and is cut off while the others move to the majority.
test "a leader that missed a switch names the mode that it was still serving" {
  done = simulate_text("""
    delay 3 3
    at 0 crash r2
    at 0 ann get x
    at 100 restart r2
    at 100 bob get x times 10 every 30
    at 500 partition r3
    at 500 ann get x
    at 700 heal
    at 700 modes majority
    at 700 bob get x
    """)
  last = done.costs.switches()[3]
  expect (last.from, last.to.mode, last.cause) == (:majority, :majority, :operator(:direct))
  expect done.is_complete()
}

// The words of the list that's in force for a millisecond's messages, read from the workload's
// text. Before time 0, that's the setting.
fn listed_at(text: Str, now: Int) -> List<Text> {
  var listed = Mode.all.map(mode => Text(mode.name)), since = -1
  for line in text.lines() {
    words = line.words().map(word => Text(word))
    if words is ["modes", ..] { listed = words[1..] }
    if words is ["at", time, "modes", ..] and time.to_int() is some(at) and since <= at <= now {
      listed = words[3..]
      since = at
    }
  }

  listed
}

test "no attempt begins while its mode isn't listed, and the first mode is in the setting" (
  seed: u32,
  replicas: FewReplicas,
) {
  text = troubled_workload(seed, replicas)
  plan = workload.parse(text)
  expect begin(plan).nodes.replicas.all(node => listed_at(text, -1).has(node.served.mode.name))
  for epoch, at in watch(plan).first_frozen { expect listed_at(text, at).has(epoch.mode.name) }
}
