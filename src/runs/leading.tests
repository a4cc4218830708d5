// What a `lead` line does to a run.
import ../epochs { Epoch }
import ../helpers/generators { FewReplicas, calm_workload }
import ../helpers/samples { first_epoch }
import ../helpers/timeline { watch }
import ../simulator { advance, begin, simulate_text }
import ../workload

// The epoch that each switch tried for, and when it started.
fn outcomes(text: Str) -> List<(Epoch, Int?)> {
  simulate_text("delay 3 3\n{text}").costs.switches().map(switch => (switch.to, switch.start?.at))
}

test "a lead line takes its turn in its millisecond" {
  moved = first_epoch.next(:direct, 1)
  expect outcomes("at 5 crash r2\nat 5 lead r2\nat 5 restart r2") == []
  expect outcomes("at 5 crash r2\nat 5 restart r2\nat 5 lead r2") == [(moved, 11)]
  expect outcomes("at 5 lead r2\nat 5 crash r2") == [(moved, none)]
  expect outcomes("at 5 lead r2\nat 5 lead r2") == [(moved.next(:direct, 1), 11)]
  expect outcomes("at 5 lead r2\nat 5 modes majority") == [(moved, 11)]
  expect outcomes("at 5 modes majority\nat 5 lead r2") == [(first_epoch.next(:majority, 1), 11)]
}

test "of two replicas that are told to lead at once, the higher wins" {
  lines = each("at 5 lead r2\nat 5 lead r3", "at 5 lead r3\nat 5 lead r2")
  expect outcomes(lines) == [(first_epoch.next(:direct, 2), 11)]
}

test "a replica that missed a switch and is told to lead is only that switch's rival" {
  missed = "at 0 crash r3\nat 0 ann get x\nat 100 restart r3\nat 100 lead r3"
  expect outcomes(missed) == [(first_epoch.next(:majority, 1), 47)]
}

test "an attempt to lead that failed isn't made again, and doesn't block later requests" {
  failed = "at 0 partition r2\nat 5 lead r2\nat 10 heal"
  expect outcomes(failed) == [(first_epoch.next(:direct, 1), none)]
  expect simulate_text("{failed}\nat 100 ann get x").is_complete()
}

// A rival is any other attempt that the replica hadn't heard of, and that began before a reply
// could have come back.
test "with no faults and no rival, the replica that's told to lead becomes the leader" (
  seed: u32,
  replicas: FewReplicas,
) {
  plan = workload.parse(calm_workload(seed, replicas))
  seen = watch(plan)
  var simulation = begin(plan)
  loop {
    known = simulation.nodes.replicas.map(node => node.promised)
    event = advance(edit simulation) else break
    :line(:lead(id)) = event.occasion else continue
    (tried, due) = (simulation.nodes.replicas[id].promised, event.at + 2 * plan.most_delay)
    has_rival = seen.first_frozen.any((other, at) => {
      other != tried and known[id].is_before(other) and at <= due
    })

    if has_rival { continue }
    expect tried.leader == id and (tried.number == 0 or seen.started[tried] <= due)
  }

  expect simulation.is_complete()
}
