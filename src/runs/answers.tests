// The answers that a run gives, and the records that it leaves.
import ../helpers/audit
import ../helpers/generators { FewReplicas, stormy_workload, variants }
import ../simulator { begin, run, simulate_text }
import ../workload

test "a later put overwrites all of an earlier line's repeats" {
  done = simulate_text("at 0 ann put x 1 times 2\nat 0 ann put x 2")
  expect done.nodes.history().records["x"] == 2
}

test "after a storm of faults, every request has been answered as one copy would" (
  seed: u32,
  replicas: FewReplicas,
) {
  plan = workload.parse(each(variants(stormy_workload(seed, replicas), seed, replicas, span: 4000)))
  done = run(plan)
  receipts = done.nodes.acknowledged
  expect receipts.size == 160 and done.nodes.in_flight.is_empty()
  audit.expect_positions_kept(done.nodes)
  for each in done.nodes.replicas { audit.expect_single_copy(each.history.entries) }
  started = done.costs.switches().filter(each => each.start is not none).map(each => each.to)
  used = receipts.map(each => each.epoch) + done.nodes.replicas.map(each => each.served)
  first = begin(plan).nodes.replicas[0].served
  expect used.all(epoch => epoch == first or started.has(epoch))

  for i, earlier in done.timings {
    for j, later in done.timings {
      if earlier.acknowledged_at <= later.sent_at {
        expect receipts[i].position < receipts[j].position
      }
    }
  }
}
