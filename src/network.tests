const ann = Node.client(0)
const r1 = Node.replica(0)
const r2 = Node.replica(1)

test "messages on a link arrive in order, within the delays" (seed: u64) {
  var links = Network(Workload { seed, least_delay: 2, most_delay: 9 }), times = List<Int>()
  for now in 0..30 {
    [at] = links.arrivals(now, ann, r1) else panic("expected one copy")
    expect now + 2 <= at <= now + 9
    times.push(at)
  }

  expect times.is_sorted()
}

test "a crash and a partition last until they're undone" {
  var links = Network(Workload {})
  links.apply(:partition([ann, r1]))
  expect links.connects(ann, r1) and not links.connects(ann, r2) and not links.connects(r2, r1)
  links.apply(:crash(0))
  links.apply(:partition([]))
  expect links.connects(ann, r2) and links.arrivals(0, ann, r1) == []
  links.apply(:restart(0))
  expect links.connects(ann, r1)
}

test "loss doesn't put a majority out of reach, but crashes and partitions do" {
  var links = Network(Workload {})
  links.apply(:percent(:lose, 1))
  links.apply(:crash(0))
  expect links.is_lossy() and links.reaches_majority(ann, 3)
  links.apply(:percent(:lose, 0))
  links.apply(each(Fault.crash(1), Fault.partition([r2])))
  expect not links.is_lossy() and not links.reaches_majority(ann, 3)
}

test "messages can be duplicated, reordered and lost, except a node's own" {
  var links = Network(Workload {})
  links.apply(:percent(:duplicate, 100))
  expect links.arrivals(0, ann, r1).size == 2
  links.apply(:percent(:stall, 50))
  expect not List.filled_by(30, now => links.arrivals(now, ann, r1)[0]).is_sorted()
  links.apply(:percent(:lose, 100))
  expect links.arrivals(7, ann, r1) == [] and links.arrivals(7, r1, r1) == [7]
}
