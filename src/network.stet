// The simulated network, which decides whether and when each message arrives.
import random
import ./epochs { ReplicaCount, ReplicaId, majority_of }
import ./workload { Fault, Mishap, Node, Workload }

// A stalled message is held up for as much as this many of the longest ordinary delays.
const stall_factor = 40

pub type Network {
  rng: random.Rng,
  least_delay: Int,
  most_delay: Int,
  crashed: Set<ReplicaId> = Set(),
  cut_off: Set<Node> = Set(),
  percents: Map<Mishap, Int> = Map(),
  last_arrivals: Map<(Node, Node), Int> = Map(),
}

pub fn Network.new(plan: Workload) -> Network {
  Network { rng: random.new(plan.seed), least_delay: plan.least_delay, most_delay: plan.most_delay }
}

pub fn Network.apply(edit self, fault: Fault) {
  match fault {
    :crash(id) => _ = @crashed.add(id)
    :restart(id) => _ = @crashed.swap_remove(id)
    :partition(nodes) => @cut_off = Set.of(nodes)
    :percent(mishap, percent) => @percents[mishap] = percent
  }
}

pub fn Network.is_down(self, id: ReplicaId) -> Bool { @crashed.has(id) }

// A message needs this to hold both when it's sent and when it arrives.
pub fn Network.connects(self, from: Node, to: Node) -> Bool {
  if to is :replica(id) and @is_down(id) { return false }
  @cut_off.has(from) == @cut_off.has(to)
}

pub fn Network.is_lossy(self) -> Bool { @percents.get(:lose) is some(percent) and percent > 0 }

// More than half of the replicas are up, and on this node's side of any partition.
pub fn Network.reaches_majority(self, from: Node, replicas: ReplicaCount) -> Bool {
  var reached = 0
  for id in 0..replicas {
    if @connects(from, :replica(id)) { reached += 1 }
  }

  reached >= majority_of(replicas)
}

// Returns when each copy of a message arrives. A lost message has no copies.
pub fn Network.arrivals(edit self, now: Int, from: Node, to: Node) -> List<Int> {
  if from == to { return [now] }
  if not @connects(from, to) or @strikes(:lose) { return [] }

  var times: List<Int> = [@arrival(now, from, to)]
  if @strikes(:duplicate) { times.push(@arrival(now, from, to)) }
  times
}

// Messages between two nodes stay in order, unless one stalls.
fn Network.arrival(edit self, now: Int, from: Node, to: Node) -> Int {
  at = now + @rng.between(@least_delay, @most_delay)
  if @strikes(:stall) { return at + @rng.between(1, stall_factor * @most_delay) }

  edit last = @last_arrivals.get_or_insert((from, to), at)
  last = max(last, at)
  last
}

fn Network.strikes(edit self, mishap: Mishap) -> Bool {
  percent = @percents.get(mishap) else return false
  @rng.below(100) < percent
}
