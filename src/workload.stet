// What a simulation is asked to do, and the text format that says it. README.md describes that.
import ./epochs { Mode, ReplicaCount, ReplicaId, max_replicas }
import ./history { Action, ClientId, Operation }
import ./modes { Modes }

// The last millisecond at which a workload can make something happen. It's about 11 days in.
pub const last_moment = 1_000_000_000

const max_delay = 60_000

// A run is kept in memory, where every replica holds every request. This limits those copies.
const max_request_copies = 10_000_000

pub type Node = replica(ReplicaId) | client(ClientId)
pub type Mishap = lose | duplicate | stall

pub type Fault =
  | crash(ReplicaId)
  | restart(ReplicaId)
  // These nodes are cut off from the rest. With none, the network is whole.
  | partition(List<Node>)
  | percent(Mishap, Int)

// A client wants this operation done a number of times, with `interval` milliseconds between them.
pub data Batch { client: ClientId, operation: Operation, times: Int = 1, interval: Int = 0 }

pub type Step = requests(Batch) | fault(Fault) | modes(Modes) | lead(ReplicaId)

pub data Workload {
  replicas: ReplicaCount = 3,
  seed: u64 = 1,
  least_delay: Int = 2,
  most_delay: Int = 5,
  modes: Modes? = none,  // Without this setting, every mode is listed.
  clients: Map<Text, ClientId> = Map(),
  steps: List<(Int, Step)> = [],  // Each has its time, in milliseconds.
  requests: Int = 0,              // This counts every repeat in `steps`.
}

spec fn requests_in(plan: Workload) -> Int {
  plan.steps.sum(((_, step)) => if step is :requests(batch) { batch.times } else { 0 })
}

pub spec fn is_within_limit(plan: Workload) -> Bool {
  requests_in(plan) * plan.replicas <= 10_000_000
}

pub data InvalidLine { number: Int, problem: Text }
type Problem { text: Text }

const keywords: List<Text> = [
  "get", "put", "add", "crash", "restart", "partition", "heal", "lose", "duplicate", "stall",
  "modes", "lead",
]

pub fn replica_name(id: ReplicaId) -> Text { "r{id + 1}" }

pub fn parse(text: Str) -> Workload {
  claim if succeeds { is_within_limit(result) }

  lines = text.lines().map(line => line.cut('#').0)
  var workload = Workload {}

  // The clients are found first, so that a partition can name one above its first request.
  for line in lines {
    if line.words().list() is ["at", _, name, "get" | "put" | "add", ..] and is_client_name(name) {
      _ = workload.clients.get_or_insert(name, workload.clients.size)
    }
  }

  for index, line in lines {
    invariant workload.requests == requests_in(workload) and is_within_limit(workload)

    workload.add_line(line.words().list()) catch problem {
      fail InvalidLine { number: index + 1, problem: problem.text }
    }
  }

  workload
}

pub fn Workload.has_modes_line(self) -> Bool {
  @modes is not none or @steps.any(((_, step)) => step is :modes(_))
}

// Has the workload run under this list from start to end.
pub fn Workload.replace_modes_lines(edit self, modes: Modes) {
  claim if is_within_limit(old self) { is_within_limit(self) }

  @modes = modes
  @steps.retain(((_, step)) => step is not :modes(_))
}

fn is_client_name(name: Str) -> Bool {
  is_like_replica = name.strip_prefix("r") is some(rest) and rest.to_u64() is not none
  not is_like_replica and not keywords.has(name)
}

fn Workload.add_line(edit self, words: [Str]) {
  if words.any(word => word.char_list().any(char => char.is_unsafe_to_print())) {
    fail Problem { text: "the line has a control character" }
  }

  match words {
    [] => {}
    ["at", time, _, ..] => {
      at = number(time, "the time", 0, last_moment)
      step = @step(at, words[2..])
      if step is :requests(batch) { @count_requests(batch.times) }
      @steps.push((at, step))
    }
    ["replicas" | "seed" | "delay" | "modes", ..] if not @steps.is_empty() => {
      fail Problem { text: "settings go above the first `at` line" }
    }
    ["replicas", count] => @replicas = number(count, "the number of replicas", 1, max_replicas)
    ["seed", seed] => @seed = seed.to_u64() else fail Problem { text: "{seed} isn't a valid seed" }
    ["delay", least, most] => {
      @least_delay = number(least, "the least delay", 1, max_delay)
      @most_delay = number(most, "the most delay", @least_delay, max_delay)
    }
    ["modes", ..] => @modes = mode_list(words[1..])
    else => fail Problem {
      text: "expected `replicas N`, `seed N`, `delay MS MS`, `modes MODE...` or `at MS EVENT`",
    }
  }
}

fn Workload.count_requests(edit self, more: Int) {
  most = max_request_copies / @replicas
  if @requests + more > most {
    cluster = @replicas.with_noun("replica", "replicas")
    fail Problem { text: "too many requests: the most for {cluster} is {most}" }
  }

  @requests += more
}

fn Workload.step(self, at: Int, words: [Str]) -> Step {
  match words {
    [name, "get", key, ..] => @batch(at, name, key, :get, words[3..])
    [name, "put", key, value, ..] => @batch(at, name, key, :put(amount(value)), words[4..])
    [name, "add", key, value, ..] => @batch(at, name, key, :add(amount(value)), words[4..])
    ["crash", name] => :fault(:crash(@replica(name)))
    ["restart", name] => :fault(:restart(@replica(name)))
    ["partition", _, ..] => :fault(:partition(words[1..].map(name => @node(name))))
    ["heal"] => :fault(:partition([]))
    ["modes", ..] => :modes(mode_list(words[1..]))
    ["lead", name] => :lead(@replica(name))
    [word, share] if Mishap.from_name(word) is some(mishap) => {
      :fault(:percent(mishap, number(share.trim_suffix("%"), "the percentage", 0, 100)))
    }
    else => fail Problem {
      text: "expected `CLIENT get KEY`, `CLIENT put|add KEY N`, `crash|restart|lead REPLICA`, "
        + "`partition NODE...`, `heal`, `lose|duplicate|stall N%` or `modes MODE...`",
    }
  }
}

fn Workload.batch(self, at: Int, name: Str, key: Str, action: Action, options: [Str]) -> Step {
  client = @clients.get(name) else fail Problem { text: "a client can't be called {name}" }
  (count, gap) = match options {
    [] => ("1", "0")
    ["times", count] => (count, "0")
    ["times", count, "every", gap] => (count, gap)
    else => fail Problem { text: "a request can only end with `times N` or `times N every MS`" }
  }

  times = number(count, "the count", 1, last_moment)
  interval = number(gap, "the interval", 0, last_moment)
  if at + (times - 1) * interval > last_moment {
    fail Problem { text: "the last request would come after {last_moment} ms" }
  }

  :requests(Batch { client, operation: Operation { key, action }, times, interval })
}

fn Workload.node(self, name: Str) -> Node {
  if not is_client_name(name) { return :replica(@replica(name)) }
  :client(@clients.get(name) else fail Problem { text: "no client is called {name}" })
}

fn Workload.replica(self, name: Str) -> ReplicaId {
  for id in 0..@replicas {
    if replica_name(id) == name { return id }
  }

  fail Problem { text: "expected a replica from r1 to r{@replicas}, but got {name}" }
}

fn mode_list(words: [Str]) -> Modes {
  var listed = Set<Mode>()
  for word in words {
    mode = Mode.from_name(word)
      else fail Problem { text: "expected direct, chain or majority, but got {word}" }
    if not listed.add(mode) { fail Problem { text: "{word} is listed twice" } }
  }

  if not listed.has(:majority) { fail Problem { text: "the modes must include majority" } }
  Modes { direct: listed.has(:direct), chain: listed.has(:chain) }
}

fn amount(word: Str) -> Int {
  word.to_int() else fail Problem { text: "expected a 64-bit whole number, but got {word}" }
}

fn number(word: Str, what: Str, least: Int, most: Int) -> Int {
  if word.to_int() is some(value) and least <= value <= most { return value }
  fail Problem { text: "{what} has to be from {least} to {most}, but is {word}" }
}
