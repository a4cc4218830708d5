import random

test "every kind of line is read" {
  workload = parse("""
    replicas 5  # a comment
    seed 9
    delay 1 4
    modes majority chain

    at 7 partition r5 bob
    at 0 ann put stock -3
    at 1 bob add stock 2 times 4
    at 2 ann get stock times 3 every 10
    at 8 heal
    at 9 crash r1
    at 10 restart r1
    at 11 lose 5%
    at 12 modes direct majority
    at 13 lead r5
    """)

  expect workload == Workload {
    replicas: 5,
    seed: 9,
    least_delay: 1,
    most_delay: 4,
    modes: Modes { direct: false, chain: true },
    clients: Map.of_pairs([("ann", 0), ("bob", 1)]),
    steps: [
      (7, :fault(:partition([:replica(4), :client(1)]))),
      (0, :requests(Batch { client: 0, operation: on_stock(:put(-3)) })),
      (1, :requests(Batch { client: 1, operation: on_stock(:add(2)), times: 4 })),
      (2, :requests(Batch { client: 0, operation: on_stock(:get), times: 3, interval: 10 })),
      (8, :fault(:partition([]))),
      (9, :fault(:crash(0))),
      (10, :fault(:restart(0))),
      (11, :fault(:percent(:lose, 5))),
      (12, :modes(Modes { direct: true, chain: false })),
      (13, :lead(4)),
    ],
    requests: 8,
  }
}

fn on_stock(action: Action) -> Operation { Operation { key: "stock", action } }

fn problem_in(text: Str) -> Text {
  _ = parse(text) catch line { return "{line.number}: {line.problem}" }
  "no problem"
}

test "a mistake is reported with its line" {
  expect problem_in("\nreplicas 0") == "2: the number of replicas has to be from 1 to 99, but is 0"
  expect problem_in("delay 5 4") == "1: the most delay has to be from 5 to 60000, but is 4"
  expect problem_in("seed -1") == "1: -1 isn't a valid seed"
  expect problem_in("at 0 crash r3\nreplicas 2") == "2: settings go above the first `at` line"
  expect problem_in("at 0 crash r4") == "1: expected a replica from r1 to r3, but got r4"
  expect problem_in("at 0 partition bob") == "1: no client is called bob"
  expect problem_in("at 0 r9 get x") == "1: a client can't be called r9"
  expect problem_in("at 0 ann put x y") == "1: expected a 64-bit whole number, but got y"
  expect problem_in("at 0 lose 101%") == "1: the percentage has to be from 0 to 100, but is 101"
  expect problem_in("at 1 ann get x times 2 every 1000000000")
    == "1: the last request would come after 1000000000 ms"
  expect problem_in("at 0 ann get {Char(u8(27))}") == "1: the line has a control character"
  expect problem_in("at 0 ann get x every 2").starts_with("1: a request can only end with")
  expect problem_in("at 0 ann put x").starts_with("1: expected `CLIENT get KEY`")
  expect problem_in("at 0").starts_with("1: expected `replicas N`")
}

test "a list of modes has the majority, and no unknown or repeated word" {
  modes = each("modes", "at 5 modes")
  expect problem_in(modes + each("", " direct chain")) == "1: the modes must include majority"
  expect problem_in("{modes} majority quick")
    == "1: expected direct, chain or majority, but got quick"
  expect problem_in("{modes} chain majority chain") == "1: chain is listed twice"
  expect problem_in("at 0 heal\nmodes majority") == "2: settings go above the first `at` line"
  expect problem_in("at 0 modes get x") == "1: a client can't be called modes"
}

test "a lead line names one replica, and no client is called lead" {
  name = each("r0", "r4", "r02", "ann")
  expect problem_in("at 0 ann get x\nat 5 lead {name}")
    == "2: expected a replica from r1 to r3, but got {name}"
  expect problem_in("at 0 lead{each("", " r1 r2")}").contains("`crash|restart|lead REPLICA`")
  expect problem_in("at 0 lead get x") == "1: a client can't be called lead"
  expect problem_in("at 0 ann get lead") == "no problem"
}

test "the last setting of the modes counts" {
  expect parse("modes chain majority\nmodes direct majority").modes
    == Modes { direct: true, chain: false }
}

test "a billion requests are refused" {
  expect problem_in("at 0 ann add x 1 times 1000000000")
    == "1: too many requests: the most for 3 replicas is 3333333"
}

test "a line that's over the limit keeps any other message, and an earlier mistake comes first" {
  expect problem_in("at 0 ann get x times 1000000001")
    == "1: the count has to be from 1 to 1000000000, but is 1000000001"
  expect problem_in("at 0 ann get x times 1000000000 every 2")
    == "1: the last request would come after 1000000000 ms"
  expect problem_in("at 0 r9 get x times 1000000000") == "1: a client can't be called r9"
  expect problem_in("at 0 crash r4\nat 0 ann get x times 1000000000")
    == "1: expected a replica from r1 to r3, but got r4"
}

test "the number of replicas can't be raised once the requests are counted" {
  expect problem_in("at 0 ann get x times 3333333\nreplicas 99")
    == "2: settings go above the first `at` line"
}

// The requests are split at random among lines and clients, with other kinds of line in between.
fn workload_of_size(seed: u32, replicas: ReplicaCount, requests: Int) -> List<Text> {
  var rng = random.new(seed), lines: List<Text> = ["replicas {replicas}"], left = requests
  while left > 0 {
    if rng.below(2) == 0 { lines.push(["", "# times 9", "at 3 crash r1"][rng.below(3)]) }
    times = if rng.below(4) == 0 { 1 } else { rng.between(1, left) }
    request = "at {rng.below(50)} c{rng.below(3)} {["get x", "put x 5", "add y 9"][rng.below(3)]}"
    pace = if rng.below(2) == 0 { "" } else { " every {rng.below(50)}" }
    lines.push(if times == 1 { request } else { "{request} times {times}{pace}" })
    left -= times
  }

  lines
}

test "a workload is accepted up to the limit, and refused at the line that passes it" (seed: u32) {
  replicas = each(1, 2, 3, 7, 64, 99, 1 + Int(seed) % 99)
  most = 10_000_000 / replicas
  full = workload_of_size(seed, replicas, most) + ["at 9 heal"]
  expect problem_in(full.join("\n")) == "no problem"

  extra = each("at 0 c0 get x", "at 0 dee put x 1 times 1000000000")
  cluster = if replicas == 1 { "1 replica" } else { "{replicas} replicas" }
  expect problem_in((full + [extra, "at 0 c1 get x", "nonsense"]).join("\n"))
    == "{full.size + 1}: too many requests: the most for {cluster} is {most}"
}

const vocabulary: List<Text> = [
  "ann", "get", "add", "times", "every", "partition", "crash", "lose", "r1", "0", "-1",
  "1000000000", "9223372036854775807", "modes", "majority", "lead",
]

test "no mix of words makes the parser panic" (picks: List<u8>) {
  words = picks.map(pick => vocabulary[pick % vocabulary.size]).join(" ")
  _ = problem_in(each("at 5 ", "at 5 ann get x ", "delay ") + words)
}
