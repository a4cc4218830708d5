// Generates workloads from a seed. Some of these call `each`, so a test tries all that they offer.
import random
import ../epochs { ReplicaCount }
import ../workload { Mishap, Workload }
import ./faults { Hazard, draw_fault, draw_replica }

pub type FewReplicas = Int where 1 <= it <= 7

pub type SpareReplicas = Int where 3 <= it <= 25

pub const mode_lists: List<Text> = [
  "direct chain majority",
  "direct majority",
  "chain majority",
  "majority",
]

// A setting of the modes, and up to a dozen changes in the first `span` ms. They're in no order,
// and some come in the same millisecond, or closer together than a switch takes.
pub fn with_mode_lines(text: Str, seed: u32, span: Int) -> Text {
  var rng = random.new(u64(seed) + 1), lines = "modes {mode_lists[rng.below(4)]}\n{text}\n", at = 0
  for _ in 0..rng.below(13) {
    at = if rng.below(3) == 0 { at + rng.below(2) * rng.below(20) } else { rng.below(span) }
    lines += "at {at} modes {mode_lists[rng.below(4)]}\n"
  }

  lines
}

// Up to eight `lead` lines in the first `span` ms, which bunch together in the same way.
pub fn with_lead_lines(text: Str, seed: u32, replicas: ReplicaCount, span: Int) -> Text {
  var rng = random.new(u64(seed) + 2), lines = "{text}\n", at = 0
  for _ in 0..rng.between(1, 8) {
    at = if rng.below(3) == 0 { at + rng.below(2) * rng.below(20) } else { rng.below(span) }
    lines += "at {at} lead {draw_replica(edit rng, replicas)}\n"
  }

  lines
}

// A workload as it is, and with a list of modes that keeps changing, each with and without
// `lead` lines.
pub fn variants(text: Str, seed: u32, replicas: ReplicaCount, span: Int) -> List<Text> {
  unled: List<Text> = [text, with_mode_lines(text, seed, span)]
  unled + unled.map(each => with_lead_lines(each, seed, replicas, span))
}

// Clients come and go, and the list changes, but there's no fault.
pub fn calm_workload(seed: u32, replicas: FewReplicas) -> Text {
  var rng = random.new(seed)
  var text = "seed {seed}\nreplicas {replicas}\ndelay 1 {rng.between(1, 20)}\n"
  for client in 0..rng.below(4) {
    text += "at {rng.below(1000)} c{client} add x 1 times 20 every {rng.below(100)}\n"
  }

  with_lead_lines(each(text, with_mode_lines(text, seed, span: 2000)), seed, replicas, span: 2000)
}

// Faults strike for three seconds. After that, only a minority of the replicas stays down.
pub fn stormy_workload(seed: u32, replicas: FewReplicas) -> Text {
  var rng = random.new(seed)
  var text = "seed {seed}\nreplicas {replicas}\ndelay 1 {rng.between(1, 9)}\n"
  for client in 0..4 {
    for operation in ["add x 1", "get x", "put y {client}", "add y 2"] {
      text += "at {rng.below(3000)} c{client} {operation} times 10 every {rng.below(150)}\n"
    }
  }

  for _ in 0..6 {
    others: List<Text> = [draw_replica(edit rng, replicas), "c{rng.below(4)}"]
    mishap = Mishap.all[rng.below(3)]
    fault = draw_fault(edit rng, replicas, [:crash, :partition(others), :mishap(mishap, 40)])
    text += fault.draw_lines(edit rng, strikes_before: 2200, lasts_under: 800)
  }

  for _ in 0..(replicas - 1) / 2 { text += "at 3000 crash {draw_replica(edit rng, replicas)}\n" }
  text
}

// Clients are cut off with a few replicas each, so rival attempts abound. A fault may be for good.
fn divided_workload(seed: u32, replicas: FewReplicas) -> Text {
  var rng = random.new(seed)
  var text = "seed {seed}\nreplicas {replicas}\ndelay 1 {rng.between(1, 9)}\n"
  text += "at 0 stall {rng.below(2) * rng.below(40)}%\n"
  for client in 0..3 {
    text += "at {rng.below(1000)} c{client} add x 1 times {rng.between(1, 12)} every {rng.below(300)}\n"
    company = List.filled_by(rng.below(3), _ => draw_replica(edit rng, replicas))
    cut_off = Hazard.partition(company + ["c{client}"])
    fault = draw_fault(edit rng, replicas, [:crash, cut_off, cut_off, cut_off])
    text += fault.draw_lines(edit rng, strikes_before: 1000, lasts_under: 3000, for_good_one_in: 4)
  }

  text
}

pub fn troubled_workload(seed: u32, replicas: FewReplicas) -> Text {
  text = each(divided_workload(seed, replicas), stormy_workload(seed, replicas))
  each(variants(text, seed, replicas, span: 3000))
}

// Every message stalls. With the longest delays, that may take most of the longest timeout.
pub fn stalled_workload(seed: u32, replicas: FewReplicas) -> Workload {
  plan = workload.parse("{divided_workload(seed, replicas)}at 0 stall 100%")
  Workload { ..plan, most_delay: 60_000 }
}

// Replicas are told to lead, and most are cut off or crash as they try, so that the last switch
// often never finishes. A client may bring a switch of its own, before or after that one begins.
pub fn stranded_workload(seed: u32, replicas: FewReplicas) -> Text {
  var rng = random.new(seed), text = "seed {seed}\nreplicas {replicas}\ndelay 2 3\n"
  if rng.below(4) > 0 { text += "at {rng.below(40)} c0 get x times 3 every 60\n" }
  for _ in 0..rng.between(1, 3) {
    (at, leader) = (rng.below(120), draw_replica(edit rng, replicas))
    for _ in 0..rng.between(1, 3) { text += "at {at} lead {leader}\n" }
    fault =
      ["crash {leader}", "partition {leader} {draw_replica(edit rng, replicas)}"][rng.below(2)]
    text += "at {at + rng.below(8)} {fault}\n"
  }

  each(text, with_mode_lines(text, seed, span: 120))
}

// Heavy loss lasts, so clients give up. Long afterward, lead lines and new requests stir up the
// work that the replicas were holding for them.
pub fn hopeless_workload(seed: u32, replicas: FewReplicas) -> Text {
  var rng = random.new(seed)
  var text = "seed {seed}\nreplicas {replicas}\nat 0 lose {rng.between(55, 85)}%\n"
  for client in 0..3 {
    text += "at 0 c{client} add x 1 times 3\nat {rng.below(workload.last_moment)} c{client} get x\n"
  }

  text += "at {rng.below(workload.last_moment)} late get x\n"
  each(variants(text, seed, replicas, span: workload.last_moment))
}

// Any share of each mishap strikes a crowd for a while, and a replica is down for part of that.
pub fn noisy_workload(seed: u32, replicas: ReplicaCount) -> Workload {
  var rng = random.new(seed), text = "seed {seed}\nreplicas {replicas}\n"
  span = 100 * (replicas + 3)
  for client in 0..rng.between(2, 5) { text += "at 0 c{client} add x 1 times 6\n" }
  for mishap in Mishap.all {
    share = if mishap is :duplicate { rng.below(101) } else { rng.below(2) * rng.below(101) }
    text += "at {rng.below(span / 4)} {mishap.name} {share}%\nat {span} {mishap.name} 0%\n"
  }

  replica = draw_replica(edit rng, replicas)
  text += "at {rng.below(span)} crash {replica}\nat {span} restart {replica}"
  workload.parse(each(variants(text, seed, replicas, span)))
}

// A replica falls behind while a crowd is at work, and then has to be sent what it missed.
pub fn lagging_workload(seed: u32) -> Text {
  var rng = random.new(seed)
  replicas = rng.between(3, 5)
  fault = draw_fault(edit rng, replicas, [:crash, :partition([])])
  var text = "seed {seed}\nreplicas {replicas}\nmodes {mode_lists[rng.below(4)]}\n"
  (down_at, back_at) = (rng.below(2) * 200, rng.between(300, 350))
  text += fault.lines(down_at, back_at)
  if rng.below(2) == 0 {
    text += "at {back_at - 3} lead {draw_replica(edit rng, replicas)}\n"
  }

  text += "at 0 ann add x 1 times 40\n"
  for client in 0..rng.between(100, 200) { text += "at 280 c{client} add x 1 times 8\n" }
  text
}

// r1 is down from the start, and is back at `back_at`, when a crowd of any size has just begun.
pub data Outage { text: Text, most_delay: Int, back_at: Int }

pub fn crowded_outage(seed: u32, replicas: SpareReplicas) -> Outage {
  var rng = random.new(seed)
  most_delay = rng.between(1, 60)
  crowd_at = 4 * (replicas + 3) * (most_delay + 1)
  back_at = crowd_at + rng.below(4 * most_delay)
  var text = "seed {seed}\nreplicas {replicas}\ndelay 1 {most_delay}\n"
  text += "at 0 crash r1\nat 0 ann get x\nat {back_at} restart r1\n"
  clients = rng.between(1, 80)
  for client in 0..clients {
    text += "at {crowd_at} c{client} get x times {6 + 30 / clients}\n"
  }

  Outage { text, most_delay, back_at }
}
