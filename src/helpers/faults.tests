// Draws a fault and its repair, for a generated workload.
import random
import ../epochs { ReplicaCount }
import ../workload { Mishap }

// A kind of fault that a generator may draw.
pub type Hazard =
  | crash
  | partition(others: List<Text>)  // A replica is cut off, together with these nodes.
  | mishap(Mishap, share_below: Int)

// These are a workload's lines, without their times.
pub data Fault { strike: Text, repair: Text }

pub fn draw_replica(edit rng: random.Rng, replicas: ReplicaCount) -> Text {
  "r{rng.between(1, replicas)}"
}

// The hazards are equally likely, so one that's listed twice is drawn twice as often.
pub fn draw_fault(edit rng: random.Rng, replicas: ReplicaCount, hazards: [Hazard]) -> Fault {
  replica = draw_replica(edit rng, replicas)
  match hazards[rng.below(hazards.size)] {
    :crash => Fault { strike: "crash {replica}", repair: "restart {replica}" }
    :partition(others) => Fault {
      strike: "partition {(others + [replica]).join(" ")}",
      repair: "heal",
    }
    :mishap(mishap, share_below) => Fault {
      strike: "{mishap.name} {rng.below(share_below)}%",
      repair: "{mishap.name} 0%",
    }
  }
}

// Without `repaired_at`, the fault is for good.
pub fn Fault.lines(self, at: Int, repaired_at: Int?) -> Text {
  strike = "at {at} {@strike}\n"
  if repaired_at is some(end) { "{strike}at {end} {@repair}\n" } else { strike }
}

// Draws when the fault strikes, and how long it lasts.
pub fn Fault.draw_lines(
  self,
  edit rng: random.Rng,
  strikes_before: Int,
  lasts_under: Int,
  for_good_one_in: Int? = none,
) -> Text {
  at = rng.below(strikes_before)
  is_for_good = for_good_one_in is some(odds) and rng.below(odds) == 0
  @lines(at, if is_for_good { none } else { at + rng.below(lasts_under) })
}
