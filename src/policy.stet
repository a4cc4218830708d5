// Which mode the service starts in, and which one each cause of a switch leads to.
import ./epochs { Epoch, Mode }
import ./messages { Cause }
import ./modes { Modes }

// The service starts in the quickest mode that's listed, led by r1.
pub fn first_epoch(modes: Modes) -> Epoch {
  Epoch { number: 0, mode: this_or_sturdier(:direct, modes), leader: 0 }
}

// Returns none if the service should stay where it is.
pub fn next_mode(cause: Cause, current: Mode, modes: Modes) -> Mode? {
  match cause {
    :contention(_) => this_or_sturdier(:chain, modes)
    :timeout(_) => :majority
    :quiet => if modes.has(:direct) { :direct } else { none }
    :recovered(is_quiet) => {
      // The service is in the majority mode, and leaves it only for a quicker one.
      best = this_or_sturdier(if is_quiet { :direct } else { :chain }, modes)
      if best is :majority { none } else { best }
    }
    :operator(_) | :told_to_lead(_) => this_or_sturdier(current, modes)
  }
}

// Returns this mode if it's listed, or else the next sturdier one that is.
fn this_or_sturdier(mode: Mode, modes: Modes) -> Mode {
  if modes.has(mode) { mode } else if mode is :direct and modes.chain { :chain } else { :majority }
}
