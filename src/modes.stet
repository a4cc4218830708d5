// The list of modes that the operator allows.
import ./epochs { Epoch, Mode }

// The majority is always listed, since only it can carry on after a failure.
pub data Modes { direct: Bool, chain: Bool }

pub const all_modes = Modes { direct: true, chain: true }
pub const majority_only = Modes { direct: false, chain: false }

pub fn Modes.has(self, mode: Mode) -> Bool {
  match mode {
    :direct => @direct
    :chain => @chain
    :majority => true
  }
}

// Returns this mode if it's listed, or else the next sturdier one that is.
pub fn Modes.this_or_sturdier(self, mode: Mode) -> Mode {
  if @has(mode) { mode } else if mode is :direct and @chain { :chain } else { :majority }
}

pub fn Modes.words(self) -> Text {
  Mode.all.filter(mode => @has(mode)).map(mode => mode.name).join(" ")
}

// The service starts in the quickest mode that's listed, led by r1.
pub fn Modes.first_epoch(self) -> Epoch {
  mode: Mode = if @direct { :direct } else if @chain { :chain } else { :majority }
  Epoch { number: 0, mode, leader: 0 }
}
