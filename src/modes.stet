// The list of modes that the operator allows.
import ./epochs { Mode }

// The majority is always listed, since only it can carry on after a failure.
pub data Modes { direct: Bool, chain: Bool }

pub const all_modes = Modes { direct: true, chain: true }
pub const majority_only = Modes { direct: false, chain: false }

pub fn Modes.has(self, mode: Mode) -> Bool {
  match mode {
    :direct => @direct
    :chain => @chain
    :majority => true
  }
}

pub fn Modes.words(self) -> Text {
  Mode.all.filter(mode => @has(mode)).map(mode => mode.name).join(" ")
}
