// The eight tones by number, for proofs. The sluices' tones come first, and then the actions'.

import ../commands { Action, Sluice }
import ./fourier { Hertz }

pub type Lane = Int where 0 <= it < 8

pub const all: [Lane; 8] = [0, 1, 2, 3, 4, 5, 6, 7]

// This comes from commands.stet, so a wrong or misplaced coefficient fails the proofs.
pub fn pitch_of(lane: Lane) -> Hertz {
  claim every sluice: Sluice {
    if lane == Int(sluice) { result == sluice.hertz }
  }

  claim every action: Action {
    if lane == Int(action) + 4 { result == action.hertz }
  }

  if lane < 4 { Sluice.all[lane].hertz } else { Action.all[lane - 4].hertz }
}
