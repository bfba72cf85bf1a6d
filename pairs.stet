// Decides whether one block holds a command's pair of tones.

must not panic

import ./commands { Action, Command, Sluice }
import ./goertzel { Energies, Energy, Source, block_size }

// The two tones together have to hold this many fortieths of the energy. A voice is much more like
// a pair of tones without its low sounds, so it's 87.5% of what's left, and 60% of a whole block.
// At 85%, chatter imitates a command about every 40 hours. At 90%, the pump hides too many.
table min_share(source: Source) -> u8 {
  :whole => 24
  :left  => 35
}

// One tone may have up to six times the other's energy, which is 7.8 dB.
const max_imbalance = 6

// Each tone has to have over six times the energy of any other in its group.
const min_lead = 6

// The pair has to have over 13 times the energy of the two groups' runners-up together. If it's
// really one sender's sluice and another's action, then their other tones hold it to 4 times. Being
// off pitch, faint noise and clipping can raise that to over 12.
const min_pair_lead = 13

// Each tone has to have an amplitude of 100, which is 50 dB below full volume, so that faint
// crosstalk on an idle wire moves nothing.
const min_tone_energy = 100 * 100 * block_size / 2

// Returns the command whose tones count in a block, if there is one.
pub fn command_in(energies: Energies) -> Command? {
  claim never panics
  claim terminates
  claim every command: Command { (result == command) == counts(command, energies) }

  (sluice, low_rival) = try leader(energies.sluices)
  (action, high_rival) = try leader(energies.actions)
  low = energies.sluices[sluice]
  high = energies.actions[action]

  is_loud = min(low, high) >= min_tone_energy
  is_balanced = max(low, high) <= max_imbalance * min(low, high)
  holds_most = 40 * (low + high) >= Int(min_share(energies.source)) * energies.total
  is_alone = low + high > min_pair_lead * (low_rival + high_rival)
  if not (is_loud and is_balanced and holds_most and is_alone) { return none }

  Command { sluice: Sluice.all[sluice], action: Action.all[action] }
}

type Position = Int where 0 <= it < 4

// Returns the position of the tone that stands clear of the rest of its group, if one does, and the
// runner-up's energy.
fn leader(group: [Energy; 4]) -> (Position, Energy)? {
  claim every k in 0..4 {
    if stands_clear(group, k) { result == (k, strongest_other(group, k)) }
  }

  claim if result is some((k, _)) { stands_clear(group, k) }

  var best: Position = 0, runner_up: Energy = 0
  for k in 1..4 {
    runner_up = max(runner_up, min(group[k], group[best]))
    if group[k] > group[best] { best = k }
  }

  if group[best] > min_lead * runner_up { (best, runner_up) } else { none }
}

// The rule, as README.md words it. It has its own copy of each number, so that a slip in the
// constants above is caught.
spec fn counts(command: Command, energies: Energies) -> Bool {
  low = energies.sluices[Int(command.sluice)]
  high = energies.actions[Int(command.action)]
  rivals = strongest_other(energies.sluices, Int(command.sluice))
    + strongest_other(energies.actions, Int(command.action))
  holds_most = match energies.source {
    :whole => 5 * (low + high) >= 3 * energies.total
    :left => 8 * (low + high) >= 7 * energies.total
  }

  holds_most
    and low <= 6 * high
    and high <= 6 * low
    and low >= 400_000
    and high >= 400_000
    and stands_clear(energies.sluices, Int(command.sluice))
    and stands_clear(energies.actions, Int(command.action))
    and low + high > 13 * rivals
}

spec fn strongest_other(group: [Energy; 4], position: Int) -> Int {
  require 0 <= position < 4

  max(group[(position + 1) % 4], max(group[(position + 2) % 4], group[(position + 3) % 4]))
}

spec fn stands_clear(group: [Energy; 4], position: Int) -> Bool {
  require 0 <= position < 4

  every other in 0..4 { other == position or group[position] > 6 * group[other] }
}

// Two senders who talk at once, to different sluices about different actions, can't have one's
// sluice carry out the other's action, so long as each one's own tones are within 6 dB.
pub proof fn senders_are_not_crossed(energies: Energies, first: Command, second: Command) {
  require first.sluice != second.sluice, first.action != second.action
  require energies.sluices[Int(first.sluice)] <= 4 * energies.actions[Int(first.action)]
  require energies.actions[Int(second.action)] <= 4 * energies.sluices[Int(second.sluice)]
  claim command_in(energies) != Command { sluice: first.sluice, action: second.action }
}
