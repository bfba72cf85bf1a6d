// Two senders who talk at once can't make one's sluice count with the other's action.

import ../commands { Command }
import ../goertzel { measure }
import ../pairs { command_in }
import ./fourier { size_of_energy, unit }
import ./lanes { Lane, pitch_of }
import ./lengths { root_is_at_least }
import ./signals { plus, size_of_sum }
import ./sounds {
  Sound, compare_energies, energy_in, filter_measures, filter_picks_up, high_lane, is_nearly,
  low_lane,
}

// Whether a block holds two commands at any levels, so either may be silent. Each one's tones are
// within 0.5% of their pitch and 6 dB of each other, and all else is 30 dB below both tones of one.
pub spec fn is_mix(block: [i16], first: Command, second: Command) -> Bool {
  opaque

  any a: Sound {
    any b: Sound { is_mix_of(block, first, a, second, b) }
  }
}

spec fn is_mix_of(block: [i16], first: Command, a: Sound, second: Command, b: Sound) -> Bool {
  a.sends(first, :clear)
    and b.sends(second, :clear)
    and is_nearly(block, plus(a.signal(), b.signal()), max(a.weaker(), b.weaker()))
}

pub spec fn crossed(first: Command, second: Command) -> Command {
  Command { sluice: first.sluice, action: second.action }
}

pub proof fn a_mix_is_not_crossed(block: [i16], first: Command, second: Command) {
  require block.size == 80, first.sluice != second.sluice, first.action != second.action
  require is_mix(block, first, second)
  claim command_in(measure(block)) != crossed(first, second)

  prove every a: Sound {
    every b: Sound {
      if is_mix_of(block, first, a, second, b) {
        command_in(measure(block)) != crossed(first, second)
      }
    }
  } by {
    sounds_are_not_crossed(block, first, a, second, b)
  }
}

proof fn sounds_are_not_crossed(block: [i16], first: Command, a: Sound, second: Command, b: Sound) {
  require first.sluice != second.sluice, first.action != second.action
  require is_mix_of(block, first, a, second, b)
  claim command_in(measure(block)) != crossed(first, second)

  energies = measure(block)
  (sluice, rival_sluice) = (low_lane(first), low_lane(second))
  (action, rival_action) = (high_lane(second), high_lane(first))
  if command_in(energies) == crossed(first, second) {
    root_is_at_least(40 * unit * unit * energy_in(energies, sluice), 4000 * unit)
    compare_energies(energy_in(energies, sluice), energy_in(energies, rival_sluice))
    compare_energies(energy_in(energies, action), energy_in(energies, rival_action))
    root_is_at_least(40 * unit * unit * energy_in(energies, action), 4000 * unit)
    filter_hears(block, first, a, second, b, sluice)
    filter_hears(block, first, a, second, b, rival_sluice)
    filter_hears(block, first, a, second, b, action)
    filter_hears(block, first, a, second, b, rival_action)
    pair_leads_by_little(
      energy_in(energies, sluice),
      energy_in(energies, action),
      energy_in(energies, rival_sluice),
      energy_in(energies, rival_action),
    )
  }
}

// Whether two rivals are at least 27.8% of a pair's size, both together and larger against larger.
spec fn are_rivals(low: Int, high: Int, first: Int, second: Int) -> Bool {
  1000 * (first + second) >= 278 * (low + high)
    and 1000 * max(first, second) >= 278 * max(low, high)
}

// Such rivals have at least a thirteenth of the pair's energy.
proof fn pair_leads_by_little(low: Int, high: Int, first: Int, second: Int) {
  require low >= 0, high >= 0, first >= 0, second >= 0

  spec first_size = max(size_of_energy(first) - 1, 0)
  spec second_size = max(size_of_energy(second) - 1, 0)

  require are_rivals(size_of_energy(low), size_of_energy(high), first_size, second_size)

  claim low + high <= 13 * (first + second)

  (x, y) = (size_of_energy(low), size_of_energy(high))
  squares_add_to_more(
    278 * max(x, y),
    278 * min(x, y),
    1000 * max(first_size, second_size),
    1000 * min(first_size, second_size),
  )
}

proof fn squares_add_to_more(large: Int, small: Int, larger: Int, other: Int) {
  require 0 <= small <= large <= larger, other >= 0, larger + other >= large + small
  claim larger * larger + other * other >= large * large + small * small
}

// Whether a filter heard its own sender's tone, give or take leaks, noise and rounding. These are
// in thousandths of an amplitude.
spec fn is_heard(size: Int, own: Sound, other: Sound, is_low: Bool) -> Bool {
  (tone, partner) = if is_low { (own.low, own.high) } else { (own.high, own.low) }
  (beside, across) = if is_low { (other.low, other.high) } else { (other.high, other.low) }
  slack = 87 * beside.amplitude()
    + 33 * (partner.amplitude() + across.amplitude())
    + 32 * max(own.weaker(), other.weaker())
    + 1001 * unit
  954 * tone.amplitude() - slack <= 25 * size <= 1001 * tone.amplitude() + slack
}

proof fn filter_hears(
  block: [i16],
  first: Command,
  a: Sound,
  second: Command,
  b: Sound,
  lane: Lane,
) {
  require first.sluice != second.sluice, first.action != second.action
  require is_mix_of(block, first, a, second, b)

  spec size = size_of_energy(energy_in(measure(block), lane))
  claim if lane == low_lane(first) { is_heard(size, a, b, is_low: true) }
  claim if lane == high_lane(first) { is_heard(size, a, b, is_low: false) }
  claim if lane == low_lane(second) { is_heard(size, b, a, is_low: true) }
  claim if lane == high_lane(second) { is_heard(size, b, a, is_low: false) }

  filter_measures(block, plus(a.signal(), b.signal()), max(a.weaker(), b.weaker()), lane)
  filter_picks_up(a, first, :clear, lane)
  filter_picks_up(b, second, :clear, lane)
  size_of_sum(a.signal(), b.signal(), pitch_of(lane))
}
