// A command counts in any block that it fills, if it's clear.

import ../commands { Command }
import ../goertzel { measure }
import ../pairs { command_in }
import ./fourier { signal_of, size_of_energy, unit }
import ./lanes { Lane }
import ./lengths { root_is_at_most, smaller_square, square_is_positive }
import ./loudness { small_samples_add_up }
import ./signals { blend, energy, energy_is_total, energy_of_blend }
import ./sounds {
  Sound, compare_energies, energy_in, filter_measures, filter_picks_up, high_lane, is_nearly,
  is_own, low_lane, noise_in,
}
import ./tones { energy_of_pair }

// Whether a block is what README.md calls clear. The tones are within 0.5% of their pitch and 6 dB
// of each other, at any phases, with amplitudes of 150 or more. All else is 30 dB below the weaker
// one.
pub spec fn is_clear(block: [i16], command: Command) -> Bool {
  opaque

  any sound: Sound { is_clear_sound(block, command, sound) }
}

pub spec fn is_clear_sound(block: [i16], command: Command, sound: Sound) -> Bool {
  sound.sends(command, :clear)
    and sound.weaker() >= 150 * unit
    and is_nearly(block, sound.signal(), sound.weaker())
}

pub proof fn a_clear_block_counts(block: [i16], command: Command) {
  require block.size == 80, is_clear(block, command)
  claim command_in(measure(block)) == command

  prove every sound: Sound {
    if is_clear_sound(block, command, sound) { command_in(measure(block)) == command }
  } by {
    clear_sound_counts(block, command, sound)
  }
}

// Samples can't be ideal tones exactly, so this shows that the definition leaves room for rounding.
// Any block is clear whose samples are all within 3 steps of such a pair of tones.
pub proof fn rounding_leaves_a_block_clear(block: [i16], command: Command, sound: Sound) {
  require block.size == 80, sound.sends(command, :clear), sound.weaker() >= 150 * unit
  require every tone in [sound.low, sound.high] {
    max(tone.cosine.abs(), tone.sine.abs()) <= 32_768 * unit
  }

  require every at in 0..80 {
    (unit * unit * block[at] - sound.signal()[at]).abs() <= 3 * unit * unit
  }

  claim is_clear(block, command)

  small_samples_add_up(noise_in(block, sound.signal()), 3 * unit * unit, 80)
}

proof fn clear_sound_counts(block: [i16], command: Command, sound: Sound) {
  require is_clear_sound(block, command, sound)
  claim command_in(measure(block)) == command

  energies = measure(block)
  (low, high) = (low_lane(command), high_lane(command))
  prove every lane in 0..8 {
    if lane != low and lane != high {
      energy_in(energies, if lane < 4 { low } else { high }) > 13 * energy_in(energies, lane)
    }
  } by {
    tone_leads(block, command, sound, if lane < 4 { low } else { high }, lane)
  }

  tone_is_balanced(block, command, sound, low, high)
  tone_is_balanced(block, command, sound, high, low)
  tone_is_kept(block, command, sound, low, sound.low.amplitude())
  tone_is_kept(block, command, sound, high, sound.high.amplitude())
  total_is_little_more(block, command, sound)
  smaller_square(150 * unit, sound.low.amplitude())
  smaller_square(150 * unit, sound.high.amplitude())
}

// A lead of 13 for each tone is enough for the pair as well.
proof fn tone_leads(block: [i16], command: Command, sound: Sound, own: Lane, rival: Lane) {
  require is_clear_sound(block, command, sound)
  require is_own(command, own), rival != own, (rival < 4) == (own < 4)
  claim energy_in(measure(block), own) > 13 * energy_in(measure(block), rival)

  filter_hears(block, command, sound, own)
  filter_hears(block, command, sound, rival)
  compare_energies(energy_in(measure(block), own), energy_in(measure(block), rival))
}

// This is the rule that a clear command comes closest to breaking.
proof fn tone_is_balanced(block: [i16], command: Command, sound: Sound, own: Lane, other: Lane) {
  require is_clear_sound(block, command, sound)
  require is_own(command, own), is_own(command, other), own != other
  claim energy_in(measure(block), own) <= 6 * energy_in(measure(block), other)

  filter_hears(block, command, sound, own)
  filter_hears(block, command, sound, other)
  compare_energies(energy_in(measure(block), own), energy_in(measure(block), other))
}

// A filter finds at least 70% of its tone's energy.
proof fn tone_is_kept(block: [i16], command: Command, sound: Sound, own: Lane, amplitude: Int) {
  require is_clear_sound(block, command, sound), is_own(command, own)
  require amplitude == if own < 4 { sound.low.amplitude() } else { sound.high.amplitude() }
  claim unit * unit * energy_in(measure(block), own) >= 28 * (amplitude * amplitude)

  size = size_of_energy(energy_in(measure(block), own))
  filter_hears(block, command, sound, own)
  smaller_square(67 * amplitude, 2 * (size - 1))
}

// The block has at most 115% of the tones' energy.
proof fn total_is_little_more(block: [i16], command: Command, sound: Sound) {
  require is_clear_sound(block, command, sound)

  spec low = sound.low.amplitude()
  spec high = sound.high.amplitude()
  claim unit * unit * measure(block).total <= 46 * (low * low + high * high)

  (x, signal) = (signal_of(block), sound.signal())
  energy_is_total(block, 80)
  energy_of_pair(sound.low, sound.high, low_lane(command), high_lane(command), :clear)
  energy_of_blend(unit * unit, x, -1, signal)
  energy_of_blend(32 * unit * unit, x, -33, signal)
}

// What a filter measures, in thousandths of a tone's amplitude.
proof fn filter_hears(block: [i16], command: Command, sound: Sound, lane: Lane) {
  require is_clear_sound(block, command, sound)

  spec heard = 25 * size_of_energy(energy_in(measure(block), lane))
  spec near = if lane < 4 { sound.low.amplitude() } else { sound.high.amplitude() }
  spec far = if lane < 4 { sound.high.amplitude() } else { sound.low.amplitude() }
  spec slack = 33 * far + 39 * sound.weaker()
  claim if is_own(command, lane) {
    954 * near - slack <= heard <= 1001 * near + slack
  } else {
    heard <= 87 * near + slack
  }

  filter_measures(block, sound.signal(), sound.weaker(), lane)
  filter_picks_up(sound, command, :clear, lane)
}
