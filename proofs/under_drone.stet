// For a pumpside detector, a command counts in any block that it fills, if it's clear under drone.

import ../commands { Command }
import ../kinds { measure_left }
import ../lows { Left, left_of }
import ../pairs { command_in }
import ./clear { is_clear, is_clear_sound }
import ./drone { Drone, drone_is_left, no_drone }
import ./fourier { dot, fourier_size, size_of_energy, unit, wave }
import ./lanes { Lane, pitch_of }
import ./leftovers {
  block_is_left, faint_is_exact, heard, is_close, left_agrees_with_fourier, left_of_tone,
  sum_is_left, tone_is_left, total_is_heard,
}
import ./lengths { root, smaller_square, square_is_positive, stretch }
import ./loudness { filter_finds_no_more, is_under, sum_is_under }
import ./overlaps { is_near, limits_hold }
import ./shapes {
  least_left, left_shape, most_left, stray_shape, tones_are_kept, tones_stray_apart,
}
import ./signals { blend, dot_of_blend, energy, energy_of_blend, plus, size_of_sum }
import ./sounds { Sound, compare_energies, energy_in, high_lane, is_nearly, is_own, low_lane }
import ./tones { Tone, dot_of_shaped, dot_with_shape, energy_of_pair, found_in, shaped }
import ./waves { mil, overlap_by, thousandth, whole_shape }

// Whether a block would be clear without some drone, whose tones' amplitudes add up to at most ten
// times the weaker tone's.
pub spec fn is_clear_under_drone(block: [i16], command: Command) -> Bool {
  opaque

  any sound: Sound {
    any drone: Drone { is_clear_under(block, command, sound, drone) }
  }
}

pub spec fn is_clear_under(block: [i16], command: Command, sound: Sound, drone: Drone) -> Bool {
  sound.sends(command, :clear)
    and sound.weaker() >= 150 * unit
    and drone.is_low()
    and drone.amplitudes() <= 10 * sound.weaker()
    and is_nearly(block, plus(sound.signal(), drone.signal()), sound.weaker())
}

pub proof fn clear_needs_no_drone(block: [i16], command: Command) {
  require is_clear(block, command)
  claim is_clear_under_drone(block, command)

  prove every sound: Sound {
    if is_clear_sound(block, command, sound) { is_clear_under_drone(block, command) }
  } by {
    prove plus(sound.signal(), no_drone().signal()) == sound.signal()
    prove is_clear_under(block, command, sound, no_drone())
  }
}

pub proof fn a_block_under_drone_counts(block: [i16], command: Command) {
  require block.size == 80, is_clear_under_drone(block, command)
  claim command_in(kinds.measure(:pumpside, block).chosen) == command

  prove every sound: Sound {
    every drone: Drone {
      if is_clear_under(block, command, sound, drone) {
        command_in(measure_left(left_of(block))) == command
      }
    }
  } by {
    drone_leaves_sound(block, command, sound, drone)
    what_is_left_counts(left_of(block), command, sound)
  }
}

spec fn left_of_sound(sound: Sound) -> [Int] {
  require 0 <= sound.low.hertz <= 4000, 0 <= sound.high.hertz <= 4000

  plus(left_of_tone(sound.low), left_of_tone(sound.high))
}

// Whether what's left is what a clear sound would leave, give or take 4.9% of its weaker tone, and
// that tone has 150 of the steps that it's counted in.
spec fn holds_sound(left: Left, command: Command, sound: Sound) -> Bool {
  sound.sends(command, :clear)
    and sound.weaker() >= 150 * unit * left.scale
    and is_close(left, left_of_sound(sound), 49 * sound.weaker() / 1000)
}

// Noise accounts for 4% of the 4.9%, the drone for 0.4%, and rounding for the rest.
proof fn drone_leaves_sound(block: [i16], command: Command, sound: Sound, drone: Drone) {
  require is_clear_under(block, command, sound, drone)
  claim holds_sound(left_of(block), command, sound)

  (low, high, left) = (sound.low, sound.high, left_of(block))
  in_sound = low.amplitude() + high.amplitude()
  tone_is_left(low)
  tone_is_left(high)  // As for the low tone.
  drone_is_left(drone)
  sum_is_left(
    left_of_tone(low),
    low.signal(),
    low.amplitude(),
    left_of_tone(high),
    high.signal(),
    high.amplitude(),
  )
  sum_is_left(
    left_of_sound(sound),
    sound.signal(),
    in_sound,
    drone.left(),
    drone.signal(),
    drone.amplitudes(),
  )

  noise = 3163 * sound.weaker() / 100_000 + 1
  both = plus(left_of_sound(sound), drone.left())
  smaller_square(3163 * sound.weaker(), 100_000 * noise)
  block_is_left(
    block,
    plus(sound.signal(), drone.signal()),
    both,
    in_sound + drone.amplitudes(),
    noise,
  )

  error = blend(1, heard(left), -1, left_of_sound(sound))
  most = 44 * sound.weaker() / 1000 + left.scale * (unit / 1000 * 708)
  sum_is_under(
    error,
    blend(1, heard(left), -1, both),
    5 * noise / 4
      + 1
      + left.scale * (unit / 1000 * 708)
      + (in_sound + drone.amplitudes()) / 1_000_000
      + 10,
    drone.left(),
    drone.amplitudes() / 2500 + 1,
    most,
  )

  if sound.weaker() < 600 * unit {
    sound_is_under(sound, command)
    sum_is_under(heard(left), error, most, left_of_sound(sound), 4 * sound.weaker(), 5000 * unit)
    faint_is_exact(block)
  }

  smaller_square(most, 49 * sound.weaker() / 1000)
}

// The same tone, but exactly on its lane's pitch.
spec fn in_tune(tone: Tone, lane: Lane) -> Tone { Tone { ..tone, hertz: pitch_of(lane) } }

spec fn ideal_of(sound: Sound, command: Command) -> [Int] {
  plus(
    in_tune(sound.low, low_lane(command)).signal(),
    in_tune(sound.high, high_lane(command)).signal(),
  )
}

spec fn square_of(sound: Sound) -> Int { sound.low.square() + sound.high.square() }

// How what's left of a sound differs from its tones on pitch.
spec fn stray_of(sound: Sound, command: Command) -> [Int] {
  require sound.sends(command, :clear)

  plus(
    shaped(sound.low, stray_shape(sound.low.hertz, low_lane(command))),
    shaped(sound.high, stray_shape(sound.high.hertz, high_lane(command))),
  )
}

proof fn sound_strays_little(sound: Sound, command: Command) {
  require sound.sends(command, :clear)
  claim every at in 0..80 {
    left_of_sound(sound)[at] == ideal_of(sound, command)[at] + stray_of(sound, command)[at]
  }

  claim energy(stray_of(sound, command)) <= 81 * thousandth() * square_of(sound)

  (low, high) = (sound.low, sound.high)
  (a, b) = (stray_shape(low.hertz, low_lane(command)), stray_shape(high.hertz, high_lane(command)))
  tones_are_kept(low.hertz, low_lane(command))
  tones_are_kept(high.hertz, high_lane(command))
  tones_stray_apart(low.hertz, low_lane(command), high.hertz, high_lane(command))
  dot_of_shaped(low, a, low, a, 0, 75 * mil)
  dot_of_shaped(high, b, high, b, 0, 75 * mil)
  dot_of_shaped(low, a, high, b, -6 * mil, 6 * mil)
  energy_of_blend(1, shaped(low, a), 1, shaped(high, b))
}

proof fn sound_is_under(sound: Sound, command: Command) {
  require sound.sends(command, :clear)
  claim is_under(left_of_sound(sound), 4 * sound.weaker())

  (low, high, weaker) = (low_lane(command), high_lane(command), sound.weaker())
  smaller_square(max(sound.low.amplitude(), sound.high.amplitude()), 2 * weaker)
  sound_strays_little(sound, command)
  energy_of_pair(in_tune(sound.low, low), in_tune(sound.high, high), low, high, :exact)
  sum_is_under(
    left_of_sound(sound),
    ideal_of(sound, command),
    3 * weaker,
    stray_of(sound, command),
    weaker,
    4 * weaker,
  )
}

proof fn what_is_left_counts(left: Left, command: Command, sound: Sound) {
  require holds_sound(left, command, sound)
  claim command_in(measure_left(left)) == command

  energies = measure_left(left)
  (low, high) = (low_lane(command), high_lane(command))
  prove every lane in 0..8 {
    if lane != low and lane != high {
      energy_in(energies, if lane < 4 { low } else { high }) > 13 * energy_in(energies, lane)
    }
  } by {
    tone_leads(left, command, sound, if lane < 4 { low } else { high }, lane)
  }

  tone_is_balanced(left, command, sound, low, high)
  tone_is_balanced(left, command, sound, high, low)
  tone_is_loud(left, command, sound, low)
  tone_is_loud(left, command, sound, high)
  pair_holds_most(left, command, sound)
}

proof fn tone_leads(left: Left, command: Command, sound: Sound, own: Lane, rival: Lane) {
  require holds_sound(left, command, sound)
  require is_own(command, own), rival != own, (rival < 4) == (own < 4)
  claim energy_in(measure_left(left), own) > 13 * energy_in(measure_left(left), rival)

  filter_hears(left, command, sound, own)
  filter_hears(left, command, sound, rival)
  compare_energies(energy_in(measure_left(left), own), energy_in(measure_left(left), rival))
}

proof fn tone_is_balanced(left: Left, command: Command, sound: Sound, own: Lane, other: Lane) {
  require holds_sound(left, command, sound)
  require is_own(command, own), is_own(command, other), own != other
  claim energy_in(measure_left(left), own) <= 6 * energy_in(measure_left(left), other)

  filter_hears(left, command, sound, own)
  filter_hears(left, command, sound, other)
  compare_energies(energy_in(measure_left(left), own), energy_in(measure_left(left), other))
}

// A tone is loud enough to count, and so rounding takes under 1.7% of its energy.
proof fn tone_is_loud(left: Left, command: Command, sound: Sound, own: Lane) {
  require holds_sound(left, command, sound), is_own(command, own)

  spec measured = energy_in(measure_left(left), own)
  claim measured >= 400_000
  claim found_in(heard(left), own).square()
    <= 1017 * thousandth() * (unit * unit * unit * unit * measured)

  size = size_of_energy(measured)
  filter_hears(left, command, sound, own)
  left_agrees_with_fourier(left, own)
  smaller_square(4000 * unit, size - 1)
  smaller_square(1000 * fourier_size(heard(left), pitch_of(own)), 1008 * unit * unit * (size - 1))
}

// What's left is within 32% of the sound's tones on pitch, so those hold nearly all of its energy.
proof fn pair_holds_most(left: Left, command: Command, sound: Sound) {
  require holds_sound(left, command, sound)

  spec energies = measure_left(left)
  spec pair = energy_in(energies, low_lane(command)) + energy_in(energies, high_lane(command))
  claim 8 * pair >= 7 * energies.total

  (x, ideal) = (heard(left), ideal_of(sound, command))
  (low, high) = (in_tune(sound.low, low_lane(command)), in_tune(sound.high, high_lane(command)))
  left_is_near_ideal(left, command, sound)
  ideal_has_its_energy(low, high, low_lane(command), high_lane(command))
  energy_of_blend(1, x, -1, ideal)
  dot_of_blend(1, low.signal(), 1, high.signal(), x)
  filter_finds_tone(x, low, low_lane(command))
  filter_finds_tone(x, high, high_lane(command))

  // The two tones' Fourier sums have 89.4% of the energy, which leaves room for rounding.
  prove 894 * thousandth() * energy(x)
    <= found_in(x, low_lane(command)).square() + found_in(x, high_lane(command)).square()
  tone_is_loud(left, command, sound, low_lane(command))
  tone_is_loud(left, command, sound, high_lane(command))
  total_is_heard(left)
}

proof fn left_is_near_ideal(left: Left, command: Command, sound: Sound) {
  require holds_sound(left, command, sound)
  claim energy(blend(1, heard(left), -1, ideal_of(sound, command)))
    <= 103 * thousandth() * square_of(sound)

  size = root(square_of(sound))
  smaller_square(sound.weaker() - 1, sound.low.amplitude() - 1)
  smaller_square(sound.weaker() - 1, sound.high.amplitude() - 1)
  smaller_square(1414 * (sound.weaker() - 1), 1000 * size)

  stray = 285 * size / 1000 + 1
  most = 32 * size / 100
  sound_strays_little(sound, command)
  smaller_square(285 * size, 1000 * stray)
  sum_is_under(
    blend(1, heard(left), -1, ideal_of(sound, command)),
    blend(1, heard(left), -1, left_of_sound(sound)),
    49 * sound.weaker() / 1000,
    stray_of(sound, command),
    stray,
    most,
  )

  smaller_square(10_000 * most, 3205 * (size - 1))
}

proof fn ideal_has_its_energy(low: Tone, high: Tone, first: Lane, second: Lane) {
  require first < 4 <= second, low.hertz == pitch_of(first), high.hertz == pitch_of(second)
  claim energy(plus(low.signal(), high.signal()))
    >= 998 * thousandth() * (low.square() + high.square())

  tone_has_its_energy(low, first)
  tone_has_its_energy(high, second)
  limits_hold(low.hertz, first, second, :exact)
  dot_of_shaped(low, whole_shape(low.hertz), high, whole_shape(high.hertz), -mil, mil)
  energy_of_blend(1, low.signal(), 1, high.signal())
}

proof fn tone_has_its_energy(tone: Tone, lane: Lane) {
  require tone.hertz == pitch_of(lane)
  claim energy(tone.signal()) >= 999 * thousandth() * tone.square()

  (cosine, sine) = (wave(tone.hertz, :cosine), wave(tone.hertz, :sine))
  limits_hold(tone.hertz, lane, lane, :exact)
  prove overlap_by(whole_shape(tone.hertz), whole_shape(tone.hertz), 999 * mil, 1001 * mil)
  energy_of_blend(tone.cosine, cosine, tone.sine, sine)
  mul_monotonic(999 * thousandth(), energy(cosine), tone.cosine * tone.cosine)
  mul_monotonic(999 * thousandth(), energy(sine), tone.sine * tone.sine)
}

// A signal can only overlap a tone by much if the tone's filter finds much in it.
proof fn filter_finds_tone(x: [Int], tone: Tone, lane: Lane) {
  require x.size == 80, tone.hertz == pitch_of(lane)

  spec factor = 894 * thousandth()
  claim 2 * factor * dot(x, tone.signal())
    <= factor * factor * tone.square() + found_in(x, lane).square()

  dot_of_blend(tone.cosine, wave(tone.hertz, :cosine), tone.sine, wave(tone.hertz, :sine), x)
  square_is_positive(factor * tone.cosine - found_in(x, lane).cosine)
  square_is_positive(factor * tone.sine - found_in(x, lane).sine)
}

// What a filter measures, in thousandths of a tone's amplitude.
proof fn filter_hears(left: Left, command: Command, sound: Sound, lane: Lane) {
  require holds_sound(left, command, sound)

  spec size = 25 * size_of_energy(energy_in(measure_left(left), lane))
  spec near = if lane < 4 { sound.low.amplitude() } else { sound.high.amplitude() }
  spec far = if lane < 4 { sound.high.amplitude() } else { sound.low.amplitude() }
  spec slack = 56 * sound.weaker() + if lane < 4 { 28 * far } else { 23 * far }
  spec least = if lane < 4 { 983 * near } else { 958 * near }
  claim if is_own(command, lane) {
    least - slack <= size <= 1002 * near + slack
  } else {
    size <= 82 * near + slack
  }

  error = blend(1, heard(left), -1, left_of_sound(sound))
  prove heard(left) == plus(left_of_sound(sound), error)
  size_of_sum(left_of_sound(sound), error, pitch_of(lane))
  filter_finds_no_more(error, 49 * sound.weaker() / 1000, lane)
  left_agrees_with_fourier(left, lane)
  size_of_sum(left_of_tone(sound.low), left_of_tone(sound.high), pitch_of(lane))
  filter_picks_up(sound.low, low_lane(command), lane)
  filter_picks_up(sound.high, high_lane(command), lane)
}

proof fn filter_picks_up(tone: Tone, lane: Lane, filter: Lane) {
  require is_near(tone.hertz, lane, :clear)

  spec size = fourier_size(left_of_tone(tone), pitch_of(filter))
  claim size <= thousandth() * most_left(lane, filter) * tone.amplitude()
  claim if filter == lane {
    size >= thousandth() * least_left(lane, filter) * (tone.amplitude() - 1)
  }

  (least, most) = (least_left(lane, filter), most_left(lane, filter))
  (a, b) = (left_shape(tone.hertz), whole_shape(pitch_of(filter)))
  tones_are_kept(tone.hertz, lane)
  dot_with_shape(tone, a, b, mil * least, mil * most)
  stretch(
    tone.cosine,
    tone.sine,
    dot(a.cosine, b.cosine),
    dot(a.sine, b.sine),
    least * thousandth(),
    most * thousandth(),
  )
}
