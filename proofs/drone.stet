// Next to nothing is left of drone, so a pumpside detector finds next to nothing in it.

import ../kinds { measure_left }
import ../lows { left_of }
import ../pairs { command_in }
import ../tracker { is_idle }
import ./fourier { size_of_energy, unit, wave }
import ./gain { left_of_blend }
import ./leftovers {
  block_is_left, faint_is_exact, heard, is_left_of, left_agrees_with_fourier, left_of_tone,
  sum_is_left, tone_is_left, total_is_heard,
}
import ./lengths { smaller_square }
import ./loudness {
  filter_finds_no_more, fraction_is_under, is_under, small_samples_are_under, sum_is_under,
}
import ./quiet { is_quiet }
import ./shapes { drone_is_set_aside, left_shape }
import ./signals { blend, energy_of_blend, plus }
import ./sounds { energy_in, noise_in }
import ./tones { Tone, dot_of_shaped }

// An offset of any size, and any number of tones. `unit` stands for one step of a sample.
pub spec data Drone { offset: Int, tones: List<Tone> }

pub spec fn Drone.is_low(self) -> Bool {
  every tone in @tones { 0 <= tone.hertz <= 400 }
}

pub spec fn Drone.amplitudes(self) -> Int { @tones.sum(tone => tone.amplitude()) }

// Its samples, where `unit * unit` stands for one step.
pub spec fn Drone.signal(self) -> [Int] {
  decreases @tones.size
  claim result.size == 80

  last = @tones.last() else return blend(@offset, wave(0, :cosine), 0, wave(0, :cosine))
  plus(@without_last().signal(), last.signal())
}

spec fn Drone.without_last(self) -> Drone {
  require @tones.size > 0

  Drone { offset: @offset, tones: @tones[..@tones.size - 1] }
}

pub spec fn Drone.left(self) -> [Int] {
  require @is_low()
  decreases @tones.size
  claim result.size == 80

  last = @tones.last() else return range_list(0, 80).map(_ => 0)
  plus(@without_last().left(), left_of_tone(last))
}

// What's left of drone is under 0.04% of its tones' amplitudes.
pub proof fn drone_is_left(drone: Drone) {
  require drone.is_low()
  claim is_left_of(drone.left(), drone.signal(), drone.amplitudes())
  claim is_under(drone.left(), drone.amplitudes() / 2500 + 1)

  tones_add_up(drone)
  fraction_is_under(
    drone.left(),
    magnified(drone.left()),
    2500,
    drone.amplitudes(),
    drone.amplitudes() / 2500 + 1,
  )
}

// Going by this saves rounding a limit up for each tone.
spec fn magnified(left: [Int]) -> [Int] {
  require left.size == 80

  blend(2500, left, 0, left)
}

proof fn tones_add_up(drone: Drone) {
  require drone.is_low()
  decreases drone.tones.size
  claim is_left_of(drone.left(), drone.signal(), drone.amplitudes())
  claim is_under(magnified(drone.left()), drone.amplitudes())

  if drone.tones.last() is some(last) {
    rest = drone.without_last()
    tones_add_up(rest)
    tone_is_left(last)
    tone_is_set_aside(last)
    sum_is_left(
      rest.left(),
      rest.signal(),
      rest.amplitudes(),
      left_of_tone(last),
      last.signal(),
      last.amplitude(),
    )
    sum_is_under(
      magnified(drone.left()),
      magnified(rest.left()),
      rest.amplitudes(),
      magnified(left_of_tone(last)),
      last.amplitude(),
      drone.amplitudes(),
    )
  } else {
    drone_is_set_aside(0)
    left_of_blend(drone.offset, wave(0, :cosine), 0, wave(0, :cosine))
  }
}

proof fn tone_is_set_aside(tone: Tone) {
  require 0 <= tone.hertz <= 400
  claim is_under(magnified(left_of_tone(tone)), tone.amplitude())

  drone_is_set_aside(tone.hertz)
  dot_of_shaped(tone, left_shape(tone.hertz), tone, left_shape(tone.hertz), 0, 16)
  energy_of_blend(2500, left_of_tone(tone), 0, left_of_tone(tone))
}

// Whether a block is quiet apart from drone whose tones' amplitudes add up to this many steps at
// most. A quiet sample is within 10 steps of zero, and the eleventh is for rounding the drone.
pub spec fn is_only_drone(block: [i16], most: Int) -> Bool {
  opaque

  any drone: Drone { is_only(block, drone, most) }
}

pub spec fn is_only(block: [i16], drone: Drone, most: Int) -> Bool {
  block.size == 80 and drone.is_low() and drone.amplitudes() <= most * unit and every at in 0..80 {
    (unit * unit * block[at] - drone.signal()[at]).abs() <= 11 * unit * unit
  }
}

pub const full_volume = 32_768

pub spec fn no_drone() -> Drone { Drone { offset: 0, tones: [] } }

pub proof fn quiet_needs_no_drone(block: [i16]) {
  require block.size == 80, is_quiet(block, 0, 80)
  claim is_only_drone(block, full_volume)
}

// Tones of different pitches seldom peak together, so drone that doesn't clip can add up to more
// than full volume.
pub proof fn drone_holds_nothing(block: [i16], most: Int) {
  require block.size == 80, is_only_drone(block, most), most <= 5 * full_volume

  spec reading = kinds.measure(:pumpside, block)
  claim command_in(reading.chosen) is none
  claim if most <= full_volume { is_idle(reading) }

  limit = if most <= full_volume { 35 } else { 88 }
  prove every drone: Drone {
    if is_only(block, drone, most) { is_left_under(block, limit) }
  } by {
    little_is_left(block, drone, most, limit)
  }
}

// Whether the total and each tone of what's left have the energy of this many steps at most.
spec fn is_left_under(block: [i16], steps: Int) -> Bool {
  require block.size == 80

  energies = measure_left(left_of(block))
  energies.total <= 40 * steps * steps and every k in 0..4 {
    max(energies.sluices[k], energies.actions[k]) <= 40 * steps * steps
  }
}

proof fn little_is_left(block: [i16], drone: Drone, most: Int, limit: Int) {
  require is_only(block, drone, most)
  require (most <= full_volume and limit == 35) or (most <= 5 * full_volume and limit == 88)
  claim is_left_under(block, limit)

  left = left_of(block)
  noise = 11 * 1415 * (unit / 1000)
  error = blend(1, heard(left), -1, drone.left())
  drone_is_left(drone)
  small_samples_are_under(noise_in(block, drone.signal()), 11 * unit, noise)
  block_is_left(block, drone.signal(), drone.left(), drone.amplitudes(), noise)

  spec most_error =
    5 * noise / 4 + 1 + left.scale * (unit / 1000 * 708) + drone.amplitudes() / 1_000_000 + 10
  spec most_left = drone.amplitudes() / 2500 + 1
  sum_is_under(heard(left), error, most_error, drone.left(), most_left, 5000 * unit)
  faint_is_exact(block)

  amplitude = limit * unit - 3 * unit / 2
  sum_is_under(heard(left), error, most_error, drone.left(), most_left, amplitude)
  total_is_heard(left)
  prove every lane in 0..8 { energy_in(measure_left(left), lane) <= 40 * limit * limit } by {
    filter_finds_no_more(heard(left), amplitude, lane)
    left_agrees_with_fourier(left, lane)
    smaller_square(size_of_energy(energy_in(measure_left(left), lane)), 40 * limit * unit)
  }
}
