// What the filters measure of a block that holds ideal tones and a little noise.

import ../commands { Command }
import ../goertzel { Energies, measure }
import ./fourier { agrees_with_fourier, dot, fourier_size, signal_of, size_of_energy, unit, wave }
import ./lanes { Lane, pitch_of }
import ./lengths { product_is_within, square_is_positive, stretch, triangle }
import ./overlaps { Tuning, is_near, least_pickup, limits_hold, most_pickup }
import ./signals { blend, dot_of_blend, energy, plus, size_of_sum }
import ./tones { Tone, dot_with_shape, filter_finds_at_most }
import ./waves { mil, thousandth, whole_shape }

// What one sender puts on the wire during a block.
pub spec data Sound { low: Tone, high: Tone }

pub spec fn Sound.signal(self) -> [Int] { plus(@low.signal(), @high.signal()) }
pub spec fn Sound.weaker(self) -> Int { min(@low.amplitude(), @high.amplitude()) }

pub spec fn low_lane(command: Command) -> Lane { Int(command.sluice) }
pub spec fn high_lane(command: Command) -> Lane { Int(command.action) + 4 }

pub spec fn is_own(command: Command, lane: Lane) -> Bool {
  lane == low_lane(command) or lane == high_lane(command)
}

// Whether these are a command's tones, in tune and within 6 dB of each other.
pub spec fn Sound.sends(self, command: Command, tuning: Tuning) -> Bool {
  is_near(@low.hertz, low_lane(command), tuning)
    and is_near(@high.hertz, high_lane(command), tuning)
    and max(@low.amplitude(), @high.amplitude()) <= 2 * @weaker()
}

// All that's in a block besides a signal, including the rounding of its samples.
pub spec fn noise_in(block: [i16], signal: [Int]) -> [Int] {
  require block.size == 80, signal.size == 80

  blend(unit * unit, signal_of(block), -1, signal)
}

// Whether a block is a signal, plus any noise that's 30 dB or more below a tone of this amplitude.
pub spec fn is_nearly(block: [i16], signal: [Int], amplitude: Int) -> Bool {
  block.size == 80
    and signal.size == 80
    and 1000 * energy(noise_in(block, signal)) <= 40 * unit * unit * (amplitude * amplitude)
}

pub spec fn energy_in(energies: Energies, lane: Lane) -> Int {
  if lane < 4 { energies.sluices[lane] } else { energies.actions[lane - 4] }
}

// A filter measures the signal, give or take one step for rounding and 3.2% of that amplitude.
pub proof fn filter_measures(block: [i16], signal: [Int], amplitude: Int, lane: Lane) {
  require amplitude >= 0, is_nearly(block, signal, amplitude)

  spec measured = unit * unit * size_of_energy(energy_in(measure(block), lane))
  claim (measured - fourier_size(signal, pitch_of(lane))).abs()
    <= unit * unit * (40 * unit + 1) + 32 * thousandth() * amplitude

  x = signal_of(block)
  noise = noise_in(block, signal)
  (cosine, sine) = (wave(pitch_of(lane), :cosine), wave(pitch_of(lane), :sine))
  prove agrees_with_fourier(energy_in(measure(block), lane), block, pitch_of(lane))

  filter_finds_at_most(noise, lane, 32 * thousandth() * amplitude)
  dot_of_blend(unit * unit, x, -1, signal, cosine)
  dot_of_blend(unit * unit, x, -1, signal, sine)
  triangle(dot(signal, cosine), dot(signal, sine), dot(noise, cosine), dot(noise, sine))
  stretch(dot(x, cosine), dot(x, sine), unit * unit, unit * unit, unit * unit, unit * unit)
}

// The least and the most of a sound that's in a filter's Fourier sum.
pub proof fn filter_picks_up(sound: Sound, command: Command, tuning: Tuning, filter: Lane) {
  require sound.sends(command, tuning)

  spec size = fourier_size(sound.signal(), pitch_of(filter))
  spec low = sound.low.amplitude()
  spec high = sound.high.amplitude()
  claim size
    <= thousandth() * (
      most_pickup(low_lane(command), filter, tuning) * low
        + most_pickup(high_lane(command), filter, tuning) * high
    )
  claim if filter == low_lane(command) {
    size >= thousandth() * (tuning.kept * (low - 1) - tuning.across * high)
  }

  claim if filter == high_lane(command) {
    size >= thousandth() * (tuning.kept * (high - 1) - tuning.across * low)
  }

  filter_picks_up_tone(sound.low, low_lane(command), tuning, filter)
  filter_picks_up_tone(sound.high, high_lane(command), tuning, filter)
  size_of_sum(sound.low.signal(), sound.high.signal(), pitch_of(filter))
}

proof fn filter_picks_up_tone(tone: Tone, lane: Lane, tuning: Tuning, filter: Lane) {
  require is_near(tone.hertz, lane, tuning)

  spec size = fourier_size(tone.signal(), pitch_of(filter))
  claim size <= thousandth() * most_pickup(lane, filter, tuning) * tone.amplitude()
  claim if filter == lane { size >= thousandth() * tuning.kept * (tone.amplitude() - 1) }

  (least, most) = (least_pickup(lane, filter, tuning), most_pickup(lane, filter, tuning))
  (a, b) = (whole_shape(tone.hertz), whole_shape(pitch_of(filter)))
  (cosines, sines) = (dot(a.cosine, b.cosine), dot(a.sine, b.sine))
  limits_hold(tone.hertz, lane, filter, tuning)
  dot_with_shape(tone, a, b, mil * least, mil * most)
  stretch(tone.cosine, tone.sine, cosines, sines, least * thousandth(), most * thousandth())
}

// The rules' factor of 6 in energy is one of between 2.449 and 2.45 in size, and 13 is a little
// under 3.606.
pub proof fn compare_energies(a: Int, b: Int) {
  require a >= 0, b >= 0
  claim if 1000 * size_of_energy(a) <= 2449 * (size_of_energy(b) - 1) { a <= 6 * b }
  claim if 1000 * (size_of_energy(a) - 1) >= 2450 * size_of_energy(b) { a > 6 * b }
  claim if 1000 * (size_of_energy(a) - 1) >= 3606 * size_of_energy(b) { a > 13 * b }
}
