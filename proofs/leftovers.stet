// What's left of a block that holds ideal tones and a little noise, and what's measured of that.

import ../goertzel { measure }
import ../kinds { measure_left }
import ../lows { Left, left_of, one }
import ./fourier { agrees_with_fourier, dot, fourier_size, signal_of, size_of_energy, unit, wave }
import ./gain { exactly_left, gain_is_limited, left_of_blend }
import ./lanes { Lane, pitch_of }
import ./lengths { root_is_at_least, root_is_at_most, smaller_square, stretch }
import ./loudness {
  fraction_is_under, is_under, one_sample_is_under_energy, small_samples_are_under, sum_is_under,
}
import ./shapes { left_shape }
import ./signals { blend, dot_of_blend, energy, energy_is_total, energy_of_blend, plus }
import ./sounds { energy_in, noise_in }
import ./tones { Tone, shaped }

pub spec fn left_of_tone(tone: Tone) -> [Int] {
  require 0 <= tone.hertz <= 4000

  shaped(tone, left_shape(tone.hertz))
}

// Whether `left` is what's left of a signal, apart from the rounding in the shapes of its tones,
// whose amplitudes add up to `amplitudes`.
pub spec fn is_left_of(left: [Int], signal: [Int], amplitudes: Int) -> Bool {
  left.size == 80 and signal.size == 80 and every at in 0..80 {
    (exactly_left(signal)[at] - one * left[at]).abs() <= 2 * one * amplitudes
  }
}

pub proof fn tone_is_left(tone: Tone) {
  require 0 <= tone.hertz <= 4000
  claim is_left_of(left_of_tone(tone), tone.signal(), tone.amplitude())

  (cosine, sine) = (wave(tone.hertz, :cosine), wave(tone.hertz, :sine))
  left_of_blend(tone.cosine, cosine, tone.sine, sine)
  smaller_square(tone.cosine, tone.amplitude())  // It's no larger than the amplitude.
  smaller_square(tone.sine, tone.amplitude())    // As for the cosine.
  prove every at in 0..80 {
    (exactly_left(tone.signal())[at] - one * left_of_tone(tone)[at]).abs()
      <= 2 * one * tone.amplitude()
  } by {
    rounding_is_small(tone.cosine, exactly_left(cosine)[at], tone.amplitude())
    rounding_is_small(tone.sine, exactly_left(sine)[at], tone.amplitude())
  }
}

proof fn rounding_is_small(factor: Int, exact: Int, most: Int) {
  require factor.abs() <= most
  claim (factor * exact - one * (factor * (exact / one))).abs() <= one * most
}

pub proof fn sum_is_left(left_a: [Int], a: [Int], in_a: Int, left_b: [Int], b: [Int], in_b: Int) {
  require is_left_of(left_a, a, in_a), is_left_of(left_b, b, in_b)
  claim is_left_of(plus(left_a, left_b), plus(a, b), in_a + in_b)

  left_of_blend(1, a, 1, b)
}

// The samples that the filters are given, where `unit * unit` stands for one step of the wire's.
pub spec fn heard(left: Left) -> [Int] {
  blend(left.scale * unit * unit, signal_of(left.samples), 0, signal_of(left.samples))
}

// Whether they differ from a signal by no more than a tone of this amplitude.
pub spec fn is_close(left: Left, signal: [Int], amplitude: Int) -> Bool {
  signal.size == 80 and is_under(blend(1, heard(left), -1, signal), amplitude)
}

// What's left of a block is what's left of its tones, give or take its noise and rounding.
pub proof fn block_is_left(block: [i16], signal: [Int], left: [Int], amplitudes: Int, noise: Int) {
  require block.size == 80, is_left_of(left, signal, amplitudes)
  require is_under(noise_in(block, signal), noise)

  spec rounding = left_of(block).scale * (unit / 1000 * 708) + amplitudes / 1_000_000 + 10
  claim is_close(left_of(block), left, 5 * noise / 4 + 1 + rounding)

  exact_noise = exactly_left(noise_in(block, signal))
  left_noise = exact_noise.map(level => level / one)
  gain_is_limited(noise_in(block, signal))
  fraction_is_under(left_noise, exact_noise, one, 5 * (one / 4) * noise, 5 * noise / 4 + 1)

  error = blend(1, heard(left_of(block)), -1, left)
  rest = blend(1, error, -1, left_noise)
  level = left_of(block).scale * (unit / 2) + 2 * amplitudes / unit + 2
  left_of_blend(unit * unit, signal_of(block), -1, signal)
  prove amplitudes >= 0 by { prove (exactly_left(signal)[0] - one * left[0]).abs() >= 0 }
  prove every at in 0..80 { rest[at].abs() <= unit * level }
  small_samples_are_under(rest, level, rounding)
  sum_is_under(error, left_noise, 5 * noise / 4 + 1, rest, rounding, 5 * noise / 4 + 1 + rounding)
}

// Only what's loud is counted in steps of 4.
pub proof fn faint_is_exact(block: [i16]) {
  require block.size == 80, is_under(heard(left_of(block)), 5000 * unit)
  claim left_of(block).scale == 1

  prove every at in 0..80 { heard(left_of(block))[at].abs() <= 32_000 * unit * unit } by {
    one_sample_is_under_energy(heard(left_of(block)), at, 80)
    smaller_square(heard(left_of(block))[at], 32_000 * unit * unit)
  }
}

pub proof fn total_is_heard(left: Left) {
  claim energy(heard(left)) == unit * unit * unit * unit * measure_left(left).total

  x = signal_of(left.samples)
  energy_is_total(left.samples, 80)
  energy_of_blend(left.scale * unit * unit, x, 0, x)
}

// Each tone's energy agrees with a direct Fourier calculation on what's left, to within one of its
// steps in amplitude.
pub proof fn left_agrees_with_fourier(left: Left, lane: Lane) {
  spec measured = unit * unit * size_of_energy(energy_in(measure_left(left), lane))
  claim (measured - fourier_size(heard(left), pitch_of(lane))).abs()
    <= left.scale * (unit * unit * (40 * unit + 2))

  x = signal_of(left.samples)
  (cosine, sine) = (wave(pitch_of(lane), :cosine), wave(pitch_of(lane), :sine))
  unscaled = energy_in(measure(left.samples), lane)
  step = left.scale * unit * unit
  prove agrees_with_fourier(unscaled, left.samples, pitch_of(lane))
  dot_of_blend(step, x, 0, x, cosine)
  dot_of_blend(step, x, 0, x, sine)
  if left.scale == 1 {
    prove energy_in(measure_left(left), lane) == unscaled  // Nothing is scaled up.
    stretch(dot(x, cosine), dot(x, sine), unit * unit, unit * unit, unit * unit, unit * unit)
  } else {
    prove energy_in(measure_left(left), lane) == 16 * unscaled
    four = 4 * unit * unit
    stretch(dot(x, cosine), dot(x, sine), four, four, four, four)
    root_is_at_most(40 * unit * unit * (16 * unscaled), 4 * size_of_energy(unscaled))
    root_is_at_least(40 * unit * unit * (16 * unscaled), 4 * size_of_energy(unscaled) - 4)
  }
}
