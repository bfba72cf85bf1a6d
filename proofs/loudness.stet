// Limits on how loud a block's worth of signal is. As in tones.stet, `unit` stands for one step in
// an amplitude, and `unit * unit` for one in a signal.

import ./fourier { dot, dot_to, fourier_size, unit }
import ./lanes { Lane, pitch_of }
import ./lengths { smaller_square }
import ./signals { blend, energy, energy_is_positive, energy_of_blend }
import ./tones { filter_finds_at_most }
import ./waves { thousandth }

// Whether a signal has no more energy than a tone of this amplitude.
pub spec fn is_under(signal: [Int], amplitude: Int) -> Bool {
  signal.size == 80
    and amplitude >= 0
    and energy(signal) <= 40 * unit * unit * (amplitude * amplitude)
}

// The triangle inequality, with room to round the limit up.
pub proof fn sum_is_under(sum: [Int], a: [Int], most_a: Int, b: [Int], most_b: Int, most: Int) {
  require is_under(a, most_a), is_under(b, most_b), most_a + most_b <= most
  require sum.size == 80, every at in 0..80 { sum[at] == a[at] + b[at] }
  claim is_under(sum, most)

  prove sum == blend(1, a, 1, b)

  overlap_is_limited(a, most_a, b, most_b)
  energy_of_blend(1, a, 1, b)
  smaller_square(most_a + most_b, most)
}

proof fn overlap_is_limited(a: [Int], most_a: Int, b: [Int], most_b: Int) {
  require is_under(a, most_a), is_under(b, most_b)
  claim dot(a, b) <= 40 * unit * unit * (most_a * most_b)

  energy_is_positive(a, 80)
  energy_is_positive(b, 80)  // As for a.
  if most_a == 0 {
    energy_of_blend(-energy(b) - 1, a, 1, b)
  } else if most_b == 0 {
    energy_of_blend(1, a, -energy(a) - 1, b)
  } else {
    energy_of_blend(most_b, a, -most_a, b)
    mul_monotonic(energy(a), 40 * unit * unit * (most_a * most_a), most_b * most_b)
    mul_monotonic(energy(b), 40 * unit * unit * (most_b * most_b), most_a * most_a)
  }
}

// Dividing each sample by a number, or by more, divides the limit by it.
pub proof fn fraction_is_under(small: [Int], large: [Int], divisor: Int, before: Int, after: Int) {
  require is_under(large, before), divisor > 0, before <= divisor * after
  require small.size == 80, every at in 0..80 { (divisor * small[at]).abs() <= large[at].abs() }
  claim is_under(small, after)

  fractions_add_up(small, large, divisor, 80)
  smaller_square(before, divisor * after)
  prove divisor * divisor * (40 * unit * unit * (after * after) - energy(small)) >= 0
}

proof fn fractions_add_up(small: [Int], large: [Int], divisor: Int, count: Int) {
  require small.size == 80, large.size == 80, 0 <= count <= 80
  require every at in 0..80 { (divisor * small[at]).abs() <= large[at].abs() }
  claim divisor * divisor * dot_to(small, small, count) <= dot_to(large, large, count)

  if count > 0 {
    fractions_add_up(small, large, divisor, count - 1)
    smaller_square(divisor * small[count - 1], large[count - 1].abs())
  }
}

// A signal whose samples are all within a level is under 1.415 times that level.
pub proof fn small_samples_are_under(signal: [Int], level: Int, amplitude: Int) {
  require signal.size == 80, every at in 0..80 { signal[at].abs() <= unit * level }
  require 0 <= 1415 * level <= 1000 * amplitude
  claim is_under(signal, amplitude)

  small_samples_add_up(signal, unit * level, 80)
}

pub proof fn small_samples_add_up(signal: [Int], most: Int, count: Int) {
  require 0 <= count <= signal.size, every level in signal { level.abs() <= most }
  claim dot_to(signal, signal, count) <= most * most * count

  if count > 0 { small_samples_add_up(signal, most, count - 1) }
}

pub proof fn one_sample_is_under_energy(signal: [Int], at: Int, count: Int) {
  require 0 <= at < count <= signal.size
  claim signal[at] * signal[at] <= dot_to(signal, signal, count)

  if at < count - 1 { one_sample_is_under_energy(signal, at, count - 1) }
}

pub proof fn filter_finds_no_more(signal: [Int], amplitude: Int, lane: Lane) {
  require is_under(signal, amplitude)
  claim fourier_size(signal, pitch_of(lane)) <= 1001 * thousandth() * amplitude

  filter_finds_at_most(signal, lane, 1001 * thousandth() * amplitude)
}
