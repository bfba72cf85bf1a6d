// Measures how much of a block's energy is in each of the eight tones, in integers alone.

import arrays
import math { tau }

import ./commands { Action, Sluice, sample_rate }

// A block lasts 10 ms, so each tone fits in it a whole, odd number of times.
pub const block_size = 80

const half_block = block_size / 2
const tone_count = 8

// A sum of squared samples. A block can't hold more than 2^37, so this range has room to spare.
pub type Energy = Int where 0 <= it <= 1 << 44

// A tone that fills the block alone has all of `total`, within rounding. The arrays are in the
// order of `Sluice.all` and `Action.all`.
pub data Energies { total: Energy, sluices: [Energy; 4], actions: [Energy; 4] }

// Each tone's 2 cos(w), where w is its angle from one sample to the next, times 2^30. The build
// works these out, so no floating point is left when the program runs.
const fraction_bits = 30
const coefficients: [i32; tone_count] = arrays.filled_by(lane => coefficient_of(lane))

fn coefficient_of(lane: Int) -> i32 {
  hertz = if lane < 4 { Sluice.all[lane].hertz } else { Action.all[lane - 4].hertz }
  exact = 2.0 * (tau * F64(hertz) / F64(sample_rate)).cos() * F64(1 << fraction_bits)
  i32(exact.round().to_int() else panic("a cosine is finite"))
}

// Multiplies by a coefficient, and rounds to the nearest integer. Both factors have 32 bits, which
// is what a vector unit can multiply in one instruction.
inline fn scaled(coefficient: i32, accumulator: Int) -> Int {
  (Int(coefficient) * Int(i32(accumulator)) + (1 << (fraction_bits - 1))) >> fraction_bits
}

// Turns a filter's last two accumulators into its tone's energy.
inline fn energy_of(coefficient: i32, last: Int, before: Int) -> Energy {
  (last * last + before * before - scaled(coefficient, last) * before) / half_block
}

// Runs the eight Goertzel filters side by side, one in each vector lane.
pub simd fn measure(block: [i16]) -> Energies {
  require block.size == block_size

  var total = 0
  for sample in block { total += Int(sample) * Int(sample) }

  // Half a block is an odd number of half cycles of every tone. So subtracting the second half from
  // the first leaves their Fourier sums as they were, and the filters take half as many steps.
  var folded = [0; half_block]
  for at in 0..half_block { folded[at] = Int(block[at]) - Int(block[at + half_block]) }

  var last = [0; tone_count], before = [0; tone_count]
  for at in 0..half_block {
    input = folded[at]
    for lane in 0..tone_count {
      next = input - before[lane] + scaled(coefficients[lane], last[lane])
      (last[lane], before[lane]) = (next, last[lane])
    }
  }

  var energies = Energies { total, sluices: [0; 4], actions: [0; 4] }
  for k in 0..4 {
    energies.sluices[k] = energy_of(coefficients[k], last[k], before[k])
    energies.actions[k] = energy_of(coefficients[k + 4], last[k + 4], before[k + 4])
  }

  energies
}
