// Measures how much of a block's energy is in each of the eight tones, in integers alone.

must not panic

part proofs/agreement

import ./commands { Action, Sluice }
import ./proofs/fourier { agrees_with_fourier }

// A block lasts 10 ms, so each tone fits in it a whole, odd number of times.
pub const block_size = 80

const half_block = block_size / 2
const tone_count = 8

// A sum of squared samples. A block can't hold more than 2^37, so this range has room to spare.
pub type Energy = Int where 0 <= it <= 1 << 54

// What was measured: a whole block, or what's left of one once its low sounds are set aside.
pub type Source = whole | left

// A tone that fills the block alone has all of `total`, within rounding. The arrays are in the
// order of `Sluice.all` and `Action.all`.
pub data Energies {
  total: Energy,
  sluices: [Energy; 4],
  actions: [Energy; 4],
  source: Source = :whole,
}

const fraction_bits = 30
const one = 1 << fraction_bits

// The proof that nothing overflows needs this to be clear of 2 and -2. This range allows tones from
// 820 to 3180 Hz.
type Coefficient = i32 where -(one * 8 / 5) <= it <= one * 8 / 5

type Input = Int where -65_535 <= it <= 65_535

const max_accumulator = 1 << 26
type Accumulator = Int where -max_accumulator <= it <= max_accumulator

// Each tone's 2 cos(w), where w is its angle from one sample to the next, times 2^30. The sluices'
// tones come first, and then the actions'. A test works these out again from commands.stet.
const coefficients: [Coefficient; tone_count] = [
  1_394_679_064, 1_122_057_124, 501_320_102, 168_489_625, -501_320_102, -821_806_413,
  -1_394_679_064, -1_632_959_377,
]

// Runs the eight Goertzel filters side by side, one in each vector lane.
pub simd fn measure(block: [i16]) -> Energies {
  require block.size == block_size
  claim never panics
  claim terminates
  claim result.source == :whole
  claim every k in 0..4 { max(result.sluices[k], result.actions[k]) <= 1 << 50 }
  claim result.total == block.sum(sample => Int(sample) * Int(sample))
  claim every sluice: Sluice {
    agrees_with_fourier(result.sluices[Int(sluice)], block, sluice.hertz)
  }

  claim every action: Action {
    agrees_with_fourier(result.actions[Int(action)], block, action.hertz)
  }

  var total = 0
  for sample in block { total += Int(sample) * Int(sample) }

  // Half a block is an odd number of half cycles of every tone. So subtracting the second half from
  // the first leaves their Fourier sums as they were, and the filters take half as many steps.
  var folded: [Input; half_block] = [0; half_block]
  for at in 0..half_block { folded[at] = Int(block[at]) - Int(block[at + half_block]) }

  var last = [0; tone_count], before = [0; tone_count]
  for at in 0..half_block {
    invariant every k in 0..tone_count { is_within(at, coefficients[k], last[k], before[k]) }
    invariant every k in 0..tone_count { holds_sums(block, k, at, last[k], before[k]) }

    input = folded[at]
    proof step_keeps_sums(block, at, last, before)
    for lane in 0..tone_count {
      next = step(coefficients[lane], input, last[lane], before[lane], done: at)
      (last[lane], before[lane]) = (next, last[lane])
    }
  }

  proof energies_agree(block, last, before)
  var energies = Energies { total, sluices: [0; 4], actions: [0; 4] }
  for k in 0..4 {
    energies.sluices[k] = energy_of(coefficients[k], last[k], before[k])
    energies.actions[k] = energy_of(coefficients[k + 4], last[k + 4], before[k + 4])
  }

  energies
}

// One step of a Goertzel filter. A range check here would double the time that a block takes, so
// it uses wrapping operators, and the first claim shows that they never do wrap.
inline fn step(coefficient: Coefficient, input: Input, last: Int, before: Int, done: Int) -> Int {
  proved require done < half_block and is_within(done, coefficient, last, before)
  claim result == input - before + rounded(coefficient * last)
  claim is_within(done + 1, coefficient, result, last)

  // Both factors have 32 bits, which is what a vector unit can multiply in one instruction.
  next = input -% before +% rounded(Int(coefficient) * Int(i32.wrap(last)))
  proof step_adds_little(coefficient, last, before, next)
  proof stored_bounds_accumulator(coefficient, next, last)
  next
}

// Drops a product's fraction, rounding to the nearest integer.
inline fn rounded(product: Int) -> Int {
  require product < 1 << 62
  claim -one <= 2 * (result * one - product) <= one

  (product + one / 2) >> fraction_bits
}

// Turns a filter's last two accumulators into its tone's energy.
inline fn energy_of(coefficient: Coefficient, last: Accumulator, before: Accumulator) -> Energy {
  cross = rounded(Int(coefficient) * last)
  proof power_is_in_range(last, before, cross)
  (last * last + before * before - cross * before) / half_block
}

// The energy that a filter has stored, exactly, times 2^30. With no input and no rounding it would
// stay the same from step to step. It bounds both accumulators, which is why they can't overflow.
spec fn stored(coefficient: Int, last: Int, before: Int) -> Int {
  one * (last * last + before * before) - coefficient * last * before
}

spec fn fits(accumulator: Int) -> Bool { -max_accumulator <= accumulator <= max_accumulator }

// Whether a filter is in range, and has stored no more than this many steps could have given it.
spec fn is_within(steps: Int, coefficient: Int, last: Int, before: Int) -> Bool {
  fits(last) and fits(before) and stored(coefficient, last, before) <= steps * one * (1 << 44)
}

// The middle term is the step's input plus its rounding error, times 2^30.
proof fn step_adds_little(coefficient: Coefficient, last: Int, before: Int, next: Int) {
  require fits(last), fits(before)
  require -one * 65_536 <= one * (next + before) - coefficient * last <= one * 65_536
  claim stored(coefficient, next, last) <= stored(coefficient, last, before) + one * (1 << 44)

  push = one * (next + before) - coefficient * last

  // The stored energy changes by a product of two numbers, and both are bounded.
  prove stored(coefficient, next, last)
    == stored(coefficient, last, before) + (next - before) * push
  prove -(1 << 28) <= next - before <= 1 << 28
  prove (next - before) * push <= one * (1 << 44) by { cases push >= 0 }
}

proof fn stored_bounds_accumulator(coefficient: Coefficient, last: Int, before: Int) {
  require stored(coefficient, last, before) <= half_block * one * (1 << 44)
  claim fits(last)

  // A coefficient is clear of 2 and -2, so the two accumulators can't cancel each other out.
  prove 5 * stored(coefficient, last, before) >= one * last * last
}

// Rounding can't make an energy negative, since the sum is still at least (|last| - |before|)^2.
proof fn power_is_in_range(last: Accumulator, before: Accumulator, cross: Int) {
  require -2 * last.abs() <= cross <= 2 * last.abs()
  claim 0 <= last * last + before * before - cross * before <= 1 << 54
}
