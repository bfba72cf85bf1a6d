// Why the filters agree with a direct Fourier calculation.
//
// Any wave w of a filter's pitch has w[n - 1] + w[n + 1] = coefficient * w[n]. So the sum of the
// first n inputs times w telescopes, to last * w[n - 1] - before * w[n]. Each step's rounding moves
// that by little more than a half. At the end, `energy_of` adds the squares of two such sums.

part of goertzel

import ./fourier {
  Level, Phase, dot, dot_of_halves, sample_wave, signal_of, size_of_energy, unit, wave,
}
import ./lanes { Lane, pitch_of }
import ./lengths {
  length, product_is_within, root_is_at_least, root_is_at_most, smaller_square, square_is_positive,
  triangle,
}

// The position before this one. A tone's wave repeats from block to block.
fn previous(at: Size) -> Int {
  if at == 0 { block_size - 1 } else { at - 1 }
}

// What the proof needs of a wave at one position in the first half of a block.
spec fn follows(coefficient: Int, w: [Int], at: Int) -> Bool {
  require w.size == block_size, 0 <= at < half_block

  w[at + half_block] == -w[at]
    and (one * (w[previous(at)] + w[at + 1]) - coefficient * w[at]).abs() <= unit
}

// What it needs of a wave's two middle samples. Their size is the cosine or the sine of half of w,
// and `twice_cosine` is the coefficient or its negative.
spec fn is_half_angle(twice_cosine: Int, level: Int) -> Bool {
  (4 * one * (level * level) - unit * unit * (2 * one + twice_cosine)).abs() <= unit * unit
    and 9 * (level * level) >= unit * unit
}

spec fn is_tuned(coefficient: Int, cosine: [Int], sine: [Int]) -> Bool {
  require cosine.size == block_size, sine.size == block_size

  (every at in 0..half_block {
    follows(coefficient, cosine, at) and follows(coefficient, sine, at)
  })
    and cosine[40] == cosine[39]
    and sine[40] == -sine[39]
    and is_half_angle(coefficient, cosine[39])
    and is_half_angle(-coefficient, sine[39])
}

spec fn lane_is_tuned(lane: Lane) -> Bool {
  is_tuned(coefficients[lane], wave(pitch_of(lane), :cosine), wave(pitch_of(lane), :sine))
}

// A proof can't work through the tables, so the build does. A TunedLane is the evidence, since only
// a lane that has passed the check can be made into one.
type TunedLane { lane: Lane }
  claim lane_is_tuned(@lane)

const tuned_lanes = lanes.all.filter_map(check_lane)

fn check_lane(lane: Lane) -> TunedLane? {
  coefficient = coefficients[lane]
  cosine = sample_wave(pitch_of(lane), :cosine)
  sine = sample_wave(pitch_of(lane), :sine)
  passes = check_wave(coefficient, cosine)
    and check_wave(coefficient, sine)
    and cosine[40] == cosine[39]
    and sine[40] == -sine[39]
    and check_half_angle(coefficient, cosine[39])
    and check_half_angle(-coefficient, sine[39])
  if passes { TunedLane { lane } } else { none }
}

fn check_wave(coefficient: Coefficient, w: [Level; 80]) -> Bool {
  claim if result {
    every at in 0..half_block { follows(coefficient, w, at) }
  }

  every at in 0..half_block {
    slip = i128(one) * (w[previous(at)] + w[at + 1]) - i128(coefficient) * w[at]
    w[at + half_block] == -w[at] and -unit <= slip <= unit
  }
}

fn check_half_angle(twice_cosine: Coefficient, level: Level) -> Bool {
  claim if result { is_half_angle(twice_cosine, level) }

  whole = i128(unit) * unit
  square = i128(level) * level
  slip = 4 * one * square - whole * (2 * one + Int(twice_cosine))
  -whole <= slip <= whole and 9 * square >= whole
}

proof fn filter_is_tuned(lane: Lane) {
  claim lane_is_tuned(lane)

  read_evidence(tuned_lanes[lane])
}

proof fn read_evidence(tuned: TunedLane) { claim lane_is_tuned(tuned.lane) }

// Whether a filter's accumulators give the sum of a block times a wave, over the first `steps`
// samples of each half.
spec fn holds_sum(block: [i16], w: [Int], steps: Int, last: Int, before: Int) -> Bool {
  require w.size == block_size, 0 <= steps <= half_block

  sum = dot_of_halves(signal_of(block), w, steps)
  16 * (sum - (last * w[previous(steps)] - before * w[steps])).abs() <= 9 * unit * steps
}

spec fn holds_sums(block: [i16], lane: Lane, steps: Int, last: Int, before: Int) -> Bool {
  opaque

  0 <= steps <= half_block
    and holds_sum(block, wave(pitch_of(lane), :cosine), steps, last, before)
    and holds_sum(block, wave(pitch_of(lane), :sine), steps, last, before)
}

spec fn next_of(block: [i16], lane: Lane, at: Int, last: Int, before: Int) -> Int {
  require block.size == block_size, 0 <= at < half_block

  Int(block[at]) - Int(block[at + half_block]) - before + nearest(coefficients[lane] * last)
}

spec fn nearest(product: Int) -> Int { (product + one / 2) >> fraction_bits }

proof fn step_keeps_sums(block: [i16], at: Int, last: [Int; 8], before: [Int; 8]) {
  require block.size == block_size, 0 <= at < half_block
  require every k in 0..tone_count {
    fits(last[k]) and holds_sums(block, k, at, last[k], before[k])
  }

  claim every k in 0..tone_count {
    holds_sums(block, k, at + 1, next_of(block, k, at, last[k], before[k]), last[k])
  } by {
    filter_is_tuned(k)
    next = next_of(block, k, at, last[k], before[k])
    step_keeps_sum(block, coefficients[k], wave(pitch_of(k), :cosine), at, last[k], before[k], next)
    step_keeps_sum(block, coefficients[k], wave(pitch_of(k), :sine), at, last[k], before[k], next)
  }
}

proof fn step_keeps_sum(
  block: [i16],
  coefficient: Int,
  w: [Int],
  at: Int,
  last: Int,
  before: Int,
  next: Int,
) {
  require block.size == block_size, w.size == block_size, 0 <= at < half_block
  require fits(last), w[at].abs() <= unit, follows(coefficient, w, at)
  require next
    == Int(block[at]) - Int(block[at + half_block]) - before + nearest(coefficient * last)
  require holds_sum(block, w, at, last, before)
  claim holds_sum(block, w, at + 1, next, last)

  x = signal_of(block)
  input = x[at] - x[at + half_block]
  rounding = one * (next + before - input) - coefficient * last
  slip = one * (w[previous(at)] + w[at + 1]) - coefficient * w[at]

  // The sum telescopes, apart from the step's rounding and the slip in the table.
  prove one * (
    next * w[at] - last * w[at + 1] - (last * w[previous(at)] - before * w[at]) - input * w[at]
  ) == rounding * w[at] - last * slip
  product_is_within(rounding, w[at], one / 2, unit)
  product_is_within(last, slip, max_accumulator, unit)
}

spec fn power_of(coefficient: Int, last: Int, before: Int) -> Int {
  last * last + before * before - nearest(coefficient * last) * before
}

proof fn energies_agree(block: [i16], last: [Int; 8], before: [Int; 8]) {
  require every k in 0..tone_count {
    fits(last[k]) and fits(before[k]) and holds_sums(block, k, half_block, last[k], before[k])
  }

  claim every k in 0..tone_count {
    agrees_with_fourier(
      power_of(coefficients[k], last[k], before[k]) / half_block,
      block,
      pitch_of(k),
    )
  } by {
    energy_agrees(block, k, last[k], before[k])
  }
}

proof fn energy_agrees(block: [i16], lane: Lane, last: Int, before: Int) {
  require fits(last), fits(before), holds_sums(block, lane, half_block, last, before)
  claim agrees_with_fourier(
    power_of(coefficients[lane], last, before) / half_block,
    block,
    pitch_of(lane),
  )

  filter_is_tuned(lane)
  cosine = wave(pitch_of(lane), :cosine)
  sine = wave(pitch_of(lane), :sine)
  real = (last - before) * cosine[39]
  imaginary = (last + before) * sine[39]
  real_error = dot(signal_of(block), cosine) - real
  imaginary_error = dot(signal_of(block), sine) - imaginary

  // The filter's rounding accounts for 32 of the 40 that are allowed, and `energy_of` for 8.
  prove 2 * real_error.abs() <= 45 * unit, 2 * imaginary_error.abs() <= 45 * unit
  smaller_square(real_error, 45 * unit / 2)
  smaller_square(imaginary_error, 45 * unit / 2)  // As for the real part.
  root_is_at_most(real_error * real_error + imaginary_error * imaginary_error, 32 * unit)
  triangle(real, imaginary, real_error, imaginary_error)
  power_is_close(coefficients[lane], cosine[39], sine[39], last, before)
  energy_is_close(power_of(coefficients[lane], last, before), length(real, imaginary))
}

// Whether a power is close to the square of a size.
spec fn is_close(power: Int, size: Int) -> Bool {
  (unit * unit * power - size * size).abs() <= 3 * unit * size / 2
}

proof fn power_is_close(coefficient: Int, cosine: Int, sine: Int, last: Int, before: Int) {
  require fits(last),
    fits(before),
    is_half_angle(coefficient, cosine),
    is_half_angle(-coefficient, sine)
  claim is_close(
    power_of(coefficient, last, before),
    length((last - before) * cosine, (last + before) * sine),
  )

  minus = (last - before) * (last - before)
  plus = (last + before) * (last + before)
  size = length((last - before) * cosine, (last + before) * sine)

  // Neither accumulator is much larger than the size.
  square_is_positive(last - before)
  mul_monotonic(unit * unit, 9 * (cosine * cosine), minus)
  mul_monotonic(unit * unit, 9 * (sine * sine), plus)
  smaller_square(4 * unit * last, 9 * size)
  smaller_square(4 * unit * before, 9 * size)

  // The power differs from the square by three roundings, each times the accumulators.
  rounding = one * nearest(coefficient * last) - coefficient * last
  cosine_slip = 4 * one * (cosine * cosine) - unit * unit * (2 * one + coefficient)
  sine_slip = 4 * one * (sine * sine) - unit * unit * (2 * one - coefficient)

  // Here the square is that of `size`, before it was rounded up.
  prove 4 * one * (
    minus * (cosine * cosine) + plus * (sine * sine)
      - unit * unit * power_of(coefficient, last, before)
  ) == minus * cosine_slip + plus * sine_slip + 4 * unit * unit * (rounding * before)
  product_is_within(minus, cosine_slip, minus, unit * unit)
  product_is_within(plus, sine_slip, plus, unit * unit)
  product_is_within(rounding, before, one / 2, before.abs())
  product_is_within(last, last, max_accumulator, last.abs())
  product_is_within(before, before, max_accumulator, before.abs())
}

// Dividing by 40 drops up to 39, whose square root is over 6.
proof fn energy_is_close(power: Int, size: Int) {
  require size >= 0, is_close(power, size)
  claim (size_of_energy(power / half_block) - size).abs() <= 8 * unit

  root_is_at_most(40 * unit * unit * (power / half_block), size + 8 * unit)
  root_is_at_least(40 * unit * unit * (power / half_block), size - 8 * unit)
}
