// Sets a block's low sounds aside, in integers alone. fit.stet says exactly what those are.
//
// Each block is treated by itself. A filter with a memory would smear a loud sound over the start
// of a faint command that follows it, and would delay every report.

must not panic

import ./fit
import ./goertzel { block_size }
import ./proofs/fourier { dot, dot_to, signal_of }

const fraction_bits = 30

// What stands for 1 in a weight.
pub const one = 1 << fraction_bits

const max_gain = one * 99 / 25

// Each sample of what's left is a sum of the block's, with one row's weights. The limit on those is
// why it always fits in 16 bits once it's divided by 4.
pub type Weights { pub readonly rows: [Row; block_size] }
  claim every row in @rows { gain_of(row) <= max_gain }

pub type Row = [i32; block_size]

pub const weights = rounded(fit.weights()) else panic("the fit's weights are too large")

fn rounded(exact: [fit.Signal; block_size]) -> Weights? {
  var rows: [Row; block_size] = [[0; block_size]; block_size]
  for at in 0..block_size {
    var others = 0
    for column, weight in exact[at] {
      if column == at { continue }
      rows[at][column] = try i32.of(try (weight * F64(one)).round().to_int())
      others += rows[at][column]
    }

    // A row adds up to 0. Keeping that exact means that an offset leaves nothing at all.
    rows[at][at] = try i32.of(-others)
  }

  if rows.all(row => gain_of(row) <= max_gain) { Weights { rows } } else { none }
}

fn gain_of(row: Row) -> Int { row.sum(weight => Int(weight).abs()) }

// How many steps of the wire's samples each step of what's left stands for.
pub type Scale = Int where it == 1 or it == 4

// What's left of a block. It can be louder than the block was, so if it wouldn't fit in 16 bits,
// it's counted in larger steps.
pub data Left { samples: [i16; block_size], scale: Scale }

pub simd fn left_of(block: [i16]) -> Left {
  require block.size == block_size
  claim never panics
  claim terminates
  claim every at in 0..block_size {
    2 * (result.scale * one * result.samples[at] - exact_sum(block, at)).abs() <= result.scale * one
  }

  claim result.scale == 1 or not fits(block, block_size)

  var sums: [Sum; block_size] = [0; block_size], peak = 0
  for at in 0..block_size {
    invariant if fits(block, at) { peak <= 32_767 * one }

    sums[at] = weighted_sum(weights.rows[at], block)
    peak = max(peak, sums[at].abs())
  }

  var samples = [i16(0); block_size]
  if peak <= 32_767 * one {
    for at in 0..block_size { samples[at] = i16((sums[at] + one / 2) >> fraction_bits) }
    return Left { samples, scale: 1 }
  }

  for at in 0..block_size {
    samples[at] = i16((sums[at] + 2 * one) >> (fraction_bits + 2))
  }

  Left { samples, scale: 4 }
}

const max_sum = 32_768 * max_gain
type Sum = Int where -max_sum <= it <= max_sum

inline fn weighted_sum(row: Row, block: [i16]) -> Sum {
  require block.size == block_size
  proved require gain_of(row) <= max_gain
  claim result == dot(widened(row), signal_of(block))

  var sum = 0
  for at in 0..block_size {
    invariant sum.abs() <= 32_768 * row[..at].sum(weight => Int(weight).abs())
    invariant sum == dot_to(widened(row), signal_of(block), at)

    sum += Int(row[at]) * Int(block[at])
  }

  sum
}

pub spec fn widened(row: Row) -> [Int] { row.map(weight => Int(weight)) }

// A sample of what's left, before it's rounded, times `one`.
spec fn exact_sum(block: [i16], at: Int) -> Int {
  require 0 <= at < block_size

  dot(widened(weights.rows[at]), signal_of(block))
}

// Whether this many samples of what's left fit in 16 bits.
spec fn fits(block: [i16], count: Int) -> Bool {
  require count <= block_size

  every at in 0..count { exact_sum(block, at).abs() <= 32_767 * one }
}
