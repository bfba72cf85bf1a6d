import math { tau }
import random

const tones = [1100, 1300, 1700, 1900, 2300, 2500, 2900, 3100]

fn tone(hertz: F64, amplitude: F64, phase: F64) -> List<F64> {
  List.filled_by(80, at => amplitude * (phase + tau * hertz * F64(at) / 8000.0).sin())
}

fn sampled(signal: [F64]) -> List<i16> {
  signal.map(level => i16(level.round().to_int() else panic("a signal is finite")))
}

fn overlap(a: [F64], b: [F64]) -> F64 {
  var sum = 0.0
  for at in 0..80 { sum += a[at] * b[at] }
  sum
}

// The plain version, from README.md's words: it solves the fit's normal equations by elimination,
// and subtracts the 19 low waves.
fn plain_left(block: [i16]) -> List<F64> {
  var waves: List<List<F64>> = [List.filled(80, 1.0)]
  for hertz in [100, 200, 250, 300, 350, 400, 500, 600, 700][..] + tones {
    waves.extend([tone(F64(hertz), 1.0, 0.0), tone(F64(hertz), 1.0, tau / 4.0)])
  }

  var left = block.map(sample => F64(sample))
  var equations =
    waves.map(wave => waves.map(other => overlap(wave, other)) + [overlap(wave, left)])
  for pivot in 0..waves.size {
    scaled = equations[pivot].map(term => term / equations[pivot][pivot])
    for edit equation in equations {
      factor = equation[pivot]
      for at, term in scaled { equation[at] -= factor * term }
    }

    equations[pivot] = scaled
  }

  for index, wave in waves[..19] {
    for at in 0..80 { left[at] -= equations[index][waves.size] * wave[at] }
  }

  left
}

// Rounding a sample moves it by up to half of its step, and the table's rounding adds very little.
fn agrees_with_floats(block: [i16]) -> Bool {
  Left { samples, scale } = left_of(block)
  exact = plain_left(block)
  every at in 0..80 {
    (F64(scale * samples[at]) - exact[at]).abs() <= 0.505 * F64(scale)
  }
}

test "what's left of any block is what a least-squares fit leaves" (block: [i16; 80]) {
  expect agrees_with_floats(block)
}

test "what's left of noise at every volume is what a least-squares fit leaves" (seed: u32) {
  var rng = random.new(seed)
  bits = rng.below(16)
  expect agrees_with_floats(List.filled_by(80, _ => i16(rng.below(2 << bits) - (1 << bits))))
}

test "the loudest that can be left is counted in steps of 4, and agrees with a least-squares fit" {
  sign = each(1, -1)
  for row in weights.rows {
    block = row.map(weight => if sign * weight > 0 { i16(32_767) } else { i16(-32_768) })
    expect left_of(block).scale == 4
    expect agrees_with_floats(block)
  }
}

test "an offset leaves nothing" (level: i16) {
  expect left_of([level; 80]) == Left { samples: [0; 80], scale: 1 }
}

test "a tone of up to 400 Hz at full volume leaves under 0.04% of itself, apart from rounding" {
  for tenths in 0..=4000 {
    for phase in 0..8 {
      left = left_of(sampled(tone(F64(tenths) / 10.0, 32_767.0, tau * F64(phase) / 16.0)))
      expect left.samples.sum(sample => Int(sample) * Int(sample)) <= 40 * 14 * 14
    }
  }
}

test "a tone of up to 700 Hz leaves under 4% of itself" {
  for hertz in 400..=700 {
    for phase in 0..8 {
      left = left_of(sampled(tone(F64(hertz), 10_000.0, tau * F64(phase) / 16.0)))
      expect left.samples.sum(sample => Int(sample) * Int(sample)) < 40 * 400 * 400
    }
  }
}

test "each of the eight tones is left as it was, apart from rounding" {
  for hertz in tones {
    for phase in 0..16 {
      block = sampled(tone(F64(hertz), 32_000.0, tau * F64(phase) / 16.0))
      left = left_of(block)
      expect left.scale == 1
      expect every at in 0..80 { (Int(left.samples[at]) - block[at]).abs() <= 2 }
    }
  }
}
