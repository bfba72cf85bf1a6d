import math { tau }
import random

const tones = [1100, 1300, 1700, 1900, 2300, 2500, 2900, 3100]

fn angle(hertz: Int, at: Int) -> F64 { tau * F64(hertz) * F64(at) / 8000.0 }

// The plain version: a tone's amplitude, in steps of a sample, by the definition of the Fourier
// transform.
fn fourier_amplitude(block: [i16], hertz: Int) -> F64 {
  var real = 0.0, imaginary = 0.0
  for at, sample in block {
    real += F64(sample) * angle(hertz, at).cos()
    imaginary -= F64(sample) * angle(hertz, at).sin()
  }

  2.0 * (real * real + imaginary * imaginary).sqrt() / F64(block.size)
}

// The most that rounding can move an amplitude. The filter's 40 roundings of a half add up to 0.5,
// the one in `energy_of` to 0.03, and its division to the square root of 1/40, which is 0.16.
const rounding = 0.7

fn agrees_with_floats(block: [i16]) -> Bool {
  energies = measure(block)
  for lane, hertz in tones {
    energy = if lane < 4 { energies.sluices[lane] } else { energies.actions[lane - 4] }
    amplitude = (2.0 * F64(energy) / F64(block.size)).sqrt()
    if not ((amplitude - fourier_amplitude(block, hertz)).abs() <= rounding) { return false }
  }

  energies.total == block.sum(sample => Int(sample) * Int(sample))
}

test "each coefficient is the nearest to its tone's 2 cos(w)" {
  expect tones == Sluice.all.map(sluice => sluice.hertz) + Action.all.map(action => action.hertz)
  for lane, hertz in tones {
    expect F64(coefficients[lane]) == (2.0 * angle(hertz, 1).cos() * F64(1 << 30)).round()
  }
}

test "silence has no energy" {
  expect measure([i16(0); 80]) == Energies { total: 0, sluices: [0; 4], actions: [0; 4] }
}

test "a tone alone has the block's energy, and leaves none for the others" {
  block = List.filled_by(80, at => {
    i16((10_000.0 * angle(2500, at).sin()).round().to_int() else panic("a sine is finite"))
  })

  energies = measure(block)
  expect (energies.actions[1] - energies.total).abs() < energies.total / 10_000
  expect energies.sluices.sum() + energies.actions.sum() - energies.actions[1] < 10
}

test "any block agrees with a direct Fourier calculation" (block: [i16; 80]) {
  expect agrees_with_floats(block)
}

test "noise at every volume agrees with a direct Fourier calculation" (seed: u32) {
  var rng = random.new(seed)
  for bits in 0..16 {
    block = List.filled_by(80, _ => i16(rng.below(2 << bits) - (1 << bits)))
    expect agrees_with_floats(block)
  }
}

// A square wave at a filter's own frequency is the input that drives its accumulators furthest.
test "square waves at full volume agree with a direct Fourier calculation" {
  for hertz in tones {
    for step in 0..80 {
      phase = tau * (F64(step) + 0.5) / 80.0
      block = List.filled_by(80, at => {
        if (angle(hertz, at) + phase).sin() > 0.0 { i16(32_767) } else { i16(-32_768) }
      })

      expect agrees_with_floats(block)
    }
  }
}

test "a wire that's stuck at either limit has no energy in any tone" {
  level = each(i16(-32_768), i16(32_767))
  total = 80 * Int(level) * Int(level)
  expect measure([level; 80]) == Energies { total, sluices: [0; 4], actions: [0; 4] }
}
