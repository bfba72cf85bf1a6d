// Works out how a block's low sounds are set aside. This uses floating point, and only runs while
// the package is being built. lows.stet keeps the answer as a table of integers.
//
// A block is fitted, by least squares, with waves at the low pitches and at the eight tones. The
// low waves of that fit are set aside. The tones are in the fit so that no part of a command is.

import math { tau }

import ./commands { Action, Sluice, sample_rate }
import ./goertzel { block_size }

// A wave of 0 Hz is an offset. The whole hundreds go up to 700 to take in the pump's strong
// harmonic near 690 Hz. They fill a block a whole number of times, so it takes the last two to
// follow a drone that doesn't. With those, any tone up to 400 Hz is left at under 0.04%.
const low_pitches = [0, 100, 200, 300, 400, 500, 600, 700, 250, 350]

pub type Signal = [F64; block_size]

// A sum of the fit's waves, and the part of it that comes from the low ones.
type Mix { whole: Signal, low: Signal }

// Row n has the weight of each of a block's samples in sample n of what's left.
pub fn weights() -> [Signal; block_size] {
  var rows = [[0.0; block_size]; block_size]
  for at in 0..block_size { rows[at][at] = 1.0 }
  for mix in orthonormal(fitted_waves()) {
    for at in 0..block_size { subtract(edit rows[at], mix.low[at], mix.whole) }
  }

  rows
}

fn fitted_waves() -> List<Mix> {
  tones = Sluice.all.map(sluice => sluice.hertz) + Action.all.map(action => action.hertz)
  kept = tones.flat_map(waves_at).map(wave => Mix { whole: wave, low: [0.0; block_size] })
  kept + low_pitches.flat_map(waves_at).map(wave => Mix { whole: wave, low: wave })
}

// A cosine and a sine, with time counted from the block's middle.
fn waves_at(hertz: Int) -> List<Signal> {
  var cosine = [0.0; block_size], sine = [0.0; block_size]
  for at in 0..block_size {
    angle = tau * F64(hertz) * (F64(at) - F64(block_size - 1) / 2.0) / F64(sample_rate)
    (cosine[at], sine[at]) = (angle.cos(), angle.sin())
  }

  if hertz == 0 { [cosine] } else { [cosine, sine] }
}

// The Gram-Schmidt process. It returns mixes that can make the same signals, but that each have an
// energy of 1 and don't overlap, so that the best fit to a block is the sum of its fits by each.
fn orthonormal(waves: [Mix]) -> List<Mix> {
  var done = List<Mix>()
  for wave in waves {
    var mix = copy wave
    for earlier in done {
      overlap = dot(mix.whole, earlier.whole)
      subtract(edit mix.whole, overlap, earlier.whole)
      subtract(edit mix.low, overlap, earlier.low)
    }

    size = dot(mix.whole, mix.whole).sqrt()
    for edit level in mix.whole { level /= size }
    for edit level in mix.low { level /= size }
    done.push(mix)
  }

  done
}

fn dot(a: Signal, b: Signal) -> F64 {
  var sum = 0.0
  for at in 0..block_size { sum += a[at] * b[at] }
  sum
}

fn subtract(edit signal: Signal, factor: F64, other: Signal) {
  for at in 0..block_size { signal[at] -= factor * other[at] }
}
