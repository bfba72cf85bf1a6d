import math { tau }

import ./commands { Command }
import ./tests/sounds { Tone, north_open, wire_of }

fn block_of(tones: [Tone]) -> List<i16> { wire_of(tones, 80).samples() }

const pair = [Tone(1100.0, 1000.0), Tone(2300.0, 1000.0)]
const drone = [Tone(350.0, 10_000.0)]

test "a plain detector goes by the whole of any block" (block: [i16; 80]) {
  whole = goertzel.measure(block)
  expect measure(:plain, block) == Reading { chosen: whole, left: whole }
}

test "a pair under drone counts only for a pumpside detector" {
  block = block_of(pair[..] + drone)
  expect command_in(measure(:plain, block).chosen) is none
  expect command_in(measure(:pumpside, block).chosen) == north_open
}

// The whistle leaves the pair 67% of the energy.
test "a pair that's too little of what's left can still count in the whole block" {
  block = block_of(pair[..] + [Tone(1500.0, 1000.0)])
  expect command_in(measure_left(lows.left_of(block))) is none
  expect measure(:pumpside, block).chosen == goertzel.measure(block)
  expect command_in(measure(:pumpside, block).chosen) == north_open
}

test "what the filters pick up of drone isn't taken for tones" {
  block = block_of(drone)
  expect goertzel.measure(block).sluices[0] > 400_000
  expect measure(:pumpside, block).chosen.sluices[0] < 100
}

test "what's left is free of drone even when a whistle makes the detector go by the whole block" {
  whistle = [Tone(1500.0, 2000.0)]
  alone = measure(:pumpside, block_of(whistle))
  mixed = measure(:pumpside, block_of(drone[..] + whistle))
  expect mixed.chosen.sluices[0] - alone.chosen.sluices[0] > 400_000
  expect (mixed.left.sluices[0] - alone.left.sluices[0]).abs() < 4000
}

fn fourier_amplitude(left: Left, hertz: Int) -> F64 {
  var real = 0.0, imaginary = 0.0
  for at, sample in left.samples {
    angle = tau * F64(hertz * at) / 8000.0
    real += F64(left.scale * sample) * angle.cos()
    imaginary += F64(left.scale * sample) * angle.sin()
  }

  (real * real + imaginary * imaginary).sqrt() / 40.0
}

test "what's left agrees with a direct Fourier calculation, at either scale" (samples: [i16; 80]) {
  left = Left { samples, scale: each(1, 4) }
  energies = measure_left(left)
  expect energies.total == samples.sum(sample => (left.scale * sample).pow(2))
  for command in Command.all() {
    low = (energies.sluices[Int(command.sluice)], command.sluice.hertz)
    high = (energies.actions[Int(command.action)], command.action.hertz)
    for (energy, hertz) in [low, high] {
      error = (F64(energy) / 40.0).sqrt() - fourier_amplitude(left, hertz)
      expect error.abs() <= 0.7 * F64(left.scale)
    }
  }
}
