import sim
import tasks

import ./goertzel

test "a tone is added only where it's asked for" {
  var wire = Wire.new(8)
  wire.add_tone(2000.0, 100.0, start: 2, length: 4, phase: tau / 4.0)
  expect wire.samples() == [0, 0, 100, 0, -100, 0, 0, 0]
}

test "signals add up, and are clipped when they're sampled" {
  var wire = Wire.new(4)
  wire.add_tone(2000.0, 20_000.0, start: 0, length: 4)
  wire.add_tone(2000.0, 20_000.0, start: 0, length: 4)
  expect wire.samples() == [0, 32_767, 0, -32_768]
}

test "a command puts half of its energy in each of its tones" {
  for command in Command.all() {
    var wire = Wire.new(80)
    wire.add_command(command, 1000.0, start: 0, length: 80)
    energies = goertzel.measure(wire.samples())
    expect (energies.sluices[Int(command.sluice)] - 40_000_000).abs() < 100_000
    expect (energies.actions[Int(command.action)] - 40_000_000).abs() < 100_000
    expect (energies.total - 80_000_000).abs() < 100_000
  }
}

fn noise_samples(kind: Noise, length: Size, seed: Int) -> List<i16> {
  var wire = Wire.new(length)
  wire.add_noise(kind, 1000.0, seed)
  wire.samples()
}

test "noise has the level that was asked for" (kind: Noise, seed: Int) {
  samples = noise_samples(kind, 4000, seed)
  mean_square = samples.sum(sample => Int(sample) * Int(sample)) / samples.size
  expect (mean_square - 1_000_000).abs() < 1000
}

test "a seed repeats its noise, and another seed doesn't" {
  kind = each(Noise.all)
  expect noise_samples(kind, 800, 1) == noise_samples(kind, 800, 1)
  expect noise_samples(kind, 800, 1) != noise_samples(kind, 800, 2)
}

test "noise can be added to a very short wire" {
  length = each(0, 1, 2)
  expect noise_samples(each(Noise.all), length, 1).size == length
}

test "a signal that would run past the wire's end panics, and one that just fits doesn't" {
  sim.allow_panics(1)
  expect tasks.isolated(() => beep(start: 4, amplitude: 100.0)) succeeds
  expect tasks.isolated(() => beep(start: 5, amplitude: 100.0)) fails tasks.StopReport { .. }
}

test "a signal that isn't a number panics" {
  sim.allow_panics(1)
  expect tasks.isolated(() => beep(start: 0, amplitude: 0.0 / 0.0)) fails tasks.StopReport { .. }
}

fn beep(start: Size, amplitude: F64) -> List<i16> {
  var wire = Wire.new(8)
  wire.add_tone(2000.0, amplitude, start, length: 4)
  wire.samples()
}
