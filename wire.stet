// A simulated wire, for trying a detector out. Signals are added to it, and then it's sampled.
// Unlike detection, this uses floating point.

pub module

import math { tau }
import random

import ./commands { sample_rate }
import ./noise

pub type Sluice = commands.Sluice
pub type Action = commands.Action
pub type Command = commands.Command

pub type Noise =
  | hiss     // white noise
  | pump     // a motor's drone
  | chatter  // synthetic voices

// Levels are in steps of a 16-bit sample, and positions and lengths are in samples.
pub type Wire { signal: List<F64> }

// Makes a silent wire.
pub fn Wire.new(length: Size) -> Wire { Wire { signal: List.filled(length, 0.0) } }

pub fn Wire.length(self) -> Size { @signal.size }

// Adds a sine wave, which starts at `phase` radians.
pub fn Wire.add_tone(
  edit self,
  hertz: F64,
  amplitude: F64,
  start: Size,
  length: Size,
  phase: F64 = 0.0,
) {
  require start + length <= @length(), "the tone has to end before the wire does"

  step = tau * hertz / F64(sample_rate)
  for at in 0..length {
    @signal[start + at] += amplitude * (phase + step * F64(at)).sin()
  }
}

// Adds both of a command's tones, each with the given amplitude, which is also the RMS level of the
// two together. A command usually lasts 100 ms.
pub fn Wire.add_command(
  edit self,
  command: Command,
  amplitude: F64,
  start: Size,
  length: Size = 800,
) {
  require start + length <= @length(), "the command has to end before the wire does"

  @add_tone(F64(command.sluice.hertz), amplitude, start, length)
  @add_tone(F64(command.action.hertz), amplitude, start, length)
}

// Adds noise along the whole wire, with the given RMS level. The same seed gives the same noise.
pub fn Wire.add_noise(edit self, kind: Noise, level: F64, seed: Int) {
  var rng = random.stream(seed, Int(kind))
  signal = match kind {
    :hiss => noise.hiss(@length(), edit rng)
    :pump => noise.pump(@length(), edit rng)
    :chatter => noise.chatter(@length(), edit rng)
  }

  // Chatter starts from silence, so a few samples of it may have no energy to scale.
  energy = signal.sum(value => value * value)
  if energy == 0.0 { return }

  gain = level / (energy / F64(signal.size)).sqrt()
  for at, value in signal { @signal[at] += gain * value }
}

// Samples the wire as a 16-bit converter would, which rounds, and clips whatever is too loud.
pub fn Wire.samples(self) -> List<i16> {
  @signal.map(level => {
    if level.is_nan() { panic("a signal that was added to the wire wasn't a number") }
    i16(level.round().to_int_clamped(-32_768, 32_767))
  })
}
