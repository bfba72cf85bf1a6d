// Invented noise for the simulated wire. Each function returns a signal at no particular level.

import math { pi, tau }
import random { Rng }

import ./commands { sample_rate }

const rate = F64(sample_rate)

// White noise.
pub fn hiss(length: Size, edit rng: Rng) -> List<F64> {
  claim result.size == length

  List.filled_by(length, _ => rng.normal())
}

// An induction motor, running a little under 50 Hz and wavering with its load. Its harmonics fall
// off as 1/n, apart from the 7th and 14th, where the pump's seven vanes pass the outlet.
pub fn pump(length: Size, edit rng: Rng) -> List<F64> {
  claim result.size == length

  speed = uniform(48.0, 50.0, edit rng)
  waver_hertz = uniform(0.2, 1.0, edit rng)
  phases = List.filled_by(24, _ => uniform(0.0, tau, edit rng))
  var turn = 0.0
  List.filled_by(length, at => {
    turn += tau * speed * (1.0 + 0.005 * (tau * waver_hertz * F64(at) / rate).sin()) / rate
    var level = 0.0
    for index, phase in phases {
      harmonic = index + 1
      boost = if harmonic is 7 | 14 { 5.0 } else { 1.0 }
      level += boost / F64(harmonic) * (F64(harmonic) * turn + phase).sin()
    }

    level
  })
}

// The first three resonances of a mouth that's saying each of eight vowels, in hertz.
const vowels = [
  [270.0, 2290.0, 3010.0],
  [390.0, 1990.0, 2550.0],
  [530.0, 1840.0, 2480.0],
  [660.0, 1720.0, 2410.0],
  [730.0, 1090.0, 2440.0],
  [570.0, 840.0, 2410.0],
  [300.0, 870.0, 2240.0],
  [490.0, 1350.0, 1690.0],
]

// Talk on a party line: one syllable after another, each from a new voice, with pauses.
pub fn chatter(length: Size, edit rng: Rng) -> List<F64> {
  claim result.size == length

  var signal = List<F64>()
  while signal.size < length {
    decreases length - signal.size

    signal.append(syllable(edit rng))
    if rng.chance(0.3) { signal.grow_by(rng.between(400, 2400), 0.0) }
  }

  signal.truncate(length)
  signal
}

// A vowel of 80 to 300 ms, made by passing a gliding train of pulses through three resonators. They
// are in parallel, and the second may be as strong as the first. That makes a voice brighter, and
// so more like a pair of tones, than most real ones.
fn syllable(edit rng: Rng) -> List<F64> {
  claim result.size > 0

  length = rng.between(640, 2400)
  pitch = uniform(85.0, 300.0, edit rng)
  glide = uniform(-0.2, 0.2, edit rng)
  mouth = uniform(0.9, 1.25, edit rng)
  loudness = uniform(0.3, 1.0, edit rng)
  vowel = vowels[rng.below(vowels.size)]
  var formants = [
    Resonator.new(vowel[0] * mouth, bandwidth: 70.0, gain: 1.0),
    Resonator.new(vowel[1] * mouth, bandwidth: 100.0, gain: uniform(0.2, 1.0, edit rng)),
    Resonator.new(vowel[2] * mouth, bandwidth: 150.0, gain: uniform(0.05, 0.3, edit rng)),
  ]

  var cycle = 0.0, carried = 0.0
  List.filled_by(length, at => {
    progress = F64(at) / F64(length)
    step = pitch * (1.0 + glide * progress) / rate
    cycle += step

    // A pulse falls between two samples, and is shared between them.
    var pulse = replace(edit carried, 0.0)
    if cycle >= 1.0 {
      cycle -= 1.0
      pulse = cycle / step
      carried = 1.0 - pulse
    }

    var level = 0.0
    for edit formant in formants { level += formant.ring(pulse) }
    loudness * (pi * progress).sin().sqrt() * level
  })
}

// A two-pole filter whose peak has the height `gain`.
type Resonator { drive: F64, feedback: F64, damping: F64, last: F64 = 0.0, before: F64 = 0.0 }

fn Resonator.new(hertz: F64, bandwidth: F64, gain: F64) -> Resonator {
  radius = (-pi * bandwidth / rate).exp()
  angle = tau * hertz / rate
  Resonator {
    drive: gain * (1.0 - radius * radius) * angle.sin(),
    feedback: 2.0 * radius * angle.cos(),
    damping: radius * radius,
  }
}

fn Resonator.ring(edit self, input: F64) -> F64 {
  (@last, @before) = (@drive * input + @feedback * @last - @damping * @before, @last)
  @last
}

fn uniform(low: F64, high: F64, edit rng: Rng) -> F64 { low + (high - low) * rng.float() }
