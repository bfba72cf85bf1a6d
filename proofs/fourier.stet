// The direct Fourier calculation that the filters have to agree with. Only proofs use this, and it
// shares nothing with goertzel.stet.
//
// A proof has no real numbers, so sines and cosines are rounded to eleven decimal places.

import math { tau }

import ./lengths { length, root }

// What stands for 1 in a sine or a cosine.
pub const unit = 100_000_000_000

pub type Level = Int where -unit <= it <= unit
pub type Phase = cosine | sine

// An angle is counted in what a wave of 1 Hz turns through in half a sample.
const full_turn = 16_000

const first_quarter = List.filled_by(full_turn / 4 + 1, angle => {
  exact = (tau * F64(angle) / F64(full_turn)).cos()
  Level((exact * F64(unit)).round().to_int() else panic("a cosine is finite"))
})

// Mirroring one quarter of the wave keeps it exactly symmetric, despite the rounding.
fn cosine_of(angle: Int) -> Level {
  turned = angle.floor_mod(full_turn)
  from_peak = min(turned, full_turn - turned)
  if from_peak <= full_turn / 4 {
    first_quarter[from_peak]
  } else {
    -first_quarter[full_turn / 2 - from_peak]
  }
}

pub type Hertz = Int where 0 <= it <= 4000

// A wave's 80 samples in a block. Time is counted from the block's middle. That changes no
// amplitude, and it means that any cosine times any sine adds up to exactly 0.
pub fn sample_wave(hertz: Hertz, phase: Phase) -> [Level; 80] {
  claim never panics
  claim terminates

  delay = if phase == :sine { full_turn / 4 } else { 0 }
  var levels: [Level; 80] = [0; 80]
  for at in 0..80 { levels[at] = cosine_of(hertz * (2 * at - 79) - delay) }
  levels
}

// The same, for proofs, which then needn't look into the table.
pub spec fn wave(hertz: Int, phase: Phase) -> [Int] {
  opaque

  claim result.size == 80 and every at in 0..80 { -unit <= result[at] <= unit }
  claim if 0 <= hertz <= 4000 { result == sample_wave(hertz, phase) }

  sample_wave(hertz.clamp(0, 4000), phase)
}

// Multiplies two signals together, and adds up the first `count` products.
pub spec fn dot_to(a: [Int], b: [Int], count: Int) -> Int {
  if count <= 0 or count > min(a.size, b.size) { return 0 }
  dot_to(a, b, count - 1) + a[count - 1] * b[count - 1]
}

// The same, over a whole block.
pub spec fn dot(a: [Int], b: [Int]) -> Int { dot_to(a, b, 80) }

// The same, over the first `count` samples of each half of a block.
pub spec fn dot_of_halves(a: [Int], b: [Int], count: Int) -> Int {
  dot_to(a, b, count) + dot_to(a, b, 40 + count) - dot_to(a, b, 40)
}

// The size of a signal's Fourier sum at a pitch. A tone of that pitch gives 40 times `unit` for
// each step of its amplitude.
pub spec fn fourier_size(signal: [Int], hertz: Int) -> Int {
  length(dot(signal, wave(hertz, :cosine)), dot(signal, wave(hertz, :sine)))
}

// The size that an energy stands for. A tone's energy is 40 times the square of its amplitude.
pub spec fn size_of_energy(energy: Int) -> Int { root(40 * unit * unit * energy) }

pub spec fn signal_of(block: [i16]) -> [Int] { block.map(sample => Int(sample)) }

// Whether an energy is a block's at a pitch, to within one step of a sample in amplitude.
pub spec fn agrees_with_fourier(energy: Int, block: [i16], hertz: Int) -> Bool {
  opaque

  (size_of_energy(energy) - fourier_size(signal_of(block), hertz)).abs() <= 40 * unit
}
