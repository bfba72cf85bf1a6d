// A pitch's pair of waves, and how much two such pairs overlap. Every overlap is counted in specks.

import ./fourier { Hertz, dot, sample_wave, wave }

pub type Wide = Int where -(1 << 50) <= it <= 1 << 50

// A pitch's cosine and sine, either whole or as they are once low sounds are set aside.
pub data Shape { cosine: [Wide; 80], sine: [Wide; 80] }

pub fn whole_shape(hertz: Hertz) -> Shape {
  claim never panics
  claim terminates
  claim result.cosine == wave(hertz, :cosine) and result.sine == wave(hertz, :sine)

  cosine = sample_wave(hertz, :cosine)
  sine = sample_wave(hertz, :sine)
  var shape = Shape { cosine: [0; 80], sine: [0; 80] }
  for at in 0..80 { (shape.cosine[at], shape.sine[at]) = (cosine[at], sine[at]) }
  shape
}

// A hundred-millionth of a tone's overlap with itself.
pub const speck = 4_000_000_000_000_000

// A thousandth of it, in specks.
pub const mil = 100_000

// That thousandth's own size, which is too large for a constant.
pub spec fn thousandth() -> Int { mil * speck }

// Whether two shapes' cosines overlap by a number of specks in this range, and their sines do too.
pub spec fn overlap_by(a: Shape, b: Shape, least: Int, most: Int) -> Bool {
  opaque

  least * speck <= dot(a.cosine, b.cosine) <= most * speck
    and least * speck <= dot(a.sine, b.sine) <= most * speck
    and dot(a.cosine, b.sine) == 0
    and dot(a.sine, b.cosine) == 0
}

pub fn check_overlap(a: Shape, b: Shape, least: Int, most: Int) -> Bool {
  claim if result { overlap_by(a, b, least, most) }

  i128(least) * speck <= overlap(a.cosine, b.cosine) <= i128(most) * speck
    and i128(least) * speck <= overlap(a.sine, b.sine) <= i128(most) * speck
    and overlap(a.cosine, b.sine) == 0
    and overlap(a.sine, b.cosine) == 0
}

fn overlap(a: [Wide; 80], b: [Wide; 80]) -> i128 {
  claim result == dot(a, b)

  var sum: i128 = 0
  for at in 0..80 { sum += i128(a[at]) * b[at] }

  sum
}
