// Sums and multiples of a block's worth of signal, and what they do to its Fourier sums.

import ./fourier { dot, dot_to, fourier_size, signal_of, wave }
import ./lengths { length, root_is_at_least, root_is_at_most, square_is_positive, triangle }

// p times one signal, plus q times another.
pub spec fn blend(p: Int, a: [Int], q: Int, b: [Int]) -> [Int] {
  opaque

  require a.size == 80, b.size == 80
  claim result.size == 80 and every at in 0..80 { result[at] == p * a[at] + q * b[at] }

  range_list(0, 80).map(at => p * a[at] + q * b[at])
}

pub spec fn plus(a: [Int], b: [Int]) -> [Int] {
  require a.size == 80, b.size == 80

  blend(1, a, 1, b)
}

pub spec fn energy(signal: [Int]) -> Int { dot(signal, signal) }

pub proof fn dot_of_blend(p: Int, a: [Int], q: Int, b: [Int], c: [Int]) {
  require a.size == 80, b.size == 80, c.size == 80
  claim dot(blend(p, a, q, b), c) == p * dot(a, c) + q * dot(b, c)
  claim dot(c, blend(p, a, q, b)) == p * dot(c, a) + q * dot(c, b)

  dot_is_linear(blend(p, a, q, b), p, a, q, b, c, 80)
  dot_commutes(c, blend(p, a, q, b), 80)
}

proof fn dot_is_linear(sum: [Int], p: Int, a: [Int], q: Int, b: [Int], c: [Int], count: Int) {
  require sum.size == 80, a.size == 80, b.size == 80, c.size == 80, 0 <= count <= 80
  require every at in 0..80 { sum[at] == p * a[at] + q * b[at] }
  claim dot_to(sum, c, count) == p * dot_to(a, c, count) + q * dot_to(b, c, count)

  if count > 0 { dot_is_linear(sum, p, a, q, b, c, count - 1) }
}

pub proof fn dot_commutes(a: [Int], b: [Int], count: Int) {
  claim dot_to(a, b, count) == dot_to(b, a, count)

  if count > 0 { dot_commutes(a, b, count - 1) }
}

pub proof fn energy_is_positive(signal: [Int], count: Int) {
  claim dot_to(signal, signal, count) >= 0

  if 0 < count <= signal.size { energy_is_positive(signal, count - 1) }
}

// That a blend's energy can't be negative is what limits how much two signals can overlap.
pub proof fn energy_of_blend(p: Int, a: [Int], q: Int, b: [Int]) {
  require a.size == 80, b.size == 80
  claim energy(blend(p, a, q, b)) == p * p * energy(a) + 2 * p * q * dot(a, b) + q * q * energy(b)
  claim energy(blend(p, a, q, b)) >= 0

  dot_of_blend(p, a, q, b, blend(p, a, q, b))
  dot_of_blend(p, a, q, b, a)
  dot_of_blend(p, a, q, b, b)
  dot_commutes(a, b, 80)
  energy_is_positive(blend(p, a, q, b), 80)
}

pub proof fn energy_is_total(block: [i16], count: Int) {
  require 0 <= count <= block.size
  claim dot_to(signal_of(block), signal_of(block), count)
    == block[..count].sum(sample => Int(sample) * Int(sample))

  if count > 0 { energy_is_total(block, count - 1) }
}

// Adding a signal to another changes that one's Fourier size by no more than its own.
pub proof fn size_of_sum(a: [Int], b: [Int], hertz: Int) {
  require a.size == 80, b.size == 80
  claim (fourier_size(plus(a, b), hertz) - fourier_size(a, hertz)).abs() <= fourier_size(b, hertz)
  claim (fourier_size(plus(a, b), hertz) - fourier_size(b, hertz)).abs() <= fourier_size(a, hertz)

  (cosine, sine) = (wave(hertz, :cosine), wave(hertz, :sine))
  dot_of_blend(1, a, 1, b, cosine)
  dot_of_blend(1, a, 1, b, sine)
  triangle(dot(a, cosine), dot(a, sine), dot(b, cosine), dot(b, sine))
  triangle(dot(b, cosine), dot(b, sine), dot(a, cosine), dot(a, sine))
}
