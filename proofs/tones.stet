// Ideal tones, and the most of any signal's energy that a pair of filters can find.

import ./fourier { dot, fourier_size, unit, wave }
import ./lanes { Lane, pitch_of }
import ./lengths { length, root_is_at_most, square_is_positive }
import ./overlaps { Tuning, is_near, limits_hold }
import ./signals { blend, dot_of_blend, energy, energy_of_blend, plus }
import ./waves { Shape, mil, overlap_by, speck, thousandth, whole_shape }

// A sine wave that fills a block, at any amplitude and phase. It's so much of the cosine at its
// pitch plus so much of the sine, where `unit` stands for one step of a sample.
pub spec data Tone { hertz: Int, cosine: Int, sine: Int }

pub spec fn Tone.amplitude(self) -> Int { length(@cosine, @sine) }
pub spec fn Tone.square(self) -> Int { @cosine * @cosine + @sine * @sine }

// Its samples, where `unit * unit` stands for one step.
pub spec fn Tone.signal(self) -> [Int] {
  blend(@cosine, wave(@hertz, :cosine), @sine, wave(@hertz, :sine))
}

// A tone's samples, if its cosine and sine have been given this shape.
pub spec fn shaped(tone: Tone, shape: Shape) -> [Int] {
  blend(tone.cosine, shape.cosine, tone.sine, shape.sine)
}

pub proof fn dot_with_shape(tone: Tone, a: Shape, b: Shape, least: Int, most: Int) {
  require overlap_by(a, b, least, most)
  claim dot(shaped(tone, a), b.cosine) == tone.cosine * dot(a.cosine, b.cosine)
  claim dot(shaped(tone, a), b.sine) == tone.sine * dot(a.sine, b.sine)

  dot_of_blend(tone.cosine, a.cosine, tone.sine, a.sine, b.cosine)
  dot_of_blend(tone.cosine, a.cosine, tone.sine, a.sine, b.sine)
}

pub proof fn dot_of_shaped(first: Tone, a: Shape, second: Tone, b: Shape, least: Int, most: Int) {
  require overlap_by(a, b, least, most), least >= -most
  claim 2 * dot(shaped(first, a), shaped(second, b)).abs()
    <= most * speck * (first.square() + second.square())

  (cosines, sines) = (dot(a.cosine, b.cosine), dot(a.sine, b.sine))
  dot_with_shape(first, a, b, least, most)
  dot_of_blend(second.cosine, b.cosine, second.sine, b.sine, shaped(first, a))
  product_is_under_squares(first.cosine, second.cosine, cosines, most * speck)
  product_is_under_squares(first.sine, second.sine, sines, most * speck)
  product_is_under_squares(first.cosine, second.cosine, -cosines, most * speck)
  product_is_under_squares(first.sine, second.sine, -sines, most * speck)
}

pub proof fn product_is_under_squares(a: Int, b: Int, factor: Int, most: Int) {
  require -most <= factor <= most
  claim 2 * (b * (a * factor)) <= most * (a * a + b * b)
}

// A sluice's tone and an action's have little more energy together than apart.
pub proof fn energy_of_pair(
  low: Tone,
  high: Tone,
  low_lane: Lane,
  high_lane: Lane,
  tuning: Tuning,
) {
  require low_lane < 4 <= high_lane
  require is_near(low.hertz, low_lane, tuning), is_near(high.hertz, high_lane, tuning)
  claim energy(plus(low.signal(), high.signal()))
    <= (Int(tuning.energy) + tuning.pair) * thousandth() * (low.square() + high.square())

  limits_hold(low.hertz, low_lane, high_lane, tuning)
  limits_hold(high.hertz, high_lane, low_lane, tuning)
  (a, b) = (whole_shape(low.hertz), whole_shape(high.hertz))
  dot_of_shaped(low, a, low, a, 0, mil * Int(tuning.energy))
  dot_of_shaped(high, b, high, b, 0, mil * Int(tuning.energy))
  dot_of_shaped(low, a, high, b, -mil * Int(tuning.pair), mil * Int(tuning.pair))
  energy_of_blend(1, low.signal(), 1, high.signal())
}

// The tone whose cosine and sine are a signal's Fourier sums in a lane.
pub spec fn found_in(signal: [Int], lane: Lane) -> Tone {
  hertz = pitch_of(lane)
  Tone { hertz, cosine: dot(signal, wave(hertz, :cosine)), sine: dot(signal, wave(hertz, :sine)) }
}

// Bessel's inequality: two filters can't find much more energy than a signal has.
pub proof fn pair_finds_no_more(signal: [Int], low_lane: Lane, high_lane: Lane) {
  require signal.size == 80, low_lane < 4 <= high_lane
  claim found_in(signal, low_lane).square() + found_in(signal, high_lane).square()
    <= 1002 * thousandth() * energy(signal)

  (low, high) = (found_in(signal, low_lane), found_in(signal, high_lane))
  found = plus(low.signal(), high.signal())
  dot_of_blend(low.cosine, wave(low.hertz, :cosine), low.sine, wave(low.hertz, :sine), signal)
  dot_of_blend(high.cosine, wave(high.hertz, :cosine), high.sine, wave(high.hertz, :sine), signal)
  dot_of_blend(1, low.signal(), 1, high.signal(), signal)
  prove dot(signal, found) == low.square() + high.square()
  energy_of_pair(low, high, low_lane, high_lane, :exact)
  energy_of_blend(1002 * thousandth(), signal, -1, found)
}

// So one filter can't either, and any limit on the energy is one on its Fourier sum.
pub proof fn filter_finds_at_most(signal: [Int], lane: Lane, most: Int) {
  require signal.size == 80, most >= 0, 1002 * thousandth() * energy(signal) <= most * most
  claim fourier_size(signal, pitch_of(lane)) <= most

  other = if lane < 4 { 4 } else { 0 }
  pair_finds_no_more(signal, min(lane, other), max(lane, other))
  root_is_at_most(found_in(signal, lane).square(), most)
}
