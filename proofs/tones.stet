// Ideal tones, and the most of any signal's energy that a pair of filters can find.

import ./fourier { dot, fourier_size, unit, wave }
import ./lanes { Lane, pitch_of }
import ./lengths { length, root_is_at_most, square_is_positive }
import ./overlaps { Tuning, is_near, limits_hold, overlap_is, thousandth }
import ./signals { blend, dot_of_blend, energy, energy_of_blend, plus }

// A sine wave that fills a block, at any amplitude and phase. It's so much of the cosine at its
// pitch plus so much of the sine, where `unit` stands for one step of a sample.
pub spec data Tone { hertz: Int, cosine: Int, sine: Int }

pub spec fn Tone.amplitude(self) -> Int { length(@cosine, @sine) }
pub spec fn Tone.square(self) -> Int { @cosine * @cosine + @sine * @sine }

// Its samples, where `unit * unit` stands for one step.
pub spec fn Tone.signal(self) -> [Int] {
  blend(@cosine, wave(@hertz, :cosine), @sine, wave(@hertz, :sine))
}

// How much of a pair of waves is in a tone.
pub proof fn dot_with_waves(tone: Tone, hertz: Int, least: Int, most: Int) {
  require overlap_is(tone.hertz, hertz, least, most)
  claim dot(tone.signal(), wave(hertz, :cosine))
    == tone.cosine * dot(wave(tone.hertz, :cosine), wave(hertz, :cosine))
  claim dot(tone.signal(), wave(hertz, :sine))
    == tone.sine * dot(wave(tone.hertz, :sine), wave(hertz, :sine))

  (cosine, sine) = (wave(tone.hertz, :cosine), wave(tone.hertz, :sine))
  dot_of_blend(tone.cosine, cosine, tone.sine, sine, wave(hertz, :cosine))
  dot_of_blend(tone.cosine, cosine, tone.sine, sine, wave(hertz, :sine))
}

proof fn dot_of_tones(a: Tone, b: Tone, least: Int, most: Int) {
  require overlap_is(a.hertz, b.hertz, least, most), least >= -most
  claim 2 * dot(a.signal(), b.signal()) <= most * thousandth() * (a.square() + b.square())

  cosines = dot(wave(a.hertz, :cosine), wave(b.hertz, :cosine))
  sines = dot(wave(a.hertz, :sine), wave(b.hertz, :sine))
  dot_with_waves(a, b.hertz, least, most)
  dot_of_blend(b.cosine, wave(b.hertz, :cosine), b.sine, wave(b.hertz, :sine), a.signal())
  product_is_under_squares(a.cosine, b.cosine, cosines, most * thousandth())
  product_is_under_squares(a.sine, b.sine, sines, most * thousandth())
}

pub proof fn product_is_under_squares(a: Int, b: Int, factor: Int, most: Int) {
  require -most <= factor <= most
  claim 2 * (b * (a * factor)) <= most * (a * a + b * b)
}

// A sluice's tone and an action's have little more energy together than apart.
pub proof fn energy_of_pair(
  low: Tone,
  high: Tone,
  low_lane: Lane,
  high_lane: Lane,
  tuning: Tuning,
) {
  require low_lane < 4 <= high_lane
  require is_near(low.hertz, low_lane, tuning), is_near(high.hertz, high_lane, tuning)
  claim energy(plus(low.signal(), high.signal()))
    <= (Int(tuning.energy) + tuning.pair) * thousandth() * (low.square() + high.square())

  limits_hold(low.hertz, low_lane, high_lane, tuning)
  limits_hold(high.hertz, high_lane, low_lane, tuning)
  dot_of_tones(low, low, 0, tuning.energy)
  dot_of_tones(high, high, 0, tuning.energy)
  dot_of_tones(low, high, -Int(tuning.pair), tuning.pair)
  energy_of_blend(1, low.signal(), 1, high.signal())
}

// The tone whose cosine and sine are a signal's Fourier sums in a lane.
pub spec fn found_in(signal: [Int], lane: Lane) -> Tone {
  hertz = pitch_of(lane)
  Tone { hertz, cosine: dot(signal, wave(hertz, :cosine)), sine: dot(signal, wave(hertz, :sine)) }
}

// Bessel's inequality: two filters can't find much more energy than a signal has.
pub proof fn pair_finds_no_more(signal: [Int], low_lane: Lane, high_lane: Lane) {
  require signal.size == 80, low_lane < 4 <= high_lane
  claim found_in(signal, low_lane).square() + found_in(signal, high_lane).square()
    <= 1002 * thousandth() * energy(signal)

  (low, high) = (found_in(signal, low_lane), found_in(signal, high_lane))
  found = plus(low.signal(), high.signal())
  dot_of_blend(low.cosine, wave(low.hertz, :cosine), low.sine, wave(low.hertz, :sine), signal)
  dot_of_blend(high.cosine, wave(high.hertz, :cosine), high.sine, wave(high.hertz, :sine), signal)
  dot_of_blend(1, low.signal(), 1, high.signal(), signal)
  prove dot(signal, found) == low.square() + high.square()
  energy_of_pair(low, high, low_lane, high_lane, :exact)
  energy_of_blend(1002 * thousandth(), signal, -1, found)
}

// So one filter can't either, and any limit on the energy is one on its Fourier sum.
pub proof fn filter_finds_at_most(signal: [Int], lane: Lane, most: Int) {
  require signal.size == 80, most >= 0, 1002 * thousandth() * energy(signal) <= most * most
  claim fourier_size(signal, pitch_of(lane)) <= most

  other = if lane < 4 { 4 } else { 0 }
  pair_finds_no_more(signal, min(lane, other), max(lane, other))
  root_is_at_most(found_in(signal, lane).square(), most)
}
