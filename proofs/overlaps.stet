// How much a wave that's a little off pitch overlaps each tone's, and so how much of it a filter
// picks up. The build works these out for every whole number of hertz, and the proofs about sound
// need nothing else of sines and cosines.

import ./fourier { Hertz, Level, dot, dot_to, sample_wave, unit, wave }
import ./lanes { Lane, pitch_of }

// How far off pitch a tone may be, and the limits that follow. All are in thousandths.
//   kept    the least of its amplitude that its own filter picks up
//   beside  the most that another filter in its group does
//   across  the most that a filter in the other group does
//   energy  the most energy that it has in a block, beside what it would have on pitch
//   pair    the most that it overlaps a tone of the other group, which may be off pitch too
pub table Tuning | tolerance: u8 | kept: u16 | beside: u16 | across: u16 | energy: u16 | pair: u16 {
  exact          | 0             | 999       | 1           | 1           | 1001        | 1
  clear          | 5             | 954       | 87          | 33          | 1016        | 51
}

// A thousandth of a tone's overlap with itself.
pub spec fn thousandth() -> Int { 40 * unit * unit / 1000 }

pub fn lowest(lane: Lane, tuning: Tuning) -> Hertz {
  pitch_of(lane) - pitch_of(lane) * Int(tuning.tolerance) / 1000
}

pub fn highest(lane: Lane, tuning: Tuning) -> Hertz {
  pitch_of(lane) + pitch_of(lane) * Int(tuning.tolerance) / 1000
}

pub spec fn is_near(hertz: Int, lane: Lane, tuning: Tuning) -> Bool {
  lowest(lane, tuning) <= hertz <= highest(lane, tuning)
}

// The least and the most that a filter picks up of a tone, in thousandths.
pub fn least_pickup(tone: Lane, filter: Lane, tuning: Tuning) -> Int {
  if tone == filter { tuning.kept } else { -most_pickup(tone, filter, tuning) }
}

pub fn most_pickup(tone: Lane, filter: Lane, tuning: Tuning) -> Int {
  if tone == filter {
    1001
  } else if (tone < 4) == (filter < 4) {
    tuning.beside
  } else {
    tuning.across
  }
}

// Whether two pitches' cosines overlap by an amount in this range, and their sines do too.
pub spec fn overlap_is(first: Int, second: Int, least: Int, most: Int) -> Bool {
  opaque

  least * thousandth() <= dot(wave(first, :cosine), wave(second, :cosine)) <= most * thousandth()
    and least * thousandth() <= dot(wave(first, :sine), wave(second, :sine)) <= most * thousandth()
    and dot(wave(first, :cosine), wave(second, :sine)) == 0
    and dot(wave(first, :sine), wave(second, :cosine)) == 0
}

// Whether a tone at this pitch keeps to the limits, as far as they concern one other lane.
spec fn has_limits(hertz: Int, lane: Lane, other: Lane, tuning: Tuning) -> Bool {
  overlap_is(hertz, hertz, 0, tuning.energy)
    and overlap_is(
      hertz,
      pitch_of(other),
      least_pickup(lane, other, tuning),
      most_pickup(lane, other, tuning),
    )
    and if lane < 4 <= other {
      every second in lowest(other, tuning)..highest(other, tuning) + 1 {
        overlap_is(hertz, second, -Int(tuning.pair), tuning.pair)
      }
    }
}

spec fn all_have_limits(lane: Lane, other: Lane, tuning: Tuning) -> Bool {
  opaque

  every hertz in lowest(lane, tuning)..highest(lane, tuning) + 1 {
    has_limits(hertz, lane, other, tuning)
  }
}

// Whether the second half of a wave is the negative of the first.
pub spec fn flips(w: [Int]) -> Bool {
  w.size == 80 and every at in 0..40 { w[at + 40] == -w[at] }
}

pub proof fn limits_hold(hertz: Int, lane: Lane, other: Lane, tuning: Tuning) {
  require is_near(hertz, lane, tuning)
  claim has_limits(hertz, lane, other, tuning)

  read_evidence(checked_lanes[lane], other, tuning)
}

pub proof fn waves_flip(lane: Lane) {
  claim flips(wave(pitch_of(lane), :cosine)) and flips(wave(pitch_of(lane), :sine))

  read_evidence(checked_lanes[lane], lane, :exact)
}

// Only a lane that has passed the check can be made into one of these.
type CheckedLane { lane: Lane }
  claim flips(wave(pitch_of(@lane), :cosine)) and flips(wave(pitch_of(@lane), :sine))
  claim every other in 0..8 {
    all_have_limits(@lane, other, :exact) and all_have_limits(@lane, other, :clear)
  }

proof fn read_evidence(checked: CheckedLane, other: Lane, tuning: Tuning) {
  claim flips(wave(pitch_of(checked.lane), :cosine)) and flips(wave(pitch_of(checked.lane), :sine))
  claim all_have_limits(checked.lane, other, tuning)
}

const checked_lanes = lanes.all.filter_map(check_lane)

fn check_lane(lane: Lane) -> CheckedLane? {
  Waves { cosine, sine, .. } = Waves.new(pitch_of(lane))
  does_flip = every at in 0..40 {
    cosine[at + 40] == -cosine[at] and sine[at + 40] == -sine[at]
  }

  is_limited = every other in 0..8 {
    check_limits(lane, other, :exact) and check_limits(lane, other, :clear)
  }

  if does_flip and is_limited { CheckedLane { lane } } else { none }
}

fn check_limits(lane: Lane, other: Lane, tuning: Tuning) -> Bool {
  claim if result { all_have_limits(lane, other, tuning) }

  filter = Waves.new(pitch_of(other))
  (from, to) = (lowest(other, tuning), highest(other, tuning) + 1)
  seconds = List.filled_by(to - from, at => Waves.new(from + at))
  for hertz in lowest(lane, tuning)..highest(lane, tuning) + 1 {
    invariant every done in lowest(lane, tuning)..hertz { has_limits(done, lane, other, tuning) }

    tone = Waves.new(hertz)
    passes = check_overlap(tone, tone, 0, tuning.energy)
      and check_overlap(
        tone,
        filter,
        least_pickup(lane, other, tuning),
        most_pickup(lane, other, tuning),
      )
      and (not (lane < 4 <= other) or check_pairs(tone, seconds, from, tuning.pair))
    if not passes { return false }
  }

  true
}

fn check_pairs(tone: Waves, seconds: [Waves], from: Hertz, most: u16) -> Bool {
  claim if result {
    every second in from..from + seconds.size { overlap_is(tone.hertz, second, -Int(most), most) }
  }

  for at, second in seconds {
    if second.hertz != from + at or not check_overlap(tone, second, -Int(most), most) {
      return false
    }
  }

  true
}

type Waves { hertz: Hertz, cosine: [Level; 80], sine: [Level; 80] }
  claim @cosine == wave(@hertz, :cosine) and @sine == wave(@hertz, :sine)

fn Waves.new(hertz: Hertz) -> Waves {
  Waves { hertz, cosine: sample_wave(hertz, :cosine), sine: sample_wave(hertz, :sine) }
}

fn check_overlap(first: Waves, second: Waves, least: Int, most: Int) -> Bool {
  claim if result { overlap_is(first.hertz, second.hertz, least, most) }

  scale = i128(unit) * unit / 25
  least * scale <= overlap(first.cosine, second.cosine) <= most * scale
    and least * scale <= overlap(first.sine, second.sine) <= most * scale
    and overlap(first.cosine, second.sine) == 0
    and overlap(first.sine, second.cosine) == 0
}

fn overlap(a: [Level; 80], b: [Level; 80]) -> i128 {
  claim result == dot(a, b)

  var sum: i128 = 0
  for at in 0..80 { sum += i128(a[at]) * b[at] }

  sum
}
