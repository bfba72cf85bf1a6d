// How much a wave that's a little off pitch overlaps each tone's, and so how much of it a filter
// picks up. The build works these out for every whole number of hertz, and the proofs about sound
// need nothing else of sines and cosines.

import ./fourier { Hertz, wave }
import ./lanes { Lane, pitch_of }
import ./waves { Shape, check_overlap, mil, overlap_by, whole_shape }

// How far off pitch a tone may be, and the limits that follow. All are in thousandths.
//   kept    the least of its amplitude that its own filter picks up
//   beside  the most that another filter in its group does
//   across  the most that a filter in the other group does
//   energy  the most energy that it has in a block, beside what it would have on pitch
//   pair    the most that it overlaps a tone of the other group, which may be off pitch too
pub table Tuning | tolerance: u8 | kept: u16 | beside: u16 | across: u16 | energy: u16 | pair: u16 {
  exact          | 0             | 999       | 1           | 1           | 1001        | 1
  clear          | 5             | 954       | 87          | 33          | 1016        | 51
}

pub fn lowest(lane: Lane, tuning: Tuning) -> Hertz {
  pitch_of(lane) - pitch_of(lane) * Int(tuning.tolerance) / 1000
}

pub fn highest(lane: Lane, tuning: Tuning) -> Hertz {
  pitch_of(lane) + pitch_of(lane) * Int(tuning.tolerance) / 1000
}

pub spec fn is_near(hertz: Int, lane: Lane, tuning: Tuning) -> Bool {
  lowest(lane, tuning) <= hertz <= highest(lane, tuning)
}

// The least and the most that a filter picks up of a tone, in thousandths.
pub fn least_pickup(tone: Lane, filter: Lane, tuning: Tuning) -> Int {
  if tone == filter { tuning.kept } else { -most_pickup(tone, filter, tuning) }
}

pub fn most_pickup(tone: Lane, filter: Lane, tuning: Tuning) -> Int {
  if tone == filter {
    1001
  } else if (tone < 4) == (filter < 4) {
    tuning.beside
  } else {
    tuning.across
  }
}

// Whether a tone at this pitch keeps to the limits, as far as they concern one other lane.
spec fn has_limits(hertz: Hertz, lane: Lane, other: Lane, tuning: Tuning) -> Bool {
  tone = whole_shape(hertz)
  overlap_by(tone, tone, 0, mil * Int(tuning.energy))
    and overlap_by(
      tone,
      whole_shape(pitch_of(other)),
      mil * least_pickup(lane, other, tuning),
      mil * most_pickup(lane, other, tuning),
    )
    and if lane < 4 <= other { pairs_with(tone, other, tuning) }
}

// Whether a tone hardly overlaps any that's near a lane's pitch.
spec fn pairs_with(tone: Shape, other: Lane, tuning: Tuning) -> Bool {
  most = mil * Int(tuning.pair)
  every second in lowest(other, tuning)..highest(other, tuning) + 1 {
    overlap_by(tone, whole_shape(second), -most, most)
  }
}

spec fn all_have_limits(lane: Lane, other: Lane, tuning: Tuning) -> Bool {
  opaque

  every hertz in lowest(lane, tuning)..highest(lane, tuning) + 1 {
    has_limits(hertz, lane, other, tuning)
  }
}

// Whether the second half of a wave is the negative of the first.
pub spec fn flips(w: [Int]) -> Bool {
  w.size == 80 and every at in 0..40 { w[at + 40] == -w[at] }
}

pub proof fn limits_hold(hertz: Hertz, lane: Lane, other: Lane, tuning: Tuning) {
  require is_near(hertz, lane, tuning)
  claim has_limits(hertz, lane, other, tuning)

  read_evidence(checked_lanes[lane], other, tuning)
}

pub proof fn waves_flip(lane: Lane) {
  claim flips(wave(pitch_of(lane), :cosine)) and flips(wave(pitch_of(lane), :sine))

  read_evidence(checked_lanes[lane], lane, :exact)
}

// Only a lane that has passed the check can be made into one of these.
type CheckedLane { lane: Lane }
  claim flips(wave(pitch_of(@lane), :cosine)) and flips(wave(pitch_of(@lane), :sine))
  claim every other in 0..8 {
    all_have_limits(@lane, other, :exact) and all_have_limits(@lane, other, :clear)
  }

proof fn read_evidence(checked: CheckedLane, other: Lane, tuning: Tuning) {
  claim flips(wave(pitch_of(checked.lane), :cosine)) and flips(wave(pitch_of(checked.lane), :sine))
  claim all_have_limits(checked.lane, other, tuning)
}

const checked_lanes = lanes.all.filter_map(check_lane)

fn check_lane(lane: Lane) -> CheckedLane? {
  Shape { cosine, sine } = whole_shape(pitch_of(lane))
  does_flip = every at in 0..40 {
    cosine[at + 40] == -cosine[at] and sine[at + 40] == -sine[at]
  }

  is_limited = every other in 0..8 {
    check_limits(lane, other, :exact) and check_limits(lane, other, :clear)
  }

  if does_flip and is_limited { CheckedLane { lane } } else { none }
}

fn check_limits(lane: Lane, other: Lane, tuning: Tuning) -> Bool {
  claim if result { all_have_limits(lane, other, tuning) }

  filter = whole_shape(pitch_of(other))
  (from, to) = (lowest(other, tuning), highest(other, tuning) + 1)
  seconds = List.filled_by(to - from, at => whole_shape(from + at))
  for hertz in lowest(lane, tuning)..highest(lane, tuning) + 1 {
    tone = whole_shape(hertz)
    passes = check_overlap(tone, tone, 0, mil * Int(tuning.energy))
      and check_overlap(
        tone,
        filter,
        mil * least_pickup(lane, other, tuning),
        mil * most_pickup(lane, other, tuning),
      )
      and (not (lane < 4 <= other) or check_pairs(tone, other, tuning, seconds))
    if not passes { return false }
  }

  true
}

// `seconds` has the shape of each pitch in the other lane, so that they're only worked out once.
fn check_pairs(tone: Shape, other: Lane, tuning: Tuning, seconds: [Shape]) -> Bool {
  proved require seconds.size == highest(other, tuning) + 1 - lowest(other, tuning)
  proved require every at in 0..seconds.size {
    seconds[at] == whole_shape(lowest(other, tuning) + at)
  }

  claim if result { pairs_with(tone, other, tuning) }

  (from, most) = (lowest(other, tuning), mil * Int(tuning.pair))
  for second in from..from + seconds.size {
    if not check_overlap(tone, seconds[second - from], -most, most) { return false }
  }

  true
}
