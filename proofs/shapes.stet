// What's left of a wave once low sounds are set aside, and how much that overlaps each tone's wave.
// As in overlaps.stet, the build works these out for every whole number of hertz.

import ../lows { Row, one, widened }
import ./fourier { Hertz, Level, dot, dot_to, sample_wave, wave }
import ./gain { exactly_left }
import ./lanes { Lane, pitch_of }
import ./overlaps { highest, is_near, lowest }
import ./waves { Shape, Wide, check_overlap, mil, overlap_by, whole_shape }

pub fn left_shape(hertz: Hertz) -> Shape {
  claim never panics
  claim terminates
  claim every at in 0..80 {
    result.cosine[at] == exactly_left(wave(hertz, :cosine))[at] / one
      and result.sine[at] == exactly_left(wave(hertz, :sine))[at] / one
  }

  Shape {
    cosine: left_of_wave(sample_wave(hertz, :cosine)),
    sine: left_of_wave(sample_wave(hertz, :sine)),
  }
}

fn left_of_wave(levels: [Level; 80]) -> [Wide; 80] {
  claim every at in 0..80 {
    result[at] == exactly_left(levels)[at] / one and result[at].abs() <= 1 << 49
  }

  var left: [Wide; 80] = [0; 80]
  for at in 0..80 {
    left[at] = Int(weighted_sum(lows.weights.rows[at], levels) / one)
  }

  left
}

fn weighted_sum(row: Row, levels: [Level; 80]) -> i128 {
  claim result == dot(widened(row), levels) and result.abs() <= 1 << 75

  var sum: i128 = 0
  for at in 0..80 {
    invariant sum == dot_to(widened(row), levels, at) and sum.abs() <= at * (1 << 68)

    sum += i128(row[at]) * levels[at]
  }

  sum
}

// How what's left of a wave differs from the wave of a lane's own pitch.
pub fn stray_shape(hertz: Hertz, lane: Lane) -> Shape {
  claim never panics
  claim terminates
  claim every at in 0..80 {
    result.cosine[at] == left_shape(hertz).cosine[at] - wave(pitch_of(lane), :cosine)[at]
      and result.sine[at] == left_shape(hertz).sine[at] - wave(pitch_of(lane), :sine)[at]
  }

  left = left_shape(hertz)
  whole = whole_shape(pitch_of(lane))
  var shape = Shape { cosine: [0; 80], sine: [0; 80] }
  for at in 0..80 {
    shape.cosine[at] = left.cosine[at] - whole.cosine[at]
    shape.sine[at] = left.sine[at] - whole.sine[at]
  }

  shape
}

// The least and the most that a filter picks up of what's left of a clear tone, in thousandths.
pub fn least_left(tone: Lane, filter: Lane) -> Int {
  if tone != filter { -most_left(tone, filter) } else if tone < 4 { 983 } else { 958 }
}

pub fn most_left(tone: Lane, filter: Lane) -> Int {
  if tone == filter { return 1002 }
  if (tone < 4) == (filter < 4) { 82 } else if tone < 4 { 23 } else { 28 }
}

// Whether each filter picks up what it may of a tone at this pitch, and the tone strays from its
// lane's by 7.5% of its energy at most.
pub spec fn is_kept(hertz: Hertz, lane: Lane) -> Bool {
  overlap_by(stray_shape(hertz, lane), stray_shape(hertz, lane), 0, 75 * mil)
    and every filter in 0..8 {
      overlap_by(
        left_shape(hertz),
        whole_shape(pitch_of(filter)),
        mil * least_left(lane, filter),
        mil * most_left(lane, filter),
      )
    }
}

// Whether two tones stray in ways that hardly overlap.
pub spec fn stray_apart(low: Hertz, low_lane: Lane, high: Hertz, high_lane: Lane) -> Bool {
  opaque

  overlap_by(stray_shape(low, low_lane), stray_shape(high, high_lane), -6 * mil, 6 * mil)
}

// Whether a wave leaves 0.04% of its amplitude at most.
pub spec fn is_set_aside(hertz: Hertz) -> Bool {
  overlap_by(left_shape(hertz), left_shape(hertz), 0, 16)
}

pub spec fn offset_is_set_aside() -> Bool {
  every at in 0..80 { exactly_left(wave(0, :cosine))[at] == 0 }
}

pub proof fn tones_are_kept(hertz: Hertz, lane: Lane) {
  require is_near(hertz, lane, :clear)
  claim is_kept(hertz, lane)

  read_lane(kept_lanes[lane], hertz)
}

pub proof fn tones_stray_apart(low: Hertz, low_lane: Lane, high: Hertz, high_lane: Lane) {
  require low_lane < 4 <= high_lane,
    is_near(low, low_lane, :clear),
    is_near(high, high_lane, :clear)
  claim stray_apart(low, low_lane, high, high_lane)

  read_pair(apart_lanes[high_lane - 4], low, low_lane, high)
}

pub proof fn drone_is_set_aside(hertz: Hertz) {
  require hertz <= 400
  claim is_set_aside(hertz)
  claim offset_is_set_aside()

  read_band(drone_band, hertz)
}

// Only what has passed its check can be made into one of these three.
type KeptLane { lane: Lane }
  claim every hertz in lowest(@lane, :clear)..highest(@lane, :clear) + 1 { is_kept(hertz, @lane) }

type ApartLane { high: Lane }
  claim every low in 0..4 { are_apart(low, @high) }

type Band { top: Hertz }
  claim offset_is_set_aside() and every hertz in 0..@top + 1 { is_set_aside(hertz) }

spec fn is_apart_from_lane(low: Hertz, low_lane: Lane, high_lane: Lane) -> Bool {
  opaque

  every high in lowest(high_lane, :clear)..highest(high_lane, :clear) + 1 {
    stray_apart(low, low_lane, high, high_lane)
  }
}

spec fn are_apart(low: Lane, high: Lane) -> Bool {
  opaque

  every hertz in lowest(low, :clear)..highest(low, :clear) + 1 {
    is_apart_from_lane(hertz, low, high)
  }
}

proof fn read_lane(kept: KeptLane, hertz: Hertz) {
  claim if is_near(hertz, kept.lane, :clear) { is_kept(hertz, kept.lane) }
}

proof fn read_pair(apart: ApartLane, low: Hertz, low_lane: Lane, high: Hertz) {
  require low_lane < 4, is_near(low, low_lane, :clear), is_near(high, apart.high, :clear)
  claim stray_apart(low, low_lane, high, apart.high)
}

proof fn read_band(band: Band, hertz: Hertz) {
  claim if hertz <= band.top { is_set_aside(hertz) }
  claim offset_is_set_aside()
}

const kept_lanes = lanes.all.filter_map(check_lane)

const apart_lanes = lanes.all[4..].filter_map(check_high_lane)
const drone_band = check_band(400) else panic("some drone isn't set aside")

fn check_lane(lane: Lane) -> KeptLane? {
  for hertz in lowest(lane, :clear)..highest(lane, :clear) + 1 {
    invariant every done in lowest(lane, :clear)..hertz { is_kept(done, lane) }

    if not check_tone(hertz, lane) { return none }
  }

  KeptLane { lane }
}

fn check_tone(hertz: Hertz, lane: Lane) -> Bool {
  claim if result { is_kept(hertz, lane) }

  left = left_shape(hertz)
  stray = stray_shape(hertz, lane)
  check_overlap(stray, stray, 0, 75 * mil) and every filter in 0..8 {
    check_overlap(
      left,
      whole_shape(pitch_of(filter)),
      mil * least_left(lane, filter),
      mil * most_left(lane, filter),
    )
  }
}

fn check_high_lane(high: Lane) -> ApartLane? {
  from = lowest(high, :clear)
  strays = List.filled_by(highest(high, :clear) + 1 - from, at => stray_shape(from + at, high))
  for low in 0..4 {
    invariant every done in 0..low { are_apart(done, high) }

    for hertz in lowest(low, :clear)..highest(low, :clear) + 1 {
      invariant every done in lowest(low, :clear)..hertz { is_apart_from_lane(done, low, high) }

      if not check_apart(hertz, low, high, strays) { return none }
    }
  }

  ApartLane { high }
}

// `strays` has the shape of each pitch in the high lane, so that they're only worked out once.
fn check_apart(low: Hertz, low_lane: Lane, high_lane: Lane, strays: [Shape]) -> Bool {
  proved require strays.size == highest(high_lane, :clear) + 1 - lowest(high_lane, :clear)
  proved require every at in 0..strays.size {
    strays[at] == stray_shape(lowest(high_lane, :clear) + at, high_lane)
  }

  claim if result { is_apart_from_lane(low, low_lane, high_lane) }

  stray = stray_shape(low, low_lane)
  from = lowest(high_lane, :clear)
  for high in from..from + strays.size {
    if not check_overlap(stray, strays[high - from], -6 * mil, 6 * mil) { return false }
  }

  true
}

fn check_band(top: Hertz) -> Band? {
  for hertz in 0..top + 1 {
    invariant every done in 0..hertz { is_set_aside(done) }

    left = left_shape(hertz)
    if not check_overlap(left, left, 0, 16) { return none }
  }

  offset = sample_wave(0, :cosine)
  leaves_nothing = every at in 0..80 { weighted_sum(lows.weights.rows[at], offset) == 0 }
  if leaves_nothing { Band { top } } else { none }
}
