// Draws the sounds that README.md defines, for the tests.

import math { tau }
import random { Rng }

import sluicetone { Command }
import sluicetone/wire { Wire }

pub const north_open = Command { sluice: :north, action: :open }
pub const north_flush = Command { sluice: :north, action: :flush }
pub const east_open = Command { sluice: :east, action: :open }
pub const east_close = Command { sluice: :east, action: :close }
pub const south_open = Command { sluice: :south, action: :open }
pub const south_hold = Command { sluice: :south, action: :hold }

// Positions and lengths for tests to generate, in samples. An alignment is a position in a block.
pub type Alignment = Int where 0 <= it < 80
pub type Delay = Int where 0 <= it <= 600
pub type ClearLength = Int where 480 <= it <= 2000
pub type ShortLength = Int where 0 <= it <= 320

pub data Tone { hertz: F64, amplitude: F64, phase: F64 }

pub fn Tone.new(hertz: F64, amplitude: F64, phase: F64 = 0.0) -> Tone {
  Tone { hertz, amplitude, phase }
}

// A wire only takes sine waves. But one of 0 Hz never moves from the phase that it starts at, and a
// quarter of a turn is its peak, so this one adds `level` to every sample.
pub fn offset_of(level: F64) -> Tone { Tone(0.0, level, phase: tau / 4.0) }

pub fn add_tones(edit wire: Wire, tones: [Tone], start: Size, length: Size) {
  for tone in tones {
    wire.add_tone(tone.hertz, tone.amplitude, start, length, tone.phase)
  }
}

pub fn add_sample(edit wire: Wire, at: Size, level: F64) {
  add_tones(edit wire, [offset_of(level)], start: at, length: 1)
}

// A wire that these tones fill.
pub fn wire_of(tones: [Tone], length: Size) -> Wire {
  var wire = Wire.new(length)
  add_tones(edit wire, tones, start: 0, length)
  wire
}

// Draws from a range, and favors its ends.
pub fn pick(low: F64, high: F64, edit rng: Rng) -> F64 {
  match rng.below(3) {
    0 => low
    1 => high
    else => low + (high - low) * rng.float()
  }
}

// A clear command's tones, which are up to 0.5% off pitch and up to 6 dB apart. The weaker one has
// this amplitude.
pub fn clear_tones(command: Command, weak: F64, edit rng: Rng) -> List<Tone> {
  strong = weak * pick(1.0, 2.0, edit rng)
  (low, high) = if rng.chance(0.5) { (weak, strong) } else { (strong, weak) }
  [(command.sluice.hertz, low), (command.action.hertz, high)].map(((hertz, amplitude)) => {
    Tone { hertz: F64(hertz) * pick(0.995, 1.005, edit rng), amplitude, phase: tau * rng.float() }
  })
}

// Adds a clear command at any level, from the faintest to the loudest that can't clip.
pub fn add_clear(edit wire: Wire, command: Command, start: Size, length: Size, edit rng: Rng) {
  weak = pick(150.0, 10_900.0, edit rng)
  add_tones(edit wire, clear_tones(command, weak, edit rng), start, length)
}

// Above 2,500, a command doesn't leave room on the wire for ten times as much drone.
pub fn pick_weak(edit rng: Rng) -> F64 {
  pick(150.0, if rng.chance(0.7) { 2500.0 } else { 10_900.0 }, edit rng)
}

// Tones of up to 400 Hz, whose amplitudes add up to `total`.
pub fn drone_tones(count: Int, total: F64, edit rng: Rng) -> List<Tone> {
  shares = List.filled_by(count, _ => 0.01 + rng.float())
  shares.map(share => Tone {
    hertz: if rng.chance(0.1) { 400.0 } else { 400.0 * rng.float().sqrt() },
    amplitude: total * share / shares.sum(),
    phase: tau * rng.float(),
  })
}

// Adds as much drone as a command with this weaker tone can be clear under, and any offset that
// there's then room for.
pub fn add_drone(edit wire: Wire, weak: F64, start: Size, length: Size, edit rng: Rng) {
  room = 32_767.0 - 3.0 * weak
  total = min(10.0 * weak, room)
  offset = offset_of(pick(total - room, room - total, edit rng))
  add_tones(edit wire, drone_tones(rng.between(1, 4), total, edit rng) + [offset], start, length)
}

// A second of drone, which is the most that a command at 1000 is clear under.
pub fn hum() -> Wire { wire_of([Tone(50.0, 6000.0), Tone(400.0, 4000.0)], 8000) }

// Two senders are likeliest to be crossed when one's strong tone is its sluice's and the other's is
// its action's. Some are on pitch, since those keep their phases from block to block, and so does
// any crossing.
pub fn opposed_tones(first: Command, second: Command, weak: F64, edit rng: Rng) -> List<Tone> {
  tolerance = pick(0.0, 0.005, edit rng)
  pitches = [first.sluice.hertz, first.action.hertz, second.sluice.hertz, second.action.hertz]
  amplitudes = [2.0 * weak, weak, weak, 2.0 * weak]
  List.filled_by(4, at => Tone {
    hertz: F64(pitches[at]) * pick(1.0 - tolerance, 1.0 + tolerance, edit rng),
    amplitude: amplitudes[at],
    phase: tau * rng.float(),
  })
}

// A long "north flush", with a whistle of this amplitude over its middle. The wire drops out for 20
// ms at each of `starts`.
pub fn wire_with_dropouts(starts: [Int], whistle: F64) -> Wire {
  var whole = Wire.new(4000), wire = Wire.new(4000)
  whole.add_command(north_flush, 3000.0, start: 0, length: 4000)
  whole.add_tone(1500.0, whistle, start: 800, length: 2400)
  for at, sample in whole.samples() {
    if not starts.any(start => start <= at < start + 160) { add_sample(edit wire, at, F64(sample)) }
  }

  wire
}
