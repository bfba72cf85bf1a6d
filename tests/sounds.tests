// Draws the sounds that README.md defines, for the tests.

import math { tau }
import random { Rng }

import sluicetone { Command }
import sluicetone/wire { Wire }

pub data Tone { hertz: F64, amplitude: F64, phase: F64 }

pub fn add_tones(edit wire: Wire, tones: [Tone], start: Size, length: Size) {
  for tone in tones {
    wire.add_tone(tone.hertz, tone.amplitude, start, length, tone.phase)
  }
}

// Draws from a range, and favors its ends.
pub fn pick(low: F64, high: F64, edit rng: Rng) -> F64 {
  match rng.below(3) {
    0 => low
    1 => high
    else => low + (high - low) * rng.float()
  }
}

// A clear command's tones. The weaker one has this amplitude.
pub fn clear_tones(command: Command, weak: F64, edit rng: Rng) -> List<Tone> {
  strong = weak * pick(1.0, 2.0, edit rng)
  (low, high) = if rng.chance(0.5) { (weak, strong) } else { (strong, weak) }
  [(command.sluice.hertz, low), (command.action.hertz, high)].map(((hertz, amplitude)) => {
    Tone { hertz: F64(hertz) * pick(0.995, 1.005, edit rng), amplitude, phase: tau * rng.float() }
  })
}

// Above 2,500, a command doesn't leave room on the wire for ten times as much drone.
pub fn pick_weak(edit rng: Rng) -> F64 {
  pick(150.0, if rng.chance(0.7) { 2500.0 } else { 10_900.0 }, edit rng)
}

// Tones of up to 400 Hz, whose amplitudes add up to `total`.
pub fn drone_tones(count: Int, total: F64, edit rng: Rng) -> List<Tone> {
  shares = List.filled_by(count, _ => 0.01 + rng.float())
  shares.map(share => Tone {
    hertz: if rng.chance(0.1) { 400.0 } else { 400.0 * rng.float().sqrt() },
    amplitude: total * share / shares.sum(),
    phase: tau * rng.float(),
  })
}

// Adds as much drone as a command with this weaker tone can be clear under, and any offset that
// there's then room for.
pub fn add_drone(edit wire: Wire, weak: F64, start: Size, length: Size, edit rng: Rng) {
  room = 32_767.0 - 3.0 * weak
  total = min(10.0 * weak, room)
  offset = Tone {
    hertz: 0.0,
    amplitude: pick(total - room, room - total, edit rng),
    phase: tau / 4.0,
  }

  add_tones(edit wire, drone_tones(rng.between(1, 4), total, edit rng) + [offset], start, length)
}
