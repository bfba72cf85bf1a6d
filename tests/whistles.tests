// How a command is heard and held while there's a whistle on the wire.

import math { tau }
import random { Rng }

import sluicetone { Command, Kind, Report }
import sluicetone/wire { Wire }

import ./listening {
  commands_in, expect_neither_hears, expect_only_pumpside_hears, expect_reports,
  heard_alike_for_sluice, heard_on, reports_of,
}
import ./sounds {
  ClearLength, Delay, Tone, add_tones, clear_tones, drone_tones, hum, north_flush, north_open,
  offset_of, pick, south_hold,
}

test "a whistle isn't set aside with the hum, so it still hides a command" {
  var wire = hum()
  wire.add_command(north_open, 1000.0, start: 1000)
  wire.add_tone(1500.0, 2000.0, start: 0, length: 8000)
  expect_neither_hears(wire)
}

test "a long command is reported once, though a louder whistle covers it for 60 ms" {
  var wire = Wire.new(16_000)
  wire.add_command(north_flush, 3000.0, start: 0, length: 16_000)
  wire.add_tone(500.0, 5000.0, start: 8000, length: 480)
  expect heard_on(wire, :plain) == [Report { command: north_flush, start: 0 }]
}

test "a long command over hum is reported once, though a louder whistle covers it for 60 ms" {
  var wire = hum()
  wire.add_command(north_flush, 1000.0, start: 1000, length: 6000)
  wire.add_tone(1500.0, 5000.0, start: 4000, length: 480)
  expect_only_pumpside_hears(wire, north_flush, [1000])
}

type Hundreds = Int where 1 <= it <= 39

test "a command whose tones go on is reported once, whatever whistle covers it" (
  command: Command,
  hundreds: Hundreds,
  start: Delay,
  length: ClearLength,
  seed: u32,
) {
  kind = each(Kind.all)
  var wire = Wire.new(4000), rng = random.new(seed)
  wire.add_command(command, pick(150.0, 5000.0, edit rng), start: 0, length: 4000)

  // At one of the command's own pitches it could cancel that tone.
  hertz = 100 * hundreds
  if hertz != command.sluice.hertz and hertz != command.action.hertz {
    wire.add_tone(F64(hertz), pick(1000.0, 20_000.0, edit rng), 400 + start, length)
  }

  expect heard_on(wire, kind) == [Report { command, start: 0 }]
}

test "a command whose tones go on under drone is reported once, whatever whistle covers it" (
  command: Command,
  hundreds: Hundreds,
  start: Delay,
  length: ClearLength,
  seed: u32,
) {
  var wire = Wire.new(4000), rng = random.new(seed)
  weak = pick(150.0, 1000.0, edit rng)
  wire.add_command(command, weak, start: 0, length: 4000)
  add_tones(edit wire, drone_tones(rng.between(1, 4), 10.0 * weak, edit rng), 0, 4000)

  // At one of the command's own pitches it could cancel that tone.
  hertz = 100 * hundreds
  if hertz != command.sluice.hertz and hertz != command.action.hertz {
    wire.add_tone(
      F64(hertz),
      weak * pick(1.0, 20.0, edit rng),
      400 + start,
      length,
      tau * rng.float(),
    )
  }

  expect heard_on(wire, :pumpside) == [Report { command, start: 0 }]
}

test "a command that's sent again after ten seconds of a whistle over hum is reported again" {
  (first, hertz, amplitude) = each((1000.0, 1550.0, 2000.0), (800.0, 1500.0, 1000.0))
  var wire = Wire.new(84_000)
  wire.add_tone(50.0, 10_000.0, start: 0, length: 84_000, phase: tau / 4.0)
  wire.add_command(north_open, first, start: 800)
  wire.add_tone(hertz, amplitude, start: 1680, length: 80_000)
  wire.add_command(north_open, 1000.0, start: 81_840)
  expect heard_alike_for_sluice(wire, :pumpside, :north) == reports_of(north_open, [800, 81_840])
}

test "a long command is reported once, though a whistle over loud hum covers it" {
  var wire = Wire.new(4000)
  wire.add_tone(49.0, 10_000.0, start: 0, length: 4000)
  wire.add_command(south_hold, 500.0, start: 56, length: 3200)
  wire.add_tone(2650.0, 1000.0, start: 1600, length: 800)
  expect heard_alike_for_sluice(wire, :pumpside, :south) == reports_of(south_hold, [80])
}

// A clear command's tones, a mild whistle for it, and drone. Together they don't clip.
data Scene { tones: List<Tone>, whistle: Tone, drone: List<Tone> }

fn scene_for(command: Command, edit rng: Rng) -> Scene {
  // Above 930, there's no room on the wire for thirty times as much drone.
  weak = pick(150.0, if rng.chance(0.9) { 930.0 } else { 6500.0 }, edit rng)
  room = 32_767.0 - 5.0 * weak
  most = min(30.0 * weak, room)
  total = if rng.chance(0.5) { most } else { pick(0.0, most, edit rng) }
  var tones = clear_tones(command, weak, edit rng)
  var drone = drone_tones(rng.between(1, 4), total, edit rng)

  // Mains hum keeps step with a command that's on pitch, so it can cancel a tone block after block.
  if rng.chance(0.5) {
    (tones[0].hertz, tones[1].hertz) = (F64(command.sluice.hertz), F64(command.action.hertz))
    hertz = 50.0 * F64(rng.between(1, 8)) - rng.float()
    drone = [Tone { hertz, amplitude: total, phase: tau * rng.float() }]
  }

  offset = pick(total - room, room - total, edit rng)
  Scene {
    tones,
    whistle: mild_whistle(command, weak, edit rng),
    drone: drone + [offset_of(offset)],
  }
}

fn mild_whistle(command: Command, weak: F64, edit rng: Rng) -> Tone {
  amplitude = weak * if rng.chance(0.7) { 2.0 } else { 2.0 * rng.float() }
  loop {
    hertz = 4000.0 * rng.float()
    if [command.sluice.hertz, command.action.hertz].all(own => (hertz - F64(own)).abs() >= 400.0) {
      return Tone { hertz, amplitude, phase: tau * rng.float() }
    }
  }
}

test "a mild whistle over drone doesn't keep a command held through a pause of 50 ms or more" {
  var rng = random.new(1)
  for command in Command.all() {
    for start in 0..80 {
      Scene { tones, whistle, drone } = scene_for(command, edit rng)
      end = start + 480
      again = end + if rng.chance(0.7) { 400 } else { rng.between(400, 800) }
      var wire = Wire.new(again + 480)
      add_tones(edit wire, drone, 0, wire.length())
      add_tones(edit wire, tones, start, 480)
      add_tones(edit wire, tones, again, 480)

      from = if rng.chance(0.7) { end } else { rng.between(end, again) }
      to = if rng.chance(0.7) { again } else { rng.between(from, again) }
      add_tones(edit wire, [whistle], from, to - from)
      reports = heard_alike_for_sluice(wire, :pumpside, command.sluice)
      expect_reports(reports, command, [start, again])
    }
  }
}

test "a mild whistle over drone doesn't release a command whose tones go on" {
  var rng = random.new(2)
  for command in Command.all() {
    for start in 0..240 {
      Scene { tones, whistle, drone } = scene_for(command, edit rng)
      var wire = Wire.new(start + 2000)
      add_tones(edit wire, drone, 0, wire.length())
      add_tones(edit wire, tones, start, 2000)
      add_tones(edit wire, [whistle], start + rng.between(480, 560), rng.between(320, 960))
      expect_reports(heard_alike_for_sluice(wire, :pumpside, command.sluice), command, [start])
    }
  }
}

// The whistle then skews the energies that the command is held by. It may also hide the command.
test "a mild whistle that begins in the confirming block neither holds nor releases a command" {
  var rng = random.new(3), heard_count = 0
  for command in Command.all() {
    for from in 320..400 {
      Scene { tones, whistle, drone } = scene_for(command, edit rng)
      var paused = Wire.new(1280)
      add_tones(edit paused, drone, 0, 1280)
      add_tones(edit paused, [whistle], from, 800 - from)
      var long = copy paused
      add_tones(edit long, tones, 0, 1280)
      add_tones(edit paused, tones, 0, 400)
      add_tones(edit paused, tones, 800, 480)

      reports = heard_alike_for_sluice(long, :pumpside, command.sluice)
      expect commands_in(reports) == [command]
      if reports[0].start == 0 {
        heard_count += 1
        expect heard_alike_for_sluice(paused, :pumpside, command.sluice)
          == reports_of(command, [0, 800])
      }
    }
  }

  expect heard_count > 320
}
