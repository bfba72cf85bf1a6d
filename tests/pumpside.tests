// What a pumpside detector hears, as a user of the package sees it.

import random

import sluicetone { Command, Detector }
import sluicetone/wire { Wire }

import ./listening {
  commands_in, detect_in_pieces, expect_neither_hears, expect_only_pumpside_hears, expect_reports,
  heard_on,
}
import ./sounds {
  ClearLength, Delay, ShortLength, Tone, add_drone, add_tones, clear_tones, drone_tones, hum,
  north_flush, north_open, offset_of, pick_weak, wire_of,
}

test "a command is heard beside a pump that's twice as loud" {
  var wire = Wire.new(16_000)
  wire.add_noise(:pump, 4000.0, seed: 1)
  wire.add_command(north_open, 2000.0, start: 4000)
  expect_only_pumpside_hears(wire, north_open, [4000])
}

test "the faintest and shortest clear command is heard on a large offset" {
  west_hold = Command { sluice: :west, action: :hold }
  var wire = wire_of([offset_of(20_000.0)], 8000)
  wire.add_command(west_hold, 150.0, start: 1000, length: 480)
  expect_only_pumpside_hears(wire, west_hold, [1000])
}

test "a command that's sent again after 50 ms of hum is reported again" {
  var wire = hum()
  wire.add_command(north_flush, 1000.0, start: 1000)
  wire.add_command(north_flush, 1000.0, start: 2200)
  expect_only_pumpside_hears(wire, north_flush, [1000, 2200])
}

test "a burst of 40 ms over hum is ignored" {
  var wire = hum()
  wire.add_command(Command { sluice: :east, action: :close }, 1000.0, start: 1000, length: 320)
  expect_neither_hears(wire)
}

test "a low tone at nearly full volume isn't a command" {
  var wire = Wire.new(8000)
  wire.add_tone(each(50.0, 400.0), 32_000.0, start: 0, length: 8000)
  expect_neither_hears(wire)
}

test "a detector is plain unless it's asked to be pumpside" {
  var wire = hum(), detector = Detector.new()
  wire.add_command(north_open, 1000.0, start: 1000)
  expect detector.feed(wire.samples()) == []
}

test "a command that's clear under drone is reported exactly once, within 60 ms of its start" (
  command: Command,
  start: Delay,
  length: ClearLength,
  seed: u32,
) {
  var wire = Wire.new(start + length + 800), rng = random.new(seed)
  weak = pick_weak(edit rng)
  tones = clear_tones(command, weak, edit rng)
  add_tones(edit wire, tones, start, length)

  // The drone may change 50 ms before it, and 10 ms after.
  (from, to) = (max(start - 400, 0), start + length + 80)
  add_drone(edit wire, weak, 0, from, edit rng)
  add_drone(edit wire, weak, from, to - from, edit rng)
  add_drone(edit wire, weak, to, wire.length() - to, edit rng)

  // This noise is 30 dB below the weaker tone, and takes from it or adds to the other.
  noisy = tones[rng.below(2)]
  amplitude = if noisy.amplitude == weak { -weak / 32.0 } else { weak / 32.0 }
  add_tones(edit wire, [Tone { ..noisy, amplitude }], start, length)

  expect_reports(heard_on(wire, :pumpside), command, [start])
  in_time = wire.samples()[..start + 480]
  expect detect_in_pieces(in_time, 80, :pumpside, none) == heard_on(wire, :pumpside)
}

test "a burst of up to 40 ms under drone is ignored" (
  command: Command,
  start: Delay,
  length: ShortLength,
  seed: u32,
) {
  var wire = Wire.new(1200), rng = random.new(seed)
  weak = pick_weak(edit rng)
  add_drone(edit wire, weak, 0, 1200, edit rng)
  add_tones(edit wire, clear_tones(command, weak, edit rng), start, length)
  expect heard_on(wire, :pumpside) == []
}

test "under drone, for every command and alignment, 60 ms is enough and 40 ms isn't" {
  var rng = random.new(1)
  for command in Command.all() {
    for start in 0..80 {
      var wire = Wire.new(1280)
      weak = pick_weak(edit rng)
      add_drone(edit wire, weak, 0, 1280, edit rng)
      add_tones(edit wire, clear_tones(command, weak, edit rng), start, 320)
      add_tones(edit wire, clear_tones(command, weak, edit rng), 720 + start, 480)
      expect_reports(heard_on(wire, :pumpside), command, [720 + start])
    }
  }
}

// Apart from the drone, the pause has the command's own tones, as loud as a quiet wire allows.
test "a command that's sent again after 50 ms of drone is reported again" (
  command: Command,
  start: Delay,
  length: ClearLength,
  seed: u32,
) {
  again = start + length + 400
  var wire = Wire.new(again + 560), rng = random.new(seed)
  weak = pick_weak(edit rng)
  add_drone(edit wire, weak, 0, wire.length(), edit rng)
  add_tones(edit wire, clear_tones(command, weak, edit rng), start, length)
  wire.add_command(command, 5.0, start: start + length, length: 400)
  add_tones(edit wire, clear_tones(command, weak, edit rng), again, 480)
  expect_reports(heard_on(wire, :pumpside), command, [start, again])
}

test "different commands need no pause between them under drone" (start: Delay, seed: u32) {
  var wire = Wire.new(start + 16 * 480), rng = random.new(seed), sent = Command.all()
  rng.shuffle(edit sent)
  weak = pick_weak(edit rng)
  add_drone(edit wire, weak, 0, wire.length(), edit rng)
  for index, command in sent {
    add_tones(edit wire, clear_tones(command, weak, edit rng), start + index * 480, 480)
  }

  reports = heard_on(wire, :pumpside)
  expect commands_in(reports) == sent
  for index, report in reports { expect (report.start - (start + index * 480)).abs() < 80 }
}

type ToneCount = Int where 1 <= it <= 100

// With many tones, their amplitudes add up to several times full volume.
test "drone alone is never reported, however loud" (count: ToneCount, seed: u32) {
  var rng = random.new(seed), trial = Wire.new(800), wire = Wire.new(800)
  tones = drone_tones(count, 32_767.0, edit rng)
  add_tones(edit trial, tones, 0, 800)
  peak = trial.samples().map(sample => Int(sample).abs()).max() else panic("there are samples")
  gain = 32_767.0 / F64(peak + 1)
  add_tones(edit wire, tones.map(tone => Tone { ..tone, amplitude: gain * tone.amplitude }), 0, 800)
  expect heard_on(wire, :pumpside) == []
}
