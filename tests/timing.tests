// How long a command has to last, and when it's said to have begun, with and without drone.

import random

import sluicetone { Command, Kind }
import sluicetone/wire { Wire }

import ./listening { commands_in, detect_in_pieces, expect_neither_hears, expect_reports, heard_on }
import ./sounds {
  Alignment, ClearLength, Delay, ShortLength, Tone, add_clear, add_drone, add_tones, clear_tones,
  hum, pick_weak,
}

test "a clear command is reported exactly once" (
  command: Command,
  offset: Alignment,
  length: ClearLength,
  seed: u32,
) {
  kind = each(Kind.all)
  var wire = Wire.new(length + 800), rng = random.new(seed)
  add_clear(edit wire, command, 160 + offset, length, edit rng)
  reports = heard_on(wire, kind)
  expect commands_in(reports) == [command]
  expect (reports[0].start - (160 + offset)).abs() < 80
}

test "a command that's clear under drone is reported exactly once, within 60 ms of its start" (
  command: Command,
  start: Delay,
  length: ClearLength,
  seed: u32,
) {
  var wire = Wire.new(start + length + 800), rng = random.new(seed)
  weak = pick_weak(edit rng)
  tones = clear_tones(command, weak, edit rng)
  add_tones(edit wire, tones, start, length)

  // The drone may change 50 ms before it, and 10 ms after.
  (from, to) = (max(start - 400, 0), start + length + 80)
  add_drone(edit wire, weak, 0, from, edit rng)
  add_drone(edit wire, weak, from, to - from, edit rng)
  add_drone(edit wire, weak, to, wire.length() - to, edit rng)

  // This noise is 30 dB below the weaker tone, and takes from it or adds to the other.
  noisy = tones[rng.below(2)]
  amplitude = if noisy.amplitude == weak { -weak / 32.0 } else { weak / 32.0 }
  add_tones(edit wire, [Tone { ..noisy, amplitude }], start, length)

  expect_reports(heard_on(wire, :pumpside), command, [start])
  in_time = wire.samples()[..start + 480]
  expect detect_in_pieces(in_time, 80, :pumpside, none) == heard_on(wire, :pumpside)
}

test "a burst of up to 40 ms is ignored" (
  command: Command,
  offset: Alignment,
  length: ShortLength,
  seed: u32,
) {
  kind = each(Kind.all)
  var wire = Wire.new(800), rng = random.new(seed)
  add_clear(edit wire, command, 160 + offset, length, edit rng)
  expect heard_on(wire, kind) == []
}

test "a burst of up to 40 ms under drone is ignored" (
  command: Command,
  start: Delay,
  length: ShortLength,
  seed: u32,
) {
  var wire = Wire.new(1200), rng = random.new(seed)
  weak = pick_weak(edit rng)
  add_drone(edit wire, weak, 0, 1200, edit rng)
  add_tones(edit wire, clear_tones(command, weak, edit rng), start, length)
  expect heard_on(wire, :pumpside) == []
}

test "a burst of 40 ms over hum is ignored" {
  var wire = hum()
  wire.add_command(Command { sluice: :east, action: :close }, 1000.0, start: 1000, length: 320)
  expect_neither_hears(wire)
}

test "for every command and alignment, 60 ms is enough and 40 ms isn't" {
  kind = each(Kind.all)
  var rng = random.new(1)
  for command in Command.all() {
    for offset in 0..80 {
      var wire = Wire.new(1280)
      add_clear(edit wire, command, offset, 320, edit rng)
      add_clear(edit wire, command, 720 + offset, 480, edit rng)
      reports = heard_on(wire, kind)
      expect commands_in(reports) == [command]
      expect (reports[0].start - (720 + offset)).abs() < 80
    }
  }
}

test "under drone, for every command and alignment, 60 ms is enough and 40 ms isn't" {
  var rng = random.new(1)
  for command in Command.all() {
    for start in 0..80 {
      var wire = Wire.new(1280)
      weak = pick_weak(edit rng)
      add_drone(edit wire, weak, 0, 1280, edit rng)
      add_tones(edit wire, clear_tones(command, weak, edit rng), start, 320)
      add_tones(edit wire, clear_tones(command, weak, edit rng), 720 + start, 480)
      expect_reports(heard_on(wire, :pumpside), command, [720 + start])
    }
  }
}

test "different commands need no pause between them" (offset: Alignment) {
  var wire = Wire.new(16 * 480 + 80)
  for index, command in Command.all() {
    wire.add_command(command, 5000.0, start: offset + index * 480, length: 480)
  }

  expect commands_in(heard_on(wire, :plain)) == Command.all()
}

test "different commands need no pause between them at any clear pitch, level and balance" (
  offset: Alignment,
  seed: u32,
) {
  kind = each(Kind.all)
  var wire = Wire.new(16 * 480 + 80), rng = random.new(seed), sent = Command.all()
  rng.shuffle(edit sent)
  for index, command in sent {
    add_clear(edit wire, command, offset + index * 480, 480, edit rng)
  }

  reports = heard_on(wire, kind)
  expect commands_in(reports) == sent
  for index, report in reports { expect (report.start - (offset + index * 480)).abs() < 80 }
}

test "different commands need no pause between them under drone" (start: Delay, seed: u32) {
  var wire = Wire.new(start + 16 * 480), rng = random.new(seed), sent = Command.all()
  rng.shuffle(edit sent)
  weak = pick_weak(edit rng)
  add_drone(edit wire, weak, 0, wire.length(), edit rng)
  for index, command in sent {
    add_tones(edit wire, clear_tones(command, weak, edit rng), start + index * 480, 480)
  }

  reports = heard_on(wire, :pumpside)
  expect commands_in(reports) == sent
  for index, report in reports { expect (report.start - (start + index * 480)).abs() < 80 }
}
