// A command that goes on is reported once, and one that's sent again after a pause is reported
// again. Pauses with clicks are in clicks.tests.

import random

import sluicetone { Command, Kind, Report }
import sluicetone/wire { Wire }

import ./listening {
  commands_in, expect_only_pumpside_hears, expect_reports, heard_alike_for_sluice, heard_on,
  reports_of,
}
import ./sounds {
  Alignment, ClearLength, Delay, Tone, add_clear, add_drone, add_tones, clear_tones, east_open, hum,
  north_flush, pick_weak, wire_with_dropouts,
}

test "a command that lasts ten seconds is reported once" {
  var wire = Wire.new(80_000)
  wire.add_command(east_open, 5000.0, start: 0, length: 80_000)
  expect commands_in(heard_on(wire, :plain)) == [east_open]
}

test "a long command is reported once, though chatter that's 6 dB below it covers it at times" {
  kind = each(Kind.all)
  var wire = Wire.new(80_000)
  wire.add_noise(:chatter, 1000.0, seed: 1)
  wire.add_command(east_open, 2000.0, start: 0, length: 80_000)
  expect heard_on(wire, kind) == [Report { command: east_open, start: 0 }]
}

test "a dropout of 20 ms doesn't repeat a command, and a pause of 50 ms does" {
  kind = each(Kind.all)
  (gap, count) = each((160, 1), (400, 2))
  for offset in 0..80 {
    var wire = Wire.new(1600)
    wire.add_command(east_open, 5000.0, start: offset, length: 480)
    wire.add_command(east_open, 5000.0, start: offset + 480 + gap, length: 480)
    expect commands_in(heard_on(wire, kind)) == List.filled(count, east_open)
  }
}

// With 20 ms between them, they can look just like a pause with a click.
test "two dropouts of 20 ms don't repeat a command that a whistle covers, unless they make a lull" {
  (kind, between) = (each(Kind.all), each(80, 240, 320, 1040))
  for first in 1200..1280 {
    wire = wire_with_dropouts([first, first + 160 + between], whistle: 5000.0)
    expect heard_alike_for_sluice(wire, kind, :north) == reports_of(north_flush, [0])
  }
}

test "many dropouts of 20 ms don't repeat a command that counts between them" {
  kind = each(Kind.all)
  for first in 800..880 {
    wire = wire_with_dropouts(List.filled_by(8, index => first + 320 * index), whistle: 0.0)
    expect heard_alike_for_sluice(wire, kind, :north) == reports_of(north_flush, [0])
  }
}

// The pause isn't silent. It has the command's own tones, as loud as a quiet wire allows.
test "a clear command that's sent again after 50 ms of quiet is reported again" (
  command: Command,
  offset: Alignment,
  length: ClearLength,
  seed: u32,
) {
  kind = each(Kind.all)
  again = offset + length + 400
  var wire = Wire.new(again + 560), rng = random.new(seed)
  add_clear(edit wire, command, offset, length, edit rng)
  wire.add_command(command, 5.0, start: offset + length, length: 400)
  add_clear(edit wire, command, again, 480, edit rng)
  reports = heard_on(wire, kind)
  expect commands_in(reports) == [command, command]
  expect (reports[1].start - again).abs() < 80
}

test "a command that's sent again after 50 ms of hum is reported again" {
  var wire = hum()
  wire.add_command(north_flush, 1000.0, start: 1000)
  wire.add_command(north_flush, 1000.0, start: 2200)
  expect_only_pumpside_hears(wire, north_flush, [1000, 2200])
}

// Apart from the drone, the pause has the command's own tones, as loud as a quiet wire allows.
test "a command that's sent again after 50 ms of drone is reported again" (
  command: Command,
  start: Delay,
  length: ClearLength,
  seed: u32,
) {
  again = start + length + 400
  var wire = Wire.new(again + 560), rng = random.new(seed)
  weak = pick_weak(edit rng)
  add_drone(edit wire, weak, 0, wire.length(), edit rng)
  add_tones(edit wire, clear_tones(command, weak, edit rng), start, length)
  wire.add_command(command, 5.0, start: start + length, length: 400)
  add_tones(edit wire, clear_tones(command, weak, edit rng), again, 480)
  expect_reports(heard_on(wire, :pumpside), command, [start, again])
}

// Sends "north flush" at 4000 twice, for 100 ms each time, and returns where its reports start. The
// pause has these tones.
fn starts_around(pause: Size, tones: [Tone]) -> List<Int> {
  var wire = Wire.new(1600 + pause)
  wire.add_command(north_flush, 4000.0, start: 0)
  wire.add_command(north_flush, 4000.0, start: 800 + pause)
  add_tones(edit wire, tones, start: 800, length: pause)
  reports = heard_on(wire, :plain)
  expect reports.all(report => report.command == north_flush)
  reports.map(report => report.start)
}

test "a command that's sent twice is reported twice after four silent blocks, but not three" {
  expect starts_around(240, []) == [0]
  expect starts_around(320, []) == [0, 1120]
}

// An eighth of the energy is an amplitude of 1414.
test "noise in the pause holds a command only if it carries both its tones" {
  whistle = Tone(500.0, 5000.0)
  expect starts_around(400, [whistle]) == [0, 1200]
  expect starts_around(400, [whistle, Tone(1100.0, 1500.0), Tone(3100.0, 1500.0)]) == [0]
  expect starts_around(400, [whistle, Tone(1100.0, 1350.0), Tone(3100.0, 1350.0)]) == [0, 1200]
  expect starts_around(400, [whistle, Tone(1100.0, 4000.0), Tone(3100.0, 1350.0)]) == [0, 1200]
  expect starts_around(400, [whistle, Tone(1100.0, 1350.0), Tone(3100.0, 4000.0)]) == [0, 1200]
}

test "a command that fades is held for as long as it still counts" {
  expect starts_around(400, [Tone(1100.0, 1000.0), Tone(3100.0, 1000.0)]) == [0]
}
