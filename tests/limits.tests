// Limits that README.md gives, and that the owner has accepted. They aren't wishes.

import math { tau }

import sluicetone { Command, Kind, Report, Sluice }
import sluicetone/wire { Wire }

import ./listening {
  commands_in, detect, expect_neither_hears, heard_alike_for_sluice, heard_alike_in_pieces,
  heard_on, report_of, reports_of,
}
import ./sounds {
  Tone, add_sample, add_tones, east_close, east_open, hum, north_flush, north_open, offset_of,
  south_hold, south_open, wire_of, wire_with_dropouts,
}

fn wire_with_bursts(bursts: [(Size, Size)]) -> Wire {
  var wire = Wire.new(1200)
  for (start, length) in bursts { wire.add_command(north_open, 3000.0, start, length) }
  wire
}

test "two bursts that are each too short are one command with a dropout, if they're close" {
  kind = each(Kind.all)
  (first, second): ((Size, Size), (Size, Size)) = ((0, 220), (260, 160))
  expect heard_alike_for_sluice(wire_with_bursts([first]), kind, :north) == []
  expect heard_alike_for_sluice(wire_with_bursts([second]), kind, :north) == []
  expect heard_alike_for_sluice(wire_with_bursts([first, second]), kind, :north)
    == reports_of(north_open, [0])
}

// The burst half fills two blocks, and the tone that it shares with its neighbors gives it enough
// of their energy.
test "between commands that share one of its tones, a burst of 40 ms can be heard, but not of 30" {
  (length, count) = each((240, 0), (320, 1))
  var wire = Wire.new(1000 + length)
  wire.add_tone(1300.0, 2000.0, start: 0, length: 1000 + length)
  wire.add_tone(2300.0, 1000.0, start: 0, length: 520)
  wire.add_tone(2900.0, 4000.0, start: 520, length)
  wire.add_tone(2300.0, 1000.0, start: 520 + length, length: 480)
  expect commands_in(heard_on(wire, :plain)).count(command => command.action == :hold) == count
}

test "one note with its octave can be a command" {
  (hertz, command) = each((1135.0, north_open), (1265.0, east_close))
  var wire = Wire.new(800)
  wire.add_tone(hertz, 4000.0, start: 0, length: 800)
  wire.add_tone(2.0 * hertz, 2000.0, start: 0, length: 800)
  expect heard_alike_for_sluice(wire, each(Kind.all), command.sluice) == reports_of(command, [0])
}

test "three senders at once can make a command that nobody sent" {
  var wire = Wire.new(840)
  wire.add_command(north_open, 3000.0, start: 0)
  wire.add_command(Command { sluice: :north, action: :close }, 3000.0, start: 40)
  wire.add_command(Command { sluice: :south, action: :open }, 3000.0, start: 40)
  expect commands_in(heard_on(wire, each(Kind.all))) == [Command { sluice: :south, action: :close }]
}

test "two senders who each overload the wire can be crossed" {
  to_south = [Tone(1700.0, 77_000.0, 5.117), Tone(2300.0, 39_000.0, 1.337)]
  to_north = [Tone(1100.0, 31_000.0, 1.690), Tone(2900.0, 58_000.0, 4.689)]
  wire = wire_of(to_south[..] + to_north, 1600)
  expect commands_in(heard_on(wire, :plain)) == [south_hold]
}

test "a faint echo can repeat a command" {
  var wire = Wire.new(2000)
  wire.add_command(north_open, 6000.0, start: 0)
  wire.add_command(north_open, 120.0, start: 1200)
  expect heard_alike_for_sluice(wire, each(Kind.all), :north) == reports_of(north_open, [0, 1200])
}

test "two senders of one command can repeat it if their tones beat" {
  var wire = Wire.new(8000)
  wire.add_command(north_open, 3000.0, start: 0, length: 8000)
  for hertz in [1102.0, 2304.0] { wire.add_tone(hertz, 3000.0, start: 0, length: 8000) }
  expect heard_alike_for_sluice(wire, each(Kind.all), :north).first_items(3)
    == reports_of(north_open, [0, 1200, 2400])
}

test "a long command is reported again after another sender's, but only if that's reported" {
  south_close = Command { sluice: :south, action: :close }
  first = Report { command: north_flush, start: 0 }
  var wire = Wire.new(8000)
  wire.add_command(north_flush, 1000.0, start: 0, length: 8000)

  var as_loud = copy wire
  as_loud.add_command(south_close, 1000.0, start: 2400)
  expect heard_on(as_loud, :plain) == [first]

  wire.add_command(south_close, 8000.0, start: 2400)
  expect heard_on(wire, :plain)
    == [first, Report { command: south_close, start: 2400 }, Report { ..first, start: 3200 }]
}

test "two dropouts of 20 ms that are 20 ms apart can repeat a command that a whistle covers" {
  wire = wire_with_dropouts([1200, 1520], whistle: 5000.0)
  expect heard_alike_for_sluice(wire, each(Kind.all), :north) == reports_of(north_flush, [0, 3200])
}

test "a whistle that's close to one of a long command's tones can repeat it" {
  var wire = Wire.new(4000)
  wire.add_command(north_flush, 1000.0, start: 0, length: 4000)
  wire.add_tone(1102.0, 1000.0, start: 800, length: 2400)
  expect heard_alike_for_sluice(wire, each(Kind.all), :north) == reports_of(north_flush, [0, 3040])
}

test "a click in the middle of a 50 ms pause can lose a repeat, where one at its start doesn't" {
  (click, count) = each((840, 2), (1000, 1))
  var wire = Wire.new(2000)
  for start in [0, 1200] { wire.add_command(south_open, 500.0, start) }
  add_sample(edit wire, click, 8000.0)
  expect heard_alike_for_sluice(wire, each(Kind.all), :south)
    == reports_of(south_open, [0, 1200])[..count]
}

test "loud hiss can hold a faint command for a minute, and so lose a loud repeat" {
  var faint = Wire.new(800), hiss = Wire.new(480_800)
  faint.add_command(north_open, 150.0, start: 0)
  hiss.add_noise(:hiss, 2000.0, seed: 1)
  hiss.add_command(north_open, 12_000.0, start: 480_000)
  expect detect(faint.samples() + hiss.samples(), each(Kind.all)) == reports_of(north_open, [0])
}

// West's tone is 0.5% flat, so a twentieth of its amplitude shows in south's filter, and the two
// commands have the same action.
test "another sluice's command can carry both tones through a pause, but not past 50 ms of quiet" {
  kind = each(Kind.all)
  (amplitude, quiet, count) = each((5000.0, 0, 2), (10_000.0, 0, 1), (10_000.0, 400, 2))
  var wire = Wire.new(4000)
  wire.add_command(south_open, 1000.0, start: 0)
  for hertz in [1890.5, 2300.0] { wire.add_tone(hertz, amplitude, start: 800, length: 800) }
  wire.add_command(south_open, 1000.0, start: 1600 + quiet)
  both = [report_of(:south, :open, 0), report_of(:south, :open, 1600 + quiet)]
  expect heard_alike_in_pieces(wire, kind, :south) == both[..count]
  expect heard_alike_in_pieces(wire, kind).filter(report => report.command == south_open) == both
}

test "another sluice's command can carry both tones through a pause, though its action differs" {
  kind = each(Kind.all)
  (first, again) = (report_of(:south, :open, 0), report_of(:south, :open, 1600))
  var wire = Wire.new(2400)
  for sent in [first, again] { wire.add_command(south_open, 1000.0, sent.start) }
  for hertz in [1890.5, 2487.5] { wire.add_tone(hertz, 10_000.0, start: 800, length: 800) }
  expect heard_alike_in_pieces(wire, kind, :south) == [first]
  expect heard_alike_in_pieces(wire, kind) == [first, report_of(:west, :close, 800), again]
}

// Samples 399 and 400 are in the fifth and sixth of the command's ten blocks.
test "a click in the middle of a command can make it late, or lose it" {
  var wire = Wire.new(800)
  wire.add_command(south_open, 500.0, start: 0)
  var samples = wire.samples()
  (kind, sluice): (Kind, Sluice?) = (each(Kind.all), each(none, :south))
  samples[399] = 8000
  expect detect(samples, kind, sluice) == reports_of(south_open, [400])
  samples[400] = 8000
  expect detect(samples, kind, sluice) == []
}

// Clipping this hard makes other tones that are as strong as a second sender's would be, so the
// detector can't safely choose between them.
test "at four or sixty times full volume, some commands are lost and none is mistaken" {
  (amplitude, lost) = each(
    (65_536.0, "south open, west close"),
    (
      1_000_000.0,
      "east close, east hold, south open, south close, south hold, west close, west flush",
    ),
  )

  var unheard = List<Text>()
  for command in Command.all() {
    var wire = Wire.new(800)
    wire.add_command(command, amplitude, start: 0)
    heard = commands_in(heard_on(wire, :plain))
    if heard.is_empty() { unheard.push("{command}") } else { expect heard == [command] }
  }

  expect unheard.join(", ") == lost
}

// The pair holds 60% of the energy until the offset is 82% of each tone's amplitude.
test "a steady offset hides a command from a plain detector only if it's large" {
  (offset, count) = each((4000, 1), (-4000, 1), (4200, 0), (-4200, 0))
  var wire = Wire.new(800)
  wire.add_command(east_open, 5000.0, start: 0)
  expect detect(wire.samples().map(sample => i16(sample + offset)), :plain).size == count
}

test "drone that starts or stops during a command can hide it" {
  (start, length) = each((1240, 6760), (0, 1240))
  var wire = Wire.new(8000)
  wire.add_tone(50.0, 10_000.0, start, length, phase: tau / 8.0)
  wire.add_command(north_open, 1000.0, start: 1000, length: 480)
  expect_neither_hears(wire)
}

test "drone that makes the wire clip can hide a command" {
  var wire = hum()
  add_tones(edit wire, [offset_of(30_000.0)], start: 0, length: 8000)
  wire.add_command(north_open, 1000.0, start: 1000)
  expect_neither_hears(wire)
}

test "a pump and hiss together can hide a command that neither hides alone" {
  (pump, hiss, count) = each((2000.0, 0.0, 1), (0.0, 1000.0, 1), (2000.0, 1000.0, 0))
  var wire = Wire.new(8000)
  wire.add_noise(:pump, pump, seed: 1)
  wire.add_noise(:hiss, hiss, seed: 1)
  wire.add_command(north_open, 2000.0, start: 4000)
  expect heard_alike_for_sluice(wire, :pumpside, :north).size == count
}
