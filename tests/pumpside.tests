// What a pumpside detector hears, as a user of the package sees it.

import math { tau }

import sluicetone { Command, Detector, Kind, Report }
import sluicetone/wire { Wire }

const north_open = Command { sluice: :north, action: :open }
const north_flush = Command { sluice: :north, action: :flush }

fn detect(kind: Kind, samples: [i16], piece_size: Size) -> List<Report> {
  var detector = Detector.new(kind), reports = List<Report>()
  for piece in samples.chunks(piece_size) { reports.append(detector.feed(piece)) }
  reports
}

fn expect_reports(reports: [Report], command: Command, starts: [Int]) {
  expect reports.map(report => report.command) == List.filled(starts.size, command)
  for index, report in reports {
    expect report.start >= 0 and (report.start - starts[index]).abs() < 80
  }
}

// A pumpside detector reports a command at these starts, whatever the size of the pieces, and a
// plain one reports nothing.
fn expect_only_pumpside_hears(wire: Wire, command: Command, starts: [Int]) {
  samples = wire.samples()
  reports = detect(:pumpside, samples, samples.size)
  expect_reports(reports, command, starts)
  for piece_size in [1, 79, 81] { expect detect(:pumpside, samples, piece_size) == reports }
  expect detect(:plain, samples, samples.size) == []
}

fn expect_neither_hears(wire: Wire) { expect_only_pumpside_hears(wire, north_open, []) }

fn add_offset(edit wire: Wire, level: F64) {
  wire.add_tone(0.0, level, start: 0, length: wire.length(), phase: tau / 4.0)
}

fn hum() -> Wire {
  var wire = Wire.new(8000)
  wire.add_tone(50.0, 6000.0, start: 0, length: 8000)
  wire.add_tone(400.0, 4000.0, start: 0, length: 8000)
  wire
}

test "a command is heard beside a pump that's twice as loud" {
  var wire = Wire.new(16_000)
  wire.add_noise(:pump, 4000.0, seed: 1)
  wire.add_command(north_open, 2000.0, start: 4000)
  expect_only_pumpside_hears(wire, north_open, [4000])
}

test "the faintest and shortest clear command is heard on a large offset" {
  west_hold = Command { sluice: :west, action: :hold }
  var wire = Wire.new(8000)
  add_offset(edit wire, 20_000.0)
  wire.add_command(west_hold, 150.0, start: 1000, length: 480)
  expect_only_pumpside_hears(wire, west_hold, [1000])
}

test "a command that's sent again after 50 ms of hum is reported again" {
  var wire = hum()
  wire.add_command(north_flush, 1000.0, start: 1000)
  wire.add_command(north_flush, 1000.0, start: 2200)
  expect_only_pumpside_hears(wire, north_flush, [1000, 2200])
}

test "a long command over hum is reported once, though a louder whistle covers it for 60 ms" {
  var wire = hum()
  wire.add_command(north_flush, 1000.0, start: 1000, length: 6000)
  wire.add_tone(1500.0, 5000.0, start: 4000, length: 480)
  expect_only_pumpside_hears(wire, north_flush, [1000])
}

test "a burst of 40 ms over hum is ignored" {
  var wire = hum()
  wire.add_command(Command { sluice: :east, action: :close }, 1000.0, start: 1000, length: 320)
  expect_neither_hears(wire)
}

test "two senders over hum aren't crossed" {
  var wire = hum()
  for (hertz, amplitude) in [
    (1100.0, 2000.0),
    (2300.0, 1000.0),
    (1700.0, 1000.0),
    (2500.0, 2000.0),
  ] {
    wire.add_tone(hertz, amplitude, start: 1000, length: 800)
  }

  expect_neither_hears(wire)
}

test "a whistle isn't set aside with the hum, so it still hides a command" {
  var wire = hum()
  wire.add_command(north_open, 1000.0, start: 1000)
  wire.add_tone(1500.0, 2000.0, start: 0, length: 8000)
  expect_neither_hears(wire)
}

test "a low tone at nearly full volume isn't a command" {
  var wire = Wire.new(8000)
  wire.add_tone(each(50.0, 400.0), 32_000.0, start: 0, length: 8000)
  expect_neither_hears(wire)
}

test "a detector is plain unless it's asked to be pumpside" {
  var wire = hum(), detector = Detector.new()
  wire.add_command(north_open, 1000.0, start: 1000)
  expect detector.feed(wire.samples()) == []
}
