// What a detector for one sluice reports, as a user of the package sees it.

import random

import sluicetone { Command, Detector, Kind, Report, Sluice }
import sluicetone/wire { Noise, Wire }

import ./listening { commands_in, heard_alike_in_pieces, heard_on, report_of }
import ./sounds { Alignment, add_clear, north_open, south_open }

fn wire_with(sent: [Report]) -> Wire {
  var wire = Wire.new(20_000)
  for report in sent { wire.add_command(report.command, 3000.0, report.start) }
  wire
}

test "of all sixteen commands, a detector for one sluice reports its own four" {
  kind = each(Kind.all)
  sent = List.filled_by(16, index => Report { command: Command.all()[index], start: 1200 * index })
  wire = wire_with(sent)
  expect heard_alike_in_pieces(wire, kind, :east) == [
    report_of(:east, :open, 4800),
    report_of(:east, :close, 6000),
    report_of(:east, :hold, 7200),
    report_of(:east, :flush, 8400),
  ]

  expect heard_alike_in_pieces(wire, kind, :north) == sent[..4]
  expect heard_alike_in_pieces(wire, kind, :south) == sent[8..12]
  expect heard_alike_in_pieces(wire, kind, :west) == sent[12..]
  expect heard_alike_in_pieces(wire, kind) == sent
}

test "a detector for one sluice hears its own four commands when all sixteen come with no pause" (
  offset: Alignment,
  seed: u32,
) {
  (kind, sluice) = (each(Kind.all), each(Sluice.all))
  var wire = Wire.new(16 * 480 + 80), rng = random.new(seed), sent = Command.all()
  rng.shuffle(edit sent)
  for index, command in sent {
    add_clear(edit wire, command, offset + index * 480, 480, edit rng)
  }

  reports = heard_on(wire, kind, sluice)
  expect reports.size == 4
  expect reports == heard_on(wire, kind).filter(report => report.command.sluice == sluice)
}

test "a command is reported by its own sluice's detector, and by no other's" {
  kind = each(Kind.all)
  sent = report_of(:south, :open, 800)
  wire = wire_with([sent])
  expect heard_alike_in_pieces(wire, kind, :south) == [sent]
  expect heard_alike_in_pieces(wire, kind, each(:north, :east, :west)) == []
}

test "a command that's sent again straight after another sluice's is reported again" {
  kind = each(Kind.all)
  first = report_of(:north, :open, 0)
  between = report_of(:south, :open, 800)
  again = report_of(:north, :open, 1600)
  wire = wire_with([first, between, again])
  expect heard_alike_in_pieces(wire, kind, :north) == [first, again]
  expect heard_alike_in_pieces(wire, kind, :south) == [between]
}

test "a detector for one sluice hears a repeat and a change of action, but not a burst" {
  sent = [
    report_of(:west, :close, 0),
    report_of(:west, :close, 1200),
    report_of(:west, :hold, 2000),
  ]

  var wire = wire_with(sent)
  wire.add_command(Command { sluice: :west, action: :flush }, 3000.0, start: 4000, length: 320)
  expect heard_alike_in_pieces(wire, each(Kind.all), :west) == sent
}

test "beside a loud pump, only a pumpside detector hears its sluice's command" {
  east_hold = Command { sluice: :east, action: :hold }
  var wire = Wire.new(20_000)
  wire.add_noise(:pump, 4000.0, seed: 1)
  wire.add_command(north_open, 2000.0, start: 4000)
  wire.add_command(east_hold, 2000.0, start: 8000)
  reports = heard_alike_in_pieces(wire, :pumpside, :east)
  expect commands_in(reports) == [east_hold]
  expect (reports[0].start - 8000).abs() <= 79
  expect heard_alike_in_pieces(wire, :plain, :east) == []
}

test "a report for one sluice arrives after 50 ms, with a start counted from the first sample" {
  kind = each(Kind.all)
  own = report_of(:north, :hold, 1600)
  wire = wire_with([report_of(:east, :close, 0), own])
  samples = wire.samples()
  var detector = Detector.new(kind, sluice: :north)
  expect detector.feed(samples[..1999]) == []
  expect detector.feed(samples[1999..2000]) == [own]
  expect heard_alike_in_pieces(wire, kind, :north) == [own]
}

test "a long command is reported once, though another sluice's louder one covers it" {
  kind = each(Kind.all)
  first = Report { command: north_open, start: 0 }
  louder = Report { command: south_open, start: 2400 }
  var wire = Wire.new(8000)
  wire.add_command(north_open, 1000.0, start: 0, length: 8000)
  wire.add_command(south_open, 8000.0, start: 2400)
  expect heard_alike_in_pieces(wire, kind, :north) == [first]
  expect heard_alike_in_pieces(wire, kind, :south) == [louder]
  expect heard_alike_in_pieces(wire, kind) == [first, louder, Report { ..first, start: 3200 }]
}

type Start = Int where 0 <= it <= 3000
type Length = Int where 0 <= it <= 1000

test "another sluice's command is never reported, however senders and noise overlap" (
  senders: [(Command, Start, Length); 6],
  noise: Noise,
  seed: u32,
) {
  var wire = Wire.new(4000), rng = random.new(seed)
  wire.add_noise(noise, 1000.0 * rng.float(), seed)
  for (command, start, length) in senders {
    wire.add_command(command, 100.0 * 400.0.pow(rng.float()), start, length)
  }

  sluice = each(Sluice.all)
  expect heard_alike_in_pieces(wire, each(Kind.all), sluice)
    .all(report => report.command.sluice == sluice)
}

test "a long command is reported once, whatever other sluice's command covers it" (
  own: Command,
  other: Command,
  offset: Alignment,
  length: Length,
  seed: u32,
) {
  var wire = Wire.new(2400), rng = random.new(seed)
  amplitude = 150.0 + 850.0 * rng.float()
  wire.add_command(own, amplitude, start: 0, length: 2400)

  // It's over twice as loud, so if the two share an action's tone, they can't cancel it.
  if other.sluice != own.sluice {
    wire.add_command(other, amplitude * (2.0 + 13.0 * rng.float()), 400 + offset, length)
  }

  expect heard_alike_in_pieces(wire, each(Kind.all), own.sluice)
    == [Report { command: own, start: 0 }]
}

test "a command that's sent again after another sluice's, which is on pitch, is reported again" (
  own: Command,
  other: Command,
  offset: Alignment,
  seed: u32,
) {
  var wire = Wire.new(1520), rng = random.new(seed)
  for index, command in [own, other, own] {
    if index == 1 and other.sluice == own.sluice { continue }
    wire.add_command(command, 150.0 * 100.0.pow(rng.float()), offset + 480 * index, length: 480)
  }

  reports = heard_alike_in_pieces(wire, each(Kind.all), own.sluice)
  expect commands_in(reports) == [own, own]
  for index, report in reports { expect (report.start - (offset + 960 * index)).abs() < 80 }
}
