// Limits that README.md gives, and that the owner has accepted. They aren't wishes.

import sluicetone { Command, Kind }
import sluicetone/wire { Wire }

import ./listening { commands_in, detect, heard_alike_for_sluice, heard_on, reports_of }
import ./sounds { north_open }

fn wire_with_bursts(bursts: [(Size, Size)]) -> Wire {
  var wire = Wire.new(1200)
  for (start, length) in bursts { wire.add_command(north_open, 3000.0, start, length) }
  wire
}

test "two bursts that are each too short are one command with a dropout, if they're close" {
  kind = each(Kind.all)
  (first, second): ((Size, Size), (Size, Size)) = ((0, 220), (260, 160))
  expect heard_alike_for_sluice(wire_with_bursts([first]), kind, :north) == []
  expect heard_alike_for_sluice(wire_with_bursts([second]), kind, :north) == []
  expect heard_alike_for_sluice(wire_with_bursts([first, second]), kind, :north)
    == reports_of(north_open, [0])
}

test "one note with its octave can be a command" {
  east_close = Command { sluice: :east, action: :close }
  (hertz, command) = each((1135.0, north_open), (1265.0, east_close))
  var wire = Wire.new(800)
  wire.add_tone(hertz, 4000.0, start: 0, length: 800)
  wire.add_tone(2.0 * hertz, 2000.0, start: 0, length: 800)
  expect heard_alike_for_sluice(wire, each(Kind.all), command.sluice) == reports_of(command, [0])
}

test "three senders at once can make a command that nobody sent" {
  var wire = Wire.new(840)
  wire.add_command(north_open, 3000.0, start: 0)
  wire.add_command(Command { sluice: :north, action: :close }, 3000.0, start: 40)
  wire.add_command(Command { sluice: :south, action: :open }, 3000.0, start: 40)
  expect commands_in(heard_on(wire, each(Kind.all))) == [Command { sluice: :south, action: :close }]
}

test "a faint echo can repeat a command" {
  var wire = Wire.new(2000)
  wire.add_command(north_open, 6000.0, start: 0)
  wire.add_command(north_open, 120.0, start: 1200)
  expect heard_alike_for_sluice(wire, each(Kind.all), :north) == reports_of(north_open, [0, 1200])
}

test "two senders of one command can repeat it if their tones beat" {
  var wire = Wire.new(8000)
  wire.add_command(north_open, 3000.0, start: 0, length: 8000)
  for hertz in [1102.0, 2304.0] { wire.add_tone(hertz, 3000.0, start: 0, length: 8000) }
  expect heard_alike_for_sluice(wire, each(Kind.all), :north).first_items(3)
    == reports_of(north_open, [0, 1200, 2400])
}

test "loud hiss can hold a faint command for a minute, and so lose a loud repeat" {
  var faint = Wire.new(800), hiss = Wire.new(480_800)
  faint.add_command(north_open, 150.0, start: 0)
  hiss.add_noise(:hiss, 2000.0, seed: 1)
  hiss.add_command(north_open, 12_000.0, start: 480_000)
  expect detect(faint.samples() + hiss.samples(), each(Kind.all)) == reports_of(north_open, [0])
}

test "a pump and hiss together can hide a command that neither hides alone" {
  (pump, hiss, count) = each((2000.0, 0.0, 1), (0.0, 1000.0, 1), (2000.0, 1000.0, 0))
  var wire = Wire.new(8000)
  wire.add_noise(:pump, pump, seed: 1)
  wire.add_noise(:hiss, hiss, seed: 1)
  wire.add_command(north_open, 2000.0, start: 4000)
  expect heard_alike_for_sluice(wire, :pumpside, :north).size == count
}
