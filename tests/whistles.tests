// How a pumpside detector holds a command while there's a whistle on the wire.

import math { tau }

import sluicetone { Command }
import sluicetone/wire { Wire }

import ./sounds { heard_for, reports_of }

const north_open = Command { sluice: :north, action: :open }
const south_hold = Command { sluice: :south, action: :hold }

test "a command that's sent again after ten seconds of a whistle over hum is reported again" {
  (first, hertz, amplitude) = each((1000.0, 1550.0, 2000.0), (800.0, 1500.0, 1000.0))
  var wire = Wire.new(84_000)
  wire.add_tone(50.0, 10_000.0, start: 0, length: 84_000, phase: tau / 4.0)
  wire.add_command(north_open, first, start: 800)
  wire.add_tone(hertz, amplitude, start: 1680, length: 80_000)
  wire.add_command(north_open, 1000.0, start: 81_840)
  expect heard_for(north_open, :pumpside, wire) == reports_of(north_open, [800, 81_840])
}

test "a long command is reported once, though a whistle over loud hum covers it" {
  var wire = Wire.new(4000)
  wire.add_tone(49.0, 10_000.0, start: 0, length: 4000)
  wire.add_command(south_hold, 500.0, start: 56, length: 3200)
  wire.add_tone(2650.0, 1000.0, start: 1600, length: 800)
  expect heard_for(south_hold, :pumpside, wire) == reports_of(south_hold, [80])
}
