// A pause with clicks in it releases a command, and a dropout doesn't.

import math { tau }

import sluicetone { Command, Kind }
import sluicetone/wire { Wire }

import ./sounds { heard_for, reports_of }

const south_open = Command { sluice: :south, action: :open }

fn add_sample(edit wire: Wire, at: Size, level: F64) {
  wire.add_tone(0.0, level, start: at, length: 1, phase: tau / 4.0)
}

test "a command that's sent again after 70 ms with one loud sample is reported again" {
  var wire = Wire.new(2160)
  for start in [0, 1360] { wire.add_command(south_open, 500.0, start) }
  add_sample(edit wire, 1080, 8000.0)
  expect heard_for(south_open, each(Kind.all), wire) == reports_of(south_open, [0, 1360])
}

test "so is one that's sent again after half a second with a loud sample every 40 ms" {
  var wire = Wire.new(5600)
  for start in [0, 4800] { wire.add_command(south_open, 500.0, start) }
  for at in 1000..=4520 by 320 { add_sample(edit wire, at, 8000.0) }
  expect heard_for(south_open, each(Kind.all), wire) == reports_of(south_open, [0, 4800])
}
