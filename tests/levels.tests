// How faint, how loud and how far out of balance a command may be.

import sluicetone { Command, Kind }
import sluicetone/wire { Wire }

import ./listening { commands_in, heard_alike_for_sluice, heard_on, reports_of }
import ./sounds { Tone, east_close, wire_of }

test "a command is heard at an amplitude of 101, but not of 99" {
  (amplitude, count) = each((101.0, 1), (99.0, 0))
  var wire = Wire.new(800)
  wire.add_command(east_close, amplitude, start: 0)
  expect heard_alike_for_sluice(wire, each(Kind.all), :east) == reports_of(east_close, [0])[..count]
}

test "either of a command's tones may have 2.4 times the other's amplitude, but not 2.5" {
  (strong, count) = each((2400.0, 1), (2500.0, 0))
  (low, high) = each((1000.0, strong), (strong, 1000.0))
  wire = wire_of([Tone(1300.0, low), Tone(2500.0, high)], 800)
  expect heard_alike_for_sluice(wire, each(Kind.all), :east) == reports_of(east_close, [0])[..count]
}

test "a command that's loud enough to clip is still heard" {
  amplitude = each(16_384.0, 32_767.0)
  for command in Command.all() {
    var wire = Wire.new(800)
    wire.add_command(command, amplitude, start: 0)
    expect commands_in(heard_on(wire, :plain)) == [command]
  }
}
