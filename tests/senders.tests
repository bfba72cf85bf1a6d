// Two senders who talk at once never make one's sluice carry out the other's action. The tests
// of this that look inside a block are in pairs.tests, since this folder can't see that far.

import random

import sluicetone { Command, Kind }
import sluicetone/wire { Wire }

import ./listening { commands_in, expect_neither_hears, heard_on }
import ./sounds {
  Delay, Tone, add_clear, add_drone, add_tones, clear_tones, hum, north_open, opposed_tones,
  pick_weak, south_hold, wire_of,
}

test "two senders at once never make up a command that neither sent" {
  kind = each(Kind.all)
  var rng = random.new(2)
  for first in Command.all() {
    for second in Command.all() {
      var wire = Wire.new(800)
      add_clear(edit wire, first, 0, 800, edit rng)
      add_clear(edit wire, second, 0, 800, edit rng)
      expect commands_in(heard_on(wire, kind)).all(command => command == first or command == second)
    }
  }
}

test "two senders who start and stop at any times make up no command" (
  first: Command,
  second: Command,
  starts: [Delay; 2],
  lengths: [Delay; 2],
  seed: u32,
) {
  kind = each(Kind.all)
  var wire = Wire.new(1680), rng = random.new(seed)
  add_clear(edit wire, first, starts[0], 480 + lengths[0], edit rng)
  add_clear(edit wire, second, starts[1], 480 + lengths[1], edit rng)
  expect commands_in(heard_on(wire, kind)).all(command => command == first or command == second)
}

// At the higher levels their sum clips, and no proof covers that.
test "two senders who are 6 dB out of balance in opposite ways make up no command, at any level" {
  kind = each(Kind.all)
  weak = each(150.0, 5000.0, 8000.0, 10_900.0)
  var rng = random.new(3)
  for first in Command.all() {
    for second in Command.all() {
      for _ in 0..20 {
        wire = wire_of(opposed_tones(first, second, weak, edit rng), 400)
        expect commands_in(heard_on(wire, kind))
          .all(command => command == first or command == second)
      }
    }
  }
}

// A numerical search found the phases in this test and the next.
test "two senders at the worst pitches and phases aren't crossed if their tones are 6.3 dB apart" {
  kind = each(Kind.all)
  to_south = [Tone(1691.5, 4000.0, 4.890), Tone(2288.5, 1940.0, 2.351)]
  to_west = [Tone(1890.5, 1977.0, 1.930), Tone(2487.5, 4076.0, 2.562)]
  wire = wire_of(to_south[..] + to_west, 1600)
  expect heard_on(wire, kind) == []
}

test "two senders aren't crossed when the wire clips their sum" {
  kind = each(Kind.all)
  to_north = [Tone(1100.0, 21_000.0, 5.417), Tone(2300.0, 11_000.0, 4.476)]
  to_south = [Tone(1700.0, 11_000.0, 1.807), Tone(2900.0, 21_000.0, 0.861)]
  expect commands_in(heard_on(wire_of(to_north, 1600), kind)) == [north_open]
  expect commands_in(heard_on(wire_of(to_south, 1600), kind)) == [south_hold]
  expect heard_on(wire_of(to_north[..] + to_south, 1600), kind) == []
}

test "two senders over hum aren't crossed" {
  var wire = hum()
  senders = [Tone(1100.0, 2000.0), Tone(2300.0, 1000.0), Tone(1700.0, 1000.0), Tone(2500.0, 2000.0)]
  add_tones(edit wire, senders, start: 1000, length: 800)
  expect_neither_hears(wire)
}

// Neither clips with the drone alone, but their sum often does.
test "two senders who would each be clear under drone make up no command that neither sent" {
  weak = each(150.0, 2500.0, 8000.0, 10_900.0)
  var rng = random.new(2)
  for first in Command.all() {
    for second in Command.all() {
      for _ in 0..10 {
        var wire = Wire.new(400)
        add_drone(edit wire, weak, 0, 400, edit rng)
        add_tones(edit wire, opposed_tones(first, second, weak, edit rng), 0, 400)
        expect heard_on(wire, :pumpside)
          .all(report => report.command == first or report.command == second)
      }
    }
  }
}

test "two senders under drone who start and stop at any times make up no command" (
  senders: [(Command, Delay, Delay); 2],
  seed: u32,
) {
  var wire = Wire.new(1680), rng = random.new(seed)
  weak = pick_weak(edit rng)
  add_drone(edit wire, weak, 0, 1680, edit rng)
  for (command, start, extra) in senders {
    add_tones(edit wire, clear_tones(command, weak, edit rng), start, 480 + extra)
  }

  expect heard_on(wire, :pumpside).all(report => senders.any(sender => sender.0 == report.command))
}
