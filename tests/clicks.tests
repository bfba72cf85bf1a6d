// A pause with clicks in it releases a command.

import random { Rng }

import sluicetone { Command, Kind }
import sluicetone/wire { Wire }

import ./listening { expect_reports, heard_alike_for_sluice, reports_of }
import ./sounds { add_drone, add_sample, add_tones, clear_tones, pick, pick_weak, south_open }

test "a command that's sent again after 70 ms with one loud sample is reported again" {
  var wire = Wire.new(2160)
  for start in [0, 1360] { wire.add_command(south_open, 500.0, start) }
  add_sample(edit wire, 1080, 8000.0)
  expect heard_alike_for_sluice(wire, each(Kind.all), :south) == reports_of(south_open, [0, 1360])
}

test "a command is reported again after half a second with a loud sample every 40 ms" {
  var wire = Wire.new(5600)
  for start in [0, 4800] { wire.add_command(south_open, 500.0, start) }
  for at in 1000..=4520 by 320 { add_sample(edit wire, at, 8000.0) }
  expect heard_alike_for_sluice(wire, each(Kind.all), :south) == reports_of(south_open, [0, 4800])
}

// A block is idle under an RMS level of 25, and a pumpside detector sets an offset aside first.
test "an offset of 25 makes a pause with a click no lull, but only to a plain detector" {
  (kind, level) = (each(Kind.all), each(24.0, 25.0))
  var wire = Wire.new(2160)
  for start in [0, 1360] { wire.add_command(south_open, 500.0, start) }
  for at in 800..1360 {
    add_sample(edit wire, at, if at == 1080 { 8000.0 } else { level })
  }

  count = if kind == :plain and level == 25.0 { 1 } else { 2 }
  expect heard_alike_for_sluice(wire, kind, :south) == reports_of(south_open, [0, 1360])[..count]
}

// Adds up to 5 ms of noise, or of the command's own tones, at any level.
fn add_click(edit wire: Wire, command: Command, start: Size, end: Size, edit rng: Rng) {
  length = min(if rng.chance(0.7) { 40 } else { rng.between(1, 40) }, end - start)
  level = pick(100.0, 32_767.0, edit rng)
  if rng.chance(0.5) {
    add_tones(edit wire, clear_tones(command, level / 3.0, edit rng), start, length)
  } else {
    for at in start..start + length { add_sample(edit wire, at, pick(-level, level, edit rng)) }
  }
}

// Apart from the clicks and any drone, the pause has the command's tones, as loud as is still
// quiet.
test "a clear command is reported again after 70 ms with a click, or 100 ms with one every 40 ms" {
  (kind, has_drone) = each((Kind.plain, false), (Kind.pumpside, false), (Kind.pumpside, true))
  (shortest, is_regular) = each((560, false), (800, true))
  var rng = random.new(1)
  for command in Command.all() {
    for start in 0..80 {
      end = start + 480
      again = end + shortest + if rng.chance(0.8) { 0 } else { rng.below(800) }
      var wire = Wire.new(again + 480)
      weak = pick_weak(edit rng)
      if has_drone { add_drone(edit wire, weak, 0, wire.length(), edit rng) }
      add_tones(edit wire, clear_tones(command, weak, edit rng), start, 480)
      wire.add_command(command, 5.0, start: end, length: again - end)
      add_tones(edit wire, clear_tones(command, weak, edit rng), again, 480)

      var at = end + rng.below(if is_regular { 320 } else { again - end })
      while at < again {
        add_click(edit wire, command, at, again, edit rng)
        if not is_regular { break }
        at += if rng.chance(0.7) { 320 } else { rng.between(320, 480) }
      }

      expect_reports(heard_alike_for_sluice(wire, kind, command.sluice), command, [start, again])
    }
  }
}
