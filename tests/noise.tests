// Commands are heard through hiss, chatter and drone, and none of those is taken for a command.

import random

import sluicetone { Command, Kind }
import sluicetone/wire { Noise, Wire }

import ./listening { commands_in, expect_neither_hears, expect_only_pumpside_hears, heard_on }
import ./sounds { Tone, add_tones, drone_tones, north_open, offset_of, wire_of }

test "commands are heard through noise that's 12 dB below them" {
  var wire = Wire.new(16 * 2003)
  wire.add_noise(each(Noise.all), 1000.0, seed: 1)
  for index, command in Command.all() { wire.add_command(command, 4000.0, start: index * 2003) }
  expect commands_in(heard_on(wire, :plain)) == Command.all()
}

test "a command is heard beside a pump that's twice as loud" {
  var wire = Wire.new(16_000)
  wire.add_noise(:pump, 4000.0, seed: 1)
  wire.add_command(north_open, 2000.0, start: 4000)
  expect_only_pumpside_hears(wire, north_open, [4000])
}

test "the faintest and shortest clear command is heard on a large offset" {
  west_hold = Command { sluice: :west, action: :hold }
  var wire = wire_of([offset_of(20_000.0)], 8000)
  wire.add_command(west_hold, 150.0, start: 1000, length: 480)
  expect_only_pumpside_hears(wire, west_hold, [1000])
}

test "twenty seconds of loud noise isn't taken for a command" {
  kind = each(Kind.all)
  var wire = Wire.new(160_000)
  wire.add_noise(each(Noise.all), 8000.0, seed: 1)
  expect heard_on(wire, kind) == []
}

test "a low tone at nearly full volume isn't a command" {
  var wire = Wire.new(8000)
  wire.add_tone(each(50.0, 400.0), 32_000.0, start: 0, length: 8000)
  expect_neither_hears(wire)
}

type ToneCount = Int where 1 <= it <= 100

// With many tones, their amplitudes add up to several times full volume.
test "drone alone is never reported, however loud" (count: ToneCount, seed: u32) {
  var rng = random.new(seed), trial = Wire.new(800), wire = Wire.new(800)
  tones = drone_tones(count, 32_767.0, edit rng)
  add_tones(edit trial, tones, 0, 800)
  peak = trial.samples().map(sample => Int(sample).abs()).max() else panic("there are samples")
  gain = 32_767.0 / F64(peak + 1)
  add_tones(edit wire, tones.map(tone => Tone { ..tone, amplitude: gain * tone.amplitude }), 0, 800)
  expect heard_on(wire, :pumpside) == []
}
