import ./goertzel

test "a tone is added only where it's asked for" {
  var wire = Wire.new(8)
  wire.add_tone(2000.0, 100.0, start: 2, length: 4, phase: tau / 4.0)
  expect wire.samples() == [0, 0, 100, 0, -100, 0, 0, 0]
}

test "signals add up, and are clipped when they're sampled" {
  var wire = Wire.new(4)
  wire.add_tone(2000.0, 20_000.0, start: 0, length: 4)
  wire.add_tone(2000.0, 20_000.0, start: 0, length: 4)
  expect wire.samples() == [0, 32_767, 0, -32_768]
}

test "a command puts half of its energy in each of its tones" {
  for command in Command.all() {
    var wire = Wire.new(80)
    wire.add_command(command, 1000.0, start: 0, length: 80)
    energies = goertzel.measure(wire.samples())
    expect (energies.sluices[Int(command.sluice)] - 40_000_000).abs() < 100_000
    expect (energies.actions[Int(command.action)] - 40_000_000).abs() < 100_000
    expect (energies.total - 80_000_000).abs() < 100_000
  }
}
