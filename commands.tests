test "there are sixteen commands, each with its own pair of tones" {
  pairs = Command.all().map(command => (command.sluice.hertz, command.action.hertz))
  expect pairs.size == 16
  expect Set.of(pairs).size == 16
}

test "the tones are in the telephone band, and none is a harmonic of another" {
  tones = Sluice.all.map(sluice => sluice.hertz) + Action.all.map(action => action.hertz)
  for tone in tones {
    expect 300 <= tone <= 3400
    expect tones.count(other => other % tone == 0) == 1
  }
}

test "a command prints as its sluice and its action" {
  expect "{Command { sluice: :west, action: :flush }}" == "west flush"
}
