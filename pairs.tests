import ./kinds { Kind }
import ./tests/listening { heard_on }
import ./tests/sounds { Tone, wire_of }

const east_hold = Command { sluice: :east, action: :hold }

// A block with only the tones for "east hold", and whatever else makes up its total.
fn pair(low: Energy, high: Energy, total: Energy) -> Energies {
  Energies { total, sluices: [0, low, 0, 0], actions: [0, 0, high, 0] }
}

test "each command's tones are heard as that command" {
  for command in Command.all() {
    var energies = Energies { total: 2_000_000, sluices: [0; 4], actions: [0; 4] }
    energies.sluices[Int(command.sluice)] = 1_000_000
    energies.actions[Int(command.action)] = 1_000_000
    expect command_in(energies) == command
  }
}

test "silence and single tones aren't commands" {
  expect command_in(pair(0, 0, 0)) is none
  expect command_in(pair(1_000_000, 0, 1_000_000)) is none
  expect command_in(pair(0, 1_000_000, 1_000_000)) is none
}

test "a pair has to hold 60% of the energy" {
  expect command_in(pair(3_000_000, 3_000_000, 10_000_000)) == east_hold
  expect command_in(pair(3_000_000, 3_000_000, 10_000_001)) is none
}

test "a pair has to hold 87.5% of what's left once low sounds are set aside" {
  (total, expected) = each((8_000_000, some(east_hold)), (8_000_001, none))
  expect command_in(Energies { ..pair(3_500_000, 3_500_000, total), source: :left }) == expected
}

test "neither tone may have over six times the other's energy" {
  expect command_in(pair(6_000_000, 1_000_000, 7_000_000)) == east_hold
  expect command_in(pair(6_000_001, 1_000_000, 7_000_001)) is none
  expect command_in(pair(1_000_000, 6_000_000, 7_000_000)) == east_hold
  expect command_in(pair(1_000_000, 6_000_001, 7_000_001)) is none
}

test "each tone has to be loud enough" {
  expect command_in(pair(400_000, 400_000, 800_000)) == east_hold
  expect command_in(pair(399_999, 400_000, 800_000)) is none
  expect command_in(pair(400_000, 399_999, 800_000)) is none
}

test "each tone has to stand clear of the others in its group" {
  var energies = pair(12_000_000, 12_000_000, 19_000_000)
  (rival, expected) = each((999_999, some(east_hold)), (1_000_000, none), (6_000_000, none))
  if each(true, false) {
    energies.sluices[1] = 6_000_000
    energies.sluices[each(0, 2, 3)] = rival
  } else {
    energies.actions[2] = 6_000_000
    energies.actions[each(0, 1, 3)] = rival
  }

  expect command_in(energies) == expected
}

test "a pair has to have over 13 times the energy of the two runners-up together" {
  var energies = pair(6_000_000, 7_000_000, 15_000_000)
  (rival, expected) = each((599_999, some(east_hold)), (600_000, none))
  energies.sluices[each(0, 2, 3)] = 400_000
  energies.actions[each(0, 1, 3)] = rival
  expect command_in(energies) == expected
}

// The last three tests have senders at the limits of their pitch and balance, with the
// phases that a numerical search found to be worst.
test "senders who are off pitch aren't crossed, even for one block" {
  to_west = [Tone(1909.5, 4000.0, 5.140), Tone(2885.5, 2000.0, 3.162)]
  to_south = [Tone(1708.5, 1990.0, 1.966), Tone(3084.5, 3980.0, 3.271)]
  wire = wire_of(to_west[..] + to_south, 1600)
  first_block = goertzel.measure(wire.samples()[..80])
  expect command_in(first_block) is none
  expect heard_on(wire, :plain) == []
}

test "the two senders whose crossed tones lead their groups by the most aren't crossed" {
  to_south = [Tone(1691.5, 4000.0, 4.890), Tone(2288.5, 2000.0, 2.351)]
  to_west = [Tone(1890.5, 2038.0, 1.930), Tone(2487.5, 4076.0, 2.562)]
  wire = wire_of(to_south[..] + to_west, 1600)
  expect heard_on(wire, :plain) == []

  // Each of the crossed tones leads by over 5.7 in all five blocks, where it would need 6.
  samples = wire.samples()
  for block in samples[..400].chunks(80) {
    goertzel.Energies { sluices, actions, .. } = goertzel.measure(block)
    expect 10 * sluices[Int(Sluice.south)] > 57 * sluices[Int(Sluice.west)]
    expect 10 * actions[Int(Action.close)] > 57 * actions[Int(Action.open)]
  }
}

test "two senders aren't crossed by noise that leaves each of them clear" {
  kind = each(Kind.all)
  to_south = [Tone(1691.5, 4000.0, 4.890), Tone(2288.5, 2000.0, 2.351)]
  to_west = [Tone(1890.5, 2038.0, 1.930), Tone(2487.5, 4076.0, 2.562)]

  // These faint whistles add to the strong tones, and take from the weak ones.
  whistles = [
    Tone(1691.5, 19.0, 4.890),
    Tone(2288.5, -38.0, 2.351),
    Tone(1890.5, -38.0, 1.930),
    Tone(2487.5, 19.0, 2.562),
  ]

  for block in wire_of(whistles, 1600).samples().chunks(80) {
    expect 1000 * goertzel.measure(block).total <= 40 * 2000 * 2000
  }

  expect heard_on(wire_of(to_south[..] + to_west + whistles, 1600), kind) == []
}
