const east_hold = Command { sluice: :east, action: :hold }

// A block with only the tones for "east hold", and whatever else makes up its total.
fn pair(low: Energy, high: Energy, total: Energy) -> Energies {
  Energies { total, sluices: [0, low, 0, 0], actions: [0, 0, high, 0] }
}

test "each command's tones are heard as that command" {
  for command in Command.all() {
    var energies = Energies { total: 2_000_000, sluices: [0; 4], actions: [0; 4] }
    energies.sluices[Int(command.sluice)] = 1_000_000
    energies.actions[Int(command.action)] = 1_000_000
    expect command_in(energies) == command
  }
}

test "silence and single tones aren't commands" {
  expect command_in(pair(0, 0, 0)) is none
  expect command_in(pair(1_000_000, 0, 1_000_000)) is none
  expect command_in(pair(0, 1_000_000, 1_000_000)) is none
}

test "a pair has to hold 60% of the energy" {
  expect command_in(pair(3_000_000, 3_000_000, 10_000_000)) == east_hold
  expect command_in(pair(3_000_000, 3_000_000, 10_000_001)) is none
}

test "a pair has to hold 87.5% of what's left once low sounds are set aside" {
  (total, expected) = each((8_000_000, some(east_hold)), (8_000_001, none))
  expect command_in(Energies { ..pair(3_500_000, 3_500_000, total), source: :left }) == expected
}

test "neither tone may have over six times the other's energy" {
  expect command_in(pair(6_000_000, 1_000_000, 7_000_000)) == east_hold
  expect command_in(pair(6_000_001, 1_000_000, 7_000_001)) is none
  expect command_in(pair(1_000_000, 6_000_000, 7_000_000)) == east_hold
  expect command_in(pair(1_000_000, 6_000_001, 7_000_001)) is none
}

test "each tone has to be loud enough" {
  expect command_in(pair(400_000, 400_000, 800_000)) == east_hold
  expect command_in(pair(399_999, 400_000, 800_000)) is none
  expect command_in(pair(400_000, 399_999, 800_000)) is none
}

test "each tone has to stand clear of the others in its group" {
  var energies = pair(12_000_000, 12_000_000, 19_000_000)
  (rival, expected) = each((999_999, some(east_hold)), (1_000_000, none), (6_000_000, none))
  if each(true, false) {
    energies.sluices[1] = 6_000_000
    energies.sluices[each(0, 2, 3)] = rival
  } else {
    energies.actions[2] = 6_000_000
    energies.actions[each(0, 1, 3)] = rival
  }

  expect command_in(energies) == expected
}

test "a pair has to have over 13 times the energy of the two runners-up together" {
  var energies = pair(6_000_000, 7_000_000, 15_000_000)
  (rival, expected) = each((599_999, some(east_hold)), (600_000, none))
  energies.sluices[each(0, 2, 3)] = 400_000
  energies.actions[each(0, 1, 3)] = rival
  expect command_in(energies) == expected
}
