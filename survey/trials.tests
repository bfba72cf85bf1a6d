const sent = Report { command: Command { sluice: :east, action: :open }, start: 1000 }
const other = Report { command: Command { sluice: :west, action: :open }, start: 1000 }

fn outcome(reports: [Report]) -> Tally {
  var tally = Tally {}
  tally.add(sent, reports)
  tally
}

test "each outcome is tallied as what it is" {
  expect outcome([]) == Tally { hidden: 1 }
  expect outcome([Report { ..sent, start: 1079 }]) == Tally { on_time: 1 }
  expect outcome([Report { ..sent, start: 1080 }]) == Tally { late: 1 }
  expect outcome([sent, Report { ..sent, start: 1720 }]) == Tally { on_time: 1, extra: 1 }
  expect outcome([other]) == Tally { hidden: 1, extra: 1 }
  expect outcome([Report { ..sent, start: 3000 }]) == Tally { hidden: 1, extra: 1 }
}

test "hiss that's far below the commands hides none, and hiss as loud as they are hides all" {
  tallies = send_through(each(Kind.all), :hiss, margins, trials: 1)
  expect tallies.first() == Tally { on_time: 20 }
  expect tallies.last() == Tally { hidden: 20 }
}

test "a pump that's 6 dB above the commands hides them all, but not from a pumpside detector" {
  expect send_through(:plain, :pump, [-6], trials: 1) == [Tally { hidden: 20 }]
  expect send_through(:pumpside, :pump, [-6], trials: 1) == [Tally { on_time: 20 }]
}

test "far above chatter, no long command is reported again, and each that's sent twice is" {
  kind = each(Kind.all)
  expect reported_again(kind, :long, margin: 24, trials: 1) == 0
  expect reported_again(kind, :twice, margin: 24, trials: 1) == 20
}
