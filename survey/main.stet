// Measures how often each kind of noise hides a command or imitates one, and how well a command is
// held through chatter. It prints the figures that are in README.md.

import sluicetone { Command }
import sluicetone/wire { Noise }

import ./trials {
  Sending, full_minutes, full_trials, holding_margins, imitations, margins, reported_again,
  send_through, slots,
}

fn print_row(cells: [Text]) { Console.print(cells.map(cell => cell.pad_start(9)).join("")) }

fn print_survey(trial_count: Int, minutes: Int) {
  Console.print("Of {trial_count * slots} commands that were sent through each noise:")
  print_row(["noise", "margin", "on time", "late", "hidden", "extra"])
  for kind in Noise.all {
    for index, tally in send_through(kind, trial_count) {
      counts = [tally.on_time, tally.late, tally.hidden, tally.extra].map(count => "{count}")
      print_row(["{kind.name}", "{margins[index]} dB"] + counts)
    }
  }

  Console.print("\nOf as many that were sent through chatter, those reported more than once:")
  print_row(["sent"] + holding_margins.map(margin => "{margin} dB"))
  for sending in Sending.all {
    counts = holding_margins.map(margin => "{reported_again(sending, margin, trial_count)}")
    print_row(["{sending.name}"] + counts)
  }

  Console.print("\nCommands that were imitated in {minutes} minutes of each noise alone:")
  for kind in Noise.all {
    heard = imitations(kind, minutes)
    print_row(["{kind.name}", "{heard.size}"])
    for command in Command.all() {
      count = heard.count(other => other == command)
      if count > 0 { Console.print("{"{count}".pad_start(22)} of {command}") }
    }
  }
}

fn main() { print_survey(full_trials, full_minutes) }
