// Measures how often each kind of noise hides a command or imitates one, and how well a command is
// held through chatter, for both kinds of detector. It prints the figures that are in README.md.

import sluicetone { Kind }
import sluicetone/wire { Noise }

import ./trials {
  Sending, backgrounds, full_minutes, full_trials, holding_margins, imitations, margins_in, name_of,
  reported_again, send_through, slots,
}

fn print_row(cells: [Text]) { Console.print(cells.map(cell => cell.pad_start(9)).join("")) }

fn print_survey(trial_count: Int, minutes: Int) {
  Console.print("Of {trial_count * slots} commands that were sent through each noise:")
  print_row(["detector", "noise", "margin", "on time", "late", "hidden", "extra"])
  for kind in Kind.all {
    for noise in Noise.all {
      decibels = margins_in(noise)
      for index, tally in send_through(kind, noise, decibels, trial_count) {
        counts = [tally.on_time, tally.late, tally.hidden, tally.extra].map(count => "{count}")
        print_row(["{kind.name}", "{noise.name}", "{decibels[index]} dB"] + counts)
      }
    }
  }

  Console.print("\nOf as many that were sent through chatter, those reported more than once:")
  print_row(["detector", "sent"] + holding_margins.map(margin => "{margin} dB"))
  for kind in Kind.all {
    for sending in Sending.all {
      counts = holding_margins.map(margin => reported_again(kind, sending, margin, trial_count))
      print_row(["{kind.name}", "{sending.name}"] + counts.map(count => "{count}"))
    }
  }

  Console.print("\nCommands that were imitated in {minutes} minutes of noise alone:")
  for background in backgrounds {
    heard = imitations(background, minutes)
    Console.print("{name_of(background).pad_start(18)}: {heard.size}")
    for imitation in heard {
      print_row(["", "", "{imitation.kind.name}", " {imitation.command}"])
    }
  }
}

fn main() { print_survey(full_trials, full_minutes) }
