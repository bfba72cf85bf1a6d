// Runs the survey again, and checks that README.md's noise figures are the ones that it finds.

import io

import sluicetone/wire { Noise }

import ../survey/trials {
  Sending, Tally, full_minutes, full_trials, holding_margins, imitations, margins, reported_again,
  send_through, slots,
}

const commands_sent = full_trials * slots

// The pump takes twenty times as long to make as the others do, so the rest is in slow/pump.stet.
const pump_minutes = 10

table title(kind: Noise) -> Str {
  :hiss    => "Hiss"
  :pump    => "Pump"
  :chatter => "Chatter"
}

fn percent(count: Int, places: Int) -> Text {
  if count == 0 { return "0" }
  "{(100.0 * F64(count) / F64(commands_sent)).to_fixed(places).without_trailing_zeros()}%"
}

fn table_row(heading: Str, cells: [Text]) -> Text { "| {heading} | {cells.join(" | ")} |" }

data Outcome { kind: Noise, margin: Int, tally: Tally }

// What README.md has to say about the commands that were sent through noise.
fn hiding_figures() -> List<Text> {
  var figures: List<Text> = [
    "sends {commands_sent.with_commas()} commands",
    table_row("Command above noise by", margins.map(margin => "{margin} dB")),
  ]

  var outcomes = List<Outcome>()
  for kind in Noise.all {
    tallies = send_through(kind, full_trials)
    figures.push(table_row(title(kind), tallies.map(tally => percent(tally.hidden, places: 2))))
    for index, tally in tallies {
      outcomes.push(Outcome { kind, margin: margins[index], tally })
    }
  }

  extra = outcomes.sum(outcome => outcome.tally.extra)
  figures.push("{if extra == 0 { "None" } else { "{extra}" }} was repeated or taken for another")

  typical = outcomes.first_where(outcome => outcome.kind == :chatter and outcome.margin == 6)
    else panic("the survey has a margin of 6 dB")
  worst = outcomes.max_by(outcome => outcome.tally.late) else panic("the survey isn't empty")
  figures + [
    "{percent(typical.tally.late, places: 0)} of commands at 6 dB above chatter",
    "{percent(worst.tally.late, places: 0)} at worst, at {worst.margin} dB above {worst.kind.name}",
  ]
}

table caption(sending: Sending) -> Str {
  :long  => "One of a second is repeated"
  :twice => "One of 100 ms that's sent twice, 50 ms apart, is reported twice"
}

// What it has to say about the commands that were held through chatter.
fn holding_figures() -> List<Text> {
  rows = Sending.all.map(sending => {
    counts = holding_margins.map(margin => reported_again(sending, margin, full_trials))
    table_row(caption(sending), counts.map(count => percent(count, places: 2)))
  })

  [table_row("Command above chatter by", holding_margins.map(margin => "{margin} dB"))] + rows
}

// What it has to say about noise alone.
fn imitation_figure() -> Text {
  count = Noise.all.sum(kind => {
    imitations(kind, if kind == :pump { pump_minutes } else { full_minutes }).size
  })

  commands = if count == 0 { "no command" } else { count.with_noun("command", "commands") }
  "{full_minutes / 60} hours of each noise alone **imitated** {commands}"
}

fn main() -> u8 {
  // A sentence may be wrapped at any space.
  readme = io.read("README.md").utf8_lossy().replace("\n", " ")
  figures = hiding_figures() + holding_figures() + [imitation_figure()]
  missing = figures.filter(figure => not readme.contains(" {figure}"))
  for figure in missing {
    Log.line("README.md doesn't say what the survey found: {figure}")
  }

  if missing.is_empty() { 0 } else { 1 }
}
