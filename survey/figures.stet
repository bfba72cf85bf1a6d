// Runs the survey again, and checks that README.md's noise figures are the ones that it finds,
// and that a pumpside detector's are as good as NOTES.md asks.

import io
import parallel

import sluicetone { Kind }
import sluicetone/wire { Noise }

import ./trials {
  Sending, Tally, backgrounds, full_minutes, full_trials, holding_margins, imitations, margins,
  margins_below_pump, margins_in, reported_again, send_through, slots,
}

const commands_sent = full_trials * slots

// The pump takes twenty times as long to make as the others do, so the rest is in slow/pump.stet.
const pump_minutes = 10

table title(noise: Noise) -> Str {
  :hiss    => "Hiss"
  :pump    => "Pump"
  :chatter => "Chatter"
}

fn percent(count: Int, places: Int) -> Text {
  if count == 0 { return "0" }
  "{(100.0 * F64(count) / F64(commands_sent)).to_fixed(places).without_trailing_zeros()}%"
}

fn table_row(heading: Str, cells: [Text]) -> Text { "| {heading} | {cells.join(" | ")} |" }

data Outcome { kind: Kind, noise: Noise, margin: Int, tally: Tally }

fn send_through_all() -> List<Outcome> {
  runs = Noise.all.flat_map(noise => Kind.all.map(kind => (kind, noise)))
  found = parallel.filled_by(runs.size, run => {
    (kind, noise) = runs[run]
    decibels = margins_in(noise)
    tallies = send_through(kind, noise, decibels, full_trials)
    List.filled_by(tallies.size, at => Outcome {
      kind,
      noise,
      margin: decibels[at],
      tally: tallies[at],
    })
  })

  found.flat_map(outcomes => outcomes)
}

fn tally_of(outcomes: [Outcome], kind: Kind, noise: Noise, margin: Int) -> Tally {
  found = outcomes.first_where(
    other => (other.kind, other.noise, other.margin) == (kind, noise, margin)
  ) else panic("the survey has that margin")
  found.tally
}

fn hiding_row(outcomes: [Outcome], kind: Kind, noise: Noise, decibels: [Int]) -> Text {
  counts = decibels.map(margin => tally_of(outcomes, kind, noise, margin).hidden)
  table_row("{title(noise)}, {kind.name}", counts.map(count => percent(count, places: 2)))
}

// What README.md has to say about the commands that were sent through noise.
fn hiding_figures(outcomes: [Outcome]) -> List<Text> {
  var figures: List<Text> = [
    "sends {commands_sent.with_commas()} commands",
    table_row("Command above noise by", margins.map(margin => "{margin} dB")),
    table_row("Command below noise by", margins_below_pump.map(margin => "{-margin} dB")),
  ]

  for kind in Kind.all {
    for noise in Noise.all { figures.push(hiding_row(outcomes, kind, noise, margins)) }
    figures.push(hiding_row(outcomes, kind, :pump, margins_below_pump))
    typical = tally_of(outcomes, kind, :chatter, 6)
    figures.push("{percent(typical.late, places: 0)} of a {kind.name} detector's")
  }

  extra = outcomes.sum(outcome => outcome.tally.extra)
  worst = outcomes.max_by(outcome => outcome.tally.late) else panic("the survey isn't empty")
  most_late = percent(worst.tally.late, places: 0)
  figures + [
    "{if extra == 0 { "None" } else { "{extra}" }} was repeated or taken for another",
    "{most_late} at worst, at {worst.margin} dB above {worst.noise.name}",
  ]
}

// Whether a pumpside detector hid more commands than it may.
fn hides_too_many(outcome: Outcome, outcomes: [Outcome]) -> Bool {
  Outcome { kind, noise, margin, tally } = outcome
  if kind == :plain { return false }
  if noise == :pump { return margin >= -9 and 100 * tally.hidden > commands_sent }
  100 * (tally.hidden - tally_of(outcomes, :plain, noise, margin).hidden) > 2 * commands_sent
}

table caption(sending: Sending) -> Str {
  :long  => "One of a second is repeated"
  :twice => "One of 100 ms, sent twice 50 ms apart, is reported twice"
}

// What it has to say about the commands that were held through chatter.
fn holding_figures() -> List<Text> {
  rows = Sending.all.flat_map(sending => Kind.all.map(kind => {
    counts = holding_margins.map(margin => reported_again(kind, sending, margin, full_trials))
    table_row("{caption(sending)}, {kind.name}", counts.map(count => percent(count, places: 2)))
  }))

  [table_row("Command above chatter by", holding_margins.map(margin => "{margin} dB"))] + rows
}

// What it has to say about noise alone.
fn imitation_figure() -> Text {
  count = backgrounds.sum(background => {
    imitations(background, if background.has(:pump) { pump_minutes } else { full_minutes }).size
  })

  commands = if count == 0 { "no command" } else { count.with_noun("command", "commands") }
  "{full_minutes / 60} hours of each noise alone **imitated** {commands}"
}

fn main() -> u8 {
  // A sentence may be wrapped at any space.
  readme = io.read("README.md").utf8_lossy().replace("\n", " ")
  outcomes = send_through_all()
  figures = hiding_figures(outcomes) + holding_figures() + [imitation_figure()]
  missing = figures.filter(figure => not readme.contains(" {figure}"))
  for figure in missing {
    Log.line("README.md doesn't say what the survey found: {figure}")
  }

  too_many = outcomes.filter(outcome => hides_too_many(outcome, outcomes))
  for outcome in too_many {
    Log.line("a pumpside detector hides too many commands: {outcome}")
  }

  if missing.is_empty() and too_many.is_empty() { 0 } else { 1 }
}
