// Times a detector on an hour of audio, in pieces of several sizes, and checks every report. It's a
// plain one, unless this is run as `hour pumpside`. It's made with no sluice, and then for one.

import sluicetone { Command, Detector, Kind, Report, Sluice, sample_rate }
import sluicetone/wire { Wire }

const minute = 60 * sample_rate

// SPEC.md asks for "a few seconds".
const time_limit = 5s

// Returns an hour of noise with a command each second, and those commands. It's one minute over and
// over, since making noise takes far longer than listening to it.
fn busy_hour() -> (List<i16>, List<Report>) {
  var wire = Wire.new(minute)
  wire.add_noise(:chatter, 600.0, seed: 1)
  wire.add_noise(:pump, 600.0, seed: 1)
  wire.add_noise(:hiss, 200.0, seed: 1)
  plan = List.filled_by(60, second => {
    Report { command: Command.all()[second % 16], start: second * (sample_rate + 7) }
  })

  for sent in plan { wire.add_command(sent.command, 8000.0, sent.start) }

  one_minute = wire.samples()
  var samples = List<i16>(), all_sent = List<Report>()
  for _ in 0..60 {
    for sent in plan {
      all_sent.push(Report { ..sent, start: samples.size + sent.start })
    }

    samples.extend(one_minute)
  }

  (samples, all_sent)
}

fn agree(reports: [Report], all_sent: [Report]) -> Bool {
  if reports.size != all_sent.size { return false }
  for index, sent in all_sent {
    report = reports[index]
    if report.command != sent.command or (report.start - sent.start).abs() >= 80 { return false }
  }

  true
}

// Whether a detector reports just what was sent to it, and in time.
fn keeps_up(
  kind: Kind,
  sluice: Sluice?,
  samples: [i16],
  all_sent: [Report],
  piece_size: Int,
) -> Bool {
  wanted = all_sent.filter(sent => sluice is none or sluice == sent.command.sluice)
  started = Clock.monotonic()
  var detector = Detector.new(kind, sluice), reports = List<Report>()
  for piece in samples.chunks(piece_size) { reports.append(detector.feed(piece)) }
  elapsed = Clock.monotonic() - started

  title = "{kind.name} for {sluice?.name else "all"}"
  Console.print("{title}, in pieces of {piece_size}: {reports.size} commands in {elapsed}")
  if not agree(reports, wanted) {
    Log.line("those aren't the {wanted.size} commands that were sent to it")
    return false
  }

  if elapsed > time_limit { Log.line("that took over {time_limit}") }
  elapsed <= time_limit
}

fn main() -> u8 {
  kind = if Env.args() is ["pumpside"] { Kind.pumpside } else { Kind.plain }
  (samples, all_sent) = busy_hour()
  for piece_size in [samples.size, 4096, 160, 1] {
    if not keeps_up(kind, none, samples, all_sent, piece_size) { return 1 }
    if not keeps_up(kind, :east, samples, all_sent, piece_size) { return 1 }
  }

  0
}
