// Listens to a wire, for the tests. Only the functions with `alike` or `expect` in their names
// check anything themselves.

import sluicetone { Action, Command, Detector, Kind, Report, Sluice }
import sluicetone/wire { Wire }

// What a new detector reports when it's fed these samples in one call.
pub fn detect(samples: [i16], kind: Kind, sluice: Sluice? = none) -> List<Report> {
  var detector = Detector.new(kind, sluice)
  detector.feed(samples)
}

pub fn detect_in_pieces(samples: [i16], size: Size, kind: Kind, sluice: Sluice?) -> List<Report> {
  var detector = Detector.new(kind, sluice), reports = List<Report>()
  for piece in samples.chunks(size) { reports.append(detector.feed(piece)) }
  reports
}

pub fn heard_on(wire: Wire, kind: Kind, sluice: Sluice? = none) -> List<Report> {
  detect(wire.samples(), kind, sluice)
}

// What's heard on a wire, which has to be the same when it's fed in small pieces.
pub fn heard_alike_in_pieces(wire: Wire, kind: Kind, sluice: Sluice? = none) -> List<Report> {
  samples = wire.samples()
  reports = detect(samples, kind, sluice)
  for size in [1, 79, 81] {
    expect detect_in_pieces(samples, size, kind, sluice) == reports
  }

  reports
}

// What's heard on a wire with no sluice named, which has to be the same with this one named.
pub fn heard_alike_for_sluice(wire: Wire, kind: Kind, sluice: Sluice) -> List<Report> {
  samples = wire.samples()
  reports = detect(samples, kind)
  expect detect(samples, kind, sluice) == reports
  reports
}

pub fn commands_in(reports: [Report]) -> List<Command> { reports.map(report => report.command) }

pub fn reports_of(command: Command, starts: [Int]) -> List<Report> {
  starts.map(start => Report { command, start })
}

// The reports are all of this command, with one for each start, and right to within a block.
pub fn expect_reports(reports: [Report], command: Command, starts: [Int]) {
  expect commands_in(reports) == List.filled(starts.size, command)
  for index, report in reports {
    expect report.start >= 0 and (report.start - starts[index]).abs() < 80
  }
}

// A pumpside detector reports a command at these starts, whatever the size of the pieces, and a
// plain one reports nothing.
pub fn expect_only_pumpside_hears(wire: Wire, command: Command, starts: [Int]) {
  expect_reports(heard_alike_in_pieces(wire, :pumpside), command, starts)
  expect heard_on(wire, :plain) == []
}

// Neither kind of detector reports anything, and a pumpside one doesn't in small pieces either.
pub fn expect_neither_hears(wire: Wire) {
  expect heard_alike_in_pieces(wire, :pumpside) == []
  expect heard_on(wire, :plain) == []
}

pub fn report_of(sluice: Sluice, action: Action, start: Int) -> Report {
  Report { command: Command { sluice, action }, start }
}
