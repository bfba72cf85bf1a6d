// What's promised about whole runs of a detector. Promises about one call are claims beside its
// code. This file is only here for its proofs, and the package's users can't import it.
//
// Each `pub` function is a law: its `claim` lines hold whenever its `require` lines do. The lines
// after those are its proof, whose lemmas are in proofs/. Each law is about a detector for any one
// `sluice`, or for all four if that's none. The terms that the laws use are at the end, or imported
// below.

part proofs/blocks, proofs/clicks, proofs/history, proofs/holding, proofs/runs

import ./kinds { Reading }
import ./model { Due, due_after, history_of, whole_blocks }
import ./pairs { command_in }
import ./proofs/clear { is_clear }
import ./proofs/drone { full_volume, is_only_drone }
import ./proofs/quiet { is_quiet }
import ./proofs/senders { a_mix_is_not_crossed, crossed, is_mix }
import ./proofs/under_drone { is_clear_under_drone }
import ./sluicetone { Command, Detector, Kind, Report, Sluice, as_due }
import ./tracker { as_held, is_idle, is_sounding, is_wanted }

// Laws about any samples.

// What a new detector reports when it's fed everything in one call.
pub fn detect(kind: Kind, sluice: Sluice?, samples: [i16]) -> List<Report> {
  claim as_due(result) == due_after(kind, sluice, samples)

  var detector = Detector.new(kind, sluice)
  detector.feed(samples)
}

// It reports the same when it's fed pieces of any sizes, and then the rest.
pub fn detect_in_pieces(
  kind: Kind,
  sluice: Sluice?,
  samples: [i16],
  sizes: [Size],
) -> List<Report> {
  claim result == detect(kind, sluice, samples)

  var detector = Detector.new(kind, sluice), reports = List<Report>(), at = 0
  for size in sizes {
    invariant 0 <= at <= samples.size and detector.fed() == samples[..at]
    invariant as_due(reports) == due_after(kind, sluice, samples[..at])

    end = min(at + size, samples.size)
    reports.append(detector.feed(samples[at..end]))
    at = end
  }

  reports.append(detector.feed(samples[at..]))
  prove as_due(reports) == due_after(kind, sluice, samples)
  reports
}

// A detector for one sluice never reports another sluice's command, on any samples.
pub proof fn other_sluices_are_never_reported(kind: Kind, sluice: Sluice, samples: [i16]) {
  claim every report in detect(kind, sluice, samples) { report.command.sluice == sluice }

  due_is_for_sluice(sluice, history_of(kind, whole_blocks(samples)))
}

// Nothing is reported unless it counted in five blocks in a row, from the report's start.
pub proof fn a_report_has_counted_in_five_blocks(
  kind: Kind,
  sluice: Sluice?,
  samples: [i16],
  index: Int,
) {
  require 0 <= index < detect(kind, sluice, samples).size

  spec report = detect(kind, sluice, samples)[index]
  claim report.start % 80 == 0 and 0 <= report.start <= samples.size - 400
  claim every block in report.start / 80..report.start / 80 + 5 {
    heard_in(kind, samples, block) == report.command
  }

  whole = whole_blocks(samples)
  history_lists_blocks(kind, whole)
  due_has_lasted(sluice, history_of(kind, whole))
  prove as_due(detect(kind, sluice, samples))[index]
    == Due { command: report.command, start: report.start }
}

// A command that counts in five or more blocks in a row is reported with the start of the first,
// unless it's still held: it was the last to be reported, and has kept sounding. Nothing else is
// reported until it ends, however long it is.
pub proof fn a_command_that_counts_is_reported_unless_held(
  kind: Kind,
  sluice: Sluice?,
  samples: [i16],
  command: Command,
  first: Int,
  end: Int,
) {
  require is_wanted(sluice, command)
  require 0 <= first, first + 5 <= end, end <= samples.size / 80
  require first == 0 or heard_in(kind, samples, first - 1) != command
  require every block in first..end { heard_in(kind, samples, block) == command }

  spec before = detect(kind, sluice, samples[..80 * first])
  spec is_held = before.last() is some(last)
    and last.command == command
    and keeps_sounding(kind, samples, last, first)
  claim as_due(detect(kind, sluice, samples[..80 * end]))
    == as_due(before) + if is_held { [] } else { [Due { command, start: 80 * first }] }

  history_lists_blocks(kind, samples[..80 * end])
  history_of_prefix(kind, samples[..80 * end], first)
  held_is_what_keeps_sounding(kind, sluice, samples, command, first)
  run_is_due_once(sluice, history_of(kind, samples[..80 * end]), command, first, end)
}

// While a reported command keeps sounding, the next report is never of the same command, whatever
// else is on the wire.
pub proof fn a_held_command_is_not_repeated(
  kind: Kind,
  sluice: Sluice?,
  samples: [i16],
  index: Int,
) {
  require 0 <= index, index + 1 < detect(kind, sluice, samples).size

  spec report = detect(kind, sluice, samples)[index]
  spec next = detect(kind, sluice, samples)[index + 1]
  claim if keeps_sounding(kind, samples, report, next.start / 80) { next.command != report.command }

  a_report_has_counted_in_five_blocks(kind, sluice, samples, index)
  whole = whole_blocks(samples)
  history = history_of(kind, whole)
  history_lists_blocks(kind, whole)
  repeats_follow_a_stop(sluice, history, index)
  sounding_is_never_gone(kind, samples, history[..next.start / 80], report)
}

// Laws about sounds.

// A command that lasts 60 ms or more, and is clear in each block that it fills, is reported exactly
// once, with a start that's right to within 10 ms. The wire has to be quiet for 50 ms before it and
// from then on. Anything may have happened earlier, or in the two blocks that it only partly fills.
pub proof fn a_clear_command_is_reported_once(
  kind: Kind,
  sluice: Sluice?,
  samples: [i16],
  command: Command,
  start: Int,
  end: Int,
) {
  require is_wanted(sluice, command)
  require 0 <= start, start + 480 <= end, end <= samples.size
  require is_quiet(samples, start - 400, start), is_quiet(samples, end, samples.size)
  require every block in 0..samples.size / 80 {
    if is_inside(block, start, end) { is_clear(block_of(samples, block), command) }
  }

  spec before = detect(kind, sluice, samples[..start])
  claim is_reported_once(command, start, before, detect(kind, sluice, samples))

  clear_blocks_count(kind, samples, command)
  quiet_blocks_are_idle(kind, samples)
  one_report_after_idle_blocks(kind, sluice, samples, command, start, end)
}

// A pumpside detector does the same for a command that's clear under drone, if the wire is quiet
// apart from drone before and after it. The drone may be different in each block.
pub proof fn a_command_under_drone_is_reported_once(
  sluice: Sluice?,
  samples: [i16],
  command: Command,
  start: Int,
  end: Int,
) {
  require is_wanted(sluice, command)
  require 0 <= start, start + 480 <= end, end <= samples.size
  require every block in 0..samples.size / 80 {
    if is_inside(block, start, end) { is_clear_under_drone(block_of(samples, block), command) }
  }

  require every block in 0..samples.size / 80 {
    if is_around(block, start, end) { is_only_drone(block_of(samples, block), full_volume) }
  }

  spec before = detect(:pumpside, sluice, samples[..start])
  claim is_reported_once(command, start, before, detect(:pumpside, sluice, samples))

  blocks_under_drone_count(samples, command)
  drone_blocks_hold_nothing(samples, full_volume)
  one_report_after_idle_blocks(:pumpside, sluice, samples, command, start, end)
}

// A plain detector also does so if the wire before it is only quiet apart from clicks, from `pause`
// on. Anything may have happened earlier, so a command that's sent again is reported again.
pub proof fn a_command_after_clicks_is_reported_once(
  sluice: Sluice?,
  samples: [i16],
  command: Command,
  clicks: [Int],
  pause: Int,
  start: Int,
  end: Int,
) {
  require is_wanted(sluice, command)
  require 0 <= pause, is_long_enough(start - pause, clicks)
  require start + 480 <= end, end <= samples.size
  require is_quiet_apart_from(clicks, samples, pause, start), is_quiet(samples, end, samples.size)
  require every block in 0..samples.size / 80 {
    if is_inside(block, start, end) { is_clear(block_of(samples, block), command) }
  }

  spec before = detect(:plain, sluice, samples[..start])
  claim is_reported_once(command, start, before, detect(:plain, sluice, samples))

  clear_blocks_count(:plain, samples, command)
  half_quiet_blocks_hold_nothing(samples)
  pause_with_clicks_releases(sluice, samples, clicks, pause, start)
  one_report_after_release(:plain, sluice, samples, command, start, end)
}

// A plain detector ignores any sound at all that lasts 40 ms or less, if the wire is quiet for 10
// ms before it and from then on.
pub proof fn a_short_sound_is_ignored(sluice: Sluice?, samples: [i16], start: Int, end: Int) {
  require 0 <= start <= end <= samples.size, end - start <= 320
  require is_quiet(samples, start - 80, start), is_quiet(samples, end, samples.size)
  claim as_due(detect(:plain, sluice, samples)) == as_due(detect(:plain, sluice, samples[..start]))

  // A block can only count if its middle is inside the sound, and at most four blocks' middles are.
  half_quiet_blocks_hold_nothing(samples)
  four_blocks_report_nothing(sluice, samples, (start + 40) / 80, start)
}

// With a plain detector, two senders never make one's sluice carry out the other's action, whenever
// each starts and stops. Those four moments fall in the blocks that `edges` lists, which may hold
// anything.
pub proof fn two_senders_are_never_crossed(
  sluice: Sluice?,
  samples: [i16],
  first: Command,
  second: Command,
  edges: [Int; 4],
  index: Int,
) {
  require first.sluice != second.sluice, first.action != second.action
  require every block in 0..samples.size / 80 {
    edges.has(block)
      or is_quiet(samples, 80 * block, 80 * block + 80)
      or is_mix(block_of(samples, block), first, second)
  }

  require 0 <= index < detect(:plain, sluice, samples).size
  claim detect(:plain, sluice, samples)[index].command != crossed(first, second)

  // One of a report's five blocks isn't an edge.
  a_report_has_counted_in_five_blocks(:plain, sluice, samples, index)
  block = first_without_edge(edges, detect(:plain, sluice, samples)[index].start / 80)
  half_quiet_blocks_hold_nothing(samples)
  if is_mix(block_of(samples, block), first, second) {
    a_mix_is_not_crossed(block_of(samples, block), first, second)
  }
}

// A pumpside detector never reports drone alone. It may be different in each block.
pub proof fn drone_is_never_reported(sluice: Sluice?, samples: [i16]) {
  require every block in 0..samples.size / 80 {
    is_only_drone(block_of(samples, block), 5 * full_volume)
  }

  claim detect(:pumpside, sluice, samples).size == 0

  drone_blocks_hold_nothing(samples, 5 * full_volume)
  if detect(:pumpside, sluice, samples).size > 0 {
    a_report_has_counted_in_five_blocks(:pumpside, sluice, samples, 0)
  }
}

// The terms that the laws use.

// A block's samples, where the first block is number 0.
spec fn block_of(samples: [i16], block: Int) -> [i16] {
  require 0 <= block < samples.size / 80

  samples[80 * block..80 * block + 80]
}

// What's measured of a block.
spec fn reading_of(kind: Kind, samples: [i16], block: Int) -> Reading {
  require 0 <= block < samples.size / 80

  kinds.measure(kind, block_of(samples, block))
}

// The command that counts in a block.
spec fn heard_in(kind: Kind, samples: [i16], block: Int) -> Command? {
  require 0 <= block < samples.size / 80

  command_in(reading_of(kind, samples, block).chosen)
}

// Whether a reported command is still sounding in a block, going by the energies that its tones had
// in the last of the report's five blocks.
spec fn sounds_in(kind: Kind, samples: [i16], report: Report, block: Int) -> Bool {
  require 0 <= report.start <= samples.size - 400, 0 <= block < samples.size / 80

  held = as_held(report.command, reading_of(kind, samples, report.start / 80 + 4))
  is_sounding(held, reading_of(kind, samples, block))
}

// Whether nothing counts in the six blocks that end with this one, and any two of them that aren't
// idle are side by side.
spec fn ends_a_lull(kind: Kind, samples: [i16], last: Int) -> Bool {
  require last < samples.size / 80

  last >= 5
    and (every block in last - 5..last + 1 { heard_in(kind, samples, block) is none })
    and every a in last - 5..last + 1 {
      every b in a + 2..last + 1 {
        is_idle(reading_of(kind, samples, a)) or is_idle(reading_of(kind, samples, b))
      }
    }
}

// Whether it sounds in at least one of any four blocks in a row, and there's no lull, from its
// start up to block `end`.
spec fn keeps_sounding(kind: Kind, samples: [i16], report: Report, end: Int) -> Bool {
  require 0 <= report.start <= samples.size - 400, end <= samples.size / 80

  every last in report.start / 80 + 4..end {
    not ends_a_lull(kind, samples, last)
      and any block in last - 3..last + 1 { sounds_in(kind, samples, report, block) }
  }
}

// Whether the reports `after` a command are those from `before` it began and exactly one more,
// which is of that command, with a start that's right to within 10 ms.
spec fn is_reported_once(command: Command, start: Int, before: [Report], after: [Report]) -> Bool {
  after.size == before.size + 1
    and as_due(after)[..before.size] == as_due(before)
    and after[before.size].command == command
    and (after[before.size].start - start).abs() < 80
}

// Whether a command fills a block.
spec fn is_inside(block: Int, start: Int, end: Int) -> Bool {
  start <= 80 * block and 80 * block + 80 <= end
}

// Whether all of a block is in the 50 ms before a command, or after it.
spec fn is_around(block: Int, start: Int, end: Int) -> Bool {
  (start - 400 <= 80 * block and 80 * block + 80 <= start) or end <= 80 * block
}

// A pause needs 70 ms if it has one click, or 100 ms if its clicks begin at least 40 ms apart. Each
// click is given by its first sample, and lasts 5 ms.
spec fn is_long_enough(length: Int, clicks: [Int]) -> Bool {
  (length >= 560 and clicks.size <= 1) or (length >= 800 and are_apart(clicks))
}

spec fn are_apart(clicks: [Int]) -> Bool {
  every a in clicks {
    every b in clicks { a == b or (a - b).abs() >= 320 }
  }
}

spec fn is_quiet_apart_from(clicks: [Int], samples: [i16], from: Int, to: Int) -> Bool {
  every at in max(from, 0)..min(to, samples.size) {
    -10 <= samples[at] <= 10 or any click in clicks { click <= at < click + 40 }
  }
}
