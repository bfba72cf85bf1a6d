// Lemmas for proved.stet: a reported command is held until it's first gone, and only then repeated.

part of proved

import ../tracker { Held, held_after, is_gone }

// The block that confirmed a report.
spec fn fifth_block(due: Due) -> Int { due.start / 80 + 4 }

spec fn held_for(history: [Reading], due: Due) -> Held {
  require 0 <= fifth_block(due) < history.size

  as_held(due.command, history[fifth_block(due)])
}

// Whether a report's command was never gone, from the block that confirmed it to a history's end.
spec fn is_never_gone(history: [Reading], due: Due) -> Bool {
  require 0 <= fifth_block(due) < history.size

  held = held_for(history, due)
  every end in fifth_block(due)..history.size { not is_gone(history[..end + 1], held) }
}

// Only the latest report's command can be held, and it is until it's first gone.
proof fn last_due_is_held(sluice: Sluice?, history: [Reading]) {
  claim if due_in(sluice, history).size == 0 { held_after(sluice, history) is none }
  claim if due_in(sluice, history).last() is some(due) {
    4 <= fifth_block(due) < history.size
      and held_after(sluice, history)
        == if is_never_gone(history, due) { held_for(history, due) } else { none }
  }

  if history.size > 0 { last_due_is_held(sluice, history[..history.size - 1]) }
}

proof fn repeats_follow_a_stop(sluice: Sluice?, history: [Reading], index: Int) {
  require 0 <= index, index + 1 < due_in(sluice, history).size

  spec due = due_in(sluice, history)[index]
  spec next = due_in(sluice, history)[index + 1]
  claim 0 <= next.start / 80 <= history.size
  claim if next.command == due.command {
    0 <= fifth_block(due) < next.start / 80 and not is_never_gone(history[..next.start / 80], due)
  }

  earlier = history[..history.size - 1]
  if index + 1 < due_in(sluice, earlier).size {
    repeats_follow_a_stop(sluice, earlier, index)
  } else {
    last_due_is_held(sluice, earlier)
  }
}

// The laws' words for samples say the same as the tracker's do for a history.
proof fn sounding_is_never_gone(kind: Kind, samples: [i16], history: [Reading], report: Report) {
  require 0 <= report.start <= samples.size - 400, history.size <= samples.size / 80
  require every block in 0..history.size { history[block] == reading_of(kind, samples, block) }
  claim if report.start / 80 + 4 < history.size {
    keeps_sounding(kind, samples, report, history.size)
      == is_never_gone(history, Due { command: report.command, start: report.start })
  }

  prove every last in 0..history.size {
    ends_a_lull(kind, samples, last) == is_lull_before(history[..last + 1], last + 1)
  }
}

// What's held after some blocks is the last command to be reported, if it has kept sounding.
proof fn held_is_what_keeps_sounding(
  kind: Kind,
  sluice: Sluice?,
  samples: [i16],
  command: Command,
  end: Int,
) {
  require 0 <= end <= samples.size / 80

  spec history = history_of(kind, samples[..80 * end])
  spec reports = detect(kind, sluice, samples[..80 * end])
  claim (held_after(sluice, history)?.command == command)
    == (reports.last() is some(last)
      and last.command == command
      and keeps_sounding(kind, samples, last, end))

  history_lists_blocks(kind, samples[..80 * end])
  last_due_is_held(sluice, history)
  if reports.size > 0 {
    a_report_has_counted_in_five_blocks(kind, sluice, samples[..80 * end], reports.size - 1)
    sounding_is_never_gone(kind, samples, history, reports[reports.size - 1])
  }
}
