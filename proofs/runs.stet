// Lemmas for proved.stet: a run of blocks in which a command counts is reported once if it's long
// enough, and not at all if it isn't.

part of proved

import ../tracker { lasted_in }

// A command that counts in each block that it fills is reported once, if those around it are idle.
proof fn one_report_after_idle_blocks(
  kind: Kind,
  sluice: Sluice?,
  samples: [i16],
  command: Command,
  start: Int,
  end: Int,
) {
  require is_wanted(sluice, command)
  require 0 <= start, start + 480 <= end, end <= samples.size
  require every block in 0..samples.size / 80 {
    if is_inside(block, start, end) { heard_in(kind, samples, block) == command }
  }

  require every block in 0..samples.size / 80 {
    if is_around(block, start, end) { is_idle(reading_of(kind, samples, block)) }
  }

  spec before = detect(kind, sluice, samples[..start])
  claim is_reported_once(command, start, before, detect(kind, sluice, samples))

  whole = whole_blocks(samples)
  history = history_of(kind, whole)
  history_lists_blocks(kind, whole)
  idle_blocks_release(sluice, history[..start / 80])
  one_report_after_release(kind, sluice, samples, command, start, end)
}

proof fn idle_blocks_release(sluice: Sluice?, history: [Reading]) {
  require every block in max(history.size - 4, 0)..history.size { is_idle(history[block]) }
  claim held_after(sluice, history) is none
}

// The blocks around it needn't be idle, if nothing counts in them and nothing is held as it begins.
proof fn one_report_after_release(
  kind: Kind,
  sluice: Sluice?,
  samples: [i16],
  command: Command,
  start: Int,
  end: Int,
) {
  spec whole = whole_blocks(samples)

  require is_wanted(sluice, command)
  require 0 <= start, start + 480 <= end, end <= samples.size
  require held_after(sluice, history_of(kind, whole)[..start / 80]) is none
  require every block in 0..samples.size / 80 {
    if is_inside(block, start, end) { heard_in(kind, samples, block) == command }
  }

  require every block in 0..samples.size / 80 {
    if is_around(block, start, end) { heard_in(kind, samples, block) is none }
  }

  spec before = detect(kind, sluice, samples[..start])
  claim is_reported_once(command, start, before, detect(kind, sluice, samples))

  history = history_of(kind, whole)
  (edge, first, last) = (start / 80, (start + 79) / 80, end / 80)
  history_lists_blocks(kind, whole)
  history_of_prefix(kind, whole, edge)
  prove every block in first..last { command_in(history[block].chosen) == command }

  // A block that's partly filled may or may not count.
  from = if command_in(history[edge].chosen) == command { edge } else { first }
  nothing_else_is_due(sluice, history, command, edge, from, last)
}

// A run of blocks from `first` to `last` is all that's due, if nothing was held before it and only
// its two neighbors hold anything.
proof fn nothing_else_is_due(
  sluice: Sluice?,
  history: [Reading],
  command: Command,
  edge: Int,
  first: Int,
  last: Int,
) {
  require is_wanted(sluice, command)
  require 0 <= edge <= first <= edge + 1, first + 5 <= last <= history.size
  require held_after(sluice, history[..edge]) is none
  require first == edge or command_in(history[edge].chosen) != command
  require every block in first..last { command_in(history[block].chosen) == command }
  require every block in 0..history.size {
    if edge - 4 <= block < edge or block > last { command_in(history[block].chosen) is none }
  }

  claim due_in(sluice, history)
    == due_in(sluice, history[..edge]) + [Due { command, start: 80 * first }]

  run_is_due_once(sluice, history, command, first, last)
}

proof fn run_is_due_once(
  sluice: Sluice?,
  history: [Reading],
  command: Command,
  first: Int,
  end: Int,
) {
  require is_wanted(sluice, command)
  require 0 <= first <= end <= history.size
  require first == 0 or command_in(history[first - 1].chosen) != command
  require every block in first..end { command_in(history[block].chosen) == command }

  spec was_held = held_after(sluice, history[..first])?.command == command
  claim (held_after(sluice, history[..end])?.command == command) == (was_held or end - first >= 5)
  claim due_in(sluice, history[..end])
    == due_in(sluice, history[..first])
      + if end - first >= 5 and not was_held { [Due { command, start: 80 * first }] } else { [] }

  if end > first { run_is_due_once(sluice, history, command, first, end - 1) }
}

// Nothing is reported from `start` on, if only the four blocks from `first` can count.
proof fn four_blocks_report_nothing(sluice: Sluice?, samples: [i16], first: Int, start: Int) {
  require 0 <= start <= samples.size, start / 80 <= first <= start / 80 + 1
  require every block in 0..samples.size / 80 {
    if block == first - 1 or block >= first + 4 { heard_in(:plain, samples, block) is none }
  }

  claim due_after(:plain, sluice, samples) == due_after(:plain, sluice, samples[..start])

  whole = whole_blocks(samples)
  history = history_of(:plain, whole)
  history_lists_blocks(:plain, whole)
  history_of_prefix(:plain, whole, start / 80)
  nothing_lasts(sluice, history, first, start / 80, history.size)
}

// Nothing is due if only the four blocks from `first` hold anything.
proof fn nothing_lasts(sluice: Sluice?, history: [Reading], first: Int, from: Int, end: Int) {
  require 0 <= from <= end <= history.size, from <= first <= from + 1
  require every block in 0..history.size {
    if block == first - 1 or block >= first + 4 { command_in(history[block].chosen) is none }
  }

  claim due_in(sluice, history[..end]) == due_in(sluice, history[..from])

  if end > from {
    nothing_lasts(sluice, history, first, from, end - 1)

    // Any five blocks that end here have one that holds nothing.
    prove lasted_in(sluice, history[..end]) is none
  }
}
