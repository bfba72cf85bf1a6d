// Lemmas for proved.stet: a pause with clicks in it has a lull, which releases a command.

part of proved

import ../tracker { is_lull_before }

proof fn pause_with_clicks_releases(
  sluice: Sluice?,
  samples: [i16],
  clicks: [Int],
  from: Int,
  to: Int,
) {
  require 0 <= from, to <= samples.size, is_long_enough(to - from, clicks)
  require is_quiet_apart_from(clicks, samples, from, to)

  spec history = history_of(:plain, whole_blocks(samples))
  claim held_after(sluice, history[..to / 80]) is none
  claim every block in (from + 79) / 80..to / 80 { heard_in(:plain, samples, block) is none }

  (first, end) = ((from + 79) / 80, to / 80)
  history_lists_blocks(:plain, whole_blocks(samples))
  prove every block in first..end { is_idle_apart_from(clicks, history[block], block) } by {
    block_with_clicks(clicks, samples, block)
  }

  clicks_release(sluice, history, clicks, first, end)
}

spec fn has_click(clicks: [Int], block: Int) -> Bool {
  any click in clicks { 80 * block - 40 < click < 80 * block + 80 }
}

spec fn is_idle_apart_from(clicks: [Int], reading: Reading, block: Int) -> Bool {
  is_idle(reading) or (has_click(clicks, block) and command_in(reading.chosen) is none)
}

// A click leaves half of a block quiet, so it can't count.
proof fn block_with_clicks(clicks: [Int], samples: [i16], block: Int) {
  require 0 <= block < samples.size / 80, are_apart(clicks)
  require is_quiet_apart_from(clicks, samples, 80 * block, 80 * block + 80)
  claim is_idle_apart_from(clicks, reading_of(:plain, samples, block), block)

  // No click is long enough to touch two samples that are half a block apart.
  prove every at in 80 * block..80 * block + 40 {
    -10 <= samples[at] <= 10 or -10 <= samples[at + 40] <= 10
  }

  half_quiet_holds_nothing(block_of(samples, block))
  if not has_click(clicks, block) { quiet_is_idle(block_of(samples, block)) }
}

// Six blocks with one click are a lull, and nine with regular ones have a lull among them.
proof fn clicks_release(sluice: Sluice?, history: [Reading], clicks: [Int], first: Int, end: Int) {
  require 0 <= first, end <= history.size, are_apart(clicks)
  require end - first >= if clicks.size <= 1 { 6 } else { 9 }
  require every block in first..end { is_idle_apart_from(clicks, history[block], block) }
  claim held_after(sluice, history[..end]) is none

  prove every block in first..end { command_in(history[block].chosen) is none }

  if clicks.size <= 1 {
    prove every a in first..end {
      every b in a + 2..end { is_idle(history[a]) or is_idle(history[b]) }
    }

    prove is_lull_before(history, end)
    lull_releases(sluice, history, end, end)
  } else {
    prove every block in first..end - 2 { is_idle(history[block]) or is_idle(history[block + 2]) }
    prove every block in first..end - 6 {
      is_idle(history[block]) or is_idle(history[block + 3]) or is_idle(history[block + 6])
    }

    lull = lull_among(history, end)
    lull_releases(sluice, history, lull, end)
  }
}

// Where a lull ends among nine blocks, if clicks touch no two that are 20 ms apart, and no three
// that are 30 ms apart.
spec fn lull_among(history: [Reading], end: Int) -> Int {
  opaque

  require 9 <= end <= history.size
  require every block in end - 9..end { command_in(history[block].chosen) is none }
  require every block in end - 9..end - 2 { is_idle(history[block]) or is_idle(history[block + 2]) }
  require every block in end - 9..end - 6 {
    is_idle(history[block]) or is_idle(history[block + 3]) or is_idle(history[block + 6])
  }

  claim end - 3 <= result <= end and is_lull_before(history, result)

  for back in 1..4 {
    if is_lull_before(history, end - back) { return end - back }
  }

  end
}

proof fn lull_releases(sluice: Sluice?, history: [Reading], lull: Int, end: Int) {
  require lull <= end <= history.size, is_lull_before(history, lull)
  require every block in lull..end { command_in(history[block].chosen) is none }
  claim held_after(sluice, history[..end]) is none

  if end > lull { lull_releases(sluice, history, lull, end - 1) }
}
