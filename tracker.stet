// Follows what's heard from block to block, and says when a command has lasted long enough.

import ./commands { Command }

// A command is confirmed once it has been heard in this many blocks in a row.
pub const blocks_to_confirm = 5

// It can be confirmed again only after it has been missing from this many blocks in a row, so a
// click or a syllable in the middle of a command doesn't turn it into two. This has to be no more
// than `blocks_to_confirm`, or confirming another command could cut the wait short.
const blocks_to_release = 4

type Run = Int where 0 <= it <= blocks_to_confirm
type Gap = Int where 0 <= it < blocks_to_release

pub type Tracker {
  latest: Command? = none,  // what the latest block held
  run: Run = 0,  // how many blocks in a row have held that, counted only as far as it matters
  held: Command? = none,  // the command that was confirmed and hasn't yet been released
  gap: Gap = 0,  // how many blocks in a row have lacked `held`
}

pub fn Tracker.new() -> Tracker { Tracker {} }

// Takes what the next block holds, and returns the command that it confirms, if any.
pub fn Tracker.advance(edit self, heard: Command?) -> Command? {
  @run = if heard == @latest { min(@run + 1, blocks_to_confirm) } else { 1 }
  @latest = heard

  if heard == @held {
    @gap = 0
  } else if @gap + 1 < blocks_to_release {
    @gap += 1
  } else {
    (@held, @gap) = (none, 0)
  }

  if @run < blocks_to_confirm or heard == @held { return none }
  (@held, @gap) = (heard, 0)
  heard
}
