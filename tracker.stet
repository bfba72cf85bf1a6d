// Follows what's heard from block to block, and says when a command has lasted long enough.

must not panic

import ./commands { Command }

// A command is confirmed once it has been heard in this many blocks in a row.
pub const blocks_to_confirm = 5

// It can be confirmed again only after it has been missing from this many blocks in a row, so a
// click or a syllable in the middle of a command doesn't turn it into two. This has to be no more
// than `blocks_to_confirm`, or confirming another command could cut the wait short.
const blocks_to_release = 4

type Run = Int where 0 <= it <= blocks_to_confirm
type Gap = Int where 0 <= it < blocks_to_release

pub type Tracker {
  latest: Command? = none,  // what the latest block held
  run: Run = 0,  // how many blocks in a row have held that, counted only as far as it matters
  held: Command? = none,  // the command that was confirmed and hasn't yet been released
  gap: Gap = 0,  // how many blocks in a row have lacked `held`

  // What each block so far has held. Only proofs have this, so it takes no memory.
  pub readonly history: ProofOnly<List<Command?>> = proof_only([]),
}
  claim is_latest_run(@history, @latest, @run)
  claim every command: Command { (@held == command) == is_held(@history, command) }
  claim if @held is some(command) { is_latest_gap(@history, command, @gap) }

pub fn Tracker.new() -> Tracker {
  claim result.history.size == 0

  Tracker {}
}

// Takes what the next block holds, and returns the command that it confirms, if any.
pub fn Tracker.advance(edit self, heard: Command?) -> Command? {
  claim @history == old @history + [heard]
  claim result == confirmed_by(@history)

  @history = proof_only(@history + [heard])
  @run = if heard == @latest { min(@run + 1, blocks_to_confirm) } else { 1 }
  @latest = heard

  if heard == @held {
    @gap = 0
  } else if @gap + 1 < blocks_to_release {
    @gap += 1
  } else {
    (@held, @gap) = (none, 0)
  }

  if @run < blocks_to_confirm or heard == @held { return none }
  (@held, @gap) = (heard, 0)
  heard
}

// The rule, as README.md words it: what the last block of a history confirms. This and its helpers
// have their own copy of each number, so that a slip in the constants above is caught.
pub spec fn confirmed_by(history: [Command?]) -> Command? {
  if history.size == 0 { return none }
  command = history[history.size - 1] else return none
  is_new = not is_held(history[..history.size - 1], command)
  if has_lasted(history, command) and is_new { command } else { none }
}

// Whether the last five blocks all held the command.
pub spec fn has_lasted(history: [Command?], command: Command) -> Bool {
  history.size >= 5 and every at in history.size - 5..history.size { history[at] == command }
}

// Whether the command is missing from the last four blocks, or from all of them if there are fewer.
pub spec fn is_gone(history: [Command?], command: Command) -> Bool {
  every at in max(history.size - 4, 0)..history.size { history[at] != command }
}

// Whether the command has lasted at some point, and hasn't been gone since.
pub spec fn is_held(history: [Command?], command: Command) -> Bool {
  if history.size == 0 or is_gone(history, command) { return false }
  has_lasted(history, command) or is_held(history[..history.size - 1], command)
}

spec fn is_latest_run(history: [Command?], latest: Command?, run: Int) -> Bool {
  start = history.size - run
  start >= 0
    and (run > 0 or start == 0)
    and (every at in start..history.size { history[at] == latest })
    and (run == blocks_to_confirm or start == 0 or history[start - 1] != latest)
}

spec fn is_latest_gap(history: [Command?], command: Command, gap: Int) -> Bool {
  start = history.size - gap
  0 < start <= history.size
    and history[start - 1] == command
    and every at in start..history.size { history[at] != command }
}
