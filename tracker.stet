// Follows what's heard from block to block, and says when a command has lasted long enough.

must not panic

import ./commands { Command, Sluice }
import ./goertzel { Energies, Energy, block_size }
import ./kinds { Reading }
import ./pairs { command_in }

// A command is confirmed once it has counted in this many blocks in a row.
pub const blocks_to_confirm = 5

// It's then held, and can't be confirmed again, until it hasn't been sounding for this many blocks
// in a row or another is confirmed. So a dropout in the middle doesn't turn a command into two.
const blocks_to_release = 4

// A click has every tone in it, so a lull releases the command too. That's this many blocks in
// which nothing counts, and which are idle apart from the neighbors that one 5 ms click can touch.
const blocks_in_lull = 6
const blocks_in_click = 2

// Noise that covers a command stops it counting, but leaves its tones on the wire. So it's still
// sounding unless one of them has lost more than this factor of its energy, which is 9 dB.
const max_fade = 8

// Setting low sounds aside blurs the others into the tones. That's harmless to an action's tone
// while they have at most this many times its held energy, and such a block is calm. A mild whistle
// has 4 times, but can measure nearly 16 if it also weakened the tone in the confirming block.
const max_rest = 16

// A block is idle if nothing counts in it, and less than this is left of it. That's an eighth of
// the faintest tone that counts, and more than is left of a wire that's quiet apart from drone.
const idle_energy = 25 * 25 * block_size

type RunLength = Int where 0 <= it <= blocks_to_confirm

// What counted in the latest block, and in how many blocks in a row, only as far as that matters.
type Run { heard: Command? = none, length: RunLength = 0 }

fn Run.after(self, heard: Command?) -> Run {
  Run { heard, length: if heard == @heard { min(@length + 1, blocks_to_confirm) } else { 1 } }
}

// The command that has counted for long enough to be confirmed, if there is one.
fn Run.lasted(self) -> Command? {
  if @length == blocks_to_confirm { @heard } else { none }
}

type Activity = idle | noisy | counted

fn activity_of(reading: Reading, heard: Command?) -> Activity {
  if heard is not none { return :counted }
  if reading.left.total < idle_energy { :idle } else { :noisy }
}

// The latest blocks, oldest first.
type Recent { blocks: [Activity; blocks_in_lull] = [:idle; blocks_in_lull] }

fn Recent.push(edit self, activity: Activity) {
  for at in 1..blocks_in_lull { @blocks[at - 1] = @blocks[at] }
  @blocks[blocks_in_lull - 1] = activity
}

fn Recent.is_lull(self) -> Bool {
  if @blocks.has(:counted) { return false }
  click = @blocks.find(:noisy) else return true
  every at in click + blocks_in_click..blocks_in_lull { @blocks[at] == :idle }
}

// The energies of a command's two tones.
pub data Tones { sluice: Energy, action: Energy }

fn tones_of(command: Command, energies: Energies) -> Tones {
  Tones {
    sluice: energies.sluices[Int(command.sluice)],
    action: energies.actions[Int(command.action)],
  }
}

// A command, and the energies that its two tones had in what's left of the block that confirmed it.
pub data Held { command: Command, tones: Tones }

fn Held.sounds_in(self, reading: Reading, heard: Command?) -> Bool {
  heard == @command or (activity_of(reading, heard) != :idle and @has_tones_in(reading))
}

fn Held.has_tones_in(self, reading: Reading) -> Bool {
  chosen = tones_of(@command, reading.chosen)
  if not @is_calm(reading) { return @is_kept_by(chosen) }

  // In the whole block, drone can imitate a tone or cancel it, so what's left has the last word.
  // But a sluice's tone is blurred three times as much as an action's, so it may show in either.
  left = tones_of(@command, reading.left)
  @is_kept_by(Tones { sluice: max(chosen.sluice, left.sluice), action: left.action })
}

// Whether the other sounds in what's left are too faint to be blurred into the action's tone.
fn Held.is_calm(self, reading: Reading) -> Bool {
  own = tones_of(@command, reading.left)
  reading.left.total - own.sluice - own.action <= max_rest * @tones.action
}

fn Held.is_kept_by(self, now: Tones) -> Bool {
  max_fade * now.sluice >= @tones.sluice and max_fade * now.action >= @tones.action
}

type Gap = Int where 0 <= it < blocks_to_release

// A command that's held, and for how many blocks in a row it hasn't been sounding.
type Hold { held: Held, gap: Gap = 0 }

// The hold after one more block, or none if that releases it. `recent` ends with that block.
fn Hold.after(self, reading: Reading, heard: Command?, recent: Recent) -> Hold? {
  gap = if @held.sounds_in(reading, heard) { 0 } else { @gap + 1 }
  if gap == blocks_to_release or recent.is_lull() { none } else { Hold { held: @held, gap } }
}

pub type Tracker {
  pub readonly sluice: Sluice?,  // the only one whose commands are confirmed, or none for all four
  run: Run = Run {},
  recent: Recent = Recent {},
  hold: Hold? = none,  // of the command that was confirmed and hasn't yet been released

  // What was measured of each block so far. Only proofs have this, so it takes no memory.
  pub readonly history: ProofOnly<List<Reading>> = proof_only([]),
}
  claim is_latest_run(@history, @run.heard, @run.length)
  claim are_latest_blocks(@history, @recent.blocks)
  claim @hold?.held == held_after(@sluice, @history)
  claim if @hold is some(hold) { is_latest_gap(@history, hold.held, hold.gap) }

pub fn Tracker.new(sluice: Sluice?) -> Tracker {
  claim result.sluice == sluice and result.history.size == 0

  Tracker { sluice }
}

// Takes what was measured of the next block, and returns the command that it confirms, if any.
pub fn Tracker.advance(edit self, reading: Reading) -> Command? {
  claim @sluice == old @sluice and @history == old @history + [reading]
  claim result == confirmed_by(@sluice, @history)

  @history = proof_only(@history + [reading])
  heard = command_in(reading.chosen)
  @run = @run.after(heard)
  @recent.push(activity_of(reading, heard))
  proof lulls_agree(@history, @recent)
  if @hold is some(hold) { @hold = hold.after(reading, heard, @recent) }

  command = try @run.lasted()
  if not may_confirm(command, @sluice, @hold) { return none }
  @hold = Hold { held: Held { command, tones: tones_of(command, reading.left) } }
  command
}

// Another sluice's command mustn't take the held one's place. Nobody would be told of it, so a long
// command that it covered for a while would seem to have been sent twice.
fn may_confirm(command: Command, own: Sluice?, hold: Hold?) -> Bool {
  hold?.held.command != command and (own is none or own == command.sluice)
}

// The rule, as README.md words it: what the last block of a history confirms. This and its helpers
// have their own copy of each number, so that a slip in the constants above is caught.
pub spec fn confirmed_by(sluice: Sluice?, history: [Reading]) -> Command? {
  command = lasted_in(sluice, history) else return none
  if held_after(sluice, history[..history.size - 1])?.command == command { none } else { command }
}

// The command that counted in all of the last five blocks, if one did and it's wanted.
pub spec fn lasted_in(sluice: Sluice?, history: [Reading]) -> Command? {
  if history.size < 5 { return none }
  heard = command_in(history[history.size - 1].chosen)
  has_lasted = every at in history.size - 5..history.size {
    command_in(history[at].chosen) == heard
  }

  if has_lasted and heard is some(command) and is_wanted(sluice, command) { heard } else { none }
}

// A detector for one sluice wants that sluice's commands, and one with no sluice wants them all.
pub spec fn is_wanted(sluice: Sluice?, command: Command) -> Bool {
  sluice is none or sluice == command.sluice
}

// The command that was confirmed last, unless it has been gone since.
pub spec fn held_after(sluice: Sluice?, history: [Reading]) -> Held? {
  claim history.size >= 5 or result is none

  last = history.last() else return none
  earlier = held_after(sluice, history[..history.size - 1])
  if lasted_in(sluice, history) is some(command) and earlier?.command != command {
    return as_held(command, last)
  }

  if earlier is some(held) and not is_gone(history, held) { held } else { none }
}

pub spec fn as_held(command: Command, confirming: Reading) -> Held {
  sluice = confirming.left.sluices[Int(command.sluice)]
  action = confirming.left.actions[Int(command.action)]
  Held { command, tones: Tones { sluice, action } }
}

// Whether the command isn't sounding in the last four blocks (or in any, if there are fewer), or
// there has just been a lull.
pub spec fn is_gone(history: [Reading], held: Held) -> Bool {
  is_lull_before(history, history.size)
    or every at in max(history.size - 4, 0)..history.size { not is_sounding(held, history[at]) }
}

// Whether nothing counts in the six blocks before this one, and any two of them that aren't idle
// are side by side.
pub spec fn is_lull_before(history: [Reading], end: Int) -> Bool {
  6 <= end <= history.size
    and (every at in end - 6..end { command_in(history[at].chosen) is none })
    and every a in end - 6..end {
      every b in a + 2..end { is_idle(history[a]) or is_idle(history[b]) }
    }
}

pub spec fn is_sounding(held: Held, reading: Reading) -> Bool {
  Reading { chosen, left } = reading
  (sluice, action) = (Int(held.command.sluice), Int(held.command.action))
  is_calm = left.total - left.sluices[sluice] - left.actions[action] <= 16 * held.tones.action
  has_sluice = 8 * chosen.sluices[sluice] >= held.tones.sluice
    or (is_calm and 8 * left.sluices[sluice] >= held.tones.sluice)
  has_action = 8 * (if is_calm { left } else { chosen }).actions[action] >= held.tones.action
  command_in(chosen) == held.command or (has_sluice and has_action and not is_idle(reading))
}

pub spec fn is_idle(reading: Reading) -> Bool {
  command_in(reading.chosen) is none and reading.left.total < 50_000
}

spec fn are_latest_blocks(history: [Reading], recent: [Activity; blocks_in_lull]) -> Bool {
  start = history.size - blocks_in_lull
  every at in 0..blocks_in_lull {
    start + at < 0
      or recent[at] == activity_of(history[start + at], command_in(history[start + at].chosen))
  }
}

spec fn is_latest_run(history: [Reading], latest: Command?, run: Int) -> Bool {
  start = history.size - run
  start >= 0
    and (run > 0 or start == 0)
    and (every at in start..history.size { command_in(history[at].chosen) == latest })
    and (run == blocks_to_confirm or start == 0 or command_in(history[start - 1].chosen) != latest)
}

spec fn is_latest_gap(history: [Reading], held: Held, gap: Int) -> Bool {
  start = history.size - gap
  0 < start <= history.size
    and is_sounding(held, history[start - 1])
    and every at in start..history.size { not is_sounding(held, history[at]) }
}

proof fn lulls_agree(history: [Reading], recent: Recent) {
  require are_latest_blocks(history, recent.blocks)
  claim if history.size >= 6 { recent.is_lull() == is_lull_before(history, history.size) }
}
