// Recognises two-tone sluice commands on a wire that also carries voices and the drone of pumps.
//
// Make a Detector for the whole wire or for one sluice, and feed it 16-bit samples, taken 8,000
// times a second.

pub module

must only panic explicitly

import ./commands
import ./goertzel { block_size }
import ./kinds
import ./model { Due, due_after, due_in, history_of }
import ./tracker { Tracker, blocks_to_confirm }

pub type Sluice = commands.Sluice
pub type Action = commands.Action
pub type Command = commands.Command
pub type Kind = kinds.Kind

// Samples in a second.
pub const sample_rate = commands.sample_rate

// A command that was heard. `start` is the sample at which it began, to within one 10 ms block,
// counting from 0 at the first sample that the detector was fed.
pub data Report { command: Command, start: Int }

// When the command began, measured from the first sample that the detector was fed. The time stops
// at the longest Duration, which is over 36,000 years.
pub fn Report.start_time(self) -> Duration {
  claim result.micros() == (125 * @start).clamp(-(1 << 60), 1 << 60)

  (1s / sample_rate) * @start
}

type Filled = Int where 0 <= it < block_size

pub type Detector {
  pending: [i16; block_size],  // begins with the samples of a block that isn't complete yet
  filled: Filled,              // how many of those there are
  blocks: Blocks,
}

// What's remembered of the blocks that are complete.
type Blocks {
  kind: Kind,
  sample_count: Size,
  tracker: Tracker,
  samples: ProofOnly<List<i16>>,  // Only proofs have these, so they take no memory.
}
  claim @sample_count == @samples.size and @sample_count % block_size == 0
  claim @tracker.history == history_of(@kind, @samples)

internal spec fn Detector.kind(self) -> Kind { @blocks.kind }

internal spec fn Detector.sluice(self) -> Sluice? { @blocks.tracker.sluice }

// All the samples that the detector has been fed.
internal spec fn Detector.fed(self) -> [i16] { @blocks.samples + @pending[..@filled] }

internal spec fn as_due(reports: [Report]) -> [Due] {
  reports.map(report => Due { command: report.command, start: report.start })
}

// Ask for a `:pumpside` detector where there's a pump, mains hum or a steady offset on the wire.
// If you name a `sluice`, it reports only that sluice's commands, and otherwise all sixteen.
pub fn Detector.new(kind: Kind = :plain, sluice: Sluice? = none) -> Detector {
  claim never allocates
  claim result.kind() == kind and result.sluice() == sluice and result.fed().size == 0

  blocks = Blocks { kind, sample_count: 0, tracker: Tracker.new(sluice), samples: proof_only([]) }
  Detector { pending: [0; block_size], filled: 0, blocks }
}

// Takes the next samples, in any number, and returns the commands that they confirm, oldest first.
// A command is reported 50 ms after its `start`, without waiting for it to end, so there's nothing
// to flush when the samples run out.
pub fn Detector.feed(edit self, samples: [i16]) -> List<Report> {
  claim never panics except [out_of_time]
  claim terminates
  claim @kind() == (old self).kind() and @sluice() == (old self).sluice()
  claim @fed() == (old self).fed() + samples
  claim due_after(@kind(), @sluice(), @fed())
    == due_after(@kind(), @sluice(), (old self).fed()) + as_due(result)

  spec fed_before = @fed()
  var reports = List<Report>()
  missing = block_size - @filled
  if samples.size < missing {
    @pending[@filled..@filled + samples.size].copy_from(samples)
    @filled += samples.size
    return reports
  }

  @pending[@filled..].copy_from(samples[..missing])
  if @blocks.add(@pending) is some(report) { reports.push(report) }

  // Whole blocks are measured where they lie.
  var at = missing
  while samples.size - at >= block_size {
    invariant @kind() == (old self).kind() and @sluice() == (old self).sluice()
    invariant @blocks.samples == fed_before + samples[..at]
    invariant due_in(@sluice(), @blocks.tracker.history)
      == due_after(@kind(), @sluice(), fed_before) + as_due(reports)

    if @blocks.add(samples[at..at + block_size]) is some(report) { reports.push(report) }
    at += block_size
  }

  @filled = samples.size - at
  @pending[..@filled].copy_from(samples[at..])
  reports
}

fn Blocks.add(edit self, block: [i16]) -> Report? {
  require block.size == block_size
  claim never allocates
  claim @kind == old @kind
    and @tracker.sluice == old @tracker.sluice
    and @samples == old @samples + block
  claim due_in(@tracker.sluice, @tracker.history)
    == due_in(@tracker.sluice, old @tracker.history)
      + if result is some(report) { as_due([report]) } else { [] }

  @sample_count = Size.of(@sample_count + block_size) else out_of_time()
  @samples = proof_only(@samples + block)
  command = try @tracker.advance(kinds.measure(@kind, block))
  Report { command, start: @sample_count - blocks_to_confirm * block_size }
}

fn out_of_time() -> never {
  panic("the detector has been fed over 285,000 years of audio")
}
