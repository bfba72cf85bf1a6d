// Recognises two-tone sluice commands on a wire that also carries voices and the drone of pumps.
//
// Make one Detector for the wire, and feed it 16-bit samples, taken 8,000 times a second.

pub module

import ./commands
import ./goertzel { block_size }
import ./pairs
import ./tracker { Tracker, blocks_to_confirm }

pub type Sluice = commands.Sluice
pub type Action = commands.Action
pub type Command = commands.Command

// Samples in a second.
pub const sample_rate = commands.sample_rate

// A command that was heard. `start` is the sample at which it began, to within one 10 ms block,
// counting from 0 at the first sample that the detector was fed.
pub data Report { command: Command, start: Int }

// When the command began, measured from the first sample that the detector was fed.
pub fn Report.start_time(self) -> Duration { (1s / sample_rate) * @start }

type Filled = Int where 0 <= it < block_size

pub type Detector {
  pending: [i16; block_size],  // begins with the samples of a block that isn't complete yet
  filled: Filled,              // how many of those there are
  blocks: Blocks,
}

// What's remembered of the blocks that are complete.
type Blocks { sample_count: Int, tracker: Tracker }

pub fn Detector.new() -> Detector {
  blocks = Blocks { sample_count: 0, tracker: Tracker.new() }
  Detector { pending: [0; block_size], filled: 0, blocks }
}

// Takes the next samples, in any number, and returns the commands that they confirm, oldest first.
// A command is reported 50 ms after its `start`, without waiting for it to end, so there's nothing
// to flush when the samples run out.
pub fn Detector.feed(edit self, samples: [i16]) -> List<Report> {
  var reports = List<Report>()
  missing = block_size - @filled
  if samples.size < missing {
    @pending[@filled..@filled + samples.size].copy_from(samples)
    @filled += samples.size
    return reports
  }

  @pending[@filled..].copy_from(samples[..missing])
  if @blocks.add(@pending) is some(report) { reports.push(report) }

  // Whole blocks are measured where they lie.
  var at = missing
  while samples.size - at >= block_size {
    if @blocks.add(samples[at..at + block_size]) is some(report) { reports.push(report) }
    at += block_size
  }

  @filled = samples.size - at
  @pending[..@filled].copy_from(samples[at..])
  reports
}

fn Blocks.add(edit self, block: [i16]) -> Report? {
  require block.size == block_size

  @sample_count += block_size
  command = try @tracker.advance(pairs.command_in(goertzel.measure(block)))
  Report { command, start: @sample_count - blocks_to_confirm * block_size }
}
