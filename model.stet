// What a detector should report, as a function of all the samples that it has been fed. Only proofs
// use this, and nothing in it knows how the samples were divided between calls.

import ./commands { Command, Sluice }
import ./kinds { Kind, Reading }
import ./tracker { confirmed_by }

// A report, with no limit on its start.
pub spec data Due { command: Command, start: Int }

// The reports that are due after these samples.
pub spec fn due_after(kind: Kind, sluice: Sluice?, samples: [i16]) -> [Due] {
  due_in(sluice, history_of(kind, whole_blocks(samples)))
}

// A block that isn't complete counts for nothing.
pub spec fn whole_blocks(samples: [i16]) -> [i16] { samples[..samples.size - samples.size % 80] }

// What's measured of each of some whole blocks.
pub spec fn history_of(kind: Kind, samples: [i16]) -> [Reading] {
  claim result.size == samples.size / 80

  if samples.size < 80 { return [] }
  last = samples.size - 80
  history_of(kind, samples[..last]) + [kinds.measure(kind, samples[last..])]
}

// Each block that confirms a command makes a report, which starts five blocks before that one ends.
pub spec fn due_in(sluice: Sluice?, history: [Reading]) -> [Due] {
  if history.size == 0 { return [] }
  earlier = due_in(sluice, history[..history.size - 1])
  command = confirmed_by(sluice, history) else return earlier
  earlier + [Due { command, start: 80 * (history.size - 5) }]
}
