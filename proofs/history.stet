// Lemmas for proved.stet: a history has a reading for each block of the samples, and each report
// that's due in it has lasted and is wanted.

part of proved

import ../model { due_in }

proof fn history_lists_blocks(kind: Kind, samples: [i16]) {
  require samples.size % 80 == 0
  claim every block in 0..samples.size / 80 {
    history_of(kind, samples)[block] == reading_of(kind, samples, block)
  }

  if samples.size > 0 { history_lists_blocks(kind, samples[..samples.size - 80]) }
}

proof fn history_of_prefix(kind: Kind, samples: [i16], count: Int) {
  require samples.size % 80 == 0, 0 <= count <= samples.size / 80
  claim history_of(kind, samples[..80 * count]) == history_of(kind, samples)[..count]
}

proof fn due_has_lasted(sluice: Sluice?, history: [Reading]) {
  claim every due in due_in(sluice, history) {
    due.start % 80 == 0
      and 0 <= due.start / 80 <= history.size - 5
      and every block in due.start / 80..due.start / 80 + 5 {
        command_in(history[block].chosen) == due.command
      }
  }

  if history.size > 0 { due_has_lasted(sluice, history[..history.size - 1]) }
}

proof fn due_is_for_sluice(sluice: Sluice, history: [Reading]) {
  claim every due in due_in(sluice, history) { due.command.sluice == sluice }

  if history.size > 0 { due_is_for_sluice(sluice, history[..history.size - 1]) }
}
