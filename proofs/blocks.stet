// Lemmas for proved.stet: what's heard in each block of some samples, given the sounds in it.

part of proved

proof fn quiet_block(samples: [i16], block: Int) {
  require 0 <= block < samples.size / 80

  spec at = 80 * block
  claim if is_quiet(samples, at, at + 40) or is_quiet(samples, at + 40, at + 80) {
    heard_in(:plain, samples, block) is none
  } by {
    half_quiet_holds_nothing(samples[at..at + 80])
  }
}

spec fn first_without_edge(edges: [Int; 4], from: Int) -> Int {
  opaque

  claim from <= result < from + 5 and not edges.has(result)

  for block in from..from + 4 {
    if not edges.has(block) { return block }
  }

  from + 4
}
