// Lemmas for proved.stet: what's heard in each block of some samples, given the sounds in it.

part of proved

import ./clear { a_clear_block_counts }
import ./drone { drone_holds_nothing, quiet_needs_no_drone }
import ./quiet { half_quiet_holds_nothing, quiet_is_idle }
import ./under_drone { a_block_under_drone_counts, clear_needs_no_drone }

proof fn clear_blocks_count(kind: Kind, samples: [i16], command: Command) {
  claim every block in 0..samples.size / 80 {
    if is_clear(block_of(samples, block), command) { heard_in(kind, samples, block) == command }
  } by {
    a_clear_block_counts(block_of(samples, block), command)
    clear_needs_no_drone(block_of(samples, block), command)
    a_block_under_drone_counts(block_of(samples, block), command)
  }
}

proof fn blocks_under_drone_count(samples: [i16], command: Command) {
  claim every block in 0..samples.size / 80 {
    if is_clear_under_drone(block_of(samples, block), command) {
      heard_in(:pumpside, samples, block) == command
    }
  } by {
    a_block_under_drone_counts(block_of(samples, block), command)
  }
}

proof fn quiet_blocks_are_idle(kind: Kind, samples: [i16]) {
  claim every block in 0..samples.size / 80 {
    if is_quiet(samples, 80 * block, 80 * block + 80) { is_idle(reading_of(kind, samples, block)) }
  } by {
    quiet_is_idle(block_of(samples, block))
    quiet_needs_no_drone(block_of(samples, block))
    drone_holds_nothing(block_of(samples, block), full_volume)
  }
}

proof fn half_quiet_blocks_hold_nothing(samples: [i16]) {
  claim every block in 0..samples.size / 80 {
    if is_quiet(samples, 80 * block, 80 * block + 40)
        or is_quiet(samples, 80 * block + 40, 80 * block + 80) {
      heard_in(:plain, samples, block) is none
    }
  } by {
    half_quiet_holds_nothing(block_of(samples, block))
  }
}

proof fn drone_blocks_hold_nothing(samples: [i16], most: Int) {
  require most <= 5 * full_volume
  claim every block in 0..samples.size / 80 {
    if is_only_drone(block_of(samples, block), most) {
      heard_in(:pumpside, samples, block) is none
        and (most > full_volume or is_idle(reading_of(:pumpside, samples, block)))
    }
  } by {
    drone_holds_nothing(block_of(samples, block), most)
  }
}

// One of the five blocks from this one isn't among the four edges.
spec fn first_without_edge(edges: [Int; 4], from: Int) -> Int {
  opaque

  claim from <= result < from + 5 and not edges.has(result)

  for block in from..from + 4 {
    if not edges.has(block) { return block }
  }

  from + 4
}
