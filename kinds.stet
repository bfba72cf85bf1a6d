// The two kinds of detector. They differ only in what they measure of a block.

must not panic

import ./goertzel { Energies, block_size }
import ./lows { Left }
import ./pairs { command_in }

pub type Kind =
  | plain     // goes by the whole of each block
  | pumpside  // can set a block's low sounds aside, and so hears through drone

// What's measured of a block. A plain detector sets nothing aside, so both are its whole block.
pub data Reading {
  chosen: Energies,  // the whole block or what's left, whichever the detector goes by
  left: Energies,    // what's left once low sounds are set aside
}

pub fn measure(kind: Kind, block: [i16]) -> Reading {
  require block.size == block_size
  claim never panics
  claim terminates
  claim if kind == :plain {
    result.chosen == goertzel.measure(block)
      and result.chosen.source == :whole
      and result.left == result.chosen
  }

  whole = goertzel.measure(block)
  match kind {
    :plain => Reading { chosen: whole, left: whole }
    :pumpside => {
      left = measure_left(lows.left_of(block))
      Reading { chosen: choose(whole, left), left }
    }
  }
}

// Setting low sounds aside blurs the others a little, so the whole block is the better guide in
// hiss, or under a loud whistle. But if it shows more energy in one tone than is left in all, its
// filters are picking up the low sounds, and those mustn't keep a command held.
fn choose(whole: Energies, left: Energies) -> Energies {
  is_misled = any k in 0..4 { max(whole.sluices[k], whole.actions[k]) > left.total }
  if is_misled or command_in(left) is not none { left } else { whole }
}

// The energies of what's left, in the same units as a whole block's.
pub fn measure_left(left: Left) -> Energies {
  measured = goertzel.measure(left.samples)
  factor = left.scale * left.scale
  total = factor * measured.total
  var energies = Energies { total, sluices: [0; 4], actions: [0; 4], source: :left }
  for k in 0..4 {
    energies.sluices[k] = factor * measured.sluices[k]
    energies.actions[k] = factor * measured.actions[k]
  }

  energies
}
