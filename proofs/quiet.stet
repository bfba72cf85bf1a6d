// No command counts in a block that's quiet for half of its length, whatever is in the other half.
// A tone fills a whole block, so it can hold little more than half of such a block's energy.

import ../goertzel { measure }
import ../kinds
import ../pairs { command_in }
import ../tracker { is_idle }
import ./fourier {
  agrees_with_fourier, dot_of_halves, fourier_size, signal_of, size_of_energy, unit, wave,
}
import ./lanes { Lane, pitch_of }
import ./lengths { product_is_within, root_is_at_least }
import ./overlaps { flips, waves_flip }
import ./signals { energy, energy_is_total }
import ./tones { found_in, pair_finds_no_more }

// Whether no sample from one position up to another is over 10 steps from zero.
pub spec fn is_quiet(samples: [i16], from: Int, to: Int) -> Bool {
  every at in max(from, 0)..min(to, samples.size) { -10 <= samples[at] <= 10 }
}

// So a quiet block can't keep a command held.
pub proof fn quiet_is_idle(block: [i16]) {
  require block.size == 80, is_quiet(block, 0, 80)
  claim is_idle(kinds.measure(:plain, block))

  half_quiet_holds_nothing(block)
}

pub proof fn half_quiet_holds_nothing(block: [i16]) {
  require block.size == 80, is_half_quiet(signal_of(block))
  claim command_in(measure(block)) is none

  energies = measure(block)
  if command_in(energies) is some(command) {
    x = signal_of(block)
    (low, high) = (Int(command.sluice), Int(command.action) + 4)
    energy_is_total(block, 80)
    half_quiet_is_half_tone(x, low, high)
    loud_energy_is_close(energies.sluices[low], block, low)
    loud_energy_is_close(energies.actions[high - 4], block, high)
  }
}

// Rounding adds at most 3% to an energy that's loud enough to count.
proof fn loud_energy_is_close(measured: Int, block: [i16], lane: Lane) {
  require measured >= 400_000, agrees_with_fourier(measured, block, pitch_of(lane))
  claim 40 * unit * unit * measured * 100 <= found_in(signal_of(block), lane).square() * 103

  claimed = size_of_energy(measured)
  size = fourier_size(signal_of(block), pitch_of(lane))
  root_is_at_least(40 * unit * unit * measured, 4000 * unit)
  product_is_within(989 * claimed, 989 * claimed, 1000 * (size - 1), 1000 * (size - 1))
}

// Each sample, less the one that's half a block away. That doubles every tone.
spec fn folded(x: [Int]) -> [Int] {
  opaque

  require x.size == 80
  claim result.size == 80
  claim every at in 0..40 {
    result[at] == x[at] - x[at + 40] and result[at + 40] == x[at + 40] - x[at]
  }

  range_list(0, 80).map(at => x[at] - x[if at < 40 { at + 40 } else { at - 40 }])
}

// Whether, of any two samples that are half a block apart, one is quiet.
pub spec fn is_half_quiet(x: [Int]) -> Bool {
  x.size == 80 and every at in 0..40 { x[at].abs() <= 10 or x[at + 40].abs() <= 10 }
}

// The filters find at most 56% of the energy, apart from a little for the quiet half.
proof fn half_quiet_is_half_tone(x: [Int], low: Lane, high: Lane) {
  require is_half_quiet(x), low < 4 <= high
  claim 100 * (found_in(x, low).square() + found_in(x, high).square())
    <= 40 * unit * unit * (56 * energy(x) + 2_100_000)

  folding_doubles_tone(x, low)
  folding_doubles_tone(x, high)
  folding_keeps_energy(x, 40)
  pair_finds_no_more(folded(x), low, high)
}

proof fn folding_doubles_tone(x: [Int], lane: Lane) {
  require x.size == 80
  claim found_in(folded(x), lane).square() == 4 * found_in(x, lane).square()

  waves_flip(lane)
  folding_doubles_sum(x, wave(pitch_of(lane), :cosine), 40)
  folding_doubles_sum(x, wave(pitch_of(lane), :sine), 40)
}

proof fn folding_doubles_sum(x: [Int], w: [Int], count: Int) {
  require x.size == 80, flips(w), 0 <= count <= 40
  claim dot_of_halves(folded(x), w, count) == 2 * dot_of_halves(x, w, count)

  if count > 0 { folding_doubles_sum(x, w, count - 1) }
}

proof fn folding_keeps_energy(x: [Int], count: Int) {
  require is_half_quiet(x), 0 <= count <= 40
  claim 5 * dot_of_halves(folded(x), folded(x), count)
    <= 11 * dot_of_halves(x, x, count) + 10_000 * count

  if count > 0 {
    folding_keeps_energy(x, count - 1)
    (a, b) = (x[count - 1], x[count + 39])
    if b.abs() <= 10 { difference_is_small(a, b) } else { difference_is_small(b, a) }
  }
}

proof fn difference_is_small(loud: Int, quiet: Int) {
  require quiet.abs() <= 10
  claim 10 * ((loud - quiet) * (loud - quiet)) <= 11 * (loud * loud + quiet * quiet) + 10_000
}
