// Sends three commands and one stray blip over a noisy wire, and prints what the sluices hear.

import sluicetone { Command, Detector, sample_rate }
import sluicetone/wire { Wire }

fn noisy_wire() -> List<i16> {
  var wire = Wire.new(5 * sample_rate)
  wire.add_noise(:chatter, 1000.0, seed: 1)
  wire.add_noise(:pump, 800.0, seed: 1)
  wire.add_noise(:hiss, 200.0, seed: 1)

  wire.add_command(Command { sluice: :north, action: :open }, 6000.0, start: 4000)
  wire.add_command(Command { sluice: :east, action: :flush }, 6000.0, start: 14_000, length: 8000)
  wire.add_command(Command { sluice: :west, action: :open }, 6000.0, start: 26_000, length: 240)
  wire.add_command(Command { sluice: :north, action: :close }, 6000.0, start: 34_000)
  wire.samples()
}

fn main() {
  samples = noisy_wire()
  var detector = Detector.new()

  // The samples may arrive in pieces of any size.
  for piece in samples.chunks(256) {
    for report in detector.feed(piece) { Console.print("{report.start_time()}: {report.command}") }
  }
}
