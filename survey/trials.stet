// Sends commands through noise, and listens to noise alone. The seeds are fixed, so the outcomes
// are the same on every run.

import parallel
import random

import sluicetone { Command, Detector, Report, sample_rate }
import sluicetone/wire { Noise, Wire }

const noise_level = 1000.0

// How far the commands are above the noise, in decibels.
pub const margins = [18, 12, 9, 6, 3, 0]

// How much of each noise README.md's figures come from.
pub const full_trials = 100
pub const full_minutes = 300

// A trial is a wire with twenty slots. Each has one command of 100 ms, somewhere in its first half.
pub const slots = 20
const slot_length = 4000

// What became of the commands that were sent.
pub data Tally {
  on_time: Int = 0,  // reported, with a start that's right to within 10 ms
  late: Int = 0,     // reported with a later start, because noise covered the beginning
  hidden: Int = 0,   // never reported
  extra: Int = 0,    // reports beyond those: repeats, and commands that weren't being sent
}

// Adds one slot's outcome.
fn Tally.add(edit self, sent: Report, reports: [Report]) {
  match reports.first_where(r => r.command == sent.command and -80 < r.start - sent.start < 800) {
    some(report) => {
      if report.start - sent.start < 80 { @on_time += 1 } else { @late += 1 }
      @extra += reports.size - 1
    }
    none => {
      @hidden += 1
      @extra += reports.size
    }
  }
}

fn detect(wire: Wire) -> List<Report> {
  var detector = Detector.new()
  detector.feed(wire.samples())
}

// Sends commands through noise, and tallies the outcomes for each of `margins`.
pub fn send_through(kind: Noise, trials: Int) -> List<Tally> {
  var tallies = List.filled(margins.size, Tally {}), rng = random.new(1)
  commands = Command.all()
  for trial in 0..trials {
    var noisy = Wire.new(slots * slot_length)
    noisy.add_noise(kind, noise_level, seed: trial)
    plan = List.filled_by(slots, slot => Report {
      command: commands[rng.below(commands.size)],
      start: slot * slot_length + 80 + rng.below(slot_length / 2),
    })

    for index, margin in margins {
      var wire = copy noisy
      amplitude = noise_level * F64(10).pow(F64(margin) / 20.0)
      for sent in plan { wire.add_command(sent.command, amplitude, sent.start) }
      reports = detect(wire)
      for slot, sent in plan {
        tallies[index].add(sent, reports.filter(report => report.start / slot_length == slot))
      }
    }
  }

  tallies
}

// Listens to noise alone, and returns the commands that it imitates. It's as loud as a command
// would be, so that the least level for a tone doesn't help.
pub fn imitations(kind: Noise, minutes: Int) -> List<Command> {
  heard = parallel.filled_by(minutes, minute => {
    var wire = Wire.new(60 * sample_rate)
    wire.add_noise(kind, 4.0 * noise_level, seed: minute)
    detect(wire).map(report => report.command)
  })

  heard.flat_map(commands => commands)
}
