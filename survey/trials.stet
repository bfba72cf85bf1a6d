// Sends commands through noise, and listens to noise alone. The seeds are fixed, so the outcomes
// are the same on every run.

import parallel
import random

import sluicetone { Command, Detector, Report, sample_rate }
import sluicetone/wire { Noise, Wire }

const noise_level = 1000.0

// How far the commands are above the noise, in decibels.
pub const margins = [18, 12, 9, 6, 3, 0]

// How much of each noise README.md's figures come from.
pub const full_trials = 100
pub const full_minutes = 300

// A trial is a wire with twenty slots. Each has one command of 100 ms, somewhere in its first half.
pub const slots = 20
const slot_length = 4000

// What became of the commands that were sent.
pub data Tally {
  on_time: Int = 0,  // reported, with a start that's right to within 10 ms
  late: Int = 0,     // reported with a later start, because noise covered the beginning
  hidden: Int = 0,   // never reported
  extra: Int = 0,    // reports beyond those: repeats, and commands that weren't being sent
}

// Adds one slot's outcome.
fn Tally.add(edit self, sent: Report, reports: [Report]) {
  match reports.first_where(r => r.command == sent.command and -80 < r.start - sent.start < 800) {
    some(report) => {
      if report.start - sent.start < 80 { @on_time += 1 } else { @late += 1 }
      @extra += reports.size - 1
    }
    none => {
      @hidden += 1
      @extra += reports.size
    }
  }
}

fn detect(wire: Wire) -> List<Report> {
  var detector = Detector.new()
  detector.feed(wire.samples())
}

// Draws a command for each slot, and a start in its first quarter of a second.
fn plan_of(slot_size: Int, edit rng: random.Rng) -> List<Report> {
  commands = Command.all()
  List.filled_by(slots, slot => Report {
    command: commands[rng.below(commands.size)],
    start: slot * slot_size + 80 + rng.below(slot_length / 2),
  })
}

fn amplitude_at(margin: Int) -> F64 { noise_level * F64(10).pow(F64(margin) / 20.0) }

// Sends commands through noise, and tallies the outcomes for each of `margins`.
pub fn send_through(kind: Noise, trials: Int) -> List<Tally> {
  var tallies = List.filled(margins.size, Tally {}), rng = random.new(1)
  for trial in 0..trials {
    var noisy = Wire.new(slots * slot_length)
    noisy.add_noise(kind, noise_level, seed: trial)
    plan = plan_of(slot_length, edit rng)
    for index, margin in margins {
      var wire = copy noisy
      for sent in plan {
        wire.add_command(sent.command, amplitude_at(margin), sent.start)
      }

      reports = detect(wire)
      for slot, sent in plan {
        tallies[index].add(sent, reports.filter(report => report.start / slot_length == slot))
      }
    }
  }

  tallies
}

// The margins at which commands are held through chatter, in decibels.
pub const holding_margins = [12, 6, 0]

// How a command is sent: how many times, and for how many samples each time.
pub table Sending | count: Int | length: Size {
  long            | 1          | 8000
  twice           | 2          | 800
}

// There are 50 ms between one time and the next.
const pause = 400

// Sends commands through chatter, each in a slot with room to spare, and returns how many of them
// were reported more than once.
pub fn reported_again(sending: Sending, margin: Int, trials: Int) -> Int {
  stride = sending.length + pause
  room = sending.count * stride + slot_length
  counts = parallel.filled_by(trials, trial => {
    var wire = Wire.new(slots * room), rng = random.new(trial)
    wire.add_noise(:chatter, noise_level, seed: trial)
    plan = plan_of(room, edit rng)
    for sent in plan {
      for time in 0..sending.count {
        wire.add_command(
          sent.command,
          amplitude_at(margin),
          sent.start + time * stride,
          sending.length,
        )
      }
    }

    reports = detect(wire)
    plan.count(sent => {
      reports.count(r => r.command == sent.command and r.start / room == sent.start / room) > 1
    })
  })

  counts.sum()
}

// Listens to noise alone, and returns the commands that it imitates. It's as loud as a command
// would be, so that the least level for a tone doesn't help.
pub fn imitations(kind: Noise, minutes: Int) -> List<Command> {
  heard = parallel.filled_by(minutes, minute => {
    var wire = Wire.new(60 * sample_rate)
    wire.add_noise(kind, 4.0 * noise_level, seed: minute)
    detect(wire).map(report => report.command)
  })

  heard.flat_map(commands => commands)
}
