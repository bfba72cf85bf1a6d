// Sends commands through noise, and listens to noise alone. The seeds are fixed, so the outcomes
// are the same on every run.

import parallel
import random

import sluicetone { Command, Detector, Kind, Report, sample_rate }
import sluicetone/wire { Noise, Wire }

const noise_level = 1000.0

// How far the commands are above the noise, in decibels.
pub const margins = [18, 12, 9, 6, 3, 0]

// The pump is followed further, until it's well above them.
pub const margins_below_pump = [-3, -6, -9, -12, -15, -18]

pub fn margins_in(noise: Noise) -> List<Int> {
  if noise == :pump { margins[..] + margins_below_pump } else { copy margins[..] }
}

// How much of each noise README.md's figures come from.
pub const full_trials = 100
pub const full_minutes = 300

// A trial is a wire with twenty slots. Each has one command of 100 ms, somewhere in its first half.
pub const slots = 20
const slot_length = 4000

// What became of the commands that were sent.
pub data Tally {
  on_time: Int = 0,  // reported, with a start that's right to within 10 ms
  late: Int = 0,     // reported with a later start, because noise covered the beginning
  hidden: Int = 0,   // never reported
  extra: Int = 0,    // reports beyond those: repeats, and commands that weren't being sent
}

// Adds one slot's outcome.
fn Tally.add(edit self, sent: Report, reports: [Report]) {
  match reports.first_where(r => r.command == sent.command and -80 < r.start - sent.start < 800) {
    some(report) => {
      if report.start - sent.start < 80 { @on_time += 1 } else { @late += 1 }
      @extra += reports.size - 1
    }
    none => {
      @hidden += 1
      @extra += reports.size
    }
  }
}

fn detect(kind: Kind, samples: [i16]) -> List<Report> {
  var detector = Detector.new(kind)
  detector.feed(samples)
}

// Draws a command for each slot, and a start in its first quarter of a second.
fn plan_of(slot_size: Int, edit rng: random.Rng) -> List<Report> {
  commands = Command.all()
  List.filled_by(slots, slot => Report {
    command: commands[rng.below(commands.size)],
    start: slot * slot_size + 80 + rng.below(slot_length / 2),
  })
}

fn amplitude_at(margin: Int) -> F64 { noise_level * F64(10).pow(F64(margin) / 20.0) }

// Sends commands through noise, and tallies the outcomes for each margin.
pub fn send_through(kind: Kind, noise: Noise, decibels: [Int], trials: Int) -> List<Tally> {
  var tallies = List.filled(decibels.size, Tally {}), rng = random.new(1)
  for trial in 0..trials {
    var noisy = Wire.new(slots * slot_length)
    noisy.add_noise(noise, noise_level, seed: trial)
    plan = plan_of(slot_length, edit rng)
    for index, margin in decibels {
      var wire = copy noisy
      for sent in plan {
        wire.add_command(sent.command, amplitude_at(margin), sent.start)
      }

      reports = detect(kind, wire.samples())
      for slot, sent in plan {
        tallies[index].add(sent, reports.filter(report => report.start / slot_length == slot))
      }
    }
  }

  tallies
}

// The margins at which commands are held through chatter, in decibels.
pub const holding_margins = [12, 6, 0]

// How a command is sent: how many times, and for how many samples each time.
pub table Sending | count: Int | length: Size {
  long            | 1          | 8000
  twice           | 2          | 800
}

// There are 50 ms between one time and the next.
const pause = 400

// Sends commands through chatter, each in a slot with room to spare, and returns how many of them
// were reported more than once.
pub fn reported_again(kind: Kind, sending: Sending, margin: Int, trials: Int) -> Int {
  stride = sending.length + pause
  room = sending.count * stride + slot_length
  counts = parallel.filled_by(trials, trial => {
    var wire = Wire.new(slots * room), rng = random.new(trial)
    wire.add_noise(:chatter, noise_level, seed: trial)
    plan = plan_of(room, edit rng)
    for sent in plan {
      for time in 0..sending.count {
        wire.add_command(
          sent.command,
          amplitude_at(margin),
          sent.start + time * stride,
          sending.length,
        )
      }
    }

    reports = detect(kind, wire.samples())
    plan.count(sent => {
      reports.count(r => r.command == sent.command and r.start / room == sent.start / room) > 1
    })
  })

  counts.sum()
}

// What's listened to with no command on the wire: each noise alone, and chatter with the pump.
pub const backgrounds: List<List<Noise>> = [[:hiss], [:pump], [:chatter], [:chatter, :pump]]

pub data Imitation { kind: Kind, command: Command }

// Has both kinds of detector listen to noise alone, and returns the commands that it imitates. Each
// noise is as loud as a command would be, so that the least level for a tone doesn't help.
pub fn imitations(background: [Noise], minutes: Int) -> List<Imitation> {
  heard = parallel.filled_by(minutes, minute => {
    var wire = Wire.new(60 * sample_rate)
    for noise in background { wire.add_noise(noise, 4.0 * noise_level, seed: minute) }
    samples = wire.samples()
    Kind.all.flat_map(kind => {
      detect(kind, samples).map(report => Imitation { kind, command: report.command })
    })
  })

  heard.flat_map(found => found)
}

pub fn name_of(background: [Noise]) -> Text {
  background.map(noise => "{noise.name}").join(" and ")
}
