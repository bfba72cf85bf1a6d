// Making a detector, feeding it and reading its reports. The tests of what it hears are in tests/.

import random
import sim
import tasks

import ./tests/listening { detect, heard_on }
import ./tests/sounds { add_clear, east_open, hum, north_open }
import ./wire { Wire }

test "a command is reported with the time it began" {
  var wire = Wire.new(4000)
  wire.add_command(east_open, 5000.0, start: 2000)
  reports = heard_on(wire, :plain)
  expect reports == [Report { command: east_open, start: 2000 }]
  expect reports[0].start_time() == 250ms
}

fn time_of(start: Int) -> Duration { Report { command: east_open, start }.start_time() }

test "a start's time is exact, however long the detector has been listening" {
  expect time_of(0) == 0s
  expect time_of(1) == 125us
  expect time_of(7999) == 999_875us
  expect time_of(28_800_080) == 1h + 10ms
  expect time_of(1 << 32) == 536_870_912ms
  expect time_of(8000 * 86_400 * 365 + 3) == 24h * 365 + 375us
}

test "a time that's too long for a Duration stops at the longest one" {
  expect time_of(1 << 56).micros() == 1 << 60
}

test "a command is reported as soon as it has lasted 50 ms" {
  kind = each(Kind.all)
  var wire = Wire.new(800), detector = Detector.new(kind)
  wire.add_command(east_open, 5000.0, start: 0)
  samples = wire.samples()
  expect detector.feed(samples[..399]) == []
  expect detector.feed(samples[399..400]) == [Report { command: east_open, start: 0 }]
  expect detector.feed(samples[400..]) == []
}

test "a detector is plain unless it's asked to be pumpside" {
  var wire = hum(), detector = Detector.new()
  wire.add_command(north_open, 1000.0, start: 1000)
  expect detector.feed(wire.samples()) == []
}

type Piece = Int where 0 <= it <= 250

test "the reports are the same however the samples are divided" (pieces: List<Piece>, seed: u32) {
  kind = each(Kind.all)
  var wire = Wire.new(4000), rng = random.new(seed)

  // At about 44 ms, whether a burst is heard turns on a few samples at its ends.
  for index in 0..4 {
    length = if index == 0 { 480 } else { rng.between(320, 440) }
    add_clear(
      edit wire,
      Command.all()[rng.below(16)],
      index * 950 + rng.below(80),
      length,
      edit rng,
    )
  }

  samples = wire.samples()
  sizes = pieces + [1]
  var detector = Detector.new(kind), reports = List<Report>(), at = 0
  while at < samples.size {
    for size in sizes {
      end = min(at + size, samples.size)
      reports.append(detector.feed(samples[at..end]))
      at = end
    }
  }

  expect reports.size > 0
  expect reports == detect(samples, kind)
}

// This compiles only for a value that can't own or borrow any other memory, so its size is fixed.
fn copies<T: Plain>(value: T, count: Size) -> List<T> { List.filled(count, value) }

// Whether there's room for many detectors, with this many bytes for each.
fn detectors_fit(kind: Kind, sluice: Sluice?, bytes_each: Int) -> Bool {
  limits = tasks.Limits { memory: 100_000 * bytes_each }
  heard = tasks.isolated(limits, f: () => {
    var detectors = copies(Detector.new(kind, sluice), 100_000), count = 0
    for edit detector in detectors { count += detector.feed([1, 2, 3]).size }
    count
  }) catch _ {
    return false
  }

  heard == 0
}

test "a detector's whole state fits in 512 bytes" {
  kind = each(Kind.all)
  sluice: Sluice? = each(none, :east)
  expect detectors_fit(kind, sluice, bytes_each: 512)

  // Its 80 samples alone take 160, so this shows that the limit is enforced.
  sim.allow_panics(1)
  expect not detectors_fit(kind, sluice, bytes_each: 160)
}
