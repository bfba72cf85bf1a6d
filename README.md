# sluicetone
This Stet package lets simulated irrigation sluices recognise two-tone commands, such as "north
open", on a wire that they share with chatter and pump noise. You feed a detector 16-bit samples,
taken 8,000 times a second, and it reports each command with the time it began.

A detector uses integers alone, and keeps under one block of 80 samples and a few counters. It gets
through an hour of audio in about 0.08 s, or 0.2 s if it's fed a sample at a time. A pumpside
detector, which also hears beside a running pump, takes about 0.5 s, or 0.7 s.

## Using it
In your program's folder, add the package with `stet add PATH/TO/THIS/FOLDER farm/sluicetone`. Then
save this as src/main.stet.

```stet
import farm/sluicetone { Command, Detector }
import farm/sluicetone/wire { Wire }

fn main() {
  // Two seconds of a simulated wire, with a pump running and one command at sample 4000.
  var wire = Wire.new(16_000)
  wire.add_noise(:pump, 1000.0, seed: 1)
  wire.add_command(Command { sluice: :north, action: :open }, 6000.0, start: 4000)
  samples = wire.samples()

  var detector = Detector.new()
  for piece in samples.chunks(256) {
    for report in detector.feed(piece) {
      Console.print("{report.start_time()}: {report.command}")
    }
  }
}
```

`stet run src/main.stet` prints the one command that was heard.

```text
500ms: north open
```

A report has a `command`, with its `sluice` and `action`, and a `start`, in samples since the first
that was fed. It arrives 50 ms after that start, so there's nothing to flush at the end. The `wire`
module is only for simulation, and uses floating point.

There are two kinds of detector, which take the same samples and give the same kind of reports.
- `Detector.new()` makes a **plain** one. Choose it if the wire has little low noise. It's seven
  times as fast, and more of what it does is proved.
- `Detector.new(:pumpside)` makes a **pumpside** one. Choose it if a pump, mains hum or a steady
  offset can be nearly as loud as the commands, or louder. That makes a plain one deaf.

Either kind reports all sixteen commands, unless you name **one sluice** when you make it.

```stet
var east = Detector.new(sluice: :east)
var west = Detector.new(:pumpside, sluice: :west)
```

Then it reports that sluice's four commands, and never another's. The choice can't be changed
afterwards. It's as fast as the others, and its reports are as prompt, with a `start` that's still
counted from the first sample that was fed. Wherever this page says that a command is reported, for
such a detector that means a command for its sluice.

## What a sender has to do
A command is a sluice's tone and an action's tone together, usually for 100 ms.

| Sluice | Hz | Action | Hz |
|-|-|-|-|
| north | 1100 | open | 2300 |
| east | 1300 | close | 2500 |
| south | 1700 | hold | 2900 |
| west | 1900 | flush | 3100 |

A command is **clear** if it meets the first four of these conditions. A clear command is reported
exactly once, so long as you leave the pause that the fifth asks for.
1. **Length.** It lasts at least 60 ms. A burst of 40 ms or less on a quiet wire is **too short**,
   and is ignored. One in between may go either way.
2. **Pitch.** Each tone is within 0.5% of its pitch.
3. **Level.** The tones are within 6 dB of each other, and each has an amplitude of 150 or more, out
   of 32,767. Nothing clips, so **senders mustn't overload the wire.**
4. **Noise.** Any noise is at least 30 dB below the weaker tone in each block of 10 ms. Most
   commands get through far more than that, as the noise figures below show.
5. **Pauses.** Leave 50 ms of quiet before you repeat a command. If the pause may have a click,
   leave 70 ms. If it may have several, which begin at least 40 ms apart, leave 100 ms. A different
   command needs no pause, and a dropout of 20 ms doesn't repeat a command.

The wire is **quiet** while no sample is over 10 steps from zero. A **click** is any sound of 5 ms
or less.

### Beside a pump
**Drone** is a steady offset, and any steady tones of 400 Hz or less. A command is **clear under
drone** if:
- it would be clear without the drone,
- the amplitudes of the drone's tones add up to at most ten times its weaker tone's, whatever the
  offset is,
- the drone is unchanged from 50 ms before it to 10 ms after,
- no other sound within 10 ms of it is louder than it is, and
- nothing clips.

A pumpside detector reports such a command exactly once, as it does a clear one, at most 60 ms after
it began. A wire that's quiet apart from such drone is as good as quiet. Two senders who would each
be clear under drone aren't **crossed**, which means that one's sluice never carries out the other's
action. Drone alone is never reported, so long as it doesn't clip.

A **mild whistle** is one steady tone that's at least 400 Hz from both of a clear command's tones,
with at most twice the amplitude of its weaker one. A detector holds a command that it has reported,
so as not to report it again. For a pumpside detector, a mild whistle doesn't keep it held through a
pause of 50 ms or more, and doesn't release it while its tones go on unchanged. That's so with no
drone, and under unchanging drone of up to thirty times the weaker tone, if nothing clips and
there's no other sound.

## Limits
These apply to both kinds of detector, unless they name one. tests/limits.tests has examples.

**A command can be late or lost.**
- Noise can hide a command. If it covers only the beginning, the start is late by 10 ms or more.
- A click in the middle of a command can make it late, or lose it. One loud sample in the fifth
  block of a 100 ms command can make its start 50 ms late, and a click that touches the sixth block
  too can lose it.
- A pump, mains hum or a steady offset hides commands from a plain detector if it's nearly as loud
  as they are, since it's energy like any other noise.
- A pump that starts or stops during a command may hide it from a pumpside detector. So may drone
  that makes the wire clip.
- The noise figures are for one noise at a time, and don't carry over to a pump and hiss together. A
  pumpside detector loses nearly every command that's as loud as a pump and 6 dB above hiss, though
  neither hides any alone.
- Clipping can lose a command. At four times full volume, some are lost.

**A command that's sent twice can be reported only once.**
- That happens if some noise carries both its tones through the pause, even if it was clear both
  times. Chatter can do so. Noise that's much louder than a faint command can hold it for a minute
  or more, and so lose even a loud repeat.
- A repeat can be lost to one loud click in a pause of under 70 ms, or to clicks that are under 40
  ms apart.
- To a detector for one sluice, another sluice's command is like any noise, so one that fills the
  pause loses the repeat if it carries both its tones. It can if it's off pitch and much louder,
  whatever its action: "west close" at 0.5% flat does that to a "south open" of a tenth its
  amplitude. Leaving 50 ms of quiet before the repeat avoids it.

**A command that's sent once can be reported again.**
- A faint echo can repeat a command. So can two senders of it whose tones beat.
- A whistle that isn't mild, because it's louder or close to one of the tones, can repeat a long
  command. For example, 1102 Hz beats with north's tone, and cancels it for a while.
- Chatter can repeat a command by weakening one of its tones for four blocks.
- If a louder sender's command is reported in the middle of a long one, the long one is reported
  again afterwards. A detector for one sluice reports it once, if the louder one is for another.
- Two dropouts that add up to 40 ms or more can look like a pause with a click, and so repeat a
  command. That's if only about 20 ms or less is between them, and it doesn't count there.

**A burst that's too short can be reported.**
- Next to other sounds that share one of its tones, a burst has to be 30 ms or less to be sure of
  being ignored.
- However short they are, bursts of the same command that are close together may be reported, as one
  command with dropouts.

**A command that nobody sent can be reported.**
- A block that clips still counts, and two senders who each overload the wire can be crossed, so
  that one's sluice carries out the other's action.
- Three senders at once can make a command, even if nothing clips.
- A tone that's 3% off pitch can count. So one note with its octave is "north open" if it's near
  1135 Hz, and "east close" if it's near 1265 Hz.
- The survey's voices imitated nothing, but they're synthetic vowels. Real speech, singing or music
  may do worse.

## The exact rules
### Counting
Eight Goertzel filters measure each block of 10 ms. A command **counts** in a block when:
- its two tones hold at least 60% of the block's energy,
- neither has over six times the other's energy,
- each has over six times the energy of any other tone in its column of the table of tones,
- together they have over 13 times the energy of the two columns' runners-up together, and
- each has an energy of 400,000, which is an amplitude of 100 out of 32,767, or more.

### Reporting and holding
A command is **reported** when it has counted in five blocks in a row. It's then **held**, and isn't
reported again while it's held. It's **still sounding** in a block if:
- it counts there, or
- each of its two tones has at least an eighth of its **held energy**, which is what it had in the
  last of those five blocks, and the block isn't idle.

A block is **idle** if no command counts in it and its energy is under 50,000, which is an RMS level
of 25. A held command is **released** as soon as:
- it hasn't been sounding for four blocks in a row,
- there's a **lull**, which is six blocks in a row in which no command counts, and which are all
  idle, apart from at most one block or two side by side, or
- a different command is reported.

A detector for one sluice doesn't report another sluice's command, so that releases the held one
only as any noise would.

### What a pumpside detector measures
A pumpside detector can **set aside** a block's low sounds. It finds the best fit to the block's 80
samples, by least squares, from these, each at any amplitude and phase:
- an offset, and waves at 100, 200, 250, 300, 350, 400, 500, 600 and 700 Hz, which it subtracts, and
- the eight tones, which it leaves.

**What's left** has none of an offset, under 0.04% of the amplitude of any steady tone up to 400 Hz,
under 4% of one up to 700 Hz, and all of a command that's on pitch. It's rounded to whole steps of a
sample, or to steps of 4 if it's louder than 16 bits can hold. No block affects another.

The filters measure both what's left and the whole block, and the detector goes by one of the two:
1. It goes by what's left if a command meets the five rules above there, but with **87.5%** of that
   energy in place of 60%. A voice without its low sounds can pass 80%.
2. Otherwise, if any one tone has more energy in the whole block than is left in all, the filters
   are only picking up low sounds. It goes by what's left, and nothing counts.
3. Otherwise it goes by the whole block, and a command counts as it would for a plain detector.

The rules for confirming and releasing are the same for both kinds, but a pumpside detector takes
their energies as follows, since drone can imitate or cancel a tone in the whole block.
- A tone's held energy, and whether a block is idle, are measured in what's left.
- A block is **calm** if what's left, less the held command's two tones, has at most 16 times the
  action's held energy. There the action's tone is measured in what's left. The sluice's is measured
  both in that and in what the detector goes by, and the greater is taken.
- In any other block, both tones are measured in what the detector goes by. Setting low sounds aside
  blurs the others into the tones, so what's left is no guide under a loud whistle.

## Noise figures
The survey sends 2,000 commands of 100 ms through each kind of noise, at each margin between their
RMS levels. Its detectors have no sluice named. These are the shares that were **hidden**.

| Command above noise by | 18 dB | 12 dB | 9 dB | 6 dB | 3 dB | 0 dB |
|-|-:|-:|-:|-:|-:|-:|
| Hiss, plain | 0 | 0 | 0 | 0 | 22.3% | 100% |
| Hiss, pumpside | 0 | 0 | 0 | 0 | 22.3% | 100% |
| Pump, plain | 0 | 0 | 0 | 0 | 18.6% | 100% |
| Pump, pumpside | 0 | 0 | 0 | 0 | 0 | 0 |
| Chatter, plain | 0 | 0.4% | 2.7% | 11.9% | 29.1% | 49.8% |
| Chatter, pumpside | 0 | 0.35% | 2.15% | 9.25% | 24.15% | 42.9% |

A pumpside detector goes on hearing under the pump, until the pump's harmonics above 700 Hz drown
the commands.

| Command below noise by | 3 dB | 6 dB | 9 dB | 12 dB | 15 dB | 18 dB |
|-|-:|-:|-:|-:|-:|-:|
| Pump, plain | 100% | 100% | 100% | 100% | 100% | 100% |
| Pump, pumpside | 0 | 0 | 0.2% | 51.85% | 97.05% | 99.9% |

None was repeated or taken for another. Noise that covers a command's beginning makes its start
late by 10 ms or more. At 6 dB above chatter, that happened to 6% of a plain detector's commands and
5% of a pumpside detector's. It happened to 28% at worst, at 3 dB above hiss.

The survey also sends 2,000 commands through chatter in each of two ways, to see how they're held.

| Command above chatter by | 12 dB | 6 dB | 0 dB |
|-|-:|-:|-:|
| One of a second is repeated, plain | 0 | 0 | 0.1% |
| One of a second is repeated, pumpside | 0 | 0 | 0 |
| One of 100 ms, sent twice 50 ms apart, is reported twice, plain | 98.6% | 79.05% | 28.7% |
| One of 100 ms, sent twice 50 ms apart, is reported twice, pumpside | 98.85% | 83% | 36.65% |

A command that's sent twice isn't reported twice if either time is hidden, or if it's still held.

In the survey, 5 hours of each noise alone **imitated** no command, for either kind of detector, and
nor did 5 hours of chatter with an equally loud pump.

## What's proved
All of this holds with or without a sluice named. For a detector for one sluice, a promise to report
a command covers only that sluice's commands.

These hold **of any samples,** for both kinds of detector.
- No accumulator overflows, even at full volume, and nothing else in measuring a block does. `feed`
  can panic only after 285,000 years of audio, or if memory for its reports runs out.
- Each tone's energy agrees with a direct Fourier calculation at that tone's pitch, to within one
  step of a sample in amplitude. For what's left once low sounds are set aside, that's four steps if
  it's too loud for 16 bits.
- A detector for one sluice never reports another sluice's command, and its sluice never changes.
- A plain detector goes by each whole block, and sets nothing aside.
- Given the energies that a detector goes by, a command counts exactly when the five rules for
  counting say so. That a pumpside detector asks for 87.5% of what's left is only tested.
- If those energies come from two senders, with different sluices and actions, and each one's tones
  measure within 6 dB, then one's sluice never counts with the other's action.
- When a command begins to count, and goes on for five blocks or more, it's reported exactly once in
  that time, with the first block's start. But it isn't reported if it's still held from earlier.
- While a reported command keeps sounding, with no break of four blocks and no lull, and no other is
  reported, it's never reported a second time.
- Nothing is reported unless it counted in five blocks in a row from the report's start.
- The reports are the same however the samples are divided between calls.
- `feed` always returns, unless it panics as above.
- `start_time` is exactly 125 µs for each sample before the `start`, for the first 36,000 years.

These hold **of sounds,** at any phase and any alignment with the blocks.
- A clear command is reported exactly once, with its start right to within 10 ms, if the wire is
  quiet for 50 ms before it and stays quiet after it. Anything may have come earlier, so a command
  that's sent again after 50 ms of quiet is reported again. That holds for both kinds.
- A pumpside detector does the same for a command that's clear under drone, if before and after it
  the wire is quiet apart from drone. The amplitudes of that drone's tones may add up to full volume
  at most, and its offset may be anything.
- For a plain detector, the 50 ms of quiet may instead be 70 ms that's quiet apart from one click,
  or 100 ms that's quiet apart from clicks that begin at least 40 ms apart.
- A pumpside detector never reports drone on an otherwise quiet wire, if it doesn't clip and its
  tones' amplitudes add up to five times full volume at most.
- A plain detector ignores any sound at all that lasts 40 ms or less, if the wire is quiet for 10 ms
  before it and stays quiet after it.
- If two senders with different sluices and actions each send a command, at any times and levels,
  then a plain detector never reports one's sluice with the other's action. Each one's tones have to
  be within 6 dB of each other and 0.5% of their pitch, and **their sum mustn't clip**. Any noise
  has to be 30 dB below both tones of one who's sending, and the wire has to be quiet when neither
  is.

Without one of those pauses before it, it isn't proved that a clear command is reported.

The proofs of sounds cover only pitches that are whole numbers of hertz, in drone too. They and the
Fourier calculation use a table of sines and cosines, rounded to eleven places, and the build works
out the sums that they need of it.

## What's only tested
The tests of sounds are of detectors with no sluice named, unless they say otherwise.

- The proofs' table of sines and cosines is right, and the energies agree with a Fourier calculation
  in floating point to within 0.7 of a step, which is closer than the proof's bound.
- A clear command is also reported once if its pitches aren't whole numbers of hertz, even when it's
  sent again after 50 ms of quiet, or if a different command comes straight before or after it.
- Two senders make up no command that neither sent, even if their sum clips, so long as each would
  be clear alone.
- A pumpside detector ignores a command of 40 ms or less, and doesn't cross two senders, with or
  without drone.
- What's left is what the fit above leaves, and a pumpside detector asks for 87.5% of it. It chooses
  between that and the whole block as the three steps above say.
- A mild whistle over drone neither keeps a pumpside detector's command held nor releases it, with
  or without a sluice named.
- What's proved of drone also holds at pitches that aren't whole numbers of hertz, when the drone
  changes 10 ms after a command, and when different commands follow each other with no pause. Drone
  of up to 100 tones that just doesn't clip isn't reported, whatever their amplitudes add up to.
- A report of a clear command, or of one that's clear under drone, arrives within 60 ms of its
  start.
- A detector for one sluice reports each of its clear commands when all sixteen follow each other
  with no pause. It reports a long command once, though another sluice's covers it. It reports one
  again that's repeated straight after 60 ms of another sluice's, if they're all on pitch.
- A pumpside detector reports a command again after a pause with clicks, with or without drone, and
  with or without a sluice named.
- A dropout of 20 ms doesn't repeat a command. Nor do several, if it counts between them, and nor do
  two that have 10, 30, 40 or 130 ms between them while a whistle covers it.
- A plain detector still hears a command whose tones are equally loud at twice full volume, and so
  clipped.
- The noise figures are measured. test/noise_figures.sh measures them again, and fails if this page
  differs. It listens to only ten minutes of the pump, alone and with chatter, and slow/pump.stet
  listens to all five hours of both.
- A detector's whole state fits in 512 bytes. The compiler checks that it can't own any other
  memory, so that size can't grow.
- Detection uses integers alone: test/integers.sh finds no floating-point arithmetic in its x86-64
  machine code. It needs objdump, and is skipped without it. The fit uses floating point, but only
  while the package is built, to make a table of 25 KB that all pumpside detectors share.
- An hour of audio takes under five seconds, and the simulated wire adds the signals that it's asked
  to.

## Working on the package
`stet prove --thorough` proves the claims, and `stet test --thorough --scripts` runs the tests.
NOTES.md has the rules that a change must keep.

- sluicetone.stet gathers samples into blocks. kinds.stet measures each one, with the filters in
  goertzel.stet and the fit in lows.stet. pairs.stet says what counts in it, and tracker.stet
  confirms, holds and releases commands.
- proved.stet states the laws, and proofs/README.md says where to start on the reasoning.
- The tests of what a detector hears are in tests/, by subject. They draw their wires with
  tests/sounds.tests, and listen with tests/listening.tests. A module's own tests are beside it.

Three programs come with it. Build one with `stet build demo/main.stet -o tmp/demo`, and so on.
demo/main.stet is a longer example, survey/main.stet prints the noise figures above in about a
minute, and test/hour.stet times an hour of audio.
