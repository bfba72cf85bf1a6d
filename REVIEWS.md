# Reviews

## 2027-01-06, at 4996f84
**No bug found.** I ran README.md's example from another package, and tried both kinds of detector,
with and without a sluice, through callers that aren't committed.
- 300,000 random wires each of: three clear commands with no pause, up to 37 dB apart; a burst of
  40 ms, with and without drone; and two clear senders at once. None gave a wrong answer, and nor
  did long commands under both drone and a whistle, for a pumpside detector.
- 200,000 overloaded commands, and one clipped tone at each whole pitch up to 3999 Hz. None was
  taken for a command that wasn't sent.
- 300 hours of chatter, which imitated nothing.
- Numerical searches for two clear senders who are crossed when their sum clips (also on an offset
  or drone), for clipped drone that imitates a command, and for a sound of 40 ms that a pumpside
  detector reports. None succeeded. The closest, two senders, got 85% of the way to counting.

### For the owner to decide
These follow from the rules as they're written, but could hurt a user. Positions and lengths are in
samples. Unless a case says otherwise, a command is 800 long, its tones start at phase 0, and no
sluice is named. Both kinds of detector gave the same reports.

1. **A detector for one sluice can lose a clear command that one with no sluice reports.** This is
   NOTES.md's open question, and it's wider than README.md's example: the other sluice's command
   needn't have the same action. Send "south open" at amplitude 1000 from 0 and from 1600, and from
   800 a clear "west close" at 10,000 that's 0.5% flat (1890.5 and 2487.5 Hz). With no sluice, all
   three are reported. A detector for south reports only the first. It's the same with 30 ms of
   silence on each side of west's, and 50 ms before the repeat avoids it. With random clear commands
   whose sluices and actions differed, the repeat was lost 4% of the time when the other was 8 times
   as loud, 28% at 16 times and 70% at 32. The ticket asks for "exactly once", but NOTES.md's rule 9
   forbids a second report here. Which should give way?
2. **One click can lose a repeat.** Noise needn't carry a command's tones all through the pause,
   since one block in four is enough. Send "south open" at 500 from 0 and from 1360, with silence
   between except that sample 1080 is 8000. It's reported once, and twice without the click. A click
   every 40 ms does the same to a pause of half a second.
3. **Two senders of the same command can get it reported more than twice,** since their tones beat.
   Send "north open" at 3000 for a second, along with 1102 and 2304 Hz at 3000. The first three
   reports start at 0, 1200 and 2400. README.md doesn't give this limit.
4. **Limits that you've already accepted are still there.**
   - Two senders who each overload the wire can be crossed, and naming a sluice doesn't help. On the
     wire in sluicetone.tests, a detector for south reports "south hold", which nobody sent.
   - A burst of 40 ms is reported between two commands that share one of its tones.
   - With no sluice, a long command is reported again after a louder one in its middle.
   - Drone that starts during a command, or that clips the wire, can hide it.

### What's called proved
No claim says that a pumpside detector asks for 87.5% of what's left. In a copy with `source: :left`
taken out of `measure_left`, so that it asks for 60%, every claim is still proved. A test in
kinds.tests does catch that.

## 2027-01-06, second review, at d81037e
**One bug found.** I looked where the first review didn't, through callers that aren't committed:
noises together, three senders, notes with harmonics, echoes and bursts in a row. These held up:
- The demo, the whole survey, slow/pump.stet and the timed hour. They agree with README.md, or are
  faster.
- 256,000 commands at up to twice full volume, at random phases, half of them off pitch. And 100,000
  dropouts of 20 ms, with a new phase, pitch and level afterwards. Each was reported once.
- 4,000 repeats and long commands at 6 and 9 dB below the pump, with seeds that the survey doesn't
  use. A pumpside detector hid three, and repeated none.
- Overloaded noise: 6 hours each of hiss and the pump, and 60 of chatter. The one false command came
  from chatter at level 500,000, which is 15 times full volume.
- A search for crossed senders with clipping, faint noise and drone all at once. The closest got 91%
  of the way to counting, in a floating-point model of the filters.

Positions and lengths are in samples. Unless a case says otherwise, a command is 800 long, tones
start at phase 0, and no sluice is named.

### Bug: drone and a whistle together lose a command that's clear under drone
**Input.** A pumpside detector, with no sluice or for north, is fed a wire of 84,000 that has:
- 50 Hz at 10,000 all along it, from phase π/2,
- "north open" at 1000, from 800 and again from 81,840, ten seconds later, and
- a whistle of 1550 Hz at 2000, from 1680 for 80,000.

**Right answer.** Two reports, with starts 800 and 81,840. Both commands are clear under drone, so
NOTES.md's rule 1 says that each is reported. Its one exception is noise that carries both the
command's tones through the pause, and nothing in this pause is within 400 Hz of either. Both are
reported if either the hum or the whistle is left out.

**What it did.** One report, with start 800. The second command is lost without warning.

It's the same with a whistle of 1500 Hz at 1000, which has no energy at any of the eight tones, if
the first command's amplitude is 800. With one random tone of drone at the limit of ten times, and a
pause of 100 ms, a random whistle in the pause lost 2.5% of the repeats that were reported without
the drone. Chatter as loud as the command lost 0.3%. At thirty times, the whistle lost 48%.

README.md's three steps under "Beside a pump" allow this answer, so it's no bug if the owner takes
what the filters pick up of hum as "carrying" a tone. I don't, since a pumpside detector is there to
hear through that hum.

### For the owner to decide
These follow from the rules for counting and holding, but could hurt a user. In the first five, both
kinds of detector gave the same reports.

1. **One note with its octave is a command.** 1135 Hz at 4000 with 2270 Hz at 2000, for 100 ms, is
   reported as "north open". So is any such note from 1129 to 1141 Hz, and one from 1258 to 1271 Hz
   is "east close". A sawtooth that's cut off at 3400 Hz does the same, so a beeper could move a
   gate. README.md only says that music may do worse, and not that a tone 3% off pitch can count.
2. **Three clear senders can make a command that nobody sent,** with no clipping. Send "north open"
   from 0, and "north close" and "south open" from 40, all at 3000. The only report is "south
   close". Of 300,000 random threes, equally loud, on pitch and starting within 25 ms, 0.25% made
   one up for a plain detector. Rule 8 covers only two senders, and README.md doesn't give this
   limit.
3. **Bursts that are each too short can add up to a command.** Send "north open" at 3000 from 0 for
   220, and from 260 for 160. It's reported, and so are five bursts of 7 ms, one in each block. That
   may fairly be one command with dropouts, but rule 2 says that 30 ms or less is ignored anywhere.
4. **A faint echo repeats a command.** Send "north open" at 6000 from 0, and at 120, which is 34 dB
   lower, from 1200. It's reported twice.
5. **Hiss can hold a faint command for a long time.** Send "north open" at 150, then a minute of
   hiss at level 2000 with seed 1, and then over that hiss "north open" at 12,000. The second is
   lost, though it's 15 dB above the hiss, where the survey hides none.
6. **The survey's figures don't carry over to mixed noise.** A pumpside detector hides no commands
   under an equally loud pump, and none at 6 dB above hiss. With both, it hid 1,998 of 2,000.
7. **Drone beyond the limit of ten times, with a whistle, can repeat a long command.** Over 49 Hz at
   10,000, send "south hold" at 500 from 56 for 3200, and 2650 Hz at 1000 from 1600 for 800. A
   pumpside detector reports it with starts 80 and 2400, and only once without the drone. That
   happened on 27 of 300,000 such wires at twenty times, and on none at ten.
