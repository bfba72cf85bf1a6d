# Reviews

## 2027-01-06, at 4996f84
**No bug found.** I ran README.md's example from another package, and tried both kinds of detector,
with and without a sluice, through callers that aren't committed.
- 300,000 random wires each of: three clear commands with no pause, up to 37 dB apart; a burst of
  40 ms, with and without drone; and two clear senders at once. None gave a wrong answer, and nor
  did long commands under both drone and a whistle, for a pumpside detector.
- 200,000 overloaded commands, and one clipped tone at each whole pitch up to 3999 Hz. None was
  taken for a command that wasn't sent.
- 300 hours of chatter, which imitated nothing.
- Numerical searches for two clear senders who are crossed when their sum clips (also on an offset
  or drone), for clipped drone that imitates a command, and for a sound of 40 ms that a pumpside
  detector reports. None succeeded. The closest, two senders, got 85% of the way to counting.

### For the owner to decide
These follow from the rules as they're written, but could hurt a user. Positions and lengths are in
samples. Unless a case says otherwise, a command is 800 long, its tones start at phase 0, and no
sluice is named. Both kinds of detector gave the same reports.

1. **A detector for one sluice can lose a clear command that one with no sluice reports.** This is
   NOTES.md's open question, and it's wider than README.md's example: the other sluice's command
   needn't have the same action. Send "south open" at amplitude 1000 from 0 and from 1600, and from
   800 a clear "west close" at 10,000 that's 0.5% flat (1890.5 and 2487.5 Hz). With no sluice, all
   three are reported. A detector for south reports only the first. It's the same with 30 ms of
   silence on each side of west's, and 50 ms before the repeat avoids it. With random clear commands
   whose sluices and actions differed, the repeat was lost 4% of the time when the other was 8 times
   as loud, 28% at 16 times and 70% at 32. The ticket asks for "exactly once", but NOTES.md's rule 9
   forbids a second report here. Which should give way?
2. **One click can lose a repeat.** Noise needn't carry a command's tones all through the pause,
   since one block in four is enough. Send "south open" at 500 from 0 and from 1360, with silence
   between except that sample 1080 is 8000. It's reported once, and twice without the click. A click
   every 40 ms does the same to a pause of half a second.
3. **Two senders of the same command can get it reported more than twice,** since their tones beat.
   Send "north open" at 3000 for a second, along with 1102 and 2304 Hz at 3000. The first three
   reports start at 0, 1200 and 2400. README.md doesn't give this limit.
4. **Limits that you've already accepted are still there.**
   - Two senders who each overload the wire can be crossed, and naming a sluice doesn't help. On the
     wire in sluicetone.tests, a detector for south reports "south hold", which nobody sent.
   - A burst of 40 ms is reported between two commands that share one of its tones.
   - With no sluice, a long command is reported again after a louder one in its middle.
   - Drone that starts during a command, or that clips the wire, can hide it.

### What's called proved
No claim says that a pumpside detector asks for 87.5% of what's left. In a copy with `source: :left`
taken out of `measure_left`, so that it asks for 60%, every claim is still proved. A test in
kinds.tests does catch that.
