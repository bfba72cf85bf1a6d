# Notes

## Rules that must always hold
README.md defines the terms, such as clear, drone and lull. Where a rule promises that a command is
reported, for a detector for one sluice that means a command for its sluice. Where it speaks of
what's been reported, that means by the same detector.

1. A clear command is reported exactly once, with the time it began. For a pumpside detector, so is
   one that's clear under drone. The one exception is that if I send it twice, and noise carries
   both its tones through the pause, the two are reported as one. To a detector for one sluice,
   another sluice's command is such noise, and doesn't release the held one by being a command. So
   if it's loud and off pitch enough to carry both tones, that detector loses a repeat which one
   with no sluice reports.
2. A clear command that I send again is reported again after any of these pauses:
   - 50 ms of quiet,
   - 70 ms or more that's quiet apart from one click, or
   - 100 ms or more that's quiet apart from clicks that begin at least 40 ms apart.

   For a pumpside detector, here and in the other rules, a wire that's quiet apart from drone is as
   good as quiet, if the command in question would be clear under that drone.
3. While a reported command keeps sounding, and no other is reported, it's never reported a second
   time, whatever else is on the wire. It doesn't keep sounding through a lull. A dropout of 20 ms
   repeats nothing.
4. For a pumpside detector, a mild whistle doesn't keep a clear command held through a pause of 50
   ms or more, and doesn't release one whose tones go on unchanged. That's so with no drone, and
   under unchanging drone of up to thirty times the weaker tone, if nothing clips and there's no
   other sound.
5. Nothing is reported that hasn't counted in five blocks in a row from its start, so a burst that's
   too short is ignored. That's 40 ms or less on a quiet wire, and 30 ms elsewhere. But bursts of
   the same command that are close together may be reported, as one command with dropouts.
6. Two tones count only when they hold most of a block's energy and are reasonably balanced. For a
   pumpside detector, that may be most of what's left once low sounds are set aside.
7. Two senders who would each be clear alone never make one's sluice carry out the other's action.
   For a pumpside detector, nor do two who would each be clear under drone.
8. A pumpside detector never reports drone alone, however loud, so long as it doesn't clip.
9. A detector for one sluice never reports another sluice's command, on any samples, and its sluice
   never changes. It counts and confirms a command by the rules for its kind, and counts a start
   from the first sample that it was fed. It's no slower than one with no sluice.
10. A report arrives at most 60 ms after its start, and its start is never negative.
11. I get the same reports however I divide the samples between calls.
12. The accumulators never overflow, even at full volume.
13. The measured energies agree with a direct Fourier calculation, within rounding. For a pumpside
    detector, it may be what's left that agrees.
14. Detection uses integers alone and a constant amount of state, at most 512 bytes, and gets
    through an hour of audio in a few seconds.
15. In the survey, a pumpside detector hides at most 1% of commands down to 9 dB below the pump, and
    at most 2 in 100 more than a plain one in hiss and in chatter. It reports nothing in five hours
    each of hiss, the pump, chatter, and chatter with an equally loud pump.

## Other rules
- Carrying a command out twice is worse than losing a repeat.
- When two senders talk at once, losing a command is better than carrying out a wrong one. That's
  worth what the lead of 13 costs in hiss and at four times full volume.
- I won't accept a false command in return for better hearing beside a pump.
- The simulated wire panics if a signal would run past its end, or isn't a number.
- `start_time` stops at the longest Duration, after about 36,000 years. `start` goes on counting.
