# Notes

## Rules that must always hold
1. A clear command is reported exactly once, with the time it began. The one exception is that if I
   send it twice, and noise carries both its tones through the pause, the two are reported as one.
2. A burst that's too short is ignored. That's 40 ms or less on a quiet wire, and 30 ms elsewhere.
3. Two tones count only when they hold most of a block's energy and are reasonably balanced.
4. I get the same reports however I divide the samples between calls.
5. The accumulators never overflow, even at full volume.
6. The measured energies agree with a direct Fourier calculation, within rounding.
7. Detection uses integers alone and a small, constant amount of state, and gets through an hour of
   audio in a few seconds.
8. Two senders who would each be clear alone never make one's sluice carry out the other's action.
9. While a reported command keeps sounding, and no other is reported, it's never reported a second
   time, whatever else is on the wire.
10. A clear command that I send again after 50 ms of quiet is reported again.
11. Nothing is reported that hasn't counted in five blocks in a row from its start.

## Other rules
- When two senders talk at once, losing a command is better than carrying out a wrong one. That's
  worth what the lead of 13 costs in hiss and at four times full volume.
- A steady offset in the samples is energy like any other noise, so a large one hides commands.
- The simulated wire panics if a signal would run past its end, or isn't a number.
- `start_time` stops at the longest Duration, after about 36,000 years. `start` goes on counting.
