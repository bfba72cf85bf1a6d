# Notes

## Open questions
- SPEC.md doesn't say what should happen when two senders talk at once. Here a block with two
  strong tones in one group counts for nothing, since a lost command can be sent again and a sluice
  that moves by mistake floods a field. Is that the right way to lean?
- Should a block that clips count for nothing? Two senders who each overload the wire can still be
  crossed, so that one's sluice carries out the other's action. With each one's tones 6 dB apart,
  that's about 1 pair in 700 at twice full volume, and 1 in 250 at four times. Refusing clipped
  blocks would stop it, but would also lose every command that clips, so they still count.
- Should a burst of 40 ms be ignored even between commands that share one of its tones? It can be
  reported there, since it half fills two more blocks. Confirming after six blocks would stop that,
  but a clear command would then need 70 ms and not 60, and noise would hide more.

## Rules that must always hold
1. A clear command is reported exactly once, with the time it began. The one exception is that if I
   send it twice, and noise carries both its tones through the pause, the two are reported as one.
2. A burst that's too short is ignored.
3. Two tones count only when they hold most of a block's energy and are reasonably balanced.
4. I get the same reports however I divide the samples between calls.
5. The accumulators never overflow, even at full volume.
6. The measured energies agree with a direct Fourier calculation, within rounding.
7. Detection uses integers alone and a small, constant amount of state, and gets through an hour of
   audio in a few seconds.
8. Two senders who would each be clear alone never make one's sluice carry out the other's action.
9. While a reported command keeps sounding, and no other is reported, it's never reported a second
   time, whatever else is on the wire.
10. A clear command that I send again after 50 ms of quiet is reported again.
11. Nothing is reported that hasn't counted in five blocks in a row from its start.

## Other rules
- A steady offset in the samples is energy like any other noise, so a large one hides commands.
- The simulated wire panics if a signal would run past its end, or isn't a number.
- `start_time` stops at the longest Duration, after about 36,000 years. `start` goes on counting.
