# Notes

## Open questions
- SPEC.md doesn't say what should happen when two senders talk at once. Here a block with two
  strong tones in one group counts for nothing, since a lost command can be sent again and a sluice
  that moves by mistake floods a field. Is that the right way to lean?
- Should a block that clips count for nothing? Two senders who each overload the wire can still be
  crossed, so that one's sluice carries out the other's action. With each one's tones 6 dB apart,
  that's about 1 pair in 700 at twice full volume, and 1 in 250 at four times. Refusing clipped
  blocks would stop it, but would also lose every command that clips, so they still count.
- Should a command be released only when its tones have gone, and not when noise covers them? Today
  one that lasts a second is reported more than once 5% of the time at 12 dB above chatter, and 57%
  at 6 dB. That matters if "flush" mustn't happen twice. Holding on through noise would instead lose
  a real repeat that's sent during chatter.
- Should a burst of 40 ms be ignored even between commands that share one of its tones? It can be
  reported there, since it half fills two more blocks. Confirming after six blocks would stop that,
  but a clear command would then need 70 ms and not 60, and noise would hide more.

## Rules that must always hold
1. A clear command is reported exactly once, with the time it began.
2. A burst that's too short is ignored.
3. Two tones count only when they hold most of a block's energy and are reasonably balanced.
4. I get the same reports however I divide the samples between calls.
5. The accumulators never overflow, even at full volume.
6. The measured energies agree with a direct Fourier calculation, within rounding.
7. Detection uses integers alone and a small, constant amount of state, and gets through an hour of
   audio in a few seconds.
8. Two senders who would each be clear alone never make one's sluice carry out the other's action.

## Other rules
- A command that's missing from four blocks in a row, whether by a pause or under a burst of noise,
  is a new command when it comes back.
- A steady offset in the samples is energy like any other noise, so a large one hides commands.
- The simulated wire panics if a signal would run past its end, or isn't a number.
- `start_time` stops at the longest Duration, after about 36,000 years. `start` goes on counting.
