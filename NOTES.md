# Notes

## Open questions
- SPEC.md doesn't say what should happen when two senders talk at once. Here a block with two
  strong tones in one group counts for nothing, since a lost command can be sent again and a sluice
  that moves by mistake floods a field. Is that the right way to lean?
- Should a tone need a bigger lead over the others in its group than six times? Two senders who are
  both 0.5% off pitch, with the worst levels and phases, reach 5.8, and then a little more crosses
  them: "south open" and "west close" are heard as "south close". It takes tones that are 6.3 dB
  apart, or for 1 try in 20,000, hiss that's 16 dB below the weak ones. A lead of 8 hides more
  commands (0.8% and not 0.35%, at 12 dB above chatter), and 10 also loses some that are clipped at
  four times full volume. So it's still six.

## Rules that must always hold
1. A clear command is reported exactly once, with the time it began.
2. A burst that's too short is ignored.
3. Two tones count only when they hold most of a block's energy and are reasonably balanced.
4. I get the same reports however I divide the samples between calls.
5. The accumulators never overflow, even at full volume.
6. The measured energies agree with a direct Fourier calculation, within rounding.
7. Detection uses integers alone and a small, constant amount of state, and gets through an hour of
   audio in a few seconds.

## Other rules
- A command that's missing from four blocks in a row, whether by a pause or under a burst of noise,
  is a new command when it comes back.
- A steady offset in the samples is energy like any other noise, so a large one hides commands.
- The simulated wire panics if a signal would run past its end, or isn't a number.
- `start_time` stops at the longest Duration, after about 36,000 years. `start` goes on counting.
