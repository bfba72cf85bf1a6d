# Notes

## Rules that must always hold
Where a rule promises that a command is reported, for a detector for one sluice that means a command
for its sluice. Where it speaks of what's been reported, that means by the same detector.

1. A clear command is reported exactly once, with the time it began. For a pumpside detector, so is
   one that's clear under drone. The one exception is that if I send it twice, and noise carries
   both its tones through the pause, the two are reported as one. To a detector for one sluice,
   other sluices' commands are such noise.
2. A burst that's too short is ignored. That's 40 ms or less on a quiet wire, and 30 ms elsewhere.
   But bursts of the same command that are close together may be reported, as one command with
   dropouts.
3. Two tones count only when they hold most of a block's energy and are reasonably balanced. For a
   pumpside detector, that may be most of what's left once low sounds are set aside.
4. I get the same reports however I divide the samples between calls.
5. The accumulators never overflow, even at full volume.
6. The measured energies agree with a direct Fourier calculation, within rounding. For a pumpside
   detector, it may be what's left that agrees.
7. Detection uses integers alone and a constant amount of state, at most 512 bytes, and gets through
   an hour of audio in a few seconds.
8. Two senders who would each be clear alone never make one's sluice carry out the other's action.
   For a pumpside detector, nor do two who would each be clear under drone.
9. While a reported command keeps sounding, and no other is reported, it's never reported a second
   time, whatever else is on the wire. It doesn't keep sounding through a lull, as README.md defines
   that. A dropout of 20 ms repeats nothing.
10. A clear command that I send again after 50 ms of quiet is reported again.
11. Nothing is reported that hasn't counted in five blocks in a row from its start.
12. For a pumpside detector, a wire that's quiet apart from drone is as good as quiet, if the
    command in question would be clear under that drone.
13. A pumpside detector never reports drone alone, however loud, so long as it doesn't clip.
14. A report arrives at most 60 ms after its start, and its start is never negative.
15. A plain detector that's made with no sluice reports exactly what it did before there were
    pumpside ones, on any samples, except that a lull releases a command.
16. In the survey, a pumpside detector hides at most 1% of commands down to 9 dB below the pump, and
    at most 2 in 100 more than a plain one in hiss and in chatter. It reports nothing in five hours
    each of hiss, the pump, chatter, and chatter with an equally loud pump.
17. A detector for one sluice never reports another sluice's command, on any samples. Its sluice
    never changes.
18. A detector for one sluice counts and confirms a command by the rules for its kind, and counts a
    start from the first sample that it was fed. It's no slower than one with no sluice.
19. A detector of either kind that's made with no sluice reports exactly what it did before one
    could be named, apart from the changes to releasing that rules 20 and 21 need.
20. For a pumpside detector, a mild whistle doesn't keep a clear command held through a pause of 50
    ms or more, and doesn't release one whose tones go on unchanged. That's so with no drone, and
    under unchanging drone of up to thirty times the weaker tone, if nothing clips and there's no
    other sound.
21. A clear command that I send again is reported again after a pause of 70 ms or more that's quiet
    apart from one click, or of 100 ms or more whose clicks begin at least 40 ms apart. Rule 12
    applies to such a pause.
22. Another sluice's command doesn't release the one that a detector for one sluice holds. The price
    is in rule 1's exception. If I send a command twice with only another sluice's between, and that
    one is loud and off pitch enough to carry both its tones, a detector for the sluice reports it
    once, where one with no sluice reports it twice. 50 ms of quiet before the second avoids that.

## Other rules
- Carrying a command out twice is worse than losing a repeat.
- When two senders talk at once, losing a command is better than carrying out a wrong one. That's
  worth what the lead of 13 costs in hiss and at four times full volume.
- I won't accept a false command in return for better hearing beside a pump.
- To a plain detector, a steady offset in the samples is energy like any other noise, so a large one
  hides commands.
- The simulated wire panics if a signal would run past its end, or isn't a number.
- `start_time` stops at the longest Duration, after about 36,000 years. `start` goes on counting.
