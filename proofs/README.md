# The proofs
Start with ../proved.stet, which states the laws. Nothing in this folder is part of a running
detector. Each group below builds on the ones after it, so read down only as far as you need to.

**From blocks to reports.** These are parts of proved.stet, and hold its lemmas.

| File | What it shows |
|-|-|
| runs.stet | A long enough run of blocks is reported once, and a shorter one isn't. |
| holding.stet | A command is held until it's first gone, and isn't repeated before that. |
| clicks.stet | A pause with clicks has a lull in it. |
| history.stet | The history in ../model.stet has a reading for each block. |
| blocks.stet | What the next group shows of one block holds of each block of some samples. |

**From a sound to one block.** Each of these also defines a sound that the laws speak of, as
`is_clear` does. clear.stet is the best one to read first.

| File | What it shows |
|-|-|
| clear.stet | A clear command counts. |
| quiet.stet | A quiet block is idle, and nothing counts in one that's half quiet. |
| senders.stet | Two senders aren't crossed. |
| under_drone.stet | For a pumpside detector, a command that's clear under drone counts. |
| drone.stet | For a pumpside detector, nothing counts in drone alone. |

**What the filters measure.**

| File | What it shows |
|-|-|
| leftovers.stet | What's left of ideal tones and a little noise is close to what the tones leave. |
| gain.stet | Setting low sounds aside is linear, and makes nothing much louder. |
| sounds.stet | Each filter picks up most of its own tone, and little of the others. |
| loudness.stet | Limits on how loud signals are can be added and divided. |
| tones.stet | The filters can't find much more energy than a signal has. |
| agreement.stet | The filters agree with a Fourier calculation. It's a part of ../goertzel.stet. |

**What the build works out,** for each whole number of hertz.

| File | What it has |
|-|-|
| shapes.stet | It has limits on how much what's left of a wave overlaps each tone. |
| overlaps.stet | It has the same limits for a whole wave that's a little off pitch. |
| waves.stet | It has the pair of waves and the check of an overlap that those two share. |

**The mathematics** is in signals.stet (sums of signals), lanes.stet (the eight tones by number),
fourier.stet (sines, cosines and Fourier sums) and lengths.stet (square roots).

A proof has no real numbers, so each quantity is scaled up to an integer.
- In a wave or an amplitude, `unit` stands for 1. In a signal, `unit * unit` stands for one step.
- An overlap is counted in specks, which are hundred-millionths of a tone's overlap with itself.
  Most limits are given in thousandths, so they're multiplied by `mil` to make specks.

`stet prove` saves a proof in found/ if it took a long search. Commit what it saves there.
