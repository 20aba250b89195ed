# Reviews

## 2027-01-09, at 8285c10
Three bugs were found, all in notes or chords of equal strength, such as a score with no dynamics has. Times are in ms, "A to B by C" includes both ends, and each input goes to `listen` with the usual settings. Strengths are 1 unless they're given.

**Tried, with nothing wrong:** clicks and chords with known beats, sudden and gradual changes of their tempo, and silences of up to 69 years. Rule 6 for five minutes at fractional spacings. Rule 7 with long, loud, soft and very fast runs. Study-like pieces with a shifted clock and anticipations from 1 to 200. A million notes, tied notes, taps or oscillators, with tolerances from 0 to the largest, each in about a second or less. README.md's examples and the demo.

### Bugs
1. **Short runs of equal chords on the beat lose the beat.**
   - Input: clicks at 0 to 15,200 by 800. Then for each B from 16,000 to 63,200 by 800, a three-note chord at B, B + 100, B + 200 and B + 300.
   - Right answer: taps at 16,000 to 63,200 by 800. Each run is even, fits the beat, starts on it and has equal strengths, so NOTES.md's rule 7 says that the beat is kept. With lone notes in place of the chords, it is.
   - It did: the taps drift early, into the rests (28,760, 30,341, 31,931). From 33,008 to the end, all 39 are about 200 late, on each run's third chord. No change is recorded.
   - A plain gallop does it too. After clicks at 0 to 9,500 by 500, play three-note chords at B, B + 125 and B + 250, for each B from 10,000 to 69,500 by 500. The leader strays to a period of 670, and from 38,251 on, every tap is half a beat off.
   - Of 295 such figures of three or four chords, at beats of 350 to 900, the beat was lost in 159 with two-note chords, 178 with four-note chords, and none with lone notes.
2. **After an even run changes its speed by a fifth, the model can miss the new beat for a minute.**
   - Input: notes at 0 to 19,750 by 250, and then at 20,000 to 79,800 by 200.
   - Right answer: within a few seconds, a leader that's a whole number of the new steps, such as 400, with taps on the notes. README.md says that a run that doesn't fit the beat still moves it. With 199 in place of 200, it changes to 398 at 26,965, and the second part alone gets 400.
   - It did: after 60 s of exactly even notes, the leader is 470 and no change is recorded. Only 34 of the 124 taps in that time are within 25 of a note, which is about what chance gives. The last are at 78,409, 78,861, 79,316 and 79,810.
   - A minute of steps of 150 and then one of 125 does the same: the leader ends at 446, and none of the last 102 taps is within 25 of a note.
3. **The scale of the strengths can change the beat.**
   - Input: clicks of strength 100 at 0 to 15,200 by 800. Then three-note chords at 16,000 to 39,900 by 100, whose strengths are 60, 70 and 80, listed in that order and in reverse by turns. Then play it again with every strength divided by 127, or by 100.
   - Right answer: the same both times, since README.md says that strengths can be on any scale. Every chord is the same, so rule 7 keeps the beat of 800.
   - It did: with whole numbers, a leader of 800, no change and 48 taps. Divided, a change to 400 at 18,700, and 75 taps.
   - Of 300 drawn runs of one chord with its notes in any order, all kept the beat with MIDI's velocities, and 25 lost it when those were divided by 127.

### Known gaps, for the owner to decide
- **The leader can move to another beat with no change recorded, whatever `hold_ms` is.** README.md allows this, but SPEC.md says that the pulse changes only after a rival has stayed ahead. Play three-note chords at 0 to 9,500 by 500, and then at B and B + 375 for each B from 10,000 to 39,500 by 500. The taps go 17,000, 17,487, 17,886, 18,373, and stay a quarter of a beat early, even with a `hold_ms` of 1,000,000,000. The tempo never changed, and `score_changes` has no change of the model's to pair with a listener's.
- **A run of lone notes that enters off the beat often loses it,** as README.md says. That happened in 86 of 600 drawn runs.
- **A short forecast drops more taps with an anticipation,** as README.md warns. On 60 clicks 1,000 apart, with a preferred period of 250 and `coast_beats` of 2, there are 135 taps with an anticipation of 0, and 115 with 200. With the usual 8 beats, none is lost.
