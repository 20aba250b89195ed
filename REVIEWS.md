# Reviews

## 2027-01-09, at 8285c10
Three bugs were found, all in notes or chords of equal strength, such as a score with no dynamics has. Times are in ms, "A to B by C" includes both ends, and each input goes to `listen` with the usual settings. Strengths are 1 unless they're given.

**Tried, with nothing wrong:** clicks and chords with known beats, sudden and gradual changes of their tempo, and silences of up to 69 years. Rule 6 for five minutes at fractional spacings. Rule 7 with long, loud, soft and very fast runs. Study-like pieces with a shifted clock and anticipations from 1 to 200. A million notes, tied notes, taps or oscillators, with tolerances from 0 to the largest, each in about a second or less. README.md's examples and the demo.

### Bugs
1. **Short runs of equal chords on the beat lose the beat.**
   - Input: clicks at 0 to 15,200 by 800. Then for each B from 16,000 to 63,200 by 800, a three-note chord at B, B + 100, B + 200 and B + 300.
   - Right answer: taps at 16,000 to 63,200 by 800. Each run is even, fits the beat, starts on it and has equal strengths, so NOTES.md's rule 7 says that the beat is kept. With lone notes in place of the chords, it is.
   - It did: the taps drift early, into the rests (28,760, 30,341, 31,931). From 33,008 to the end, all 39 are about 200 late, on each run's third chord. No change is recorded.
   - A plain gallop does it too. After clicks at 0 to 9,500 by 500, play three-note chords at B, B + 125 and B + 250, for each B from 10,000 to 69,500 by 500. The leader strays to a period of 670, and from 38,251 on, every tap is half a beat off.
   - Of 295 such figures of three or four chords, at beats of 350 to 900, the beat was lost in 159 with two-note chords, 178 with four-note chords, and none with lone notes.
2. **After an even run changes its speed by a fifth, the model can miss the new beat for a minute.**
   - Input: notes at 0 to 19,750 by 250, and then at 20,000 to 79,800 by 200.
   - Right answer: within a few seconds, a leader that's a whole number of the new steps, such as 400, with taps on the notes. README.md says that a run that doesn't fit the beat still moves it. With 199 in place of 200, it changes to 398 at 26,965, and the second part alone gets 400.
   - It did: after 60 s of exactly even notes, the leader is 470 and no change is recorded. Only 34 of the 124 taps in that time are within 25 of a note, which is about what chance gives. The last are at 78,409, 78,861, 79,316 and 79,810.
   - A minute of steps of 150 and then one of 125 does the same: the leader ends at 446, and none of the last 102 taps is within 25 of a note.
3. **The scale of the strengths can change the beat.**
   - Input: clicks of strength 100 at 0 to 15,200 by 800. Then three-note chords at 16,000 to 39,900 by 100, whose strengths are 60, 70 and 80, listed in that order and in reverse by turns. Then play it again with every strength divided by 127, or by 100.
   - Right answer: the same both times, since README.md says that strengths can be on any scale. Every chord is the same, so rule 7 keeps the beat of 800.
   - It did: with whole numbers, a leader of 800, no change and 48 taps. Divided, a change to 400 at 18,700, and 75 taps.
   - Of 300 drawn runs of one chord with its notes in any order, all kept the beat with MIDI's velocities, and 25 lost it when those were divided by 127.

### Known gaps, for the owner to decide
- **The leader can move to another beat with no change recorded, whatever `hold_ms` is.** README.md allows this, but SPEC.md says that the pulse changes only after a rival has stayed ahead. Play three-note chords at 0 to 9,500 by 500, and then at B and B + 375 for each B from 10,000 to 39,500 by 500. The taps go 17,000, 17,487, 17,886, 18,373, and stay a quarter of a beat early, even with a `hold_ms` of 1,000,000,000. The tempo never changed, and `score_changes` has no change of the model's to pair with a listener's.
- **A run of lone notes that enters off the beat often loses it,** as README.md says. That happened in 86 of 600 drawn runs.
- **A short forecast drops more taps with an anticipation,** as README.md warns. On 60 clicks 1,000 apart, with a preferred period of 250 and `coast_beats` of 2, there are 135 taps with an anticipation of 0, and 115 with 200. With the usual 8 beats, none is lost.

## 2027-01-09, at a08244c
A second review of the same code, which looked where the first didn't, and found four more bugs. The first review's three are still open. Inputs are written as above, and go to `listen` with the usual settings.

**Tried, with nothing wrong:** clicks at every spacing from 251 to 3,000, and 19 other choices of hold, warm-up, memory, forecast and bank, of which only memories of 100 and 300 ms missed the beat. Pauses of up to 3 s in a steady beat. Sudden drops to 15% of the strength. Chords of up to 40 notes, struck or rolled over up to 60 ms. Anticipations from 0 to 200 on clicks. README.md's mean F-measures for the performances of tests/listening.tests hold on 1,000 new seeds each, to within 0.01 or better than stated.

### Bugs
1. **Strong accents in quick chords are missed, and the taps settle on a soft chord.**
   - Input: clicks of strength 100 at 0 to 9,500 by 500. Then four-note chords at 10,000 to 69,875 by 125. Their notes have a strength of 70, but of 100 at 10,250 to 69,750 by 500.
   - Right answer: within some seconds, taps on the accents. README.md says that in a run "any difference is heard as an accent", and that accents still move the beat. With lone notes or two-note chords, every tap from 16,251 on is on one.
   - It did: no tap in the whole minute is within 100 of an accent. From 16,126 on, they're on the soft chord before it, which isn't the old beat either. No change is recorded, and ten minutes of it end the same way.
   - Six-note chords of 50 and 100 do the same, though each accent is twice as strong. Three-note chords follow the accents if the soft notes are 90 or 60, but not if they're 80, 75 or 70.
   - It needs no earlier beat. Play four-note chords at 0 to 59,850 by 175, of strength 80, but of 100 at each multiple of 700. The taps end one chord before the accents, and a listener on those gets an F-measure of 0. With lone notes, it's 1.
2. **A softer pickup note takes the taps away from the beat.**
   - Input: clicks of strength 100 at 0 to 83,300 by 700. Before each from 14,000 on, a note of strength 70 comes 100 earlier.
   - Right answer: taps on the clicks. They're the louder notes, the beat was already found on them, and they never move. With a beat of 500 or 600, the same pickups leave the taps within 25 of the clicks.
   - It did: the taps slide early (14,670, 15,358, 16,045, 16,725), and from 18,091 to the end all are on the pickups, 95 to 113 early. No change is recorded. A listener who taps 2,800 to 83,300 by 700 gets an F-measure of 0.17.
   - Of 186 such figures, with beats of 450 to 750 and pickups 50 to 125 early, the taps ended nearer to the pickup in 135 when its strength was 80, in 60 when it was 70, and in none when it was 60. With three-note chords for the pickups and their beats, those counts are 165, 157 and 103.
3. **A beat is lost when an even run goes from four notes a beat to five.**
   - Input: clicks at 0 to 15,200 by 800. Then notes at 16,000 to 28,600 by 200, and at 28,800 to 52,640 by 160.
   - Right answer: a tap at every multiple of 800, and no change. Both runs are even, fit the beat, start on it and have equal strengths, so NOTES.md's rule 7 keeps it. Either run alone does, and so does 100 in place of 160.
   - It did: a change to a period of 480 at 38,720, which lasts to the end, with 23 taps off the beat.
   - At beats of 360 to 900, the beat was lost in 277 of 400 pairs of divisions within a ratio of 1.25, such as 4 and 5 or 6 and 5, and in none of the other 1,130. This may go with the first review's bug 2, where the new run doesn't fit.
4. **The first rival is often the leader over again.**
   - Input: three-note chords at 0 to 15,280 by 382.
   - Right answer: rivals that are other ways to hear it. SPEC.md says that oscillators that agree are merged, and README.md puts that at 5% in tempo and 15% of a beat.
   - It did: the leader has a period of 382.2 and a beat at 15,280. The first rival has 379.6 and the same beat, with 96% of the leader's score. So a plain beat looks like a close contest, and a real rival loses its place among the three.
   - On the study's 200 pieces, the first rival is within those limits of the leader after 22% of the notes, and in 42 of the final reports.
   - Now and then it's recorded as a change of mind. With three-note chords at 0 to 13,300 by 700 and 14,230 to 34,530 by 700, the change at 18,430 is from a period of 713 and a beat at 18,435 to 703 and 18,434. README.md says that merging with a rival that the leader has come to agree with isn't a change. On the study's pieces, 1 of 519 changes is like that.

### Known gaps, for the owner to decide
- **A listener's sudden change of tempo by 1.2 to 1.23 isn't found,** even with perfect taps. After taps at 0 to 10,000 by 500, going on by any of 601 to 617, or of 405 to 416, gives no change. That follows NOTES.md's exact rule, but README.md's "over 1.2 times" leads one to expect a change.
- **A listener's change can be paired with a farther change of the model's, while a nearer one goes unpaired,** as README.md allows. That skews the mean lag, and more so with a short hold, which matters to a study that compares holds. On pieces like the study's with five times as many changes of tempo, it happened in 5 of 911 pairs with the usual hold, 19 of 1,103 with 500, and 53 of 1,200 with 0.
- **`coast_beats` can't be used to mean "for ever",** as README.md warns. With 100,000,000, six clicks take 760 MB. With 1,000,000, a three-minute piece takes 0.1 s, or 1.3 s if each note's release is passed as a note of strength 0.
