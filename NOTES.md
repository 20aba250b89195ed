# Notes

## Open questions
- SPEC.md doesn't say when a pulse that bends with the music has become another pulse. Here the leader gathers around its own best oscillator at every note, and that isn't a change of mind. Only a move to an oscillator outside its group is one. So with a very long `hold_ms`, a leader that no note supports can still drift onto the music's beat with no change recorded.
- **Does rule 4 allow that drift to reach a rival that's still waiting?** Today it can, whatever `hold_ms` is. On the study's 200 pieces with the usual settings, the leader jumps by over 15% of a beat onto a waiting rival 59 times, in 50 pieces, beside 533 recorded changes. A jump of over a quarter of a beat can also lose a tap (1 in 60,000). Each note of a chord is a step: after 20 clicks 500 ms apart from time 0, a four-note chord at 9,900 ms takes the leader's period to 398 ms. Long random chords have moved it by half a beat. Keeping waiting rivals out of the leader's group still leaves 28 such jumps, and adds 230 changes between pulses that agree. A cure would also have to limit a chord's pull, which changes nearly every answer, so it's left to the owner.
- Should a tolerance of about a beat or more be refused, or should the pairs be those with the least total distance? Today the earliest taps that are close enough are paired. A listener who taps 20 ms before every 500 ms beat, from the first note on, has a mean asynchrony of -20 ms at the usual tolerance, and -506 ms at a tolerance of 1,000.
- Should the model be retuned for fast, even notes? With equal strengths 80 to 140 ms apart, the notes drag the slowest oscillators along, and the leader is a pulse of 1.3 to 2.2 s where a listener would tap every few notes.
- "Each human tap matches at most one" is read both ways: no predicted tap is matched twice either.
- "Tap times are strictly increasing whole milliseconds" is applied to listeners' taps too, so a repeated or unsorted one is refused.
- A listener's taps during the model's warm-up count as taps that it missed. A lab that wants to leave those out has to trim them.

## Rules that must always hold
1. No prediction peeks ahead: a tap depends only on notes that sounded before it.
2. Predicted taps are whole milliseconds, and each is later than the one before.
3. No tap is counted twice: a human tap matches at most one predicted tap, and the other way round.
4. The leading pulse changes only after a rival has stayed ahead of it for the chosen time.
5. Bad input is refused with a reason, and leaves the model as it was.

## Other rules
- Who is ahead is judged only when a note sounds, so the lead changes only at a note. A tie isn't ahead.
- If several rivals have waited long enough, the strongest wins. After a change, every rival's wait starts again.
- The first leader is the best pulse at the end of the warm-up. It isn't a change, and needn't wait for `hold_ms`.
- The warm-up leaves out any gap between notes that's longer than both `memory_ms` and the slowest beat that an oscillator can bend to (3 s with the usual settings). So notes that are all that far apart get no pulse.
- The leader outlasts any silence, so use a new tracker for each piece.
- A note's weight is the cube of its strength over the loudest recent one, which fades by `memory_ms`. A note of strength 0 is checked and then ignored.
- The notes of a chord are heard one after another, in the order given.
- A tap is left out if it would come less than half a beat after the one before.
- If a tap was due within a quarter of a beat, and a note pulls its beat into the past, it's tapped 1 ms after that note. A beat that jumps there from further off isn't tapped.
- A report's taps end half a beat after the last note. The later ones are its `continuation`, and aren't compared with listeners.
- If two taps could have the same partner and no other, the nearer one gets it.
- If no taps match, precision, recall and F-measure are 0, even if both lists are empty.
- An oscillator's starting period is from 10 ms to 1,000 s, and it can bend to between 2/3 and 3/2 of that.
