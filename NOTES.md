# Notes

## Open questions
- SPEC.md doesn't say when a pulse that bends with the music has become another pulse. Here the leader gathers around its own best oscillator at every note, and that isn't a change of mind. Only a move to an oscillator outside its group is one. So with a very long `hold_ms`, a leader that no note supports can still drift onto the music's beat with no change recorded.
- Should a large step of that kind count as a change? Each note of a chord is a step, so they add up in no time. On 500 of the study's pieces with the usual settings, the leader's beat jumped by over 15% at one note in 3,700, and by up to 28%. One chord moved it by up to 32% of a beat, or 28% in period. With long random chords and a very long `hold_ms`, that reached half a beat, or 60%. Limiting it would change the model's answers, so it's left to the owner.
- "Each human tap matches at most one" is read both ways: no predicted tap is matched twice either.
- "Tap times are strictly increasing whole milliseconds" is applied to listeners' taps too, so a repeated or unsorted one is refused.
- A listener's taps during the model's warm-up count as taps that it missed. A lab that wants to leave those out has to trim them.

## Rules that must always hold
1. No prediction peeks ahead: a tap depends only on notes that sounded before it.
2. Predicted taps are whole milliseconds, and each is later than the one before.
3. No tap is counted twice: a human tap matches at most one predicted tap, and the other way round.
4. The leading pulse changes only after a rival has stayed ahead of it for the chosen time.
5. Bad input is refused with a reason, and leaves the model as it was.

## Other rules
- Who is ahead is judged only when a note sounds, so the lead changes only at a note. A tie isn't ahead.
- If several rivals have waited long enough, the strongest wins. After a change, every rival's wait starts again.
- The first leader is the best pulse at the end of the warm-up. It isn't a change, and needn't wait for `hold_ms`.
- The warm-up leaves out any gap between notes that's longer than both `memory_ms` and the slowest beat that an oscillator can bend to (3 s with the usual settings). So notes that are all that far apart get no pulse.
- The leader outlasts any silence, so use a new tracker for each piece.
- A note's weight is the cube of its strength over the loudest recent one, which fades by `memory_ms`. A note of strength 0 is checked and then ignored.
- The notes of a chord are heard one after another, in the order given.
- A tap is left out if it would come less than half a beat after the one before.
- If a note pulls a beat that was about to be tapped into the past, it's tapped 1 ms after that note.
- A report's taps end half a beat after the last note. The later ones are its `continuation`, and aren't compared with listeners.
- If two taps could have the same partner and no other, the nearer one gets it.
- If no taps match, precision, recall and F-measure are 0, even if both lists are empty.
- An oscillator's starting period is from 10 ms to 1,000 s, and it can bend to between 2/3 and 3/2 of that.
