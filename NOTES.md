# Notes

## Open questions
- SPEC.md doesn't say when a pulse that bends with the music has become another pulse. Here the leader may speed up or slow down by small steps, at any note, and that isn't a change of mind. Only a move to oscillators that disagree with it is one.
- "Each human tap matches at most one" is read both ways: no predicted tap is matched twice either.

## Rules that must always hold
1. No prediction peeks ahead: a tap depends only on notes that sounded before it.
2. Predicted taps are whole milliseconds, and each is later than the one before.
3. No tap is counted twice: a human tap matches at most one predicted tap, and the other way round.
4. The leading pulse changes only after a rival has stayed ahead of it for the chosen time.
5. Bad input is refused with a reason, and leaves the model as it was.
