// Rules about many calls. This file is only here for its proofs, and users can't import it.

import ./entrain { Note, Tracker }
import ./model/taps { same_until }

// Whatever is played from some time on, the taps up to that time are those predicted beforehand.
pub fn play_on(edit tracker: Tracker, from_ms: Int, notes: [Note]) {
  require every note in notes { note.time_ms >= from_ms }

  claim same_until((old tracker).taps(), tracker.taps(), from_ms)

  for note in notes {
    invariant same_until((old tracker).taps(), tracker.taps(), from_ms)

    tracker.hear(note)
  }
}
