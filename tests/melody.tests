// Chords on the beat, with a louder melody between them.

import entrain { Note, listen }
import ./music { chords, expect_on, playing, tapping, together }

fn expect_kept(notes: [Note], beats: [Int]) {
  report = listen(notes)
  expect_on(report.taps, beats)
  expect report.changes.is_empty()
}

// Plays a lone note this long after each beat.
fn after_each(beats: [Int], delays_ms: [Int], strength: F64) -> List<Note> {
  beats.flat_map(beat_ms => delays_ms.map(ms => Note { time_ms: beat_ms + ms, strength }))
}

test "the taps stay on the chords when a melody enters a sixteenth after them" {
  notes = together(chords(playing(0, 50_000, 500, 70.0), 4), playing(10_125, 50_125, 500, 90.0))
  expect_kept(notes, tapping(10_000, 50_000, 500))
}

test "so they do if it has the last sixteenth too" {
  melody = after_each(tapping(12_000, 47_400, 600), [150, 450], 100.0)
  notes = together(chords(playing(0, 47_400, 600, 80.0), 6), melody)
  expect_kept(notes, tapping(12_000, 47_400, 600))
}

test "the taps find struck or rolled chords under a melody that's there from the start" {
  (period_ms, last_ms, size, roll_ms) = each((500, 29_500, 3, 0), (480, 37_920, 4, 5))
  sixteenths = tapping(period_ms / 4, 3 * period_ms / 4, period_ms / 4)
  notes = together(
    chords(playing(0, last_ms, period_ms, 60.0), size, roll_ms),
    after_each(tapping(0, last_ms, period_ms), sixteenths, 80.0),
  )
  expect_kept(notes, tapping(10 * period_ms, last_ms, period_ms))
}
