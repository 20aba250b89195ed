// Runs that are short, or that change their speed.

import entrain { Note, listen }
import ./music { chords, expect_on, playing, tapping }

// Plays 20 clicks and then the notes, in which the beat has to be kept up to some time.
fn expect_kept(period_ms: Int, notes: [Note], last_ms: Int) {
  report = listen(playing(0, 19 * period_ms, period_ms) + notes)
  expect_on(report.taps, tapping(20 * period_ms, last_ms, period_ms))
  expect report.changes.all(change => change.time_ms < 15 * period_ms)
}

test "a beat is kept when a short run of chords starts on each" {
  (period_ms, last_ms, step_ms, length) = each((800, 63_200, 100, 4), (500, 69_500, 125, 3))
  runs = tapping(20 * period_ms, last_ms, period_ms)
    .flat_map(beat_ms => { playing(beat_ms, beat_ms + (length - 1) * step_ms, step_ms) })

  expect_kept(period_ms, chords(runs, 3), last_ms)
}
