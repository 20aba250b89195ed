// Softer notes that come just before the beat.

import entrain { listen }
import ./music { chords, expect_on, playing, tapping, together }

test "the taps stay on the clicks when a softer pickup comes before each" {
  (period_ms, strength, size) = each((700, 70.0, 1), (700, 70.0, 3), (600, 80.0, 1))
  last_ms = 119 * period_ms
  pickups = playing(20 * period_ms - 100, last_ms - 100, period_ms, strength)
  notes = chords(together(playing(0, last_ms, period_ms, 100.0), pickups), size)
  report = listen(notes, [tapping(4 * period_ms, last_ms, period_ms)])
  expect_on(report.taps, tapping(20 * period_ms, last_ms, period_ms), 60)
  expect report.changes.is_empty() and report.listeners[0].f_measure >= 0.98
}
