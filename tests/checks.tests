// What the other tests expect of taps.

import entrain { Note, Report }

// There's one tap near each of the beats, and no other at all.
pub fn expect_near(taps: [Int], beats: [Int], tolerance_ms: Int) {
  expect taps.size == beats.size
  for at, tap in taps { expect (tap - beats[at]).abs() <= tolerance_ms }
}

// There's one tap near each of the beats, and no other from the first to the last.
pub fn expect_on(taps: [Int], beats: [Int], tolerance_ms: Int = 25) {
  (first_ms, last_ms) = (beats[0] - tolerance_ms, beats[beats.size - 1] + tolerance_ms)
  expect_near(taps.filter(tap => first_ms <= tap <= last_ms), beats, tolerance_ms)
}

// The taps are on the beats, and there's no change of mind, or none from some time on.
pub fn expect_kept(
  report: Report,
  beats: [Int],
  tolerance_ms: Int = 25,
  settled_ms: Int = Int.min_value(),
) {
  expect_on(report.taps, beats, tolerance_ms)
  expect report.changes.all(change => change.time_ms < settled_ms)
}

// With the usual settings, each of the beats has a tap within 60 ms.
pub fn are_tapped(beats: [Int], notes: [Note]) -> Bool {
  taps = entrain.listen(notes).taps
  beats.all(beat_ms => taps.any(tap => (tap - beat_ms).abs() <= 60))
}
