// Fast notes and chords.

import entrain { Note, Report, listen }
import ./music { chords, metronome }

// The longest time with no tap, from some time to the last note.
fn longest_wait_ms(report: Report, from_ms: Int, notes: [Note]) -> Int {
  end_ms = notes[notes.size - 1].time_ms
  times = [from_ms].list() + report.taps.filter(tap => from_ms < tap < end_ms) + [end_ms]
  List.filled_by(times.size - 1, at => times[at + 1] - times[at]).max() else 0
}

test "30 seconds of sixteenths or quick chords are tapped to the end" {
  (step_ms, size) = each((125, 1), (200, 2), (180, 4), (250, 6))
  notes = chords(metronome(0, step_ms, 30_000.ceil_div(step_ms)), size)
  report = listen(notes)
  expect 300.0 <= (report.leader?.period_ms else 0.0) <= 900.0
  expect report.taps.size >= 30 and longest_wait_ms(report, 2000, notes) < 2000
}

test "a run of sixteenths in a steady piece is tapped on its beats" {
  report = listen(metronome(0, 500, 20) + metronome(10_000, 125, 80) + metronome(20_000, 500, 20))
  expect report.changes.is_empty()
  for beat_ms in 3000..=29_500 by 500 {
    expect report.taps.count(tap => (tap - beat_ms).abs() <= 20) == 1
  }
}
