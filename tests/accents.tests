// Accents among quick chords.

import entrain { Note, listen }
import ./music { chords, expect_on, playing, tapping }

// Gives a strength of 100 to the notes at these times.
fn accented(notes: [Note], times_ms: [Int]) -> List<Note> {
  notes.map(note => if times_ms.has(note.time_ms) {
    Note { ..note, strength: 100.0 }
  } else {
    note
  })
}

test "the taps move from the old beat to the accents in quick chords" {
  (size, soft) = each((4, 70.0), (3, 70.0), (6, 50.0))
  run = accented(playing(10_000, 69_875, 125, soft), tapping(10_250, 69_750, 500))
  report = listen(playing(0, 9500, 500, 100.0) + chords(run, size))
  expect_on(report.taps, tapping(25_250, 69_750, 500))
}

test "the accents in quick chords are found with no earlier beat" {
  run = accented(playing(0, 59_850, 175, 80.0), tapping(0, 59_850, 700))
  expect_on(listen(chords(run, 4)).taps, tapping(20_300, 59_500, 700))
}
