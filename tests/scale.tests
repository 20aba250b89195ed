// Strengths can be on any scale.

import entrain { Note, listen }
import ./music { expect_on, playing, tapping }

fn divided(notes: [Note], scale: F64) -> List<Note> {
  notes.map(note => Note { ..note, strength: note.strength / scale })
}

test "a run of one chord keeps the beat, in whatever order its notes are listed" {
  run = tapping(16_000, 39_900, 100).flat_map(time_ms => {
    strengths = if time_ms % 200 == 0 { [60.0, 70.0, 80.0] } else { [80.0, 70.0, 60.0] }
    strengths.map(strength => Note { time_ms, strength })
  })

  report = listen(divided(playing(0, 15_200, 800, 100.0) + run, each(1.0, 100.0, 127.0)))
  expect report.changes.is_empty()
  expect_on(report.taps, tapping(16_000, 39_200, 800))
}
