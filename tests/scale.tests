// Strengths can be on any scale.

import entrain { Note, listen }
import random
import ./checks { expect_kept }
import ./music { one_of, playing, tapping }

fn divided(notes: [Note], scale: F64) -> List<Note> {
  notes.map(note => Note { ..note, strength: note.strength / scale })
}

test "a run of one chord keeps the beat, in whatever order its notes are listed" {
  run = tapping(16_000, 39_900, 100).flat_map(time_ms => {
    strengths = if time_ms % 200 == 0 { [60.0, 70.0, 80.0] } else { [80.0, 70.0, 60.0] }
    strengths.map(strength => Note { time_ms, strength })
  })

  report = listen(divided(playing(0, 15_200, 800, 100.0) + run, each(1.0, 100.0, 127.0)))
  expect_kept(report, tapping(16_000, 39_200, 800))
}

// These strengths often tie, alone or added up, or are just on the ratio of a grace note or a
// pickup.
test "the scale moves no tap" (seed: Int) {
  var rng = random.new(seed), notes = playing(-9500, 0, 500, 100.0), time_ms = 0
  for _ in 0..10 {
    step_ms = one_of(edit rng, [100, 125, 250, 500])
    var strengths = List.filled_by(rng.between(1, 4), _ => {
      one_of(edit rng, [40.0, 50.0, 60.0, 70.0, 72.0, 75.0, 90.0, 100.0])
    })

    for _ in 0..rng.between(1, 12) {
      time_ms += step_ms
      rng.shuffle(edit strengths)
      for at, strength in strengths { notes.push(Note { time_ms: time_ms + 5 * at, strength }) }
    }
  }

  expect listen(divided(notes, F64(rng.between(3, 200)))).taps == listen(notes).taps
}
