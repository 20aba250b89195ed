// Music with no two notes within 40 ms keeps its answers, unless a change is meant to move them.

import entrain { Note, Settings, listen }
import random
import ./music { any_on_beat_settings, one_of }

// Stretches of equal or uneven notes, some of them even runs, that start on and off the beat.
fn lone_notes(edit rng: random.Rng) -> List<Note> {
  var notes = List<Note>(), time_ms = 0
  for _ in 0..8 {
    step_ms = one_of(edit rng, [41, 125, 500, rng.between(41, 275), rng.between(275, 900)])
    (unevenness, unevenness_ms) = (one_of(edit rng, [0.0, 0.0, 1.0]), one_of(edit rng, [0, 9]))
    time_ms += rng.below(600)
    for _ in 0..rng.below(25) {
      time_ms += step_ms + rng.between(0, unevenness_ms)
      notes.push(Note { time_ms, strength: 1.0 + unevenness * rng.float() })
    }
  }

  notes
}

test "lone notes get exactly the reports that they're known to" {
  set_time_limit(120s)
  var checksum: u64 = 0
  for seed in 0..200 {
    var rng = random.new(seed)
    settings = if seed % 2 == 0 { Settings {} } else { any_on_beat_settings(edit rng, 65) }
    report = listen(lone_notes(edit rng), [], settings)
    text = "{report.taps} {report.continuation} {report.changes} {report.rivals}"
    for byte in text.bytes { checksum = checksum *% 31 +% u64(byte) }
    checksum = checksum +% (report.leader?.period_ms else 0.0).bits()
  }

  expect checksum == 2_081_457_992_185_461_862
}
