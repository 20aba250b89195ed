// Rhythms that the other tests play.

import entrain { Note, Settings, Tracker }
import random

pub fn metronome(from_ms: Int, period_ms: Int, count: Size) -> List<Note> {
  List.filled_by(count, beat => Note { time_ms: from_ms + beat * period_ms })
}

// Repeats a pattern with a character for each step: X is loud, x is soft and . is a rest.
pub fn drum(from_ms: Int, step_ms: Int, pattern: Str, bars: Size) -> List<Note> {
  var notes = List<Note>()
  for step, mark in pattern.repeat(bars).bytes {
    if mark == '.' { continue }
    strength = if mark == 'X' { 1.0 } else { 0.6 }
    notes.push(Note { time_ms: from_ms + step * step_ms, strength })
  }

  notes
}

// Stretches of steady playing at unrelated tempos, with chords, drum rolls and long silences.
pub fn restless(seed: Int) -> List<Note> {
  var rng = random.new(seed), notes = List<Note>(), time_ms = rng.between(-9000, 9000)
  for _ in 0..6 {
    step_ms = [0, 1, 4000, rng.between(100, 900), rng.between(300, 700)][
      rng.weighted([1.0, 1.0, 1.0, 4.0, 4.0]) else panic("there are weights")
    ]
    for _ in 0..rng.between(1, 20) {
      time_ms += step_ms + rng.below(step_ms / 10 + 1)
      notes.push(Note { time_ms, strength: 0.5 + rng.float() })
    }
  }

  notes
}

pub fn after(notes: [Note], settings: Settings = Settings {}) -> Tracker {
  var tracker = Tracker.new(settings)
  for note in notes { tracker.hear(note) }
  tracker
}
