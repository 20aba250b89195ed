// Whole pieces, and how well the model hears them.

import entrain { BadNote, Note, Settings, TapOutOfOrder, listen }
import random
import ./music { after, drum, metronome }

test "a report has what a tracker has after the same notes" {
  notes = drum(0, 220, "Xx", 24) + drum(10_560, 220, "Xxx", 24)
  settings = Settings { hold_ms: 900 }
  report = listen(notes, settings: settings, rival_count: 2)
  tracker = after(notes, settings)
  expect report.leader == tracker.leader() and report.rivals == tracker.rivals(2)
  expect report.changes == tracker.changes and report.changes.size == 1
  expect report.taps + report.continuation == tracker.taps() and report.listeners.is_empty()
}

test "each listener gets their own agreement, over the length of the music" {
  on_beat = List.filled_by(15, beat => 2470 + 500 * beat)
  half_time = List.filled_by(8, beat => 2500 + 1000 * beat)
  off_beat = on_beat.map(tap => tap + 250)
  report = listen(metronome(0, 500, 20), [on_beat, half_time, off_beat])
  expect report.taps.size == 15 and report.continuation.size == 8
  expect report.listeners.map(each => each.f_measure) == [1.0, 16.0 / 23.0, 0.0]
  expect (report.listeners[0].mean_asynchrony_ms else 0.0).is_near(-30.0, 3.0)
  expect listen(metronome(0, 500, 20), [on_beat], tolerance_ms: 10).listeners[0].f_measure == 0.0
}

test "no music gives an empty report" {
  report = listen([], [[100]])
  expect report.leader is none and report.rivals.is_empty() and report.taps.is_empty()
  expect report.listeners[0].recall == 0.0
}

test "a piece with a bad note or a bad tap is refused" {
  expect listen([Note { time_ms: 5 }, Note { time_ms: 4 }]) fails BadNote { .. }
  expect listen([], [[2, 2]]) fails TapOutOfOrder { .. }
}

// What a player may do in one beat, with a character for each sixteenth.
const figures = ["x...", "x...", "x...", "x.x.", "x.x.", "x..x", "xxxx", "x.xx", "....", "..x."]

// How each style plays, and the least mean F-measure that the model should get on it.
table Style    | accent: F64 | speeding_up: F64 | rubato: F64 | floor: F64 {
  accented     | 0.25        | 0.0              | 0.0         | 0.95
  deadpan      | 0.0         | 0.0              | 0.0         | 0.85
  accelerating | 0.25        | 0.33             | 0.0         | 0.9
  swaying      | 0.25        | 0.0              | 0.05        | 0.85
}

// Returns the notes of 64 beats with human timing, and the beats that were meant, from the sixth
// on.
fn perform(style: Style, seed: Int) -> (List<Note>, List<Int>) {
  var rng = random.new(seed), notes = List<Note>(), beats = List<Int>(), beat_ms = 0.0
  first_period_ms = 480.0 + 270.0 * rng.float()
  for beat in 0..64 {
    sway = 1.0 + style.rubato * (F64(beat) * 0.4).sin()
    period_ms = first_period_ms * sway * (1.0 - style.speeding_up * F64(beat) / 64.0)
    if beat >= 5 { beats.push(beat_ms.to_int() else panic("it's finite")) }
    for step, mark in figures[rng.below(figures.size)].bytes {
      if mark == '.' { continue }
      time_ms = (beat_ms + F64(step) * period_ms / 4.0).to_int() else panic("it's finite")
      strength = 0.45 + 0.2 * rng.float() + if step == 0 { style.accent } else { 0.0 }
      notes.push(Note { time_ms: time_ms + rng.between(-20, 20), strength })
    }

    beat_ms += period_ms
  }

  (notes, beats)
}

test "the model finds the beat that a player meant" {
  style = each(Style.all)
  var total = 0.0
  for seed in 0..20 {
    (notes, beats) = perform(style, seed)
    total += listen(notes, [beats]).listeners[0].f_measure
  }

  expect total / 20.0 >= style.floor
}
