// The package gives exactly the answers of the plain version.

import entrain { Note, Settings, Tracker, compare, listen }
import random
import ../bench/pieces { compose }
import ./music { any_notes, any_settings, chords, one_of }
import ./plain { Plain, plain_agreement }

// Compares all that can be read after every note, and then the report on the whole piece.
fn expect_same(notes: [Note], listeners: [List<Int>], settings: Settings, rival_count: Size) {
  var tracker = Tracker.new(settings), plain = Plain.new(settings)
  for note in notes {
    tracker.hear(note)
    plain.hear(note)
    expect tracker.leader() == plain.leader() and tracker.changes == plain.changes
    expect tracker.rivals(rival_count) == plain.rivals(rival_count)
    expect tracker.taps() == plain.taps
    for after_ms in [note.time_ms - 700, note.time_ms - 1, note.time_ms, note.time_ms + 700] {
      expect tracker.next_tap(after_ms) == plain.next_tap(after_ms)
    }
  }

  expect listen(notes, listeners, settings, 70, rival_count)
    == plain.report(listeners, 70, rival_count)
}

test "the pieces of a study get the plain version's answers" {
  set_time_limit(120s)
  (seed, hold_ms, memory_ms) = each((0, 500, 1000), (1, 1500, 3000), (2, 4000, 8000))
  piece = compose(seed)
  expect_same(piece.notes, piece.listeners, Settings { hold_ms, memory_ms }, 3)
}

test "any settings and notes get the plain version's answers" (seed: Int) {
  var rng = random.new(seed)
  settings = any_settings(edit rng, one_of(edit rng, [0, 1, 2, 16, 17, 64, 65, rng.below(150)]))
  notes = any_notes(edit rng, rng.below(120))
  listener = Set.of(notes.map(note => note.time_ms)).keys()
  expect_same(notes, [listener, []], settings, one_of(edit rng, [0, 1, 3, 3, 1 << 56]))
}

// Drawn strengths are never equal, so the notes above have no even runs.
test "even runs with an accent now and then get the plain version's answers" (seed: Int) {
  var rng = random.new(seed), notes = List<Note>(), time_ms = 0
  settings = any_settings(edit rng, one_of(edit rng, [1, 17, 65]))
  for _ in 0..5 {
    step_ms = one_of(edit rng, [20, 40, 125, 275, rng.between(41, 250), rng.between(250, 900)])
    (size, roll_ms) = (rng.between(1, 4), rng.below(3))
    unevenness_ms = one_of(edit rng, [0, 5, step_ms / 2])
    for _ in 0..rng.below(20) {
      time_ms += step_ms + rng.between(0, unevenness_ms)
      strength = if rng.chance(0.1) { 2.0 * rng.float() } else { 1.0 }
      notes.append(chords([Note { time_ms, strength }], size + Int(rng.chance(0.1)), roll_ms))
    }
  }

  expect_same(notes, [], settings, 2)
}

test "a piece of several batches gets the plain version's report" (seed: Int) {
  var rng = random.new(seed)
  settings = any_settings(edit rng, one_of(edit rng, [1, 5, 17]))
  notes = any_notes(edit rng, rng.between(120, 520))
  var plain = Plain.new(settings)
  for note in notes { plain.hear(note) }
  expect listen(notes, [plain.taps], settings) == plain.report([plain.taps], 70, 3)
}

test "a large bank gets the plain version's answers" {
  set_time_limit(120s)
  var rng = random.new(each(0..12))
  settings = any_settings(edit rng, one_of(edit rng, [300, 512, 513, 1100]))
  expect_same(any_notes(edit rng, 60), [], settings, 4)
}

fn any_taps(edit rng: random.Rng, from_ms: Int, least_gap_ms: Int, most_gap_ms: Int) -> List<Int> {
  var time_ms = from_ms
  List.filled_by(rng.below(40), _ => {
    time_ms += rng.between(least_gap_ms, most_gap_ms)
    time_ms
  })
}

test "any taps are matched as the plain version matches them" (seed: Int) {
  var rng = random.new(seed)
  scale = one_of(edit rng, [1, 1, 1, 20, 1 << 30, 1 << 50])
  from_ms = one_of(edit rng, [0, -100, Int.min_value(), Int.max_value() - 4000 * scale])
  tolerance_ms = rng.below(6) * scale

  // Predicted taps are often just near enough to compete for a human's, or just too far apart.
  least_gap_ms = max(2 * tolerance_ms + rng.between(-1, 3), 1)
  predicted = any_taps(edit rng, from_ms, least_gap_ms, least_gap_ms + rng.below(20) * scale)
  listeners = List.filled_by(rng.below(12), _ => {
    any_taps(edit rng, from_ms, 1, rng.between(1, 40) * scale)
  })

  expect compare(predicted, listeners, tolerance_ms)
    == listeners.map(human => plain_agreement(predicted, human, tolerance_ms))
}
