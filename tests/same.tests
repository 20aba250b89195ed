// The package gives exactly the answers of the plain version.

import entrain { Note, Oscillator, Settings, Tracker, compare, listen }
import random
import ../bench/pieces { compose }
import ./plain { Plain, plain_agreement }

// Compares all that can be read after every note, and then the report on the whole piece.
fn expect_same(notes: [Note], listeners: [List<Int>], settings: Settings, rival_count: Size) {
  var tracker = Tracker.new(settings), plain = Plain.new(settings)
  for note in notes {
    tracker.hear(note)
    plain.hear(note)
    expect tracker.leader() == plain.leader() and tracker.changes == plain.changes
    expect tracker.rivals(rival_count) == plain.rivals(rival_count)
    expect tracker.taps() == plain.taps
    for after_ms in [note.time_ms - 700, note.time_ms - 1, note.time_ms, note.time_ms + 700] {
      expect tracker.next_tap(after_ms) == plain.next_tap(after_ms)
    }
  }

  expect listen(notes, listeners, settings, 70, rival_count)
    == plain.report(listeners, 70, rival_count)
}

test "the pieces of a study get the plain version's answers" {
  set_time_limit(120s)
  (seed, hold_ms, memory_ms) = each((0, 500, 1000), (1, 1500, 3000), (2, 4000, 8000))
  piece = compose(seed)
  expect_same(piece.notes, piece.listeners, Settings { hold_ms, memory_ms }, 3)
}

fn one_of<T: Copy>(edit rng: random.Rng, choices: [T]) -> T {
  rng.choice(choices) else panic("there's a choice")
}

// Banks that rise, fall or are shuffled, and that may have twins, whose scores always tie.
fn any_bank(edit rng: random.Rng, count: Size) -> List<Oscillator> {
  (first_ms, last_ms) = one_of(edit rng, [
    (250.0, 1500.0),
    (1500.0, 250.0),
    (480.0, 520.0),
    (10.0, 30.0),
    (10.0, 1_000_000.0),
  ])
  var bank = entrain.spread(count, first_ms, last_ms)
  if rng.chance(0.3) { rng.shuffle(edit bank) }
  if rng.chance(0.4) {
    for _ in 0..count { bank[rng.below(count)] = bank[rng.below(count)] }
  }

  bank
}

fn any_settings(edit rng: random.Rng, oscillator_count: Size) -> Settings {
  Settings {
    hold_ms: one_of(edit rng, [0, 1, 300, 1500, Int.max_value()]),
    warm_up_ms: one_of(edit rng, [0, 0, 2000]),
    memory_ms: one_of(edit rng, [1, 200, 1000, 3000, Int.max_value()]),
    preferred_period_ms: one_of(edit rng, [550.0, 550.0, 10.0, 1_000_000.0]),
    coast_beats: one_of(edit rng, [1, 2, 8, 8, 21]),
    oscillators: any_bank(edit rng, oscillator_count),
  }
}

// Stretches at unrelated tempos, with chords, rolls, silences, and silent and very faint notes.
fn any_notes(edit rng: random.Rng, count: Size) -> List<Note> {
  var time_ms = one_of(edit rng, [0, -5000, -(1 << 53), (1 << 53) - (1 << 42)]), step_ms = 250
  List.filled_by(count, _ => {
    if rng.chance(0.05) {
      step_ms = one_of(edit rng, [1, 7, 125, 170, 250, rng.between(1, 900)])
    }

    time_ms += match rng.below(100) {
      0 => one_of(edit rng, [5000, 200_000, 1 << 32])
      1..=20 => 0
      21..=30 => rng.below(20)
      else => step_ms + rng.below(step_ms / 10 + 1)
    }

    is_odd = rng.chance(0.05)
    strength = if is_odd { one_of(edit rng, [0.0, 1e-14, 1e-4, 50.0]) } else { 0.5 + rng.float() }
    Note { time_ms, strength }
  })
}

test "any settings and notes get the plain version's answers" (seed: Int) {
  var rng = random.new(seed)
  settings = any_settings(edit rng, one_of(edit rng, [0, 1, 2, 16, 17, 64, 65, rng.below(150)]))
  notes = any_notes(edit rng, rng.below(120))
  listener = Set.of(notes.map(note => note.time_ms)).keys()
  expect_same(notes, [listener, []], settings, one_of(edit rng, [0, 1, 3, 3, 1 << 56]))
}

test "a large bank gets the plain version's answers" {
  set_time_limit(120s)
  var rng = random.new(each(0..12))
  settings = any_settings(edit rng, one_of(edit rng, [300, 512, 513, 1100]))
  expect_same(any_notes(edit rng, 60), [], settings, 4)
}

fn any_taps(edit rng: random.Rng, from_ms: Int, least_gap_ms: Int, most_gap_ms: Int) -> List<Int> {
  var time_ms = from_ms
  List.filled_by(rng.below(40), _ => {
    time_ms += rng.between(least_gap_ms, most_gap_ms)
    time_ms
  })
}

test "any taps are matched as the plain version matches them" (seed: Int) {
  var rng = random.new(seed)
  scale = one_of(edit rng, [1, 1, 1, 20, 1 << 30, 1 << 50])
  from_ms = one_of(edit rng, [0, -100, Int.min_value(), Int.max_value() - 4000 * scale])
  tolerance_ms = rng.below(6) * scale

  // Predicted taps are often just near enough to compete for a human's, or just too far apart.
  least_gap_ms = max(2 * tolerance_ms + rng.between(-1, 3), 1)
  predicted = any_taps(edit rng, from_ms, least_gap_ms, least_gap_ms + rng.below(20) * scale)
  listeners = List.filled_by(rng.below(12), _ => {
    any_taps(edit rng, from_ms, 1, rng.between(1, 40) * scale)
  })

  expect compare(predicted, listeners, tolerance_ms)
    == listeners.map(human => plain_agreement(predicted, human, tolerance_ms))
}
