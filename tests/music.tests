// Rhythms and settings that the other tests play.

import entrain { Note, Oscillator, Settings, Tracker }
import random

// Clicks outside this range are heard at half or double time, with the usual settings.
pub type UsualBeat = Int where 345 <= it <= 900

pub type Hold = Int where 0 <= it <= 3000

// Taps from one time to another, including both.
pub fn tapping(from_ms: Int, to_ms: Int, period_ms: Int) -> List<Int> {
  List.filled_by((to_ms - from_ms) / period_ms + 1, beat => from_ms + beat * period_ms)
}

// Notes of one strength, from one time to another.
pub fn playing(from_ms: Int, to_ms: Int, period_ms: Int, strength: F64 = 1.0) -> List<Note> {
  tapping(from_ms, to_ms, period_ms).map(time_ms => Note { time_ms, strength })
}

pub fn together(a: [Note], b: [Note]) -> List<Note> { (a + b).sorted_by(note => note.time_ms) }

// Plays each note as a chord, whose notes are this far apart.
pub fn chords(notes: [Note], size: Size, roll_ms: Int = 0) -> List<Note> {
  notes.flat_map(note => {
    List.filled_by(size, at => Note { ..note, time_ms: note.time_ms + at * roll_ms })
  })
}

// Repeats a pattern with a character for each step: X is loud, x is soft and . is a rest.
pub fn drum(from_ms: Int, step_ms: Int, pattern: Str, bars: Size) -> List<Note> {
  var notes = List<Note>()
  for step, mark in pattern.repeat(bars).bytes {
    if mark == '.' { continue }
    strength = if mark == 'X' { 1.0 } else { 0.6 }
    notes.push(Note { time_ms: from_ms + step * step_ms, strength })
  }

  notes
}

// Stretches of steady playing at unrelated tempos, with chords, drum rolls and long silences.
pub fn restless(seed: Int) -> List<Note> {
  var rng = random.new(seed), notes = List<Note>(), time_ms = rng.between(-9000, 9000)
  for _ in 0..6 {
    step_ms = [0, 1, 4000, rng.between(100, 900), rng.between(300, 700)][
      rng.weighted([1.0, 1.0, 1.0, 4.0, 4.0]) else panic("there are weights")
    ]
    for _ in 0..rng.between(1, 20) {
      time_ms += step_ms + rng.below(step_ms / 10 + 1)
      notes.push(Note { time_ms, strength: 0.5 + rng.float() })
    }
  }

  notes
}

pub fn after(notes: [Note], settings: Settings = Settings {}) -> Tracker {
  var tracker = Tracker.new(settings)
  for note in notes { tracker.hear(note) }
  tracker
}

pub fn one_of<T: Copy>(edit rng: random.Rng, choices: [T]) -> T {
  rng.choice(choices) else panic("there's a choice")
}

// Banks that rise, fall or are shuffled. Some have identical oscillators, whose scores always tie.
fn any_bank(edit rng: random.Rng, count: Size) -> List<Oscillator> {
  (first_ms, last_ms) = one_of(edit rng, [
    (250.0, 1500.0),
    (1500.0, 250.0),
    (480.0, 520.0),
    (10.0, 30.0),
    (10.0, 1_000_000.0),
  ])
  var bank = entrain.spread(count, first_ms, last_ms)
  if rng.chance(0.3) { rng.shuffle(edit bank) }
  if rng.chance(0.4) {
    for _ in 0..count { bank[rng.below(count)] = bank[rng.below(count)] }
  }

  bank
}

pub fn any_settings(edit rng: random.Rng, oscillator_count: Size) -> Settings {
  anticipation_ms = one_of(edit rng, [0, 0, 1, 200, rng.below(201), rng.below(201)])
  Settings { ..any_on_beat_settings(edit rng, oscillator_count), anticipation_ms }
}

pub fn any_on_beat_settings(edit rng: random.Rng, oscillator_count: Size) -> Settings {
  Settings {
    hold_ms: one_of(edit rng, [0, 1, 300, 1500, Int.max_value()]),
    warm_up_ms: one_of(edit rng, [0, 0, 2000]),
    memory_ms: one_of(edit rng, [1, 200, 1000, 3000, Int.max_value()]),
    preferred_period_ms: one_of(edit rng, [550.0, 550.0, 10.0, 1_000_000.0]),
    coast_beats: one_of(edit rng, [1, 2, 8, 8, 21]),
    oscillators: any_bank(edit rng, oscillator_count),
  }
}

// Stretches at unrelated tempos, with chords, rolls, silences, and silent and very faint notes.
pub fn any_notes(edit rng: random.Rng, count: Size) -> List<Note> {
  var time_ms = one_of(edit rng, [0, -5000, -(1 << 53), (1 << 53) - (1 << 42)]), step_ms = 250
  List.filled_by(count, _ => {
    if rng.chance(0.05) {
      step_ms = one_of(edit rng, [1, 7, 125, 170, 250, rng.between(1, 900)])
    }

    time_ms += match rng.below(100) {
      0 => one_of(edit rng, [5000, 200_000, 1 << 32])
      1..=20 => 0
      21..=30 => rng.below(20)
      else => step_ms + rng.below(step_ms / 10 + 1)
    }

    is_odd = rng.chance(0.05)
    strength = if is_odd { one_of(edit rng, [0.0, 1e-14, 1e-4, 50.0]) } else { 0.5 + rng.float() }
    Note { time_ms, strength }
  })
}

// A listener who often changes tempo, pauses or stumbles. On a coarse grid, taps often fall on the
// very edge of a limit.
pub fn fickle_taps(edit rng: random.Rng, from_ms: Int, count: Size, grid_ms: Int) -> List<Int> {
  var time_ms = from_ms, steps = 20
  unevenness = one_of(edit rng, [0, 0, 1, 4])
  List.filled_by(count, _ => {
    if rng.chance(0.12) {
      steps = one_of(edit rng, [10, 20, 20, 24, rng.between(1, 36)])
    }

    gap = if rng.chance(0.1) { rng.between(1, 5 * steps) } else { steps }
    time_ms += (gap + rng.between(0, unevenness)) * grid_ms
    time_ms
  })
}
