// Whole pieces, and how well the model hears them.

import entrain { Agreement, Anticipation, BadNote, Note, Settings, TapOutOfOrder, listen }
import random
import ../bench/pieces { Piece, compose }
import ./music { after, drum, playing, tapping, together }

test "a report has what a tracker has after the same notes" {
  notes = drum(0, 220, "Xx", 24) + drum(10_560, 220, "Xxx", 24)
  settings = Settings { hold_ms: 900 }
  report = listen(notes, settings: settings, rival_count: 2)
  tracker = after(notes, settings)
  expect report.leader == tracker.leader() and report.rivals == tracker.rivals(2)
  expect report.changes == tracker.changes and report.changes.size == 1
  expect report.taps + report.continuation == tracker.taps() and report.listeners.is_empty()
}

test "each listener gets their own agreement, over the length of the music" {
  on_beat = List.filled_by(15, beat => 2470 + 500 * beat)
  half_time = List.filled_by(8, beat => 2500 + 1000 * beat)
  off_beat = on_beat.map(tap => tap + 250)
  report = listen(playing(0, 9500, 500), [on_beat, half_time, off_beat])
  expect report.taps.size == 15 and report.continuation.size == 8
  expect report.listeners.map(each => each.f_measure) == [1.0, 16.0 / 23.0, 0.0]
  expect (report.listeners[0].mean_asynchrony_ms else 0.0).is_near(-30.0, 3.0)
  expect listen(playing(0, 9500, 500), [on_beat], tolerance_ms: 10).listeners[0].f_measure == 0.0
}

test "a listener's taps during the warm-up count as missed" {
  report = listen(playing(0, 9500, 500), [tapping(0, 9500, 500)])
  Agreement { pairs, precision, recall, f_measure, .. } = report.listeners[0]
  expect pairs.map(pair => pair.human_ms) == tapping(2500, 9500, 500)
  expect (precision, recall, f_measure) == (1.0, 0.75, 6.0 / 7.0) and report.changes.is_empty()
}

test "accented eighths get the answers that README.md's example prints" {
  notes = together(playing(0, 9500, 500, 100.0), playing(250, 9750, 500, 60.0))
  report = listen(notes, [tapping(2480, 9480, 500)], Settings { hold_ms: 2000 })
  expect report.leader?.period_ms.round() == 500.0 and report.changes.is_empty()
  expect report.taps.size == 16 and report.listeners[0].f_measure == 30.0 / 31.0
}

test "no music gives an empty report" {
  report = listen([], [[100]])
  expect report.leader is none and report.rivals.is_empty() and report.taps.is_empty()
  expect report.listeners[0].recall == 0.0
}

test "a piece with a bad note or a bad tap is refused" {
  expect listen([Note { time_ms: 5 }, Note { time_ms: 4 }]) fails BadNote { .. }
  expect listen([], [[2, 2]]) fails TapOutOfOrder { .. }
}

// What a player may do in one beat, with a character for each sixteenth.
const figures = ["x...", "x...", "x...", "x.x.", "x.x.", "x..x", "xxxx", "x.xx", "....", "..x."]

// How each style plays, and the least mean F-measures that the model should get on it: at a
// moderate tempo, and at any.
table Style    | accent: F64 | speeding_up: F64 | rubato: F64 | floor: F64 | wide_floor: F64 {
  accented     | 0.25        | 0.0              | 0.0         | 0.95       | 0.9
  deadpan      | 0.0         | 0.0              | 0.0         | 0.85       | 0.8
  accelerating | 0.25        | 0.33             | 0.0         | 0.9        | 0.88
  swaying      | 0.25        | 0.0              | 0.05        | 0.85       | 0.8
}

// Ranges of beats that together cover the usual bank.
table Tempo | least_ms: F64 | most_ms: F64 {
  presto    | 250.0         | 350.0
  allegro   | 350.0         | 480.0
  moderato  | 480.0         | 750.0
  adagio    | 750.0         | 1000.0
  largo     | 1000.0        | 1500.0
}

// What's played on a beat: how many notes, each with its own time and strength, and how many times
// each of those is doubled exactly.
table Voicing  | notes: Size | copies: Size {
  single       | 1           | 1
  struck_chord | 1           | 4
  loose_chord  | 4           | 1
}

// Returns the notes of 64 beats with human timing, and the beats that were meant, from the sixth
// on.
fn perform(
  style: Style,
  tempo: Tempo,
  rubato: F64,
  on_beat: Voicing,
  seed: Int,
) -> (List<Note>, List<Int>) {
  var rng = random.new(seed), notes = List<Note>(), beats = List<Int>(), beat_ms = 0.0
  first_period_ms = tempo.least_ms + (tempo.most_ms - tempo.least_ms) * rng.float()
  for beat in 0..64 {
    sway = 1.0 + rubato * (F64(beat) * 0.4).sin()
    period_ms = first_period_ms * sway * (1.0 - style.speeding_up * F64(beat) / 64.0)
    if beat >= 5 { beats.push(beat_ms.to_int() else panic("it's finite")) }
    for step, mark in figures[rng.below(figures.size)].bytes {
      if mark == '.' { continue }
      time_ms = (beat_ms + F64(step) * period_ms / 4.0).to_int() else panic("it's finite")
      (voicing, accent) = if step == 0 { (on_beat, style.accent) } else { (Voicing.single, 0.0) }
      for _ in 0..voicing.notes {
        strength = 0.45 + 0.2 * rng.float() + accent
        notes.grow_by(voicing.copies, Note { time_ms: time_ms + rng.between(-20, 20), strength })
      }
    }

    beat_ms += period_ms
  }

  // At the fastest tempos, the unevenness can swap two notes.
  (notes.sorted_by(note => note.time_ms), beats)
}

// Returns the mean of some score over 20 performances.
fn mean_score(style: Style, tempo: Tempo, settings: Settings, score: fn(Agreement) -> F64) -> F64 {
  var total = 0.0
  for seed in 0..20 {
    (notes, beats) = perform(style, tempo, style.rubato, :single, seed)
    total += score(listen(notes, [beats], settings).listeners[0])
  }

  total / 20.0
}

test "the model finds the beat that a player meant" {
  style = each(Style.all)
  expect mean_score(style, :moderato, Settings {}, each => each.f_measure) >= style.floor
}

// The benchmarks are README.md's, from a model in which nothing limited a chord's pull.
test "chords played with rubato are followed to within 0.06 of the benchmark" {
  set_time_limit(120s)
  (voicing, rubato, benchmark) = each(
    (Voicing.struck_chord, 0.1, 0.89),
    (Voicing.struck_chord, 0.15, 0.804),
    (Voicing.loose_chord, 0.1, 0.928),
    (Voicing.loose_chord, 0.15, 0.854),
  )
  var total = 0.0
  for seed in 0..200 {
    (notes, beats) = perform(:accented, :moderato, rubato, voicing, seed)
    total += listen(notes, [beats]).listeners[0].f_measure
  }

  expect total / 200.0 >= benchmark - 0.06
}

test "the model finds a beat anywhere in the bank, if it prefers that kind of tempo" {
  (style, tempo) = (each(Style.all), each(Tempo.all))
  settings = Settings { preferred_period_ms: (tempo.least_ms * tempo.most_ms).sqrt() }
  expect mean_score(style, tempo, settings, each => each.f_measure) >= style.wide_floor
}

// Tapping every other beat gives full precision, and tapping twice a beat gives full recall.
test "with the usual preference, a fast or slow beat is tapped in step, if at another level" {
  (tempo, floors) = each(
    (Tempo.presto, [0.9, 0.55, 0.83, 0.77]),
    (Tempo.allegro, [0.95, 0.7, 0.9, 0.85]),
    (Tempo.adagio, [0.96, 0.96, 0.96, 0.93]),
    (Tempo.largo, [0.98, 0.98, 0.97, 0.95]),
  )
  style = each(Style.all)
  in_step = mean_score(style, tempo, Settings {}, each => max(each.precision, each.recall))
  expect in_step >= floors[Int(style)]
}

test "the study's listeners are matched as well as README.md says" {
  set_time_limit(120s)
  var total = 0.0
  for seed in 0..200 {
    Piece { notes, listeners } = compose(seed)
    total += listen(notes, listeners).listeners.sum(each => each.f_measure) / F64(listeners.size)
  }

  expect total / 200.0 >= 0.845
}

// Returns the mean F-measure and asynchrony of listeners who tap the beats of 200 performances this
// early on average, give or take 25 ms.
fn early_listeners(lead_ms: F64, anticipation_ms: Anticipation, tolerance_ms: Int) -> (F64, F64) {
  var rng = random.new(0), f_measures = 0.0, asynchronies_ms = 0.0
  for seed in 0..200 {
    (notes, beats) = perform(:accented, :moderato, 0.0, :single, seed)
    taps = beats.map(
      beat_ms => beat_ms
        + ((25.0 * rng.normal() - lead_ms).round().to_int() else panic("it's finite"))
    )
    agreement = listen(notes, [taps], Settings { anticipation_ms }, tolerance_ms).listeners[0]
    f_measures += agreement.f_measure
    asynchronies_ms += agreement.mean_asynchrony_ms else panic("some taps are paired")
  }

  (f_measures / 200.0, asynchronies_ms / 200.0)
}

test "an early listener is matched as well as README.md says" {
  set_time_limit(120s)
  (lead_ms, anticipation_ms, tolerance_ms, expected) = each(
    (0.0, 0, 70, ("0.96", 3.0)),
    (60.0, 0, 70, ("0.68", -41.0)),
    (60.0, 0, 150, ("0.98", -56.0)),
    (60.0, 56, 70, ("0.96", -4.0)),
  )
  (f_measure, asynchrony_ms) = early_listeners(lead_ms, anticipation_ms, tolerance_ms)
  expect (f_measure.to_fixed(2), asynchrony_ms.round()) == expected
}
