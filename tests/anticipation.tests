// Tapping ahead of the beat.

import entrain { Anticipation, Note, Report, Settings, Tracker, listen, score_changes }
import random
import ../bench/pieces { Piece, compose }
import ./checks { expect_near }
import ./music {
  UsualBeat, after, any_notes, any_on_beat_settings, chords, fickle_taps, one_of, playing, tapping,
}

fn clicks() -> List<Note> { playing(0, 10_000, 500) }

fn early_by(anticipation_ms: Anticipation) -> Settings {
  Settings { warm_up_ms: 4000, anticipation_ms }
}

fn is_near(tap: Int?, expected_ms: Int) -> Bool {
  tap is some(ms) and (ms - expected_ms).abs() <= 2
}

test "the anticipation is from 0 to 200 ms, and usually 0" {
  expect Settings {}.anticipation_ms == 0
  expect [-1, 0, 200, 201].map(ms => Anticipation.of(ms) is not none) == [false, true, true, false]
}

test "the taps and their continuation come early by the anticipation" {
  (anticipation_ms, taps, continuation) = each(
    (0, tapping(4500, 10_000, 500), tapping(10_500, 14_000, 500)),
    (40, tapping(4460, 9960, 500), tapping(10_460, 13_960, 500)),
    (200, tapping(4300, 9800, 500), tapping(10_300, 13_800, 500)),
  )
  report = listen(clicks(), [], early_by(anticipation_ms))
  expect_near(report.taps, taps, 2)
  expect_near(report.continuation, continuation, 2)
}

test "a listener is compared with the earlier taps" {
  [on_beat, halfway, with_them] = [0, 40, 80].map(ms => {
    listen(clicks(), [tapping(4420, 9920, 500)], early_by(ms)).listeners[0]
  }) else panic("there are three")

  expect on_beat.pairs.is_empty() and on_beat.f_measure == 0.0
  expect_near(halfway.pairs.map(pair => pair.predicted_ms), tapping(4460, 9960, 500), 2)
  expect halfway.f_measure == 1.0 and (halfway.mean_asynchrony_ms else 0.0).is_near(-40.0, 2.0)
  expect (with_them.mean_asynchrony_ms else 99.0).is_near(0.0, 2.0)
}

test "a tracker's next tap comes early by the anticipation" {
  tracker = after(clicks(), early_by(40))
  expect is_near(tracker.next_tap(10_000), 10_460) and is_near(tracker.next_tap(10_480), 10_960)
}

test "a tap falls before or after the end of a report by its own time" {
  (anticipation_ms, last_ms, next_ms) = each((0, 10_000, 10_500), (40, 10_460, 10_960))
  report = listen(clicks() + [Note { time_ms: 10_230 }], [], early_by(anticipation_ms))
  expect is_near(report.taps.last(), last_ms) and is_near(report.continuation.first(), next_ms)
}

test "the anticipation leaves the leader's beat and the rivals where they are" {
  (early, on_beat) = (listen(clicks(), [], early_by(200)), listen(clicks(), [], early_by(0)))
  leader = early.leader else panic("there's a leader")
  expect leader.period_ms.is_near(500.0, 2.0) and is_near(leader.beat_ms, 10_000)
  expect early.leader == on_beat.leader and early.rivals == on_beat.rivals
}

test "the same rival foresees a listener's change, whatever the anticipation" {
  taps = tapping(4500, 7000, 500) + tapping(8000, 12_000, 1000)
  score = score_changes(clicks(), [taps], early_by(each(0, 200))).listeners[0]
  expect score.changes.map(each => (each.change.time_ms, each.foreseen_by)) == [(7000, :rival(1))]
}

fn all_taps(report: Report) -> List<Int> { report.taps + report.continuation }

// The forecasts are compared, since a note on the beat is too late to correct an early tap.
test "with an anticipation, a steady beat gets the same taps, only earlier" (
  period_ms: UsualBeat,
  early_ms: Anticipation,
) {
  settings = Settings { coast_beats: each(1, 8) }
  var on_beat = Tracker.new(settings)
  var early = Tracker.new(Settings { ..settings, anticipation_ms: early_ms })
  for note in playing(0, 29 * period_ms, period_ms) {
    on_beat.hear(note)
    early.hear(note)
    from_ms = note.time_ms + period_ms / 4
    expect early.taps().filter(tap => tap > from_ms)
      == on_beat.taps().map(tap => tap - early_ms).filter(tap => tap > from_ms)
  }

  // None is lost or doubled, after the note that ends the warm-up.
  picked_ms = 2000.round_up(period_ms)
  expect early.taps().size == on_beat.taps().count(tap => tap - early_ms > picked_ms)
}

test "a beat that's shorter than the anticipation is still tapped every time" {
  (period_ms, coast_beats) = (each(60, 130, 190), each(1, 8))
  oscillators = [entrain.Oscillator { period_ms: F64(period_ms), willingness: 0.5, phase: 0.0 }]
  settings = Settings { ..early_by(200), coast_beats, oscillators: oscillators.list() }
  taps = listen(playing(0, 199 * period_ms, period_ms), [], settings).taps
  expected = tapping(100 * period_ms - 200, 190 * period_ms - 200, period_ms)
  expect_near(taps.filter(tap => expected[0] - 20 < tap < expected[90] + 20), expected, 2)
}

test "with any anticipation, fast notes or chords are tapped to the end" (
  anticipation_ms: Anticipation,
  seed: Int,
) {
  var rng = random.new(seed)
  step_ms = rng.between(60, 250)
  notes = chords(playing(0, 15_000 - step_ms, step_ms), rng.between(1, 6))
  times = [2000].list() + listen(notes, [], Settings { anticipation_ms }).taps + [15_000]
  for at in 1..times.size { expect times[at] - times[at - 1] < 2000 }
}

test "with an anticipation, the study's pieces get as many taps, nearly all just earlier" {
  set_time_limit(120s)
  anticipation_ms = each(40, 200)
  var on_beat_count = 0, early_count = 0, matched = 0
  for seed in 0..20 {
    Piece { notes, .. } = compose(seed)
    on_beat = all_taps(listen(notes))
    early = all_taps(listen(notes, [], Settings { anticipation_ms }))
    on_beat_count += on_beat.size
    early_count += early.size
    matched += entrain.compare(early, [on_beat.map(tap => tap - anticipation_ms)], 30)[0].pairs.size
  }

  expect (early_count - on_beat_count).abs() <= on_beat_count / 200
  expect matched >= on_beat_count * 95 / 100
}

test "the anticipation moves no leader, rival, change of mind or score of changes" (
  anticipation_ms: Anticipation,
  seed: Int,
) {
  var rng = random.new(seed)
  on_beat = any_on_beat_settings(edit rng, one_of(edit rng, [1, 17, 40]))
  early = Settings { ..on_beat, anticipation_ms }
  notes = any_notes(edit rng, rng.between(1, 200))
  (a, b) = (listen(notes, [], on_beat), listen(notes, [], early))
  expect a.leader == b.leader and a.rivals == b.rivals and a.changes == b.changes

  listeners = [fickle_taps(edit rng, notes[0].time_ms, 100, 25)]
  expect score_changes(notes, listeners, on_beat) == score_changes(notes, listeners, early)
}

// This and the checksum for lone notes only move when the model is meant to hear differently.
test "with no anticipation, drawn pieces get exactly the reports that they're known to" {
  set_time_limit(120s)
  var checksum: u64 = 0
  for seed in 0..300 {
    var rng = random.new(seed)
    settings = any_on_beat_settings(edit rng, one_of(edit rng, [1, 17, 65]))
    notes = any_notes(edit rng, 200)
    report = listen(notes, [Set.of(notes.map(note => note.time_ms)).keys()], settings)
    for byte in "{report}".bytes { checksum = checksum *% 31 +% u64(byte) }
  }

  expect checksum == 34_206_271_973_860_984
}
