// Even runs of equal notes or chords, and the beat that was found before them.

import entrain { Note, Settings, listen }
import random
import ./checks { expect_kept, expect_near }
import ./music { UsualBeat, chords, one_of, playing, tapping }

type UpToSixNotes = Size where 1 <= it <= 6

// The first steps of a beat that's divided evenly. They can go on into later beats.
fn run_from(beat: Int, period_ms: Int, division: Int, length: Size) -> List<Note> {
  List.filled_by(length, step => Note { time_ms: beat * period_ms + step * period_ms / division })
}

test "a run of sixteenths in a steady piece is tapped on its beats" {
  report =
    listen(playing(0, 9500, 500) + playing(10_000, 19_875, 125) + playing(20_000, 29_500, 500))
  expect_kept(report, tapping(3000, 29_500, 500), 20)
}

// Plays 20 clicks, a run that divides 30 more of their beats, and then 10 clicks. The clicks can be
// chords too.
fn expect_run_bridged(
  period_ms: Int,
  division: Int,
  size: Size,
  settings: Settings = Settings {},
  click_size: Size = 1,
  roll_ms: Int = 0,
) {
  run = run_from(20, period_ms, division, 30 * division)
  notes = chords(playing(0, 19 * period_ms, period_ms), click_size, roll_ms)
    + chords(run, size, roll_ms)
    + chords(playing(50 * period_ms, 59 * period_ms, period_ms), click_size, roll_ms)
  report = listen(notes, [], settings)
  expect report.changes.all(change => change.time_ms < 15 * period_ms)
  taps = report.taps.filter(tap => tap > 15 * period_ms - 20)
  expect_near(taps, tapping(15 * period_ms, 59 * period_ms, period_ms), 20)
}

test "a slow or a quick beat is kept through a run that would suggest another" {
  (period_ms, division) = each((900, 4), (800, 4), (750, 3), (350, 2), (870, 14))
  expect_run_bridged(period_ms, division, each(1, 6))
}

test "any beat is kept through any even run that fits it" (period_ms: UsualBeat, seed: Int) {
  var rng = random.new(seed)
  division = rng.between(period_ms.ceil_div(250), period_ms / 60)
  expect_run_bridged(period_ms, division, rng.between(1, 6))
}

test "a beat of chords is kept through an even run, however they're rolled" (
  period_ms: UsualBeat,
  seed: Int,
) {
  var rng = random.new(seed)
  division = rng.between(period_ms.ceil_div(250), period_ms / 60)
  (size, click_size, roll_ms) = (rng.between(1, 6), rng.between(1, 6), rng.below(8))
  expect_run_bridged(period_ms, division, size, click_size: click_size, roll_ms: roll_ms)
}

test "a beat of 1,200 ms is kept through an even run, if the settings prefer a slow one" {
  expect_run_bridged(1200, each(5, 6, 8), 1, Settings { preferred_period_ms: 1000.0 })
}

// Plays 20 clicks, a run of chords that leaves out its first steps, and then 8 clicks. The two taps
// around the run's entry may be off, since its first chords can't be told from rubato.
fn is_kept_from(first_step: Size, period_ms: Int, division: Int, size: Size) -> Bool {
  run = run_from(20, period_ms, division, 12 * division)
  notes = playing(0, 19 * period_ms, period_ms)
    + chords(run[first_step..], size)
    + playing(32 * period_ms, 39 * period_ms, period_ms)
  report = listen(notes)
  taps = report.taps.filter(tap => tap > 15 * period_ms - 20)
  for at, tap in taps {
    if 15 + at is not 20 | 21 and (tap - (15 + at) * period_ms).abs() > 20 { return false }
  }

  taps.size == 25 and report.changes.all(change => change.time_ms < 15 * period_ms)
}

test "a beat is kept through a run of chords that enters just after it, before it or halfway" {
  (first_step, period_ms, division) = each((1, 500, 6), (5, 600, 6), (6, 730, 12))
  expect is_kept_from(first_step, period_ms, division, each(2, 4, 6))
}

// The few that are lost enter about a quarter of a beat from it. See rule 7 in NOTES.md.
test "99 in 100 beats are kept through a run of chords, wherever it enters" {
  set_time_limit(120s)
  var rng = random.new(0), kept = 0
  for _ in 0..1000 {
    period_ms = rng.between(345, 900)
    division = rng.between(period_ms.ceil_div(250), period_ms / 60)
    first_step = rng.between(1, division - 1)
    kept += Int(is_kept_from(first_step, period_ms, division, rng.between(2, 6)))
  }

  expect kept >= 990
}

// Plays 20 clicks and then the notes, in which the beat has to be kept up to some time.
fn expect_clicks_continued(period_ms: Int, notes: [Note], last_ms: Int) {
  report = listen(playing(0, 19 * period_ms, period_ms) + notes)
  expect_kept(report, tapping(20 * period_ms, last_ms, period_ms), settled_ms: 15 * period_ms)
}

test "a beat is kept when a short run of chords starts on each" {
  (period_ms, last_ms, step_ms, length) = each((800, 63_200, 100, 4), (500, 69_500, 125, 3))
  runs = tapping(20 * period_ms, last_ms, period_ms)
    .flat_map(beat_ms => { playing(beat_ms, beat_ms + (length - 1) * step_ms, step_ms) })

  expect_clicks_continued(period_ms, chords(runs, 3), last_ms)
}

test "any beat is kept through runs of any length that start on it" (
  period_ms: UsualBeat,
  size: UpToSixNotes,
  seed: Int,
) {
  var rng = random.new(seed), notes = List<Note>()
  division = rng.between(period_ms.ceil_div(250), period_ms / 60)
  length = one_of(edit rng, [3, 4, rng.between(3, 2 * division)])
  for beat in 20..70 by length.ceil_div(division) {
    notes.append(run_from(beat, period_ms, division, length))
  }

  expect_clicks_continued(
    period_ms,
    chords(notes, size, one_of(edit rng, [0, rng.below(5)])),
    69 * period_ms,
  )
}

test "a beat is kept when a run goes from four notes a beat to five" {
  expect_clicks_continued(800, playing(16_000, 28_600, 200) + playing(28_800, 52_640, 160), 52_000)
}

// Divisions that are next to each other are mostly close enough to make one run.
test "any beat is kept through any divisions of it, one after another" (
  period_ms: UsualBeat,
  size: UpToSixNotes,
  seed: Int,
) {
  var rng = random.new(seed), notes = List<Note>(), beat = 20
  (least, most) = (period_ms.ceil_div(250), period_ms / 60)
  var division = rng.between(least, most)
  while beat < 60 {
    beats = one_of(edit rng, [1, 2, rng.between(3, 20)])
    notes.append(run_from(beat, period_ms, division, beats * division))
    beat += beats
    division =
      one_of(edit rng, [division - 1, division + 1, rng.between(least, most)]).clamp(least, most)
  }

  expect_clicks_continued(period_ms, chords(notes, size), (beat - 1) * period_ms)
}

test "a run that doesn't fit the beat gets a pulse of its own" {
  (period_ms, step_ms) = each((500, 200), (600, 250), (830, 190), (860, 235))
  report = listen(
    playing(0, 19 * period_ms, period_ms)
      + playing(20 * period_ms, 20 * period_ms + 99 * step_ms, step_ms)
  )
  heard_ms = report.leader?.period_ms else 0.0
  steps = heard_ms / F64(step_ms)
  expect 300.0 <= heard_ms <= 900.0 and steps.is_near(steps.round(), 0.02)
}

type Step = Int where 100 <= it <= 250

test "after a run changes its speed, the taps are on its notes within 12 s" (
  first_ms: Step,
  seed: Int,
) {
  var rng = random.new(seed)
  second_ms = rng.between(first_ms * 4 / 5, min(first_ms * 5 / 4, 250))
  notes = playing(-120 * first_ms, -first_ms, first_ms) + playing(0, 20_000, second_ms)
  taps = listen(notes).taps.filter(tap => 12_000 < tap < 19_000)
  expect taps.size >= 7 and taps.all(tap => (tap + 25) % second_ms <= 50)
}
