// Runs that are short, or that change their speed.

import entrain { Note, listen }
import random
import ./checks { expect_kept }
import ./music { chords, one_of, playing, tapping }

// Plays 20 clicks and then the notes, in which the beat has to be kept up to some time.
fn expect_clicks_continued(period_ms: Int, notes: [Note], last_ms: Int) {
  report = listen(playing(0, 19 * period_ms, period_ms) + notes)
  expect_kept(report, tapping(20 * period_ms, last_ms, period_ms), settled_ms: 15 * period_ms)
}

test "a beat is kept when a short run of chords starts on each" {
  (period_ms, last_ms, step_ms, length) = each((800, 63_200, 100, 4), (500, 69_500, 125, 3))
  runs = tapping(20 * period_ms, last_ms, period_ms)
    .flat_map(beat_ms => { playing(beat_ms, beat_ms + (length - 1) * step_ms, step_ms) })

  expect_clicks_continued(period_ms, chords(runs, 3), last_ms)
}

type Beat = Int where 345 <= it <= 900
type Voices = Size where 1 <= it <= 6

// The first steps of a beat that's divided evenly. They can go on into later beats.
fn run_from(beat: Int, period_ms: Beat, division: Int, length: Size) -> List<Note> {
  List.filled_by(length, step => Note { time_ms: beat * period_ms + step * period_ms / division })
}

test "any beat is kept through runs of any length that start on it" (
  period_ms: Beat,
  size: Voices,
  seed: Int,
) {
  var rng = random.new(seed), notes = List<Note>()
  division = rng.between(period_ms.ceil_div(250), period_ms / 60)
  length = one_of(edit rng, [3, 4, rng.between(3, 2 * division)])
  for beat in 20..70 by length.ceil_div(division) {
    notes.append(run_from(beat, period_ms, division, length))
  }

  expect_clicks_continued(
    period_ms,
    chords(notes, size, one_of(edit rng, [0, rng.below(5)])),
    69 * period_ms,
  )
}

test "a beat is kept when a run goes from four notes a beat to five" {
  expect_clicks_continued(800, playing(16_000, 28_600, 200) + playing(28_800, 52_640, 160), 52_000)
}

// Divisions that are next to each other are mostly close enough to make one run.
test "any beat is kept through any divisions of it, one after another" (
  period_ms: Beat,
  size: Voices,
  seed: Int,
) {
  var rng = random.new(seed), notes = List<Note>(), beat = 20
  (least, most) = (period_ms.ceil_div(250), period_ms / 60)
  var division = rng.between(least, most)
  while beat < 60 {
    beats = one_of(edit rng, [1, 2, rng.between(3, 20)])
    notes.append(run_from(beat, period_ms, division, beats * division))
    beat += beats
    division =
      one_of(edit rng, [division - 1, division + 1, rng.between(least, most)]).clamp(least, most)
  }

  expect_clicks_continued(period_ms, chords(notes, size), (beat - 1) * period_ms)
}

type Step = Int where 100 <= it <= 250

test "after a run changes its speed, the taps are on its notes within 12 s" (
  first_ms: Step,
  seed: Int,
) {
  var rng = random.new(seed)
  second_ms = rng.between(first_ms * 4 / 5, min(first_ms * 5 / 4, 250))
  notes = playing(-120 * first_ms, -first_ms, first_ms) + playing(0, 20_000, second_ms)
  taps = listen(notes).taps.filter(tap => 12_000 < tap < 19_000)
  expect taps.size >= 7 and taps.all(tap => (tap + 25) % second_ms <= 50)
}
