// Accents among quick notes and chords.

import entrain { Note, listen }
import random
import ./checks { expect_on }
import ./music { after, chords, drum, one_of, playing, tapping, together }

// Gives a strength of 100 to the notes at these times.
fn accented(notes: [Note], times_ms: [Int]) -> List<Note> {
  notes.map(note => if times_ms.has(note.time_ms) {
    Note { ..note, strength: 100.0 }
  } else {
    note
  })
}

test "accents decide whether quick notes go in twos or threes" {
  (pattern, bars, period_ms) = each(("Xx", 30, 440.0), ("Xxx", 20, 660.0))
  leader = after(drum(0, 220, pattern, bars)).leader() else panic("there's a leader")
  expect leader.period_ms.is_near(period_ms, 3.0)
}

test "accents in a run still move the beat, whether they're louder notes or larger chords" {
  by_size = together(playing(10_000, 19_750, 250), playing(10_250, 19_750, 500))
  run = each(drum(10_000, 250, "xX", 20), drum(10_000, 125, "xxXx", 20), by_size)
  leader = after(playing(0, 9500, 500) + run).leader() else panic("there's a leader")
  expect leader.period_ms.is_near(500.0, 3.0) and (leader.beat_ms % 500 - 250).abs() <= 5
}

test "the taps move from the old beat to the accents in quick chords" {
  (size, soft) = each((4, 70.0), (3, 70.0), (6, 50.0))
  run = accented(playing(10_000, 69_875, 125, soft), tapping(10_250, 69_750, 500))
  report = listen(playing(0, 9500, 500, 100.0) + chords(run, size))
  expect_on(report.taps, tapping(25_250, 69_750, 500))
}

test "the accents in quick chords are found with no earlier beat" {
  run = accented(playing(0, 59_850, 175, 80.0), tapping(0, 59_850, 700))
  expect_on(listen(chords(run, 4)).taps, tapping(20_300, 59_500, 700))
}

type TwoToSixNotes = Size where 2 <= it <= 6
type Soft = Int where 5 <= it <= 75

test "clear accents in any quick chords are tapped within 20 s" (
  size: TwoToSixNotes,
  soft: Soft,
  has_old_beat: Bool,
  seed: Int,
) {
  var rng = random.new(seed)
  division = rng.between(2, 6)
  step_ms = rng.between(max(400.ceil_div(division), 80), min(700 / division, 250))
  (period_ms, first_ms) = (division * step_ms, rng.below(division) * step_ms)
  clicks = if has_old_beat { playing(-20 * period_ms, -period_ms, period_ms, 100.0) } else { [] }
  accents = tapping(first_ms, 30_000, period_ms)
  run = accented(playing(0, 30_000, step_ms, F64(soft)), accents)
  report = listen(clicks + chords(run, size, one_of(edit rng, [0, rng.below(4)])))

  // As README.md says, a beat that's well over the preferred period may be tapped at double time.
  is_doubled =
    period_ms > 650 and (report.leader?.period_ms else 0.0).is_near(F64(period_ms / 2), 5.0)
  late = accents.filter(time_ms => time_ms >= 20_000)
  beat_ms = if is_doubled { period_ms / 2 } else { period_ms }
  expect_on(report.taps, tapping(late[0], late[late.size - 1], beat_ms))
}

// In a run, such a chord isn't known for an accent until some of its notes have been heard.
test "99 in 100 accents that have twice the notes, or only a louder last one, are tapped" {
  has_more_notes = each(true, false)
  var rng = random.new(0), tapped = 0
  for _ in 0..200 {
    (size, division) = (rng.between(2, 6), rng.between(3, 5))
    step_ms = rng.between(400 / division, 650 / division)
    period_ms = division * step_ms
    accents = tapping(rng.below(division) * step_ms, 30_000, period_ms)
    added =
      accents.map(time_ms => Note { time_ms, strength: if has_more_notes { 60.0 } else { 100.0 } })
    run = together(
      chords(playing(0, 30_000, step_ms, 60.0), size),
      chords(added, if has_more_notes { size } else { 1 }),
    )
    clicks = playing(-20 * period_ms, -period_ms, period_ms, 60.0)
    taps = listen(clicks + run).taps.filter(tap => tap >= 20_000)
    tapped += Int(
      taps.size >= 15 and taps.all(tap => accents.any(ms => (tap - ms).abs() <= 25) or tap > 30_000)
    )
  }

  expect tapped >= 198
}
