// Fast notes and chords.

import entrain { Note, Report, Settings, Tracker, listen }
import random
import ./checks { expect_kept, expect_near }
import ./music { after, any_settings, chords, drum, one_of, playing, tapping }

// The longest time with no tap, from some time to the last note.
fn longest_wait_ms(report: Report, from_ms: Int, notes: [Note]) -> Int {
  end_ms = notes[notes.size - 1].time_ms
  times = [from_ms].list() + report.taps.filter(tap => from_ms < tap < end_ms) + [end_ms]
  List.filled_by(times.size - 1, at => times[at + 1] - times[at]).max() else 0
}

test "30 seconds of sixteenths or quick chords are tapped to the end" {
  (step_ms, size) = each((125, 1), (200, 2), (180, 4), (250, 6))
  notes = chords(playing(0, 29_999, step_ms), size)
  report = listen(notes)
  expect 300.0 <= (report.leader?.period_ms else 0.0) <= 900.0
  expect report.taps.size >= 30 and longest_wait_ms(report, 2000, notes) < 2000
}

test "a run of sixteenths in a steady piece is tapped on its beats" {
  report =
    listen(playing(0, 9500, 500) + playing(10_000, 19_875, 125) + playing(20_000, 29_500, 500))
  expect_kept(report, tapping(3000, 29_500, 500), 20)
}

// From the first pulse on, it's one that a person could tap, and 2 s never pass without a tap.
fn expect_tapped(notes: [Note]) {
  var tracker = Tracker.new()
  for note in notes {
    tracker.hear(note)
    if tracker.leader() is some(pulse) { expect 300.0 <= pulse.period_ms <= 900.0 }
  }

  expect longest_wait_ms(listen(notes), notes[0].time_ms + 2000, notes) < 2000
}

test "equal notes or chords at any spacing from 60 to 250 ms are tapped to the end" {
  set_time_limit(120s)
  size = each(1..=6)
  for step_ms in 60..=250 {
    expect_tapped(chords(playing(0, 30_000 - step_ms, step_ms), size))
  }
}

test "so are ones that are rolled, or a little uneven in time or strength" (seed: Int) {
  var rng = random.new(seed)
  (step_ms, unevenness) = (rng.between(60, 250), one_of(edit rng, [0.0, 0.1]))
  notes = playing(0, 15_000 - step_ms, step_ms).map(note => {
    Note { time_ms: note.time_ms + rng.below(8), strength: 1.0 + unevenness * rng.float() }
  })

  expect_tapped(chords(notes, rng.between(1, 6), rng.below(3)))
}

// Rolls, clusters and chords of any size, at any speed up to 250 ms.
fn any_fast_notes(edit rng: random.Rng, count: Size) -> List<Note> {
  least_ms = one_of(edit rng, [1, 5, 21, 41, rng.between(1, 200)])
  most_ms = least_ms + one_of(edit rng, [0, 1, 10, 50])
  (size, unevenness) = (one_of(edit rng, [1, 1, 2, 6, 20]), one_of(edit rng, [0.0, 0.01, 1.0]))
  var time_ms = 0
  notes = List.filled_by(count / size, _ => {
    time_ms += rng.between(least_ms, most_ms)
    Note { time_ms, strength: 1.0 + unevenness * rng.float() }
  })

  chords(notes, size)
}

test "with any settings, no fast notes hold up the tapping for three beats" (seed: Int) {
  var rng = random.new(seed)
  var tracker = Tracker.new(any_settings(edit rng, one_of(edit rng, [1, 17, 100, 300])))
  var tapped_ms: Int? = none, slowest_ms = 0.0
  for note in any_fast_notes(edit rng, 1000) {
    if tapped_ms is some(last_ms)
        and tracker.next_tap(last_ms) is some(tap)
        and tap <= note.time_ms {
      (tapped_ms, slowest_ms) = (note.time_ms, 0.0)
    }

    tracker.hear(note)
    pulse = tracker.leader() else continue
    slowest_ms = max(slowest_ms, pulse.period_ms)
    tapped_ms = tapped_ms else note.time_ms
    expect F64(note.time_ms - (tapped_ms else 0)) < 3.0 * slowest_ms
  }
}

// Plays 20 clicks, a run that divides 30 more of their beats, and then 10 clicks. The clicks can be
// chords too.
fn expect_run_bridged(
  period_ms: Int,
  division: Int,
  size: Size,
  settings: Settings = Settings {},
  click_size: Size = 1,
  roll_ms: Int = 0,
) {
  run = List.filled_by(30 * division, step => {
    Note { time_ms: 20 * period_ms + step * period_ms / division }
  })

  notes = chords(playing(0, 19 * period_ms, period_ms), click_size, roll_ms)
    + chords(run, size, roll_ms)
    + chords(playing(50 * period_ms, 59 * period_ms, period_ms), click_size, roll_ms)
  report = listen(notes, [], settings)
  expect report.changes.all(change => change.time_ms < 15 * period_ms)
  taps = report.taps.filter(tap => tap > 15 * period_ms - 20)
  expect_near(taps, tapping(15 * period_ms, 59 * period_ms, period_ms), 20)
}

test "a slow or a quick beat is kept through a run that would suggest another" {
  (period_ms, division) = each((900, 4), (800, 4), (750, 3), (350, 2), (870, 14))
  expect_run_bridged(period_ms, division, each(1, 6))
}

// Clicks outside this range are heard at half or double time in the first place.
type Beat = Int where 345 <= it <= 900

test "any beat is kept through any even run that fits it" (period_ms: Beat, seed: Int) {
  var rng = random.new(seed)
  division = rng.between(period_ms.ceil_div(250), period_ms / 60)
  expect_run_bridged(period_ms, division, rng.between(1, 6))
}

test "so is a beat of chords, however they're rolled" (period_ms: Beat, seed: Int) {
  var rng = random.new(seed)
  division = rng.between(period_ms.ceil_div(250), period_ms / 60)
  (size, click_size, roll_ms) = (rng.between(1, 6), rng.between(1, 6), rng.below(8))
  expect_run_bridged(period_ms, division, size, click_size: click_size, roll_ms: roll_ms)
}

test "so is a slower beat, if the settings prefer it" {
  expect_run_bridged(1200, each(5, 6, 8), 1, Settings { preferred_period_ms: 1000.0 })
}

// Plays 20 clicks, a run of chords that leaves out its first steps, and then 8 clicks. The two taps
// around the run's entry may be off, since its first chords can't be told from rubato.
fn is_kept_from(first_step: Size, period_ms: Int, division: Int, size: Size) -> Bool {
  run = List.filled_by(12 * division, step => {
    Note { time_ms: 20 * period_ms + step * period_ms / division }
  })

  notes = playing(0, 19 * period_ms, period_ms)
    + chords(run[first_step..], size)
    + playing(32 * period_ms, 39 * period_ms, period_ms)
  report = listen(notes)
  taps = report.taps.filter(tap => tap > 15 * period_ms - 20)
  for at, tap in taps {
    if 15 + at is not 20 | 21 and (tap - (15 + at) * period_ms).abs() > 20 { return false }
  }

  taps.size == 25 and report.changes.all(change => change.time_ms < 15 * period_ms)
}

test "a beat is kept through a run of chords that enters just after it, before it or halfway" {
  (first_step, period_ms, division) = each((1, 500, 6), (5, 600, 6), (6, 730, 12))
  expect is_kept_from(first_step, period_ms, division, each(2, 4, 6))
}

// The few that are lost enter about a quarter of a beat from it. See rule 7 in NOTES.md.
test "so are 99 in 100 of all beats, wherever a run of chords enters" {
  set_time_limit(120s)
  var rng = random.new(0), kept = 0
  for _ in 0..1000 {
    period_ms = rng.between(345, 900)
    division = rng.between(period_ms.ceil_div(250), period_ms / 60)
    first_step = rng.between(1, division - 1)
    kept += Int(is_kept_from(first_step, period_ms, division, rng.between(2, 6)))
  }

  expect kept >= 990
}

test "a run that doesn't fit the beat gets a pulse of its own" {
  (period_ms, step_ms) = each((500, 200), (600, 250), (830, 190), (860, 235))
  report = listen(
    playing(0, 19 * period_ms, period_ms)
      + playing(20 * period_ms, 20 * period_ms + 99 * step_ms, step_ms)
  )
  heard_ms = report.leader?.period_ms else 0.0
  steps = heard_ms / F64(step_ms)
  expect 300.0 <= heard_ms <= 900.0 and steps.is_near(steps.round(), 0.02)
}

test "accents in a run still move the beat, whether they're louder notes or larger chords" {
  by_size =
    (playing(10_000, 19_750, 250) + playing(10_250, 19_750, 500)).sorted_by(note => note.time_ms)
  run = each(drum(10_000, 250, "xX", 20), drum(10_000, 125, "xxXx", 20), by_size)
  leader = after(playing(0, 9500, 500) + run).leader() else panic("there's a leader")
  expect leader.period_ms.is_near(500.0, 3.0) and (leader.beat_ms % 500 - 250).abs() <= 5
}
