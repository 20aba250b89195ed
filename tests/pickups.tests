// Softer notes that come just before the beat.

import entrain { Note, Report, listen }
import random
import ./checks { are_tapped, expect_kept }
import ./music { chords, one_of, playing, tapping, together }

test "the taps stay on the clicks when a softer pickup comes before each" {
  (period_ms, strength, size) = each((700, 70.0, 1), (700, 70.0, 3), (600, 80.0, 1))
  last_ms = 119 * period_ms
  pickups = playing(20 * period_ms - 100, last_ms - 100, period_ms, strength)
  notes = chords(together(playing(0, last_ms, period_ms, 100.0), pickups), size)
  report = listen(notes, [tapping(4 * period_ms, last_ms, period_ms)])
  expect_kept(report, tapping(20 * period_ms, last_ms, period_ms), 60)
  expect report.listeners[0].f_measure >= 0.98
}

test "the taps stay on the clicks when their pickups have more notes, and are stronger in total" {
  clicks = chords(playing(0, 34_300, 700, 100.0), each(1, 2))
  report = listen(together(clicks, chords(playing(10_400, 34_200, 700, 70.0), 4)))
  expect_kept(report, tapping(10_500, 34_300, 700), 60)
}

// These are the ranges in which README.md says that a beat is kept through pickups.
type PickupBeat = Int where 450 <= it <= 750
type Early = Int where 75 <= it <= 125
type UpToFourNotes = Size where 1 <= it <= 4

// Plays 50 beats, which repeat these strengths. From the 16th on, each may have a pickup.
fn expect_pickups_ignored(
  period_ms: PickupBeat,
  bar: [F64],
  size: UpToFourNotes,
  pickup: fn(Note) -> List<Note>,
) {
  var notes = List<Note>()
  for beat in 0..50 {
    note = Note { time_ms: beat * period_ms, strength: bar[beat % bar.size] }
    if beat >= 15 { notes.append(pickup(note)) }
    notes.append(chords([note], size))
  }

  beats = tapping(15 * period_ms, 49 * period_ms, period_ms)
  expect_kept(listen(notes), beats, 60, settled_ms: 14 * period_ms + 1)
}

fn before(beat: Note, early_ms: Int, share: F64) -> Note {
  Note { time_ms: beat.time_ms - early_ms, strength: share * beat.strength }
}

test "any steady beat is kept through pickups within README.md's limit" (
  period_ms: PickupBeat,
  early_ms: Early,
  size: UpToFourNotes,
  pickup_size: UpToFourNotes,
  seed: Int,
) {
  var rng = random.new(seed)
  share = (if pickup_size == 1 { 0.8 } else { 0.7 }) * one_of(edit rng, [1.0, rng.float()])
  roll_ms = one_of(edit rng, [0, rng.below(10)])
  expect_pickups_ignored(period_ms, [100.0], size, beat => {
    chords([before(beat, early_ms, share)], pickup_size, roll_ms)
  })
}

test "a steady beat is kept if its pickups come and go, or follow other soft notes" (
  period_ms: PickupBeat,
  size: UpToFourNotes,
  seed: Int,
) {
  var rng = random.new(seed)
  expect_pickups_ignored(period_ms, [100.0], size, beat => {
    eighth = List.filled(rng.below(2), before(beat, period_ms / 2, 0.5))
    pickup = before(beat, rng.between(75, 125), if size == 1 { 0.8 } else { 0.7 })
    eighth + List.filled(size * rng.below(2), pickup)
  })
}

// Until its beat comes, such a pickup can't be told from a beat that's played early.
test "a steady beat is kept if a downbeat's pickup is as strong as the beats before it" (
  period_ms: PickupBeat,
  early_ms: Early,
  size: UpToFourNotes,
) {
  expect_pickups_ignored(period_ms, [100.0, 70.0, 70.0, 70.0], size, beat => {
    chords([before(beat, early_ms, 0.7)], size)
  })
}

test "a steady beat is kept if its chord begins with a note that's as soft as the pickup" (
  period_ms: PickupBeat,
  early_ms: Early,
) {
  expect_pickups_ignored(period_ms, [100.0], 2, beat => {
    chords([before(beat, early_ms, 0.7)], 3) + [before(beat, 0, 0.7)]
  })
}

// Each pair by itself is just like a chord on the beat with a melody after it.
test "a steady beat is kept through chord pickups that are 75% as strong, whatever their size" (
  period_ms: PickupBeat,
  early_ms: Early,
  size: UpToFourNotes,
  seed: Int,
) {
  var rng = random.new(seed)
  pickup_size = rng.between(2, 6)
  expect_pickups_ignored(period_ms, [100.0], size, beat => {
    chords([before(beat, early_ms, 0.75)], pickup_size)
  })
}

// Eighths that are this loud can be tapped too, at double time.
test "every beat still has a tap if the pickups follow a louder note between the beats" (
  period_ms: PickupBeat,
  early_ms: Early,
  size: UpToFourNotes,
  pickup_size: UpToFourNotes,
) {
  clicks = playing(0, 49 * period_ms, period_ms, 100.0)
  between = clicks[15..].flat_map(beat => {
    [before(beat, period_ms / 2, 0.9)].list() + chords([before(beat, early_ms, 0.7)], pickup_size)
  })

  beats = tapping(15 * period_ms, 49 * period_ms, period_ms)
  expect are_tapped(beats, together(chords(clicks, size), between))
}

// Plays clicks of strength 100, with a four-note chord 100 ms before each from some time on.
fn clicks_after_chords(from_ms: Int, strength: F64) -> Report {
  pickups = chords(playing(from_ms, 35_400, 600, strength), 4)
  listen(together(playing(100, 35_500, 600, 100.0), pickups))
}

test "chord pickups that are 75% as strong take the taps if they're there from the start" {
  expect_kept(clicks_after_chords(0, 75.0), tapping(6000, 35_400, 600))
}

test "clicks keep the taps if chord pickups are 70% as strong, or begin once the beat is found" {
  (from_ms, strength) = each((0, 70.0), (12_000, 75.0))
  expect_kept(clicks_after_chords(from_ms, strength), tapping(6100, 35_500, 600), 60)
}
