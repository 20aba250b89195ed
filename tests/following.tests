// How far the leader may move with no change of mind.

import entrain { Note, Pulse, Settings, Tracker, listen }
import random
import ../bench/pieces { compose }
import ./checks { expect_kept, expect_on }
import ./music { after, any_notes, any_settings, chords, one_of, playing, tapping, together }

// These give a leader of 500 ms, with its beat at 9,500.
fn clicks() -> List<Note> { playing(0, 9500, 500) }

test "an early, late or rolled chord only bends the pulse" {
  (time_ms, roll_ms) = each((9900, 0), (9900, 8), (10_100, 0))
  var tracker = after(clicks(), Settings { hold_ms: each(1500, 1_000_000_000) })
  for note in chords([Note { time_ms }], 4, roll_ms) {
    tracker.hear(note)
    leader = tracker.leader() else panic("there's a leader")
    expect 450.0 <= leader.period_ms <= 551.0 and 9923 <= leader.beat_ms <= 10_077
  }

  expect tracker.changes.is_empty()
}

test "the leader follows an early note" {
  tracker = after(clicks() + [Note { time_ms: 9900 }])
  leader = tracker.leader() else panic("there's a leader")
  expect 450.0 <= leader.period_ms <= 499.0 and 9923 <= leader.beat_ms <= 9999
  expect tracker.changes.is_empty()
}

test "a new tempo is still a change of mind" {
  tracker = after(clicks() + playing(10_200, 30_500, 700))
  expect not tracker.changes.is_empty()
  expect tracker.changes.all(change => change.time_ms - change.ahead_since_ms >= 1500)
  expect (tracker.leader()?.period_ms else 0.0).is_near(700.0, 14.0)
}

test "small steps can add up to another beat with no change of mind, however long the hold is" {
  dotted = together(playing(10_000, 39_500, 500), playing(10_375, 39_875, 500))
  report =
    listen(chords(playing(0, 9500, 500) + dotted, 3), [], Settings { hold_ms: 1_000_000_000 })
  expect_on(report.taps, tapping(5000, 15_000, 500))
  expect_kept(report, tapping(24_875, 39_875, 500))
}

// How far a pulse's beat is from the nearest beat of an earlier pulse, carried forward.
fn beat_shift_ms(pulse: Pulse, earlier: Pulse) -> F64 {
  past_ms = F64(pulse.beat_ms - earlier.beat_ms).floor_mod(earlier.period_ms)
  min(past_ms, earlier.period_ms - past_ms)
}

// Checks the limit after every note, using only what a caller can see.
fn expect_limited(notes: [Note], settings: Settings) {
  var tracker = Tracker.new(settings), chord_ms: Int? = none, before_chord: Pulse? = none
  for note in notes {
    if note.strength > 0.0 and not (chord_ms is some(start_ms) and note.time_ms - start_ms <= 40) {
      (chord_ms, before_chord) = (note.time_ms, tracker.leader())
    }

    changes_before = tracker.changes.size
    tracker.hear(note)
    change = tracker.changes.get(changes_before)
    if before_chord is some(earlier) {
      // A change's old pulse has to keep the limit too.
      followed = change?.from else tracker.leader() else panic("a leader is never lost")
      expect (followed.period_ms - earlier.period_ms).abs() <= 0.1 * earlier.period_ms + 2.0
      expect beat_shift_ms(followed, earlier) <= 0.15 * earlier.period_ms + 2.0
    }

    if before_chord is none or change is not none { before_chord = tracker.leader() }
  }
}

test "no chord moves the leader past the limit, with any settings and notes" (seed: Int) {
  var rng = random.new(seed)
  settings = any_settings(edit rng, one_of(edit rng, [1, 2, 17, 64, rng.below(150)]))
  expect_limited(any_notes(edit rng, 200), settings)
}

// The gaps are on both sides of the 40 ms that end a chord.
test "no long chord, slow roll or note just after one moves the leader past the limit" (seed: Int) {
  var rng = random.new(seed), notes = clicks(), time_ms = 9500
  for _ in 0..12 {
    time_ms += one_of(edit rng, [40, 41, rng.between(300, 700), rng.below(9000)])
    notes.append(chords([Note { time_ms }], rng.between(1, 20), one_of(edit rng, [0, 1, 8, 20])))
    time_ms = notes[notes.size - 1].time_ms
  }

  hold_ms = one_of(edit rng, [0, 20, 1500, 1_000_000_000])
  expect_limited(notes, Settings { hold_ms, oscillators: entrain.spread(100, 250.0, 1500.0) })
}

// The proof of the limit doesn't reach this far.
test "a chord after the longest silence doesn't move the leader past the limit" {
  first_ms = -(1 << 53)
  last_ms = (1 << 53) - each(0..500)
  notes = playing(first_ms, first_ms + 4000, 500) + chords([Note { time_ms: last_ms }], 4)
  expect_limited(notes, Settings { oscillators: entrain.spread(100, 250.0, 1500.0) })
}

test "no chord in the study's pieces moves the leader past the limit" {
  set_time_limit(120s)
  hold_ms = each(1500, 1_000_000_000)
  for seed in 0..200 { expect_limited(compose(seed).notes, Settings { hold_ms }) }
}
