// Fast notes and chords never stall the tapping.

import entrain { Note, Report, Settings, Tracker, listen }
import random
import ./music { any_settings, chords, one_of, playing }

// The longest time with no tap, from some time to the last note.
fn longest_wait_ms(report: Report, from_ms: Int, notes: [Note]) -> Int {
  end_ms = notes[notes.size - 1].time_ms
  times = [from_ms].list() + report.taps.filter(tap => from_ms < tap < end_ms) + [end_ms]
  List.filled_by(times.size - 1, at => times[at + 1] - times[at]).max() else 0
}

test "30 seconds of sixteenths or quick chords are tapped to the end" {
  (step_ms, size) = each((125, 1), (200, 2), (180, 4), (250, 6))
  notes = chords(playing(0, 29_999, step_ms), size)
  report = listen(notes)
  expect 300.0 <= (report.leader?.period_ms else 0.0) <= 900.0
  expect report.taps.size >= 30 and longest_wait_ms(report, 2000, notes) < 2000
}

// From the first pulse on, it's one that a person could tap, and 2 s never pass without a tap.
fn expect_tapped(notes: [Note]) {
  var tracker = Tracker.new()
  for note in notes {
    tracker.hear(note)
    if tracker.leader() is some(pulse) { expect 300.0 <= pulse.period_ms <= 900.0 }
  }

  expect longest_wait_ms(listen(notes), notes[0].time_ms + 2000, notes) < 2000
}

test "equal notes or chords at any spacing from 60 to 250 ms are tapped to the end" {
  set_time_limit(120s)
  size = each(1..=6)
  for step_ms in 60..=250 {
    expect_tapped(chords(playing(0, 30_000 - step_ms, step_ms), size))
  }
}

test "fast notes or chords that are rolled or a little uneven are tapped to the end" (seed: Int) {
  var rng = random.new(seed)
  (step_ms, unevenness) = (rng.between(60, 250), one_of(edit rng, [0.0, 0.1]))
  notes = playing(0, 15_000 - step_ms, step_ms).map(note => {
    Note { time_ms: note.time_ms + rng.below(8), strength: 1.0 + unevenness * rng.float() }
  })

  expect_tapped(chords(notes, rng.between(1, 6), rng.below(3)))
}

// Rolls, clusters and chords of any size, at any speed up to 250 ms.
fn any_fast_notes(edit rng: random.Rng, count: Size) -> List<Note> {
  least_ms = one_of(edit rng, [1, 5, 21, 41, rng.between(1, 200)])
  most_ms = least_ms + one_of(edit rng, [0, 1, 10, 50])
  (size, unevenness) = (one_of(edit rng, [1, 1, 2, 6, 20]), one_of(edit rng, [0.0, 0.01, 1.0]))
  var time_ms = 0
  notes = List.filled_by(count / size, _ => {
    time_ms += rng.between(least_ms, most_ms)
    Note { time_ms, strength: 1.0 + unevenness * rng.float() }
  })

  chords(notes, size)
}

test "with any settings, no fast notes hold up the tapping for three beats" (seed: Int) {
  var rng = random.new(seed)
  var tracker = Tracker.new(any_settings(edit rng, one_of(edit rng, [1, 17, 100, 300])))
  var tapped_ms: Int? = none, slowest_ms = 0.0
  for note in any_fast_notes(edit rng, 1000) {
    if tapped_ms is some(last_ms)
        and tracker.next_tap(last_ms) is some(tap)
        and tap <= note.time_ms {
      (tapped_ms, slowest_ms) = (note.time_ms, 0.0)
    }

    tracker.hear(note)
    pulse = tracker.leader() else continue
    slowest_ms = max(slowest_ms, pulse.period_ms)
    tapped_ms = tapped_ms else note.time_ms
    expect F64(note.time_ms - (tapped_ms else 0)) < 3.0 * slowest_ms
  }
}
