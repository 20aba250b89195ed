// How far the leader may move with no change of mind.

import entrain { Note, Settings }
import ./music { after, chords, metronome }

// These give a leader of 500 ms, with its beat at 9,500.
fn clicks() -> List<Note> { metronome(0, 500, 20) }

test "an early, late or rolled chord only bends the pulse" {
  (time_ms, roll_ms) = each((9900, 0), (9900, 8), (10_100, 0))
  var tracker = after(clicks(), Settings { hold_ms: each(1500, 1_000_000_000) })
  for note in chords([Note { time_ms }], 4, roll_ms) {
    tracker.hear(note)
    leader = tracker.leader() else panic("there's a leader")
    expect 450.0 <= leader.period_ms <= 551.0 and 9923 <= leader.beat_ms <= 10_077
  }

  expect tracker.changes.is_empty()
}

test "the leader follows an early note" {
  tracker = after(clicks() + [Note { time_ms: 9900 }])
  leader = tracker.leader() else panic("there's a leader")
  expect 450.0 <= leader.period_ms <= 499.0 and 9923 <= leader.beat_ms <= 9999
  expect tracker.changes.is_empty()
}

test "a new tempo is still a change of mind" {
  tracker = after(clicks() + metronome(10_200, 700, 30))
  expect not tracker.changes.is_empty()
  expect tracker.changes.all(change => change.time_ms - change.ahead_since_ms >= 1500)
  expect (tracker.leader()?.period_ms else 0.0).is_near(700.0, 14.0)
}
