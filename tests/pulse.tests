// The leading pulse, its rivals and changes of mind.

import entrain { BadNote, Note, Oscillator, Pulse, Settings, Tracker }
import ./music { Hold, after, drum, playing, restless }

fn leader_after(notes: [Note]) -> Pulse { after(notes).leader() else panic("there's a leader") }

test "a metronome is heard at its own tempo" {
  period_ms = each(350, 430, 500, 610, 750, 900)
  tracker = after(playing(-3000, 29 * period_ms - 3000, period_ms))
  leader = tracker.leader() else panic("there's a leader")
  expect leader.period_ms.is_near(F64(period_ms), 2.0)
  expect (leader.beat_ms - (29 * period_ms - 3000)).abs() <= 3
  expect leader.oscillators > 1 and tracker.changes.is_empty()
}

test "a metronome anywhere in the bank is heard at its own tempo, if that's preferred" {
  period_ms = 50 * each(5..=30)
  tracker =
    after(playing(0, 39 * period_ms, period_ms), Settings { preferred_period_ms: F64(period_ms) })
  expect ((tracker.leader()?.period_ms else 0.0) / F64(period_ms)).is_near(1.0, 0.005)
}

test "with the usual preference, a fast metronome is heard in twos, and a slow one is divided" {
  (period_ms, heard_ms) = each((250, 500.0), (300, 600.0), (1000, 500.0), (1500, 750.0))
  expect leader_after(playing(0, 39 * period_ms, period_ms)).period_ms.is_near(heard_ms, 2.0)
}

test "strengths can be on any scale" {
  notes = drum(0, 220, "Xxx", 10)
  louder = notes.map(note => Note { ..note, strength: note.strength * 128.0 })
  expect leader_after(louder) == leader_after(notes)
}

test "there's no leader until the warm-up is over, and a stray note doesn't shorten it" {
  stray = [Note { time_ms: -60_000 }]
  expect after([]).leader() is none and after([]).rivals().is_empty()
  expect after(stray + playing(0, 1500, 500)).leader() is none
  expect after(stray + playing(0, 2000, 500)).leader() is not none
}

test "a bank with no oscillators finds no pulse" {
  expect after(playing(0, 4000, 500), Settings { oscillators: [] }).leader() is none
}

test "a lab's own oscillators are the only ones" {
  oscillators: List<Oscillator> = [Oscillator { period_ms: 1000.0, willingness: 0.0 }]
  tracker = after(playing(0, 4000, 500), Settings { oscillators })
  leader = tracker.leader() else panic("there's a leader")
  expect leader.period_ms.is_near(1000.0, 0.01) and leader.oscillators == 1
  expect tracker.rivals().is_empty()
}

test "the rivals of a metronome include half and double time, strongest first" {
  tracker = after(playing(0, 15_950, 550))
  rivals = tracker.rivals(8)
  expect rivals.size == 8 and rivals.map(rival => -rival.pulse.score).is_sorted()
  expect rivals.any(rival => rival.pulse.period_ms.is_near(275.0, 5.0))
  expect rivals.any(rival => rival.pulse.period_ms.is_near(1100.0, 20.0))
  expect rivals.all(rival => rival.ahead_since_ms is none)
}

test "a gradual speeding up is followed without a change of mind" {
  var notes = List<Note>(), time_ms = 0
  for beat in 0..60 {
    time_ms += 700 - 5 * beat
    notes.push(Note { time_ms })
  }

  expect leader_after(notes).period_ms.is_near(405.0, 15.0) and after(notes).changes.is_empty()
}

test "when twos turn to threes, the mind changes once the rival has waited its time" {
  hold_ms = each(500, 1500, 4000)
  notes = drum(0, 220, "Xx", 24) + drum(10_560, 220, "Xxx", 24)
  [change] = after(notes, Settings { hold_ms }).changes else panic("there's one change")
  expect change.ahead_since_ms > 10_560
  expect hold_ms <= change.time_ms - change.ahead_since_ms < hold_ms + 220
  expect change.to.period_ms.is_near(660.0, 10.0) and change.to.score > change.from.score

  // It could be seen coming.
  before = after(notes.filter(note => note.time_ms < change.time_ms), Settings { hold_ms })
  expect before.rivals(1)[0].ahead_since_ms == change.ahead_since_ms
}

test "a rival never wins if the chosen time is longer than the music" {
  notes = drum(0, 220, "Xx", 24) + drum(10_560, 220, "Xxx", 24)
  tracker = after(notes, Settings { hold_ms: Int.max_value() })
  expect tracker.changes.is_empty() and (tracker.leader()?.period_ms else 0.0).is_near(440.0, 3.0)
}

test "accents that move to the offbeat are a change of mind, at the same tempo" {
  [change] = after(drum(0, 250, "Xx", 20) + drum(10_000, 250, "xX", 20)).changes
    else panic("there's one change")
  expect change.to.period_ms.is_near(500.0, 3.0)
  expect (change.to.beat_ms % 500 - 250).abs() <= 5
}

// This only looks at the pulses that a caller sees, and not at the contest's clocks.
test "the leader only jumps after a rival has outscored it all along" (seed: Int, hold_ms: Hold) {
  var tracker = Tracker.new(Settings { hold_ms, oscillators: entrain.spread(100, 250.0, 1500.0) })
  var outscored_since: Int? = none
  for note in restless(seed) {
    before = tracker.leader()
    changes_before = tracker.changes.size
    tracker.hear(note)
    leader = tracker.leader() else {
      expect before is none
      continue
    }

    if tracker.changes.get(changes_before) is some(change) {
      expect (outscored_since else note.time_ms) <= note.time_ms - hold_ms
      expect change.time_ms == note.time_ms and change.to == leader
      expect change.to.score > change.from.score
      outscored_since = none
    } else if before is not none {
      is_outscored = tracker.rivals(1).any(rival => rival.pulse.score > leader.score)
      outscored_since = if is_outscored { outscored_since else note.time_ms } else { none }
    }
  }

  in_rivals = tracker.rivals(100).sum(rival => rival.pulse.oscillators)
  expect in_rivals + (tracker.leader()?.oscillators else 0) <= 100
}

test "a bad note is refused, and changes nothing" {
  var tracker = after(playing(0, 4000, 500))
  expect tracker.hear(Note { time_ms: 3999 }) fails BadNote { problem: :out_of_order, .. }
  for time_ms in [Int.min_value(), (1 << 53) + 1] {
    expect tracker.hear(Note { time_ms }) fails BadNote { problem: :time_out_of_range, .. }
  }

  for strength in [-0.1, F64.nan(), F64.infinity()] {
    expect tracker.hear(Note { time_ms: 9000, strength }) fails BadNote {
      problem: :bad_strength,
      ..,
    }
  }

  tracker.hear(Note { time_ms: 4500 })
  expect tracker.leader() == leader_after(playing(0, 4500, 500))
}

test "a refusal says which note, and why" {
  bad = BadNote { note: Note { time_ms: 7 }, problem: :out_of_order }
  expect "{bad}" == "the note at 7 ms is earlier than the note before it"
  far = BadNote { ..bad, problem: :time_out_of_range }
  expect "{far}" == "the note at 7 ms is more than 2^53 ms from 0"
  weak = BadNote { note: Note { time_ms: 7, strength: -0.5 }, problem: :bad_strength }
  expect "{weak}" == "the note at 7 ms has the strength -0.5, which is negative or isn't finite"
}

test "a silent note changes nothing" {
  silent = [Note { time_ms: 4100, strength: 0.0 }]
  expect leader_after(playing(0, 4000, 500) + silent) == leader_after(playing(0, 4000, 500))
}
