// Each pulse is listed once.

import entrain { Note, Pulse, Settings, Tracker, listen }
import random
import ../bench/pieces { compose }
import ./checks { expect_on }
import ./music { any_notes, any_settings, chords, one_of, playing, restless, tapping }

// README.md's limits for merging, by the measure of either pulse.
fn are_twins(a: Pulse, b: Pulse) -> Bool {
  [a.period_ms, b.period_ms].any(period_ms => {
    past_ms = F64(a.beat_ms - b.beat_ms).abs() % period_ms
    (a.period_ms - b.period_ms).abs() <= 0.05 * period_ms
      and min(past_ms, period_ms - past_ms) <= 0.15 * period_ms
  })
}

test "plain chords have three rivals, and none is the leader over again" {
  report = listen(chords(playing(0, 15_280, 382), 3))
  leader = report.leader else panic("there's a leader")
  expect leader.period_ms.is_near(382.0, 2.0) and (leader.beat_ms - 15_280).abs() <= 2
  expect report.rivals.size == 3
  for rival in report.rivals {
    expect not (365.0 <= rival.pulse.period_ms <= 400.0
      and (rival.pulse.beat_ms - 15_280).abs() <= 55)
  }
}

test "a beat that shifts is followed with no change of mind between twins" {
  report = listen(chords(playing(0, 13_300, 700) + playing(14_230, 34_530, 700), 3))
  expect_on(report.taps, tapping(21_230, 34_530, 700))
  expect not report.changes.any(change => are_twins(change.from, change.to))
}

fn expect_no_twins(notes: [Note], settings: Settings, rival_count: Size) {
  var tracker = Tracker.new(settings)
  for note in notes {
    tracker.hear(note)
    var pulses = tracker.rivals(rival_count).map(rival => rival.pulse)
    if tracker.leader() is some(leader) { pulses.push(leader) }
    for at, pulse in pulses {
      expect not pulses[..at].any(other => are_twins(pulse, other))
    }
  }

  expect not tracker.changes.any(change => are_twins(change.from, change.to))
}

test "with any settings and notes, no two pulses are twins, and nor are a change's" (seed: Int) {
  var rng = random.new(seed)
  settings = any_settings(edit rng, one_of(edit rng, [2, 17, 64, rng.below(150)]))
  notes = if rng.chance(0.5) { restless(seed) } else { any_notes(edit rng, 100) }
  expect_no_twins(notes, settings, one_of(edit rng, [3, 1 << 56]))
}

test "in the study's pieces, no two pulses are twins, and every rival's place is filled" {
  set_time_limit(120s)
  settings = Settings { hold_ms: each(0, 500, 1500) }
  for seed in 0..10 {
    notes = compose(seed).notes
    expect_no_twins(notes, settings, 5)
    expect listen(notes, [], settings, rival_count: 5).rivals.size == 5
  }
}

// A change that no rival had announced would look as if it hadn't waited.
test "a twin that isn't listed never waits for the lead unseen" {
  set_time_limit(120s)
  for seed in 0..20 {
    var tracker = Tracker.new(), outscored_since: Int? = none
    for note in compose(seed).notes {
      changes_before = tracker.changes.size
      tracker.hear(note)
      leader = tracker.leader() else continue
      if tracker.changes.get(changes_before) is some(change) {
        expect outscored_since is some(since_ms) and since_ms <= change.ahead_since_ms
      }

      is_outscored = tracker.rivals(1).any(rival => rival.pulse.score > leader.score)
      outscored_since = if is_outscored { outscored_since else note.time_ms } else { none }
    }
  }
}
