// The taps that a tracker predicts.

import entrain { Anticipation, Note, Settings, Tracker }
import ./checks { expect_near }
import ./music { after, drum, playing, restless, tapping }

fn small_bank() -> Settings { Settings { oscillators: entrain.spread(100, 250.0, 1500.0) } }

test "a metronome is tapped on every click after the warm-up, and for eight more" {
  tracker = after(playing(0, 9500, 500))
  expect_near(tracker.taps(), tapping(2500, 9500 + 8 * 500, 500), 10)
}

test "tapping goes on through a rest, stops in a long silence, and starts again" {
  notes = playing(0, 9500, 500) + playing(11_000, 12_500, 500) + playing(100_130, 109_630, 500)
  tracker = after(notes)
  expect tracker.taps().count(tap => 9700 < tap < 10_800) == 2
  expect tracker.taps().count(tap => 12_700 < tap <= 100_130) == 8
  expect ((tracker.next_tap(108_000) else 0) - 108_130).abs() <= 5
}

test "a syncopated rhythm is tapped on its beats, even those with no note" {
  tracker = after(drum(0, 130, "X..xX.x...x.X.x.", 12))
  taps = tracker.taps().filter(tap => 8200 < tap < 24_700)
  expect_near(taps, tapping(16 * 520, 47 * 520, 520), 25)
}

test "the next tap is the first one after the time that's asked about" {
  tracker = after(playing(0, 4000, 500), Settings { coast_beats: 1 })
  taps = tracker.taps()
  expect tracker.next_tap(taps[0] - 1) == taps[0] and tracker.next_tap(taps[0]) == taps[1]
  expect tracker.next_tap(4600) is none and Tracker.new().next_tap(0) is none
}

test "however the music goes on, the taps up to then are the same" (seed: Int, cut: u8) {
  notes = restless(seed)
  settings = Settings { ..small_bank(), anticipation_ms: each(0, 40, 200) }
  heard = Int(cut) % notes.size
  cut_ms = notes[heard].time_ms
  whole = after(notes, settings)
  part = after(notes[..heard], settings)
  expect whole.taps().filter(tap => tap <= cut_ms) == part.taps().filter(tap => tap <= cut_ms)
  expect whole.changes.filter(change => change.time_ms < cut_ms)
    == part.changes.filter(change => change.time_ms < cut_ms)
}

test "no two taps are too close for a hand" (seed: Int) {
  tracker = after(restless(seed), Settings {
    ..small_bank(),
    hold_ms: 0,
    anticipation_ms: each(0, 40, 200),
  })

  taps = tracker.taps()

  // This is half of the shortest period that an oscillator can bend to.
  for at in 1..taps.size { expect taps[at] - taps[at - 1] >= 83 }
}

test "the earliest and latest times, and the weakest and strongest notes, are safe" {
  limit_ms = 1 << 53
  strength = each(5e-324, 1.0, F64.max_value())
  early = playing(-limit_ms, -limit_ms + 4000, 500, strength)
  tracker = after(early + playing(limit_ms - 10_000, limit_ms, 500))
  expect ((tracker.next_tap(-limit_ms + 4100) else 0) - (-limit_ms + 4500)).abs() <= 5
  expect ((tracker.next_tap(limit_ms + 100) else 0) - (limit_ms + 500)).abs() <= 5
}

test "any settings and any notes give a finite pulse and rising taps" (
  oscillators: List<entrain.Oscillator>,
  hold_ms: entrain.Span,
  memory_ms: entrain.HalfLife,
  preferred_period_ms: entrain.Period,
  anticipation_ms: Anticipation,
  steps: List<(u32, F64)>,
) {
  settings = Settings {
    oscillators,
    hold_ms,
    memory_ms,
    preferred_period_ms,
    anticipation_ms,
    warm_up_ms: 0,
  }

  var tracker = Tracker.new(settings), time_ms = 0
  for (gap_ms, strength) in steps {
    time_ms += gap_ms
    tracker.hear(Note { time_ms, strength }) catch e { expect e.problem == :bad_strength }
    if tracker.leader() is some(pulse) { expect pulse.period_ms > 6.0 and pulse.score.is_finite() }
  }

  taps = tracker.taps()
  for at in 1..taps.size { expect taps[at - 1] < taps[at] }
  expect tracker.rivals().all(rival => rival.pulse.period_ms.is_finite())
}
