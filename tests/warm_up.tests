// When the model picks its first pulse.

import entrain { Note, Settings, Tracker, listen }
import random
import ./music { drum, one_of, playing }

test "a beat that's slower than the memory is found" {
  (period_ms, settings) = each(
    (1200, Settings { memory_ms: 1000, preferred_period_ms: 1200.0 }),
    (4000, Settings { oscillators: entrain.spread(64, 3000.0, 6000.0) }),
  )
  report = listen(playing(0, 39 * period_ms, period_ms), [], settings)
  expect ((report.leader?.period_ms else 0.0) / F64(period_ms)).is_near(1.0, 0.01)
  expect report.taps.size >= 37
}

test "short phrases with long rests between them are tapped to" {
  report = listen(drum(0, 450, "XXXX.......", 10))
  expect (report.leader?.period_ms else 0.0).is_near(450.0, 2.0)

  // The warm-up ends at the second phrase's third note, whose beat the pulse has just after it.
  expect 5850 < report.taps[0] <= 5860 and (report.taps[1] - 6300).abs() <= 10
}

// Each phrase has its own beat from the bank's range, and a phrase of one note is a stray.
test "the first pulse comes after the chosen length of music, however it's broken up" (seed: Int) {
  var rng = random.new(seed)
  slowest_ms = one_of(edit rng, [400, 1500, 6000])
  settings = Settings {
    warm_up_ms: rng.below(20_000),
    memory_ms: one_of(edit rng, [1, 200, 1000, 3000, 8000]),
    oscillators: entrain.spread(100, 250.0, F64(slowest_ms)),
  }

  var tracker = Tracker.new(settings), time_ms = rng.between(-9000, 9000), music_ms = 0
  while music_ms <= settings.warm_up_ms {
    period_ms = rng.between(250, slowest_ms)
    for beat in 0..rng.between(1, 6) {
      time_ms += if beat == 0 { rng.between(10_000, 60_000) } else { period_ms }
      if beat > 0 { music_ms += period_ms }
      tracker.hear(Note { time_ms })
      expect (tracker.leader() is not none) == (music_ms >= settings.warm_up_ms)
    }
  }

  expect not tracker.taps().is_empty()
}

test "a gap is music up to the memory or the slowest beat, whichever is longer" {
  (memory_ms, longest_gap_ms) = each((3000, 3000), (1000, 2250))
  expect listen(playing(0, longest_gap_ms, longest_gap_ms), [], Settings { memory_ms }).leader
    is not none
  silence_ms = longest_gap_ms + 1
  expect listen(playing(0, 8 * silence_ms, silence_ms), [], Settings { memory_ms }).leader is none
}
