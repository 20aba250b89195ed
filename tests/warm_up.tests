// When the model picks its first pulse.

import entrain { Settings, listen }
import ./music { drum, metronome }

test "a beat that's slower than the memory is found" {
  (period_ms, settings) = each(
    (1200, Settings { memory_ms: 1000, preferred_period_ms: 1200.0 }),
    (4000, Settings { oscillators: entrain.spread(64, 3000.0, 6000.0) }),
  )
  report = listen(metronome(0, period_ms, 40), [], settings)
  expect ((report.leader?.period_ms else 0.0) / F64(period_ms)).is_near(1.0, 0.01)
  expect report.taps.size >= 37
}

test "short phrases with long rests between them are tapped to" {
  report = listen(drum(0, 450, "XXXX.......", 10))
  expect (report.leader?.period_ms else 0.0).is_near(450.0, 2.0)
  expect report.taps.first() is some(tap) and (tap - 6300).abs() <= 10
}
