// Each pulse is listed once.

import entrain { Pulse, listen }
import ./music { chords, expect_on, playing, tapping }

// README.md's limits for merging, by the measure of either pulse.
fn are_twins(a: Pulse, b: Pulse) -> Bool {
  [a.period_ms, b.period_ms].any(period_ms => {
    past_ms = F64(a.beat_ms - b.beat_ms).abs() % period_ms
    (a.period_ms - b.period_ms).abs() <= 0.05 * period_ms
      and min(past_ms, period_ms - past_ms) <= 0.15 * period_ms
  })
}

test "plain chords have three rivals, and none is the leader over again" {
  report = listen(chords(playing(0, 15_280, 382), 3))
  leader = report.leader else panic("there's a leader")
  expect leader.period_ms.is_near(382.0, 2.0) and (leader.beat_ms - 15_280).abs() <= 2
  expect report.rivals.size == 3
  for rival in report.rivals {
    expect not (365.0 <= rival.pulse.period_ms <= 400.0
      and (rival.pulse.beat_ms - 15_280).abs() <= 55)
  }
}

test "a beat that shifts is followed with no change of mind between twins" {
  report = listen(chords(playing(0, 13_300, 700) + playing(14_230, 34_530, 700), 3))
  expect_on(report.taps, tapping(21_230, 34_530, 700))
  expect not report.changes.any(change => are_twins(change.from, change.to))
}
