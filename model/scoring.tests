// Edges that the model's own periods and changes are hard to steer to.

import ./lead { Pulse }

fn pulse(period_ms: F64, beat_ms: Int = 0) -> Pulse {
  Pulse { period_ms, beat_ms, score: 1.0, oscillators: 1 }
}

test periods_agree {
  500.0, 550.0  => true
  550.0, 500.0  => true
  500.0, 550.25 => false
  550.25, 500.0 => false
}

test "several of the model's changes at one time count as the last of them" {
  model = [(1000, 400.0), (1000, 500.0), (1000, 700.0), (9000, 300.0)].map(((time_ms, to_ms)) => {
    Change { time_ms, ahead_since_ms: time_ms, from: pulse(600.0), to: pulse(to_ms) }
  })

  change = ListenerChange {
    time_ms: 1200,
    fifth_tap_ms: 4000,
    old_period_ms: 500.0,
    new_period_ms: 700.0,
  }

  score = Timeline.of(model).score([0, 9000], [change], 5000)
  expect score.model_change_count == 2 and score.f_measure == 2.0 / 3.0
  expect score.pairs == [ChangePair { model_ms: 1000, listener_ms: 1200, periods_agree: true }]
}
