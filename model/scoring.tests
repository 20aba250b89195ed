// Edges that the model's own periods and changes are hard to steer to.

fn pulse(period_ms: F64, beat_ms: Int = 0) -> Pulse {
  Pulse { period_ms, beat_ms, score: 1.0, oscillators: 1 }
}

fn change_to(new_period_ms: F64, time_ms: Int) -> ListenerChange {
  ListenerChange { time_ms, fifth_tap_ms: Int.max_value(), old_period_ms: 300.0, new_period_ms }
}

test periods_agree {
  500.0, 550.0  => true
  550.0, 500.0  => true
  500.0, 550.25 => false
  550.25, 500.0 => false
}

test "a pulse foresees a change up to 20% of its own period from any of its beats" {
  (beat_ms, way) = (1000 + each(-3, 0, 7) * 500, each(-1, 1))
  expect foresees(pulse(500.0, 1000), change_to(550.0, beat_ms + way * 100))
  expect not foresees(pulse(500.0, 1000), change_to(550.0, beat_ms + way * 101))
  expect not foresees(pulse(500.0, 1000), change_to(550.25, beat_ms))
}

test "several of the model's changes at one time count as the last of them" {
  model = [(1000, 400.0), (1000, 500.0), (1000, 700.0), (9000, 300.0)].map(((time_ms, to_ms)) => {
    Change { time_ms, ahead_since_ms: time_ms, from: pulse(600.0), to: pulse(to_ms) }
  })

  foresight = Foresight { change: change_to(700.0, 1200), foreseen_by: :nobody }
  score = Timeline.of(model).score([0, 9000], [foresight], 5000)
  expect score.model_change_count == 2 and score.f_measure == 2.0 / 3.0
  expect score.pairs == [ChangePair { model_ms: 1000, listener_ms: 1200, periods_agree: true }]
}
