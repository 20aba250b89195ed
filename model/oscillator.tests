test "a spread goes from the first period to the last by equal ratios" {
  expect spread(3, 250.0, 1000.0).map(each => each.period_ms) == [250.0, 500.0, 1000.0]
  expect spread(1, 400.0, 900.0).map(each => each.period_ms) == [400.0]
  expect spread(0, 400.0, 900.0).is_empty()
}

test "any two periods can be a spread's ends" (count: u8, first_ms: Period, last_ms: Period) {
  expect spread(count, first_ms, last_ms).size == count
}

test "near any tempo there are stubborn and willing oscillators, on and off the beat" {
  oscillators = spread(512, 250.0, 1500.0)
  for at in 0..512 - 16 {
    near = oscillators[at..at + 16]
    expect near.any(each => each.willingness < 0.25) and near.any(each => each.willingness > 0.75)
    expect near.any(each => each.phase < 0.15) and near.any(each => 0.4 < each.phase < 0.6)
  }
}
