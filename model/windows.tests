fn times(predicted: [Int], human: [Int]) -> List<(Int, Int)> {
  table = Windows.of(predicted, 70, 1000) else panic("the windows are apart")
  var pairs = List.filled(predicted.size, Pair { predicted_ms: 0, human_ms: 0 })
  count = table.pair_up(predicted, human, edit pairs)
  pairs[..count].map(pair => (pair.predicted_ms, pair.human_ms))
}

test "a window takes in both of its ends, and nothing beyond them" {
  expect times([0, 141, 600], [-71, -70, 71, 671]) == [(0, -70), (141, 71)]
  expect times([0, 141, 600], [70, 212, 529, 670]) == [(0, 70), (600, 670)]
}

test "of several taps in one window, the nearest counts, or the earlier of two as near" {
  expect times([0, 500], [-60, -20, 5, 30, 490, 510, 570]) == [(0, 5), (500, 490)]
}

test "taps at the ends of an Int are in no window" {
  expect times([0, 500], [Int.min_value(), 3, Int.max_value()]) == [(0, 3)]
}

test "there's no table if windows touch, or if a long silence would make it huge" {
  expect Windows.of([0, 140], 70, 1000) is none and Windows.of([0, 141], 70, 1000) is not none
  expect Windows.of([0, 500, 1 << 40], 70, 1000) is none
  expect Windows.of([0, 500], Int.max_value(), 1000) is none
  expect Windows.of([Int.min_value(), Int.max_value()], 70, 1000) is none
}
