// Returns the taps after a note on the beat at 0, and then a second note.
fn replanned(now_ms: Int, phase: F64, period_ms: F64, early_ms: Anticipation = 0) -> List<Int> {
  var taps = Taps.new(early_ms)
  taps.replan(0, 0.0, 500.0, 3)
  taps.replan(now_ms, phase, period_ms, 2)
  taps.times
}

test "rounding doesn't build up over a plan" {
  var taps = Taps.new()
  taps.replan(0, 0.0, 333.4, 5)
  expect taps.times == [333, 667, 1000, 1334, 1667]
}

test "a note moves the taps after it, and keeps one at its own time" {
  expect replanned(480, -0.02, 490.0) == [490, 980, 1470]
  expect replanned(500, 0.0, 600.0) == [500, 1100, 1700]
}

test "a beat that's pulled back isn't tapped twice" {
  expect replanned(520, -0.01, 500.0) == [500, 1025, 1525]
}

test "a beat that's pulled into the past isn't lost" {
  expect replanned(490, 0.01, 500.0) == [491, 985, 1485]
}

test "a beat that wasn't expected isn't tapped after the fact" {
  expect replanned(300, 0.0, 500.0) == [800, 1300]
}

test "a tap that keeps being put off is made once it's a whole beat overdue" {
  var taps = Taps.new()
  for now_ms in 0..=1100 by 100 { taps.replan(now_ms, 0.1, 500.0, 1) }
  expect taps.times == [1001, 1550]
}

test "a plan stops at its first tap after the next note" {
  var taps = Taps.new()
  taps.replan(0, 0.0, 500.0, 8, next_note_ms: 1000)
  expect taps.times == [500, 1000, 1500]
}

test "an early tap is neither moved nor made again by a note between it and its beat" {
  expect replanned(400, -0.1, 500.0, 200) == [300, 750, 1250]
  expect replanned(310, -0.48, 500.0, 200) == [300, 850, 1350]
}

test "an early tap that's pulled into the past isn't lost, whichever beat is nearest" {
  expect replanned(290, -0.38, 500.0, 200) == [291, 780, 1280]
  expect replanned(250, 0.35, 300.0, 200) == [251, 545]
}

test "an early tap that jumps a quarter of a beat into the past isn't made" {
  expect replanned(290, -0.1, 500.0, 200) == [640, 1140]
}

test "a plan goes on to its first tap, if the anticipation puts all of its own in the past" {
  (count, expected) = each((1, [40].list()), (3, [40]), (4, [40]), (5, [40, 100]))
  var taps = Taps.new(200)
  taps.replan(0, 0.0, 60.0, count)
  expect taps.times == expected
}
