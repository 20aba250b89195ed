fn ahead(lanes: [Size]) -> List<Challenger> {
  lanes.map(lane => Challenger { lane, score: F32(lane) })
}

test "a rival wins when it has been ahead for exactly the chosen time" {
  var contest = Contest.new(4, 1000)
  expect contest.judge(100, ahead([2])) is none
  expect contest.judge(1099, ahead([2])) is none and contest.ahead_since(2) == 100
  expect contest.judge(1100, ahead([2])) == Win { lane: 2, ahead_since: 100 }
}

test "falling behind at one note starts the clock again" {
  var contest = Contest.new(4, 1000)
  expect contest.judge(0, ahead([2])) is none
  expect contest.judge(900, []) is none
  expect contest.judge(1000, ahead([2])) is none and contest.ahead_since(2) == 1000
}

test "rivals that take turns don't add their times together" {
  var contest = Contest.new(4, 1000)
  for round in 0..10 {
    expect contest.judge(round * 600, ahead([round % 2])) is none
  }
}

test "a stronger newcomer doesn't take the win, and has to outlast the new leader" {
  var contest = Contest.new(4, 1000)
  expect contest.judge(0, ahead([0, 1])) is none
  expect contest.judge(1000, ahead([0, 1, 3])) == Win { lane: 1, ahead_since: 0 }
  expect contest.judge(2000, ahead([3])) is none and contest.ahead_since(3) == 2000
}

test "with no time to wait, a rival wins at once" {
  var contest = Contest.new(4, 0)
  expect contest.judge(-5, ahead([1])) == Win { lane: 1, ahead_since: -5 }
}

type Lane = Int where 0 <= it < 3
type Gap = Int where 0 <= it < 4
data Round { time: Int, lanes: List<Size> }

test "the contest agrees with looking back through every round" (
  hold_ms: Gap,
  steps: List<(Gap, List<Lane>)>,
) {
  var contest = Contest.new(3, hold_ms), past = List<Round>(), time = 0
  for (gap, lanes) in steps {
    time += gap
    past.push(Round { time, lanes: lanes.map(lane => Size(lane)) })

    var expected: Win? = none
    for lane in 0..3 {
      start = (past.find_last_where(round => not round.lanes.has(lane)) else -1) + 1
      if past.get(start) is some(first) and time - first.time >= hold_ms {
        expected = Win { lane, ahead_since: first.time }
      }
    }

    expect contest.judge(time, ahead(past[past.size - 1].lanes)) == expected
    if expected is not none { past.clear() }
  }
}
