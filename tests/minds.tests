// Where a listener's taps show a change of mind.

import entrain { ListenerChange, TapOutOfOrder, find_changes }
import random
import ./music { fickle_taps, one_of, tapping }
import ./plain_changes { plain_changes }

// The changes of a listener who taps every 500 ms up to 5,000, and then makes these taps.
fn changes_after(taps: [Int]) -> List<ListenerChange> { find_changes(tapping(0, 5000, 500) + taps) }

fn from_500(time_ms: Int, period_ms: Int) -> ListenerChange {
  ListenerChange {
    time_ms,
    fifth_tap_ms: time_ms + 4 * period_ms,
    old_period_ms: 500.0,
    new_period_ms: F64(period_ms),
  }
}

test "a new tempo is a change at its first tap, once it has five" {
  expect changes_after(tapping(5750, each(8000, 9500), 750)) == [from_500(5000, 750)]
  expect changes_after(tapping(5750, 7250, 750)).is_empty()
}

test "with perfect taps, a new tempo is found from 1.24 times on, but can be missed below that" {
  for old_ms in 250..=1500 {
    for new_ms in [(old_ms * 124).ceil_div(100), old_ms * 100 / 124] {
      taps = tapping(-10 * old_ms, 0, old_ms) + tapping(new_ms, 10 * new_ms, new_ms)
      expect find_changes(taps).size == 1
    }
  }

  expect changes_after(tapping(5615, 11_150, 615)).is_empty()
}

test "a new place in the beat is a change if it's over 30% of a period off, either way" {
  expect changes_after(tapping(6151, 8151, 500)) == [from_500(6151, 500)]
  expect changes_after(tapping(6150, 8150, 500)).is_empty()
  expect changes_after(tapping(5849, 7849, 500)) == [from_500(5849, 500)]
  expect changes_after(tapping(5850, 7850, 500)).is_empty()
}

test "after more than four periods, the place in the beat doesn't matter" {
  expect changes_after(tapping(7250, 9250, 500)).is_empty()
  expect changes_after(tapping(6750, 8750, 500)) == [from_500(6750, 500)]
}

test "a new tempo is a change if one period is over 1.2 times the other" {
  expect changes_after(tapping(8000, 10_400, 600)).is_empty()
  expect changes_after(tapping(8000, 10_404, 601)) == [from_500(8000, 601)]
  expect changes_after(tapping(8000, 9668, 417)).is_empty()
  expect changes_after(tapping(8000, 9664, 416)) == [from_500(8000, 416)]
}

test "five taps are steady if the middle three are within 15% of a period of even" {
  (step, way) = (each(1..=3), each(-1, 1))
  var taps = tapping(9000, 13_000, 1000)
  taps[step] += way * 150
  expect changes_after(taps) == [from_500(9000, 1000)]
  taps[step] += way
  expect changes_after(taps).is_empty()
}

test "a missed tap, a stray one and a gradual slowing aren't changes" {
  expect find_changes(tapping(0, 4500, 500) + tapping(5500, 10_000, 500)).is_empty()
  expect changes_after([5200].list() + tapping(5500, 10_000, 500)).is_empty()

  var slowing: List<Int> = [0]
  for gap_ms in 500..=800 by 10 { slowing.push(slowing[slowing.size - 1] + gap_ms) }
  expect find_changes(slowing).is_empty()
}

test "no taps, a few, or a first steady five after a stumble have no change" {
  expect find_changes(tapping(0, 2000, 500)[..each(0..=5)]).is_empty()
  expect find_changes([0, 100, 900].list() + tapping(1000, 5000, 500)).is_empty()
}

test "taps that aren't strictly increasing are refused" {
  expect find_changes([0, 500, 500]) fails TapOutOfOrder { tapper: :listener(0), position: 2 }
}

test "a change is found among the furthest times" {
  (least, most) = (Int.min_value(), Int.max_value())
  taps = tapping(least, least + 4, 1) + [least / 2, 0, most / 2, most]
  expect find_changes(taps) == [
    ListenerChange {
      time_ms: least + 4,
      fifth_tap_ms: most,
      old_period_ms: 1.0,
      new_period_ms: F64(1 << 62),
    },
  ]
}

test "any taps have the plain version's changes" (seed: Int) {
  var rng = random.new(seed)
  (from_ms, grid_ms) = one_of(edit rng, [(0, 1), (-9000, 25), (Int.min_value(), 1 << 49)])
  taps = fickle_taps(edit rng, from_ms, rng.below(200), grid_ms)
  expect find_changes(taps) == plain_changes(taps)
}

test "a change is there from its fifth tap on, and stays as it was" (seed: Int) {
  var rng = random.new(seed)
  taps = fickle_taps(edit rng, 0, 80, 25)
  changes = find_changes(taps)
  for at, tap_ms in taps {
    expect find_changes(taps[..at + 1]) == changes.filter(change => change.fifth_tap_ms <= tap_ms)
  }
}
