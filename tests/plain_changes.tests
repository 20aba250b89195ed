// The rules on listeners' changes, written plainly and sharing no code with the package.

import entrain { ListenerChange }

// Times here are in 400ths of a millisecond, so any whole percentage of a period is a whole number.
const fine = 400

fn at(taps: [Int], position: Int) -> i128 { i128(taps[position]) * fine }

fn period(taps: [Int], first: Int) -> i128 { (at(taps, first + 4) - at(taps, first)) / 4 }

fn is_steady(taps: [Int], first: Int) -> Bool {
  [1, 2, 3].all(step => {
    even = at(taps, first) + step * period(taps, first)
    (at(taps, first + step) - even).abs() <= period(taps, first) / 100 * 15
  })
}

fn explains(taps: [Int], earlier: Int, later: Int) -> Bool {
  (before, after) = (period(taps, earlier), period(taps, later))
  gap = at(taps, later) - at(taps, earlier + 4)
  is_on_beat = List
    .filled_by(9, n => n - 4)
    .any(beats => { (gap - beats * before).abs() <= before / 100 * 30 })

  max(before, after) <= min(before, after) / 100 * 120 and (gap > 4 * before or is_on_beat)
}

pub fn plain_changes(taps: [Int]) -> List<ListenerChange> {
  steady = List
    .filled_by(max(taps.size - 4, 0), first => first)
    .filter(first => { is_steady(taps, first) })

  steady.filter_map(first => {
    earlier = try steady.last_where(other => other < first)
    if is_steady(taps, first - 1) or explains(taps, earlier, first) { return none }
    ListenerChange {
      time_ms: taps[first],
      fifth_tap_ms: taps[first + 4],
      old_period_ms: F64(i128(taps[earlier + 4]) - taps[earlier]) / 4.0,
      new_period_ms: F64(i128(taps[first + 4]) - taps[first]) / 4.0,
    }
  })
}
