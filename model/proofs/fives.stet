// The rule on a listener's changes, for claims. A five is given by its first tap's position.

part of minds

// This is four periods.
spec fn span(taps: [Int], first: Int) -> Int {
  require 0 <= first < taps.size - 4

  taps[first + 4] - taps[first]
}

spec fn are_steady(taps: [Int], first: Int) -> Bool {
  0 <= first < taps.size - 4 and every step in 1..4 {
    100 * (4 * (taps[first + step] - taps[first]) - step * span(taps, first)).abs()
      <= 15 * span(taps, first)
  }
}

// The latest steady five that start before a position.
spec fn steady_before(taps: [Int], end: Int) -> Int? {
  claim if result is some(first) { first < end and are_steady(taps, first) }

  if end <= 0 { return none }
  if are_steady(taps, end - 1) { end - 1 } else { steady_before(taps, end - 1) }
}

// A whole number with no limit.
spec data Periods { count: Int }

// A gap is this many periods, give or take 30% of one.
spec fn is_about(gap_ms: Int, span_ms: Int, periods: Periods) -> Bool {
  opaque

  100 * (4 * gap_ms - periods.count * span_ms).abs() <= 30 * span_ms
}

spec fn is_in_step(gap_ms: Int, span_ms: Int) -> Bool {
  any periods: Periods { is_about(gap_ms, span_ms, periods) }
}

spec fn is_explained(span_ms: Int, gap_ms: Int, later_span_ms: Int) -> Bool {
  10 * max(span_ms, later_span_ms) <= 12 * min(span_ms, later_span_ms)
    and (gap_ms > span_ms or is_in_step(gap_ms, span_ms))
}

spec fn change_at(taps: [Int], first: Int) -> ListenerChange? {
  if not are_steady(taps, first) or are_steady(taps, first - 1) { return none }
  earlier = try steady_before(taps, first)
  if is_explained(span(taps, earlier), taps[first] - taps[earlier + 4], span(taps, first)) {
    return none
  }

  ListenerChange {
    time_ms: taps[first],
    fifth_tap_ms: taps[first + 4],
    old_period_ms: F64(span(taps, earlier)) / 4.0,
    new_period_ms: F64(span(taps, first)) / 4.0,
  }
}

// The changes that start before a position.
pub spec fn changes_before(taps: [Int], end: Int) -> [ListenerChange] {
  if end <= 0 { return [] }
  before = changes_before(taps, end - 1)
  if change_at(taps, end - 1) is some(change) { before + [change] } else { before }
}

pub spec fn are_changes_of(changes: [ListenerChange], taps: [Int]) -> Bool {
  identical(changes, changes_before(taps, taps.size - 4))
}

// The nearest beat is the one before or the one after.
proof fn nearest_beat(gap_ms: Int, span_ms: Int) {
  require span_ms > 0

  spec past_beat = (4 * gap_ms).floor_mod(span_ms)

  claim is_in_step(gap_ms, span_ms) == (10 * min(past_beat, span_ms - past_beat) <= 3 * span_ms)

  spec before = (4 * gap_ms).floor_div(span_ms)
  prove is_about(gap_ms, span_ms, Periods { count: before }) == (10 * past_beat <= 3 * span_ms)
  prove is_about(gap_ms, span_ms, Periods { count: before + 1 })
    == (10 * (span_ms - past_beat) <= 3 * span_ms)
}

// The first few taps have the same changes as far as they go.
pub proof fn starts_alike(taps: [Int], count: Size, end: Int) {
  require count <= taps.size, end <= count - 4
  decreases max(end, 0)

  claim steady_before(taps[..count], end) == steady_before(taps, end)
  claim identical(changes_before(taps[..count], end), changes_before(taps, end))

  if end > 0 { starts_alike(taps, count, end - 1) }
}

// Changes are only added, and each has its own five's last tap.
pub proof fn only_adds(taps: [Int], count: Size, end: Int) {
  require is_rising(taps), count <= taps.size, count - 4 <= end
  decreases end - count + 4

  spec earlier = changes_before(taps, count - 4)
  spec later = changes_before(taps, end)

  claim earlier.size <= later.size and identical(later[..earlier.size], earlier)
  claim every at in earlier.size..later.size {
    count == 0 or later[at].fifth_tap_ms > taps[count - 1]
  }

  if end > count - 4 { only_adds(taps, count, end - 1) }
}
