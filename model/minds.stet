// Finds where a listener changed their mind, from their taps alone.
//
// A tap can be any Int, and each limit includes its edge. So the sums are exact, in i128s, and are
// made with a five's span, which is four periods.

part proofs/fives

import ./matching { is_rising }

// The listener settled into a new tempo, or into a new place in the beat.
pub data ListenerChange {
  // The first of five steady taps.
  time_ms: Int,
  // The last of them, at which the change is known.
  fifth_tap_ms: Int,
  old_period_ms: F64,
  new_period_ms: F64,
}

// The difference always fits in a u64, which is quicker to multiply than an i128 is.
fn time_between(earlier_ms: Int, later_ms: Int) -> u64 {
  proved require earlier_ms <= later_ms

  claim result == later_ms - earlier_ms

  u64.wrap(later_ms -% earlier_ms)
}

// Five taps in a row.
type Five { first_ms: Int, last_ms: Int }
  claim @first_ms < @last_ms

fn Five.span_ms(self) -> i128 { time_between(@first_ms, @last_ms) }

fn Five.period_ms(self) -> F64 { F64(time_between(@first_ms, @last_ms)) / 4.0 }

// Each of the middle three is within 15% of a period of where even spacing would put it.
fn is_steady(taps: [Int], first: Size) -> Bool {
  proved require is_rising(taps), first < taps.size - 4

  claim result == are_steady(taps, first)

  five = taps[first..first + 5]
  span_ms = i128(time_between(five[0], five[4]))
  var is_even = true
  for step in 1..4 {
    // Even spacing would make this 20 spans for each step, and 15% of a period is 3 more or fewer.
    offset = 80 * i128(time_between(five[0], five[step]))
    is_even &= ((20 * step - 3) * span_ms <= offset) & (offset <= (20 * step + 3) * span_ms)
  }

  is_even
}

// The later five go on at about this tempo, and within 30% of a period of these beats. After more
// than four periods, a listener can't be expected to have kept their place.
fn Five.explains(self, later: Five) -> Bool {
  claim result
    == is_explained(@last_ms - @first_ms, later.first_ms - @last_ms, later.last_ms - later.first_ms)

  (span_ms, later_span_ms) = (@span_ms(), later.span_ms())
  if 5 * max(span_ms, later_span_ms) > 6 * min(span_ms, later_span_ms) { return false }
  gap_ms = i128(later.first_ms) - @last_ms
  if gap_ms > span_ms { return true }
  proof nearest_beat(gap_ms, span_ms)
  past_beat = (4 * gap_ms).floor_mod(span_ms)
  10 * min(past_beat, span_ms - past_beat) <= 3 * span_ms
}

pub fn changes_in(taps: [Int]) -> List<ListenerChange> {
  proved require is_rising(taps)

  claim are_changes_of(result, taps)
  claim every at in 1..result.size { result[at - 1].time_ms < result[at].time_ms }

  var changes = List<ListenerChange>(), latest_steady: Five? = none, was_steady = false
  for first in 0..taps.size - 4 {
    // The changes so far, and what's kept of the earlier fives, are those of the rule.
    invariant identical(changes, changes_before(taps, first))
    invariant was_steady == are_steady(taps, first - 1)
    invariant if steady_before(taps, first) is some(at) {
      latest_steady is some(five) and five.first_ms == taps[at] and five.last_ms == taps[at + 4]
    } else {
      latest_steady is none
    }

    invariant if changes.last() is some(change) {
      first < taps.size and change.time_ms < taps[first]
    }

    if not is_steady(taps, first) {
      was_steady = false
      continue
    }

    five = Five { first_ms: taps[first], last_ms: taps[first + 4] }
    if not was_steady and latest_steady is some(earlier) and not earlier.explains(five) {
      changes.push(ListenerChange {
        time_ms: five.first_ms,
        fifth_tap_ms: five.last_ms,
        old_period_ms: earlier.period_ms(),
        new_period_ms: five.period_ms(),
      })
    }

    (latest_steady, was_steady) = (five, true)
  }

  changes
}
