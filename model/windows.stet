// A quick way to match many listeners' taps with the same predicted ones.
//
// A predicted tap's window is the times within the tolerance of it. If no two windows overlap, a
// human tap has at most one possible partner, and a table can find it without a search.

part proofs/table

import ./matching { Pair, all_rise, chosen_pairs, is_matching, is_rising }

// Times within this limit can be subtracted from each other.
const max_time_ms = 1 << 60

// Within this span, a total of asynchronies fits in an Int.
const max_span_ms = 1 << 52

type Time = Int where -max_time_ms <= it <= max_time_ms
type Tolerance = Int where 0 <= it <= max_span_ms
type Shift = Int where 0 <= it < 63

// The first tap whose window doesn't end before a slot of time, and the tap after that.
type Slot { tap_ms: Time, next_tap_ms: Time }

pub type Windows {
  pub readonly tolerance_ms: Tolerance,
  first_ms: Time,
  last_ms: Time,
  // Slots start with the first window. They're 2^shift ms long, so at most one window ends in each.
  shift: Shift,
  slots: List<Slot>,
}

// Every tap in the table is one of these.
pub spec fn Windows.are_from(self, taps: [Int]) -> Bool {
  every slot in @slots { taps.has(slot.tap_ms) and taps.has(slot.next_tap_ms) }
}

// The taps' windows are apart, and each slot has the right two.
pub spec fn Windows.is_table_of(self, taps: [Int]) -> Bool {
  taps.size > 0
    and @first_ms == taps[0]
    and @last_ms == taps[taps.size - 1]
    and are_apart(taps, max(2 * @tolerance_ms + 1, 1 << @shift))
    and every slot in 0..@slots.size { has_slot(@slots, slot, taps, @tolerance_ms, @shift) }
}

// Returns none if the windows overlap, or if the table would cost more than it saves on this many
// human taps. The predicted taps have to be rising.
pub fn Windows.of(taps: [Int], tolerance_ms: Int, human_taps: Int) -> Windows? {
  claim if result is some(table) { table.are_from(taps) and table.tolerance_ms == tolerance_ms }
  claim if result is some(table) { table.is_table_of(taps) }

  if taps.size < 2 { return none }
  first_ms = try Time.of(taps[0])
  last_ms = try Time.of(taps[taps.size - 1])
  if last_ms - first_ms > max_span_ms { return none }

  var spacing_ms = last_ms - first_ms
  for at in 1..taps.size {
    invariant are_apart(taps[..at], spacing_ms)

    spacing_ms = min(spacing_ms, taps[at] - taps[at - 1])
  }

  if tolerance_ms < 0 or tolerance_ms >= spacing_ms.ceil_div(2) { return none }

  shift = u64(spacing_ms).bit_width() - 1
  prove 1 << shift <= spacing_ms
  slot_count = ((last_ms - first_ms + 2 * tolerance_ms) >> shift) + 1
  if slot_count > human_taps { return none }

  var slots = List<Slot>()
  slots.reserve_exact(slot_count)
  for at, tap_ms in taps {
    invariant if at > 0 { slots.size > end_slot(taps, at - 1, tolerance_ms, shift) }

    last_slot = (tap_ms - first_ms + 2 * tolerance_ms) >> shift
    slots.grow_to(last_slot + 1, Slot { tap_ms, next_tap_ms: taps.get(at + 1) else tap_ms })
  }

  Windows { tolerance_ms, first_ms, last_ms, shift, slots }
}

// Pairs each predicted tap with the nearest human tap in its window, or the earlier of two that are
// as near. The pairs are written to the start of `pairs`, and the result is their number.
pub fn Windows.pair_up(self, predicted: [Int], human: [Int], edit pairs: [Pair]) -> Size {
  proved require @are_from(predicted), @is_table_of(predicted), is_rising(human)

  claim result <= pairs.size and is_matching(pairs[..result], predicted, human, @tolerance_ms)
  claim pairs[..result] == chosen_pairs(predicted, human, @tolerance_ms, 0, 0)

  Windows { tolerance_ms, first_ms, last_ms, shift, slots } = self
  (start_ms, end_ms) = (first_ms - tolerance_ms, last_ms + tolerance_ms)
  var count: Size = 0, latest_ms = Int.min_value()
  spec var next = 0
  for at, human_ms in human {
    // The pairs so far are those that a walk along both lists would choose.
    invariant count <= pairs.size
      and is_on_course(pairs[..count], predicted, human, tolerance_ms, next, at)
    invariant if count > 0 { pairs[count - 1].predicted_ms == latest_ms }

    spec before = pairs[..count]
    if human_ms < start_ms or human_ms > end_ms {
      proof outside_is_missed(predicted, tolerance_ms, human_ms)
      proof misses(before, predicted, human, tolerance_ms, next, at)
      continue
    }

    Slot { tap_ms, next_tap_ms } = slots[(human_ms - start_ms) >> shift]
    predicted_ms = if human_ms - tap_ms > tolerance_ms { next_tap_ms } else { tap_ms }
    spec found = first_open(predicted, tolerance_ms, human_ms)
    proof finds_first_open(self, predicted, human_ms)
    proof takes_tap(before, predicted, human, tolerance_ms, next, at, found)

    if predicted_ms <= latest_ms {
      // This tap is the later of two, so it's nearer unless it's as late as the other was early.
      edit pair = pairs[count - 1]
      if human_ms - latest_ms < latest_ms - pair.human_ms { pair.human_ms = human_ms }
      continue
    }

    // Whether a tap matches is hard to predict, so the pair is written first, and then kept or not.
    is_match = (human_ms - predicted_ms).abs() <= tolerance_ms
    pairs[count] = Pair { predicted_ms, human_ms }
    count += Int(is_match)
    latest_ms = if is_match { predicted_ms } else { latest_ms }
    spec next = if is_match { found + 1 } else { next }
  }

  count
}
