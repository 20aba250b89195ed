// Why the table gives the same pairs as a walk along both lists of taps.

part of windows

spec fn are_apart(taps: [Int], least_ms: Int) -> Bool {
  every at in 1..taps.size { taps[at] - taps[at - 1] >= least_ms }
}

// The slot in which a tap's window ends.
spec fn end_slot(taps: [Int], at: Int, tolerance_ms: Int, shift: Shift) -> Int {
  require 0 <= at < taps.size

  (taps[at] - taps[0] + 2 * tolerance_ms) >> shift
}

spec fn is_slot_of(
  held: Slot,
  slot: Int,
  taps: [Int],
  at: Int,
  tolerance_ms: Int,
  shift: Shift,
) -> Bool {
  0 <= at < taps.size
    and held.tap_ms == taps[at]
    and held.next_tap_ms == taps[min(at + 1, taps.size - 1)]
    and slot <= end_slot(taps, at, tolerance_ms, shift)
    and (at == 0 or end_slot(taps, at - 1, tolerance_ms, shift) < slot)
}

spec fn has_slot(slots: [Slot], slot: Int, taps: [Int], tolerance_ms: Int, shift: Shift) -> Bool {
  0 <= slot < slots.size
    and any at in 0..taps.size { is_slot_of(slots[slot], slot, taps, at, tolerance_ms, shift) }
}

// The position of the first tap whose window doesn't end before a time.
spec fn first_open(taps: [Int], tolerance_ms: Int, time_ms: Int) -> Int {
  taps.find_where(tap => tap + tolerance_ms >= time_ms) else taps.size
}

proof fn finds_first_open(table: Windows, taps: [Int], time_ms: Int) {
  require table.is_table_of(taps)
  require table.first_ms - table.tolerance_ms <= time_ms <= table.last_ms + table.tolerance_ms

  spec tolerance_ms = table.tolerance_ms
  spec offset_ms = time_ms - (table.first_ms - tolerance_ms)
  spec found = first_open(taps, tolerance_ms, time_ms)

  claim 0 <= found < taps.size
  claim if table.slots.get(offset_ms >> table.shift) is some(held) {
    taps[found] == if time_ms - held.tap_ms > tolerance_ms { held.next_tap_ms } else { held.tap_ms }
  }

  all_rise(taps)
  slot = offset_ms >> table.shift
  if table.slots.get(slot) is some(held) {
    prove every at in 0..taps.size {
      if is_slot_of(held, slot, taps, at, tolerance_ms, table.shift) { at <= found <= at + 1 }
    }
  }
}

// The human tap at this position will take the place of the one in the last pair.
spec fn will_replace(pairs: [Pair], human: [Int], at: Int) -> Bool {
  pairs.last() is some(last)
    and 0 <= at < human.size
    and human[at] - last.predicted_ms < last.predicted_ms - last.human_ms
}

// The pairs use predicted taps before `next` and human taps before `at`, and the walk would finish
// them as it finishes its own.
spec fn is_on_course(
  pairs: [Pair],
  predicted: [Int],
  human: [Int],
  tolerance_ms: Int,
  next: Int,
  at: Int,
) -> Bool {
  opaque

  0 <= next <= predicted.size
    and 0 <= at <= human.size
    and if pairs.last() is some(last) {
      next > 0
        and last.predicted_ms == predicted[next - 1]
        and (last.human_ms - last.predicted_ms).abs() <= tolerance_ms
        and (at == human.size or last.human_ms < human[at])
    } else {
      next == 0
    }
    and chosen_pairs(predicted, human, tolerance_ms, 0, 0)
      == if will_replace(pairs, human, at) {
        pairs[..pairs.size - 1] + chosen_pairs(predicted, human, tolerance_ms, next - 1, at)
      } else {
        pairs + chosen_pairs(predicted, human, tolerance_ms, next, at)
      }
}

// What the table does with a human tap, given the first predicted one whose window is still open.
spec fn with_tap(pairs: [Pair], predicted_ms: Int, human_ms: Int, tolerance_ms: Int) -> [Pair] {
  pair = Pair { predicted_ms, human_ms }
  if pairs.last() is some(last) and predicted_ms <= last.predicted_ms {
    is_nearer = human_ms - last.predicted_ms < last.predicted_ms - last.human_ms
    return if is_nearer { pairs[..pairs.size - 1] + [pair] } else { pairs }
  }

  if (human_ms - predicted_ms).abs() <= tolerance_ms { pairs + [pair] } else { pairs }
}

spec fn can_use_table(predicted: [Int], human: [Int], tolerance_ms: Int) -> Bool {
  tolerance_ms >= 0 and are_apart(predicted, 2 * tolerance_ms + 1) and is_rising(human)
}

spec fn is_missed(predicted: [Int], tolerance_ms: Int, human_ms: Int, from: Int) -> Bool {
  every at in max(from, 0)..predicted.size { (human_ms - predicted[at]).abs() > tolerance_ms }
}

proof fn outside_is_missed(predicted: [Int], tolerance_ms: Int, human_ms: Int) {
  require is_rising(predicted), predicted.size > 0
  require human_ms < predicted[0] - tolerance_ms
    or human_ms > predicted[predicted.size - 1] + tolerance_ms

  claim is_missed(predicted, tolerance_ms, human_ms, 0)
}

// The walk passes over a human tap that's in none of the windows ahead.
proof fn walk_skips_human(predicted: [Int], human: [Int], tolerance_ms: Int, p: Int, h: Int) {
  require can_use_table(predicted, human, tolerance_ms),
    0 <= p <= predicted.size,
    0 <= h < human.size
  require is_missed(predicted, tolerance_ms, human[h], p)
  decreases predicted.size - p

  claim chosen_pairs(predicted, human, tolerance_ms, p, h)
    == chosen_pairs(predicted, human, tolerance_ms, p, h + 1)

  if p < predicted.size { walk_skips_human(predicted, human, tolerance_ms, p + 1, h) }
}

// It passes over the predicted taps whose windows have ended.
proof fn walk_skips_predicted(
  predicted: [Int],
  human: [Int],
  tolerance_ms: Int,
  p: Int,
  h: Int,
  end: Int,
) {
  require 0 <= p <= end <= predicted.size, 0 <= h < human.size
  require every at in p..end { human[h] - predicted[at] > tolerance_ms }
  decreases end - p

  claim chosen_pairs(predicted, human, tolerance_ms, p, h)
    == chosen_pairs(predicted, human, tolerance_ms, end, h)

  if p < end {
    walk_skips_predicted(predicted, human, tolerance_ms, p + 1, h, end)
  }
}

// A tap that's in no window changes nothing.
proof fn misses(
  pairs: [Pair],
  predicted: [Int],
  human: [Int],
  tolerance_ms: Int,
  next: Int,
  at: Int,
) {
  require can_use_table(predicted, human, tolerance_ms), 0 <= at < human.size
  require is_on_course(pairs, predicted, human, tolerance_ms, next, at)
  require is_missed(predicted, tolerance_ms, human[at], 0)

  claim is_on_course(pairs, predicted, human, tolerance_ms, next, at + 1)

  walk_skips_human(predicted, human, tolerance_ms, next, at)
}

// A tap in the table's range keeps the pairs on course.
proof fn takes_tap(
  pairs: [Pair],
  predicted: [Int],
  human: [Int],
  tolerance_ms: Int,
  next: Int,
  at: Int,
  found: Int,
) {
  require can_use_table(predicted, human, tolerance_ms), 0 <= at < human.size
  require is_on_course(pairs, predicted, human, tolerance_ms, next, at)
  require found == first_open(predicted, tolerance_ms, human[at]), found < predicted.size

  spec is_match = (human[at] - predicted[found]).abs() <= tolerance_ms
  spec after = with_tap(pairs, predicted[found], human[at], tolerance_ms)

  claim if pairs.last() is some(last) and predicted[found] <= last.predicted_ms {
    predicted[found] == last.predicted_ms and next == found + 1 and is_match
  }

  claim is_on_course(
    after,
    predicted,
    human,
    tolerance_ms,
    if is_match { found + 1 } else { next },
    at + 1,
  )

  unfold is_on_course(pairs, predicted, human, tolerance_ms, next, at)
  all_rise(predicted)
  if not is_match {
    misses(pairs, predicted, human, tolerance_ms, next, at)
  } else if found >= next {
    // It starts a new pair.
    walk_skips_predicted(predicted, human, tolerance_ms, next, at, found)
  } else if not will_replace(pairs, human, at) {
    // It's in the last pair's window, but is no nearer than that pair's tap.
    walk_skips_human(predicted, human, tolerance_ms, next, at)
  }
}
