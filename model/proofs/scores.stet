// What a listener's score has to be, for claims.

part of scoring

pub spec fn are_in_order(model: [Change]) -> Bool {
  every later in 0..model.size {
    every earlier in 0..later { model[earlier].time_ms <= model[later].time_ms }
  }
}

// The model changed at this time, which is from the listener's first tap to their last.
spec fn counts(time_ms: Int, model: [Change], taps: [Int]) -> Bool {
  taps.size > 0
    and taps[0] <= time_ms <= taps[taps.size - 1]
    and any change in model { change.time_ms == time_ms }
}

// Each pair is two changes that count, within the window, and no change is in two pairs.
spec fn is_pairing(
  pairs: [ChangePair],
  model: [Change],
  taps: [Int],
  changes: [Foresight],
  window_ms: Int,
) -> Bool {
  every at in 0..pairs.size {
    counts(pairs[at].model_ms, model, taps)
      and (any each in changes { each.change.time_ms == pairs[at].listener_ms })
      and (pairs[at].listener_ms - pairs[at].model_ms).abs() <= window_ms
      and every earlier in 0..at {
        pairs[earlier].model_ms != pairs[at].model_ms
          and pairs[earlier].listener_ms != pairs[at].listener_ms
      }
  }
}

// The score's pairs are a pairing, and no other has more.
pub spec fn has_most_pairs(
  score: ChangeScore,
  model: [Change],
  taps: [Int],
  window_ms: Int,
) -> Bool {
  opaque

  is_pairing(score.pairs, model, taps, score.changes, window_ms) and every other: List<ChangePair> {
    if is_pairing(other, model, taps, score.changes, window_ms) { other.size <= score.pairs.size }
  }
}

// The timeline has each time at which the model changed, once and in order.
pub spec fn Timeline.is_of(self, model: [Change]) -> Bool {
  is_rising(@times_ms)
    and (every change in model { @times_ms.has(change.time_ms) })
    and every time_ms in @times_ms {
      any change in model { change.time_ms == time_ms }
    }
}

// A pairing of changes is one of their times, so it's no larger than the best of those.
proof fn is_no_larger(
  other: [ChangePair],
  most: Int,
  model: [Change],
  taps: [Int],
  changes: [Foresight],
  model_times: [Int],
  listener_times: [Int],
  window_ms: Int,
) {
  require is_pairing(other, model, taps, changes, window_ms)
  require every time_ms: Int {
    if counts(time_ms, model, taps) { model_times.has(time_ms) }
  }

  require every each in changes { listener_times.has(each.change.time_ms) }
  require matching.is_most(most, model_times, listener_times, window_ms)
  require other.size <= 1 << 48

  claim other.size <= most

  spec times = other.map(pair => Pair { predicted_ms: pair.model_ms, human_ms: pair.listener_ms })
  prove matching.is_pairing(times, model_times, listener_times, window_ms)
  unfold matching.is_most(most, model_times, listener_times, window_ms)
}
