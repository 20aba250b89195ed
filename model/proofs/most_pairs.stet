// Why no way of pairing the taps makes more pairs than the chosen one.

part of matching

pub proof fn chooses_most(predicted: [Int], human: [Int], tolerance_ms: Int) {
  require is_rising(predicted), is_rising(human), tolerance_ms >= 0

  claim is_most(
    chosen_pairs(predicted, human, tolerance_ms, 0, 0).size,
    predicted,
    human,
    tolerance_ms,
  )

  giving_way_is_free(predicted, human, tolerance_ms, 0, 0)
  prove every other: List<Pair> {
    if is_pairing(other, predicted, human, tolerance_ms) {
      other.size <= eager_count(predicted, human, tolerance_ms, 0, 0)
    }
  } by {
    eager_is_most(other, predicted, human, tolerance_ms, 0, 0)
  }
}

pub proof fn all_rise(taps: [Int]) {
  require is_rising(taps)

  claim every later in 0..taps.size {
    every earlier in 0..later { taps[earlier] < taps[later] }
  }
}

// How many pairs there are if no tap ever gives way.
spec fn eager_count(predicted: [Int], human: [Int], tolerance_ms: Int, p: Int, h: Int) -> Int {
  decreases max(predicted.size - p + human.size - h, 0)

  claim result >= 0

  if not (0 <= p < predicted.size and 0 <= h < human.size) { return 0 }
  if human[h] - predicted[p] > tolerance_ms {
    eager_count(predicted, human, tolerance_ms, p + 1, h)
  } else if predicted[p] - human[h] > tolerance_ms {
    eager_count(predicted, human, tolerance_ms, p, h + 1)
  } else {
    1 + eager_count(predicted, human, tolerance_ms, p + 1, h + 1)
  }
}

proof fn giving_way_is_free(predicted: [Int], human: [Int], tolerance_ms: Int, p: Int, h: Int) {
  require p >= 0, h >= 0, tolerance_ms >= 0
  decreases max(predicted.size - p + human.size - h, 0)

  claim chosen_pairs(predicted, human, tolerance_ms, p, h).size
    == eager_count(predicted, human, tolerance_ms, p, h)

  if p < predicted.size and h < human.size {
    giving_way_is_free(predicted, human, tolerance_ms, p + 1, h)
    giving_way_is_free(predicted, human, tolerance_ms, p, h + 1)
    giving_way_is_free(predicted, human, tolerance_ms, p + 1, h + 1)
  }
}

// No pair has a tap from before these positions.
spec fn are_from(pairs: [Pair], predicted: [Int], human: [Int], p: Int, h: Int) -> Bool {
  every pair in pairs {
    0 <= p < predicted.size
      and pair.predicted_ms >= predicted[p]
      and 0 <= h < human.size
      and pair.human_ms >= human[h]
  }
}

proof fn eager_is_most(
  pairs: [Pair],
  predicted: [Int],
  human: [Int],
  tolerance_ms: Int,
  p: Int,
  h: Int,
) {
  require is_rising(predicted), is_rising(human), is_pairing(pairs, predicted, human, tolerance_ms)
  require are_from(pairs, predicted, human, p, h)
  decreases max(predicted.size - p + human.size - h, 0)

  claim pairs.size <= eager_count(predicted, human, tolerance_ms, p, h)

  if pairs.size == 0 { return }
  all_rise(human)
  if human[h] - predicted[p] > tolerance_ms {
    eager_is_most(pairs, predicted, human, tolerance_ms, p + 1, h)
  } else if predicted[p] - human[h] > tolerance_ms {
    eager_is_most(pairs, predicted, human, tolerance_ms, p, h + 1)
  } else {
    rest = without_taps(pairs, predicted[p], human[h])
    frees_taps(pairs, predicted, human, tolerance_ms, predicted[p], human[h])
    eager_is_most(rest, predicted, human, tolerance_ms, p + 1, h + 1)
  }
}

// Takes two taps out of the pairs. If each had another partner, those two are paired instead.
spec fn without_taps(pairs: [Pair], predicted_ms: Int, human_ms: Int) -> [Pair] {
  opaque

  with_human = pairs.find_where(pair => pair.human_ms == human_ms)
  first = pairs.find_where(pair => pair.predicted_ms == predicted_ms) else {
    return if with_human is some(at) { pairs.without(at) } else { pairs }
  }

  second = with_human else return pairs.without(first)
  pairs.with_item_at(second, Pair { ..pairs[second], human_ms: pairs[first].human_ms })
    .without(first)
}

// The two earliest taps can be taken out at the cost of one pair.
proof fn frees_taps(
  pairs: [Pair],
  predicted: [Int],
  human: [Int],
  tolerance_ms: Int,
  predicted_ms: Int,
  human_ms: Int,
) {
  require is_pairing(pairs, predicted, human, tolerance_ms)
  require every pair in pairs {
    pair.predicted_ms >= predicted_ms and pair.human_ms >= human_ms
  }

  spec rest = without_taps(pairs, predicted_ms, human_ms)

  claim rest.size >= pairs.size - 1
  claim every pair in rest {
    pair.predicted_ms > predicted_ms and pair.human_ms > human_ms
  }

  claim is_pairing(rest, predicted, human, tolerance_ms)
}
