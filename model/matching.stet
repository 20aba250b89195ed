// Compares predicted taps with a listener's.

part proofs/most_pairs

import ./windows { Windows }

pub data Pair { predicted_ms: Int, human_ms: Int }

// Each share is from 0 to 1, and is 0 if no taps matched.
pub data Agreement {
  pairs: List<Pair>,
  // The share of the predicted taps that the listener made.
  precision: F64,
  // The share of the listener's taps that were predicted.
  recall: F64,
  // The harmonic mean of those two.
  f_measure: F64,
  // This is negative if the listener tends to tap before the model, and none if no taps matched.
  mean_asynchrony_ms: F64?,
}

// Each pair is two real taps within the tolerance, and no tap is in two pairs.
pub spec fn is_matching(pairs: [Pair], predicted: [Int], human: [Int], tolerance_ms: Int) -> Bool {
  every at in 0..pairs.size {
    predicted.has(pairs[at].predicted_ms)
      and human.has(pairs[at].human_ms)
      and (pairs[at].human_ms - pairs[at].predicted_ms).abs() <= tolerance_ms
      and every earlier in 0..at {
        pairs[earlier].predicted_ms < pairs[at].predicted_ms
          and pairs[earlier].human_ms < pairs[at].human_ms
      }
  }
}

pub spec fn is_rising(taps: [Int]) -> Bool {
  every at in 1..taps.size { taps[at - 1] < taps[at] }
}

// Like a matching, but the pairs can be in any order, and can cross.
pub spec fn is_pairing(pairs: [Pair], predicted: [Int], human: [Int], tolerance_ms: Int) -> Bool {
  every at in 0..pairs.size {
    predicted.has(pairs[at].predicted_ms)
      and human.has(pairs[at].human_ms)
      and (pairs[at].human_ms - pairs[at].predicted_ms).abs() <= tolerance_ms
      and every earlier in 0..at {
        pairs[earlier].predicted_ms != pairs[at].predicted_ms
          and pairs[earlier].human_ms != pairs[at].human_ms
      }
  }
}

// There's no way to make more pairs than this.
pub spec fn is_most(count: Int, predicted: [Int], human: [Int], tolerance_ms: Int) -> Bool {
  opaque

  every other: List<Pair> {
    if is_pairing(other, predicted, human, tolerance_ms) { other.size <= count }
  }
}

// The next tap is nearer to the partner, and is too early for any later one.
spec fn gives_way(taps: [Int], at: Int, partners: [Int], partner: Int, tolerance_ms: Int) -> Bool {
  0 <= at < taps.size - 1
    and 0 <= partner < partners.size
    and (taps[at + 1] - partners[partner]).abs() < (taps[at] - partners[partner]).abs()
    and (partner + 1 == partners.size or partners[partner + 1] - taps[at + 1] > tolerance_ms)
}

// The pairs that are chosen among the taps from two positions on.
pub spec fn chosen_pairs(
  predicted: [Int],
  human: [Int],
  tolerance_ms: Int,
  p: Int,
  h: Int,
) -> [Pair] {
  decreases max(predicted.size - p + human.size - h, 0)

  claim result.size <= max(min(predicted.size - p, human.size - h), 0)

  if not (0 <= p < predicted.size and 0 <= h < human.size) { return [] }
  if human[h] - predicted[p] > tolerance_ms {
    chosen_pairs(predicted, human, tolerance_ms, p + 1, h)
  } else if predicted[p] - human[h] > tolerance_ms
      or gives_way(human, h, predicted, p, tolerance_ms) {
    chosen_pairs(predicted, human, tolerance_ms, p, h + 1)
  } else if gives_way(predicted, p, human, h, tolerance_ms) {
    chosen_pairs(predicted, human, tolerance_ms, p + 1, h)
  } else {
    [Pair { predicted_ms: predicted[p], human_ms: human[h] }]
      + chosen_pairs(predicted, human, tolerance_ms, p + 1, h + 1)
  }
}

// Returns the position of the first tap that isn't later than the one before it.
pub simd fn first_out_of_order(taps: [Int]) -> Size? {
  claim (result is none) == is_rising(taps)

  for at in 1..taps.size {
    if taps[at] <= taps[at - 1] { return at }
  }

  none
}

pub spec fn are_matchings(
  agreements: [Agreement],
  predicted: [Int],
  listeners: [List<Int>],
  tolerance_ms: Int,
) -> Bool {
  agreements.size == listeners.size and every at in 0..listeners.size {
    is_matching(agreements[at].pairs, predicted, listeners[at], tolerance_ms)
  }
}

// The scores are those of the pairs, out of this many predicted and human taps.
spec fn is_scored(agreement: Agreement, predicted: Size, human: Size) -> Bool {
  Agreement { pairs, precision, recall, f_measure, mean_asynchrony_ms } = agreement
  if pairs.is_empty() {
    return precision == 0.0 and recall == 0.0 and f_measure == 0.0 and mean_asynchrony_ms is none
  }

  pairs.size <= min(predicted, human)
    and identical(precision, F64(pairs.size) / F64(predicted))
    and identical(recall, F64(pairs.size) / F64(human))
    and identical(f_measure, 2.0 * F64(pairs.size) / F64(predicted + human))
    and mean_asynchrony_ms is some(mean_ms)
    and any total_ms: i128 {
      total_ms == pairs.sum(pair => pair.human_ms - pair.predicted_ms)
        and identical(mean_ms, F64(total_ms) / F64(pairs.size))
    }
}

// Whichever way the taps were matched, these are the chosen pairs, as many as there can be, and
// rightly scored.
spec fn is_best(agreement: Agreement, predicted: [Int], human: [Int], tolerance_ms: Int) -> Bool {
  agreement.pairs == chosen_pairs(predicted, human, tolerance_ms, 0, 0)
    and is_most(agreement.pairs.size, predicted, human, tolerance_ms)
    and is_scored(agreement, predicted.size, human.size)
}

pub spec fn are_best(
  agreements: [Agreement],
  predicted: [Int],
  listeners: [List<Int>],
  tolerance_ms: Int,
) -> Bool {
  agreements.size == listeners.size and every at in 0..listeners.size {
    is_best(agreements[at], predicted, listeners[at], tolerance_ms)
  }
}

pub fn agreements(predicted: [Int], listeners: [List<Int>], tolerance_ms: Int) -> List<Agreement> {
  proved require is_rising(predicted), every human in listeners { is_rising(human) }
  proved require tolerance_ms >= 0

  claim are_matchings(result, predicted, listeners, tolerance_ms)
  claim are_best(result, predicted, listeners, tolerance_ms)

  table = Windows.of(predicted, tolerance_ms, listeners.sum(human => human.size))
    else return listeners.map(human => agreement(predicted, human, tolerance_ms))

  // Pairs are gathered here, so that each listener's list can be made at its exact size.
  var pairs = List.filled(predicted.size, Pair { predicted_ms: 0, human_ms: 0 })
  listeners.map(human => {
    count = table.pair_up(predicted, human, edit pairs)
    proof chooses_most(predicted, human, tolerance_ms)
    asynchrony_ms = pairs[..count].sum(pair => pair.human_ms - pair.predicted_ms)
    scored(copy pairs[..count], asynchrony_ms, predicted.size, human.size)
  })
}

pub fn agreement(predicted: [Int], human: [Int], tolerance_ms: Int) -> Agreement {
  proved require is_rising(predicted), is_rising(human), tolerance_ms >= 0

  claim is_matching(result.pairs, predicted, human, tolerance_ms)
  claim is_best(result, predicted, human, tolerance_ms)

  pairs = pair_up(predicted, human, tolerance_ms)
  asynchrony_ms = pairs.sum(pair => i128(pair.human_ms) - pair.predicted_ms)
  scored(pairs, asynchrony_ms, predicted.size, human.size)
}

fn scored(take pairs: List<Pair>, asynchrony_ms: i128, predicted: Size, human: Size) -> Agreement {
  proved require pairs.size <= predicted, pairs.size <= human
  proved require asynchrony_ms == pairs.sum(pair => pair.human_ms - pair.predicted_ms)

  claim result.pairs == old pairs and is_scored(result, predicted, human)

  if pairs.is_empty() {
    return Agreement {
      pairs,
      precision: 0.0,
      recall: 0.0,
      f_measure: 0.0,
      mean_asynchrony_ms: none,
    }
  }

  matched = F64(pairs.size)
  Agreement {
    pairs,
    precision: matched / F64(predicted),
    recall: matched / F64(human),
    f_measure: 2.0 * matched / F64(predicted + human),
    mean_asynchrony_ms: F64(asynchrony_ms) / matched,
  }
}

// Makes as many pairs as there can be, by always pairing the earliest taps that are close enough.
fn pair_up(predicted: [Int], human: [Int], tolerance_ms: Int) -> List<Pair> {
  proved require is_rising(predicted), is_rising(human), tolerance_ms >= 0

  claim is_matching(result, predicted, human, tolerance_ms)
  claim result == chosen_pairs(predicted, human, tolerance_ms, 0, 0)
  claim is_most(result.size, predicted, human, tolerance_ms)

  proof chooses_most(predicted, human, tolerance_ms)
  var pairs = List<Pair>(), p: Size = 0, h: Size = 0
  while p < predicted.size and h < human.size {
    invariant pairs + chosen_pairs(predicted, human, tolerance_ms, p, h)
      == chosen_pairs(predicted, human, tolerance_ms, 0, 0)
    invariant every pair in pairs {
      (p >= predicted.size or pair.predicted_ms < predicted[p])
        and (h >= human.size or pair.human_ms < human[h])
    }

    if distance(predicted[p], human[h]) > tolerance_ms {
      if predicted[p] < human[h] { p += 1 } else { h += 1 }
    } else if should_give_way(human, h, predicted, p, tolerance_ms) {
      h += 1
    } else if should_give_way(predicted, p, human, h, tolerance_ms) {
      p += 1
    } else {
      pairs.push(Pair { predicted_ms: predicted[p], human_ms: human[h] })
      p += 1
      h += 1
    }
  }

  pairs
}

// A tap gives its partner up to the next tap, if that one is nearer and couldn't have a later
// partner. That costs no pair, and keeps a stray tap just before a good one out of the asynchrony.
fn should_give_way(
  taps: [Int],
  at: Size,
  partners: [Int],
  partner: Size,
  tolerance_ms: Int,
) -> Bool {
  require at < taps.size, partner < partners.size

  next = taps.get(at + 1) else return false
  if partners.get(partner + 1) is some(later) and i128(later) - next <= tolerance_ms {
    return false
  }

  distance(next, partners[partner]) < distance(taps[at], partners[partner])
}

fn distance(a: Int, b: Int) -> i128 {
  if a < b { i128(b) - a } else { i128(a) - b }
}
