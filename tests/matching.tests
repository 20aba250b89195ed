// How predicted taps are matched with listeners'.

import entrain { Agreement, Pair, TapOutOfOrder, compare }

fn one(predicted: [Int], human: List<Int>, tolerance_ms: Int = 70) -> Agreement {
  compare(predicted, [human], tolerance_ms)[0]
}

fn times(agreement: Agreement) -> List<(Int, Int)> {
  agreement.pairs.map(pair => (pair.predicted_ms, pair.human_ms))
}

test "a listener who taps early on every other beat is matched on half of the predicted taps" {
  agreement = one([500, 1000, 1500, 2000], [480, 1460])
  expect times(agreement) == [(500, 480), (1500, 1460)]
  expect agreement.precision == 0.5 and agreement.recall == 1.0
  expect agreement.f_measure == 2.0 / 3.0 and agreement.mean_asynchrony_ms == -30.0
}

test "taps match up to 70 ms apart, unless the caller chooses" {
  expect compare([1000], [[929], [930], [1070], [1071]]).map(each => each.pairs.size)
    == [0, 1, 1, 0]
  expect one([1000], [1001], 0).pairs.is_empty() and one([1000], [1000], 0).f_measure == 1.0
}

test "with no taps on one side or both, nothing matches" {
  for agreement in [one([], []), one([5], []), one([], [5])] {
    expect agreement.precision == 0.0 and agreement.recall == 0.0 and agreement.f_measure == 0.0
    expect agreement.mean_asynchrony_ms is none
  }
}

test "of a double tap, only the nearer one counts" {
  expect times(one([1000, 1500], [940, 995, 1040])) == [(1000, 995)]
  expect times(one([940, 995, 1040], [1000, 1500])) == [(995, 1000)]
}

test "the nearer tap isn't taken if that would lose a pair" {
  expect times(one([1000, 1080], [940, 1010])) == [(1000, 940), (1080, 1010)]
}

test "the ends of an Int don't overflow" {
  (low, high) = (Int.min_value(), Int.max_value())
  expect times(one([low, high], [-1], high)) == [(low, -1)]
  expect one([low], [high], high).pairs.is_empty()
}

test "a small asynchrony isn't lost between two huge ones" {
  far = 1 << 58
  agreement = one([0, 4 * far, 8 * far], [far, 4 * far + 3, 7 * far], far)
  expect agreement.pairs.size == 3 and agreement.mean_asynchrony_ms == 1.0
}

test "taps that repeat or go back are refused, with whose they are" {
  expect compare([1, 1], []) fails TapOutOfOrder { tapper: :model, position: 1 }
  expect compare([1], [[1], [4, 5, 3]]) fails TapOutOfOrder { tapper: :listener(1), position: 2 }
  problem = TapOutOfOrder { tapper: :listener(1), position: 2 }
  expect "{problem}" == "tap 2 of listener 1 isn't later than the tap before it"
}

// Tries every way of pairing the taps, even those in which pairs cross.
fn most_pairs(predicted: [Int], human: [Int], tolerance_ms: Int) -> Int {
  first = predicted.first() else return 0
  var most = most_pairs(predicted[1..], human, tolerance_ms)
  for tap in human {
    if (tap - first).abs() > tolerance_ms { continue }
    others = human.filter(other => other != tap)
    most = max(most, 1 + most_pairs(predicted[1..], others, tolerance_ms))
  }

  most
}

fn taps_in(mask: Int) -> List<Int> { [0, 1, 2, 4, 5, 8].filter(tap => (mask >> tap) % 2 == 1) }

test "every small case has as many pairs as there can be, and no tap is in two" {
  tolerance_ms = each(0..4)
  lists = Set.of(List.filled_by(512, taps_in)).keys()
  for predicted in lists {
    for human in lists {
      pairs = one(predicted, human, tolerance_ms).pairs
      expect pairs.size == most_pairs(predicted, human, tolerance_ms)
      expect Set.of(pairs.map(pair => pair.human_ms)).size == pairs.size
      expect Set.of(pairs.map(pair => pair.predicted_ms)).size == pairs.size
      for Pair { predicted_ms, human_ms } in pairs {
        expect predicted.has(predicted_ms) and human.has(human_ms)
        expect (predicted_ms - human_ms).abs() <= tolerance_ms
      }
    }
  }
}

// Whether a tap that's left over, and could only have had this partner, was nearer to it.
fn passes_over(
  tap: Int,
  partner: Int,
  unpaired: [Int],
  partners: [Int],
  tolerance_ms: Int,
) -> Bool {
  unpaired.any(other => {
    partners.filter(each => (each - other).abs() <= tolerance_ms) == [partner]
      and (other - partner).abs() < (tap - partner).abs()
  })
}

test "in every small case, no pair passes over a nearer tap that had no other partner" {
  tolerance_ms = each(0..4)
  lists = Set.of(List.filled_by(512, taps_in)).keys()
  for predicted in lists {
    for human in lists {
      pairs = one(predicted, human, tolerance_ms).pairs
      missed = human.filter(tap => pairs.all(pair => pair.human_ms != tap))
      extra = predicted.filter(tap => pairs.all(pair => pair.predicted_ms != tap))
      for Pair { predicted_ms, human_ms } in pairs {
        expect not passes_over(human_ms, predicted_ms, missed, predicted, tolerance_ms)
        expect not passes_over(predicted_ms, human_ms, extra, human, tolerance_ms)
      }
    }
  }
}
