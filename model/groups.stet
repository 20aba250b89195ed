// Searches the bank, and gathers oscillators that agree into groups. Nothing here moves one.

part of bank

const rows_per_reach = 32

// The lanes of this many rows make one 64-bit mask.
const rows_per_mask = 64 / width

// The least and the most that a rate can ever be, in each of some rows. Neighbors usually start at
// similar tempos, so this rules out about half of the rows when a group is gathered.
type Reach {
  least_rate: [F32; rows_per_reach] = [F32.infinity(); rows_per_reach],
  most_rate: [F32; rows_per_reach] = [0.0; rows_per_reach],
}

fn reaches_of(rows: [Row], oscillator_count: Size) -> List<Reach> {
  var reaches = List.filled(rows.size.ceil_div(rows_per_reach), Reach {})
  for at, row in rows {
    var least = F32.infinity(), most: F32 = 0.0
    for k in 0..min(width, oscillator_count - at * width) {
      (least, most) = (lesser(row.least_rate[k], least), greater(row.most_rate[k], most))
    }

    edit reach = reaches[at / rows_per_reach]
    reach.least_rate[at % rows_per_reach] = least
    reach.most_rate[at % rows_per_reach] = most
  }

  reaches
}

pub type Phase = F32 where -0.5 <= it <= 0.5

// This has room for any period that an oscillator can bend to.
pub type Rate = F32 where 1e-7 <= it <= 1.0

// The oscillators that agree with one of them, the center, merged into a single pulse.
pub data Group {
  center: Size,
  size: Size,
  // The member with the highest score, and that score. So a crowd counts for no more than its best.
  strongest: Size,
  score: F32,
  // These are the members' averages, in which those with high scores count for most.
  phase: Phase,
  rate: Rate,
}

pub fn Bank.score(self, lane: Size) -> F32 { @rows[lane / width].score[lane % width] }

pub fn Bank.rate(self, lane: Size) -> F32 { @rows[lane / width].rate[lane % width] }

fn Bank.phase_and_rate(self, lane: Size) -> (F32, F32) {
  (@rows[lane / width].phase[lane % width], @rows[lane / width].rate[lane % width])
}

// A lane with no oscillator has a rate of 0, so it never agrees with one.
inline fn Row.agrees(self, k: Column, center_phase: F32, center_rate: F32) -> Bool {
  ((@rate[k] - center_rate).abs() < F32(tempo_tolerance) * center_rate)
    & (wrapped(@phase[k] - center_phase).abs() < F32(phase_tolerance))
}

// An oscillator is the center, or is within 5% of its tempo and 15% of a beat of its phase.
pub spec fn Bank.is_in_group(self, lane: Size, center: Size) -> Bool {
  if lane == center { return true }
  row = @rows.get(lane / width) else return false
  center_row = @rows.get(center / width) else return false
  rate = center_row.rate[center % width]
  offset = row.phase[lane % width] - center_row.phase[center % width]
  (row.rate[lane % width] - rate).abs() < 0.05 * rate
    and (offset - offset.round_half_even()).abs() < 0.15
}

// Returns a range of rows, outside of which no rate can agree with this one.
inline fn Bank.rows_near(self, center_rate: F32) -> (Int, Int) {
  tolerance = F32(tempo_tolerance) * center_rate
  var first = @rows.size, end = 0
  for block, reach in @reaches {
    near = u64(masks.bitmask_x32(k => {
      (reach.least_rate[k] - center_rate < tolerance)
        & (center_rate - reach.most_rate[k] < tolerance)
    }))

    if near == 0 { continue }
    first = min(first, block * rows_per_reach + masks.first_set_bit(near))
    end = block * rows_per_reach + near.bit_width()
  }

  (first, end)
}

pub spec fn Bank.is_above(self, lane: Int, bar: F32) -> Bool {
  0 <= lane < @rows.size * width and @rows[lane / width].score[lane % width] > bar
}

pub inline fn Bank.has_score_above(self, bar: F32) -> Bool {
  claim result or every lane: Size { not @is_above(lane, bar) }

  masks.bitmask_x16(k => @top_scores[k] > bar) != 0
}

// A group's sums so far, for each column. Phases wrap around, so it's the offsets from the center
// that are averaged.
type Tally {
  center_phase: F32,
  center_rate: F32,
  sizes: [u32; width] = [0; width],
  votes: Lanes = [0.0; width],
  phases: Lanes = [0.0; width],
  rates: Lanes = [0.0; width],
}

inline fn Tally.add(edit self, row: Row, k: Column, is_member: Bool) {
  // A vote is worked out for every lane and then dropped, so that it needn't wait for the test.
  square = row.score[k] * row.score[k]
  vote = if is_member { square * square } else { 0.0 }
  @sizes[k] = @sizes[k] +% u32(is_member)
  @votes[k] += vote
  @phases[k] += vote * wrapped(row.phase[k] - @center_phase)
  @rates[k] += vote * (row.rate[k] - @center_rate)
}

inline fn Tally.group(self, center: Size, strongest: Size, score: F32) -> Group {
  var size: Size = 0
  for k in 0..width { size += @sizes[k] }

  // With no evidence at all, the group is where its center is.
  all_votes = total(@votes)
  share = if all_votes > F32.smallest_normal() { 1.0 / all_votes } else { 0.0 }
  phase = wrapped(@center_phase + total(@phases) * share)
  Group { center, size, strongest, score, phase, rate: @center_rate + total(@rates) * share }
}

// The highest score so far in each column, and the first place that had it.
type Best { scores: Lanes = [0.0; width], places: [u32; width] = [0; width] }

inline fn Best.offer(edit self, place: u32, k: Column, score: F32) {
  @places[k] = if score > @scores[k] { place } else { @places[k] }
  @scores[k] = greater(score, @scores[k])
}

spec fn Best.is_in_group(self, bank: Bank, k: Column, center: Size) -> Bool {
  @scores[k] >= 0.0 and (@scores[k] == 0.0 or bank.is_in_group(Int(@places[k]) * width + k, center))
}

pub simd fn Bank.merge(self, center: Size) -> Group {
  claim result.center == center
  claim @is_in_group(result.strongest, center)

  simd512.enable()
  (center_phase, center_rate) = @phase_and_rate(center)
  var tally = Tally { center_phase, center_rate }
  (first, end) = @rows_near(center_rate)
  center_score = @score(center)
  if not @has_score_above(center_score) {
    for row in @rows[first..end] {
      for k in 0..width { tally.add(row, k, row.agrees(k, center_phase, center_rate)) }
    }

    return tally.group(center, center, center_score)
  }

  var best = Best {}
  for at in first..end {
    invariant every j in 0..width { best.is_in_group(self, j, center) }

    (row, number) = (@rows[at], u32(at))
    for k in 0..width {
      is_member = row.agrees(k, center_phase, center_rate)
      tally.add(row, k, is_member)
      best.offer(number, k, if is_member { row.score[k] } else { 0.0 })
    }
  }

  // A tie goes to the center, and then to the first column. A score of 0 may be no member's.
  score = highest(best.scores)
  column = masks.first_set_bit(u64(masks.bitmask_x16(k => best.scores[k] == score)))
  is_better = score > greater(center_score, 0.0)
  strongest = if is_better { Int(best.places[column]) * width + column } else { center }
  tally.group(center, strongest, score)
}

inline fn highest(lanes: Lanes) -> F32 {
  var quarters = [F32(0); 4]
  for k in 0..4 {
    quarters[k] = greater(greater(lanes[k], lanes[k + 4]), greater(lanes[k + 8], lanes[k + 12]))
  }

  greater(greater(quarters[0], quarters[2]), greater(quarters[1], quarters[3]))
}

inline fn total(lanes: Lanes) -> F32 {
  var quarters = [F32(0); 4]
  for k in 0..4 {
    quarters[k] = (lanes[k] + lanes[k + 4]) + (lanes[k + 8] + lanes[k + 12])
  }

  (quarters[0] + quarters[2]) + (quarters[1] + quarters[3])
}

// Replaces the list's items with the oscillators whose scores are over the bar, in order.
pub simd fn Bank.find_above(self, bar: F32, edit ahead: List<Challenger>) {
  claim every lane: Size { has_lane(ahead, lane) == @is_above(lane, bar) }

  simd512.enable()
  ahead.clear()
  for first in 0..@rows.size by rows_per_mask {
    rows = @rows[first..min(first + rows_per_mask, @rows.size)]
    var above = mask_above(rows, bar)
    spec var from = 0
    while above != 0 {
      invariant 0 <= from <= 64
      invariant every k in 0..64 {
        has_bit(above, k) == (k >= from and @is_above(first * width + k, bar))
      }

      invariant every lane: Size {
        has_lane(ahead, lane) == (lane < first * width + from and @is_above(lane, bar))
      }

      at = masks.first_set_bit(above)

      ahead.push(Challenger { lane: first * width + at, score: rows[at / width].score[at % width] })
      above = masks.clear_first_set_bit(above)
      spec from = at + 1
    }
  }
}

// Returns a bit for each lane of up to four rows.
inline fn mask_above(rows: [Row], bar: F32) -> u64 {
  claim every k in 0..64 {
    has_bit(result, k) == (k / width < rows.size and rows[k / width].score[k % width] > bar)
  }

  var above: u64 = 0
  for at in 0..rows_per_mask {
    invariant every k in 0..64 {
      has_bit(above, k)
        == (k / width < min(at, rows.size) and rows[k / width].score[k % width] > bar)
    }

    if rows.get(at) is some(row) {
      above |= u64(masks.bitmask_x16(k => row.score[k] > bar)) << (at * width)
    }
  }

  above
}

// Takes groups out of a bank one after another, so that no oscillator is in two of them.
pub type Remainder {
  // The bank's scores, padded with zeros to a whole number of masks. When an oscillator is taken,
  // its score is replaced by its group's mark: -1, -2 and so on.
  scores: List<Lanes>,
  mark: F32 = -1.0,
}

// Returns all of the oscillators, apart from the group around a leader.
pub simd fn Bank.remainder(self, leader: Size?) -> Remainder {
  simd512.enable()
  var rest = Remainder { scores: @rows.map(row => row.score) }
  rest.scores.grow_to(@rows.size.round_up(rows_per_mask), [0.0; width])

  (center_phase, center_rate) = @phase_and_rate(leader else return rest)
  (first, end) = @rows_near(center_rate)
  for at in first..end {
    row = @rows[at]
    edit left = rest.scores[at]
    for k in 0..width {
      left[k] = if row.agrees(k, center_phase, center_rate) { -1.0 } else { left[k] }
    }
  }

  rest
}

// Returns the first lane with the highest score, or none if no oscillator that's left has any
// evidence.
pub simd fn Remainder.strongest(self) -> Size? {
  simd512.enable()
  first_highest(@scores)
}

inline fn first_highest(scores: [Lanes]) -> Size? {
  var best = Best {}
  for block in 0..scores.size / rows_per_mask {
    (rows, number) = (scores.chunk(block, rows_per_mask), u32(block))
    for k in 0..width {
      best.offer(
        number,
        k,
        greater(greater(rows[0][k], rows[1][k]), greater(rows[2][k], rows[3][k])),
      )
    }
  }

  top = highest(best.scores)
  if top == 0.0 { return none }

  var columns = u64(masks.bitmask_x16(k => best.scores[k] == top)), block = scores.size
  while columns != 0 {
    block = min(block, Int(best.places[masks.first_set_bit(columns)]))
    columns = masks.clear_first_set_bit(columns)
  }

  rows = scores.chunk(block, rows_per_mask)
  var found: u64 = 0
  for at in 0..rows_per_mask {
    found |= u64(masks.bitmask_x16(k => rows[at][k] == top)) << (at * width)
  }

  Size(block * rows_per_mask * width + masks.first_set_bit(found))
}

// Takes the group of the strongest oscillator that's left. The bank has to be the same one.
pub simd fn Remainder.take_group(edit self, bank: Bank) -> Group? {
  simd512.enable()
  center = try first_highest(@scores)
  (center_phase, center_rate) = bank.phase_and_rate(center)
  (first, end) = bank.rows_near(center_rate)
  mark = @mark - 1.0
  var tally = Tally { center_phase, center_rate }
  edit scores = @scores[first..end]
  for at, row in bank.rows[first..end] {
    var left = scores[at]
    for k in 0..width {
      is_member = (left[k] >= 0.0) & row.agrees(k, center_phase, center_rate)
      tally.add(row, k, is_member)
      left[k] = if is_member { mark } else { left[k] }
    }

    scores[at] = left
  }

  @mark = mark
  tally.group(center, center, bank.score(center))
}

pub fn Remainder.is_in_last_group(self, lane: Size) -> Bool {
  @scores[lane / width][lane % width] == @mark
}
