// A bank of adaptive oscillators, one in each vector lane.
//
// Oscillators run freely between notes, so the bank only does work when a note sounds. A phase is
// in beats, from -0.5 to 0.5, and is 0 on the beat. A rate is in beats per millisecond.

import masks
import cpu/simd512
import ./contest { Challenger, has_lane }
import ./oscillator { Oscillator, most_bend }

const width = 16

// An oscillator attends only to notes within a quarter of a beat of its own. So one that has found
// the beat isn't thrown by the eighth and sixteenth notes in between. A note's reach can be less.
const least_focus: F32 = 4.0

// An oscillator drifts back to its starting tempo by this share, which is 5% a second, to keep the
// bank spread over all tempos. A silence counts as a second at most, so that it keeps the beat.
const homing_per_ms: F32 = 0.000_05

// How quickly a pulse loses its appeal as it gets further from the preferred tempo.
const choosiness: F32 = 1.5

// Two oscillators agree if their tempos are within 5%, and their beats within 15% of a beat.
const rate_tolerance: F32 = 0.05
const phase_tolerance: F32 = 0.15

type Lanes = [F32; width]
type Column = Int where 0 <= it < width

// The lanes after the last oscillator have a phase, a rate and a score of 0, and stay that way.
type Row {
  phase: Lanes = [0.0; width],
  rate: Lanes = [0.0; width],
  // How much of the recent notes' weight fell on this oscillator's beats, adjusted for its tempo.
  score: Lanes = [0.0; width],
  // How much of the latest note's weight did.
  fit: Lanes = [0.0; width],
  // The rest never change. The gains say how far a pull moves the phase and the rate.
  phase_gain: Lanes = [0.0; width],
  rate_gain: Lanes = [0.0; width],
  home_rate: Lanes = [0.0; width],
  home_period: Lanes = [0.0; width],
  least_rate: Lanes = [0.0; width],
  most_rate: Lanes = [0.0; width],
}

// A row as a chord found it.
pub type Stance {
  phase: Lanes = [0.0; width],
  rate: Lanes = [0.0; width],
  score: Lanes = [0.0; width],
}

const rows_per_reach = 32

// The least and the most that a rate can ever be, in each of some rows. Neighbors usually start at
// similar tempos, so this rules out about half of the rows when a group is gathered.
type Reach {
  least_rate: [F32; rows_per_reach] = [F32.infinity(); rows_per_reach],
  most_rate: [F32; rows_per_reach] = [0.0; rows_per_reach],
}

pub type Bank {
  rows: List<Row>,
  reaches: List<Reach>,
  // The highest score in each column. At most notes, it shows that nobody has passed the leader.
  top_scores: Lanes = [0.0; width],
}
  claim every row in @rows { row.is_under(@top_scores) }

spec fn Row.is_under(self, top_scores: Lanes) -> Bool {
  every k in 0..width {
    not top_scores[k].is_nan() and not (@score[k] > top_scores[k])
  }
}

pub spec fn Bank.is_above(self, lane: Int, bar: F32) -> Bool {
  0 <= lane < @rows.size * width and @rows[lane / width].score[lane % width] > bar
}

// A note as the bank feels it.
pub data Nudge {
  // The time since the last note.
  gap_ms: F32,
  // The share of a score that's still remembered after that gap.
  retained: F32,
  // From 0 to 1.
  weight: F32,
  // The share of that weight that pulls. All of it is evidence.
  grip: F32 = 1.0,
  // An oscillator at its starting tempo doesn't feel the note further than this from its beat.
  reach_ms: F32 = F32.infinity(),
  // The time since its chord was struck, or none for a chord's first note.
  late_ms: F32? = none,
}

pub fn Bank.new(oscillators: [Oscillator]) -> Bank {
  var rows = List.filled(oscillators.size.ceil_div(width), Row {})
  for lane, each in oscillators {
    edit row = rows[lane / width]
    k = lane % width
    row.phase[k] = wrapped(F32(each.phase))
    row.rate[k] = F32(1.0 / each.period_ms)
    row.phase_gain[k] = 0.3 + 0.6 * F32(each.willingness)
    row.rate_gain[k] = 0.02 + 1.3 * F32(each.willingness)
    row.home_rate[k] = row.rate[k]
    row.home_period[k] = F32(each.period_ms)
    row.least_rate[k] = row.rate[k] * F32(1.0 / most_bend)
    row.most_rate[k] = row.rate[k] * F32(most_bend)
  }

  var reaches = List.filled(rows.size.ceil_div(rows_per_reach), Reach {})
  for at, row in rows {
    var least = F32.infinity(), most: F32 = 0.0
    for k in 0..min(width, oscillators.size - at * width) {
      (least, most) = (lesser(row.least_rate[k], least), greater(row.most_rate[k], most))
    }

    edit reach = reaches[at / rows_per_reach]
    reach.least_rate[at % rows_per_reach] = least
    reach.most_rate[at % rows_per_reach] = most
  }

  Bank { rows, reaches }
}

// Returns a stance for each row, for `hear` to fill in.
pub fn Bank.blank_stances(self) -> List<Stance> { List.filled(@rows.size, Stance {}) }

inline fn wrapped(phase: F32) -> F32 { phase - phase.round_half_even() }

// Unlike min and max, these are one instruction each, since they don't look out for a NaN.
pub inline fn lesser(a: F32, b: F32) -> F32 {
  if a < b { a } else { b }
}

pub inline fn greater(a: F32, b: F32) -> F32 {
  if a > b { a } else { b }
}

// Runs every oscillator up to a note, and lets the note pull it earlier or later. Only a chord's
// first note uses the stances, and fills them in with the rows as it finds them.
pub simd fn Bank.hear(edit self, nudge: Nudge, preferred_ms: F32, edit stances: [Stance]) {
  simd512.enable()

  // A chord's first note, those struck with it and those that come later each have their own copy
  // of the loops, with only the work that they need.
  if nudge.late_ms is none {
    @top_scores =
      sweep(edit @rows, edit stances, Nudge { ..nudge, late_ms: none }, preferred_ms, true)
  } else if nudge.late_ms == 0.0 and nudge.gap_ms == 0.0 {
    if nudge.weight == 0.0 { return }  // With no weight and no time passing, nothing changes.
    @top_scores =
      sweep(edit @rows, edit stances, Nudge { ..nudge, late_ms: 0.0 }, preferred_ms, false)
  } else {
    @top_scores = sweep(edit @rows, edit stances, nudge, preferred_ms, true)
  }
}

// A row's work is one long chain, in which each step waits for the last. So it's cut into two
// stages that run this many rows apart, which gives the processor more to do at once.
const stage_lag = 8

// Returns the highest score in each column. At a chord's first note, it also fills in the stances.
inline fn sweep(
  edit rows: [Row],
  edit stances: [Stance],
  nudge: Nudge,
  preferred_ms: F32,
  time_passes: Bool,
) -> Lanes {
  claim every row in rows { row.is_under(result) }

  Nudge { gap_ms, retained, weight, grip, reach_ms, late_ms } = nudge
  focus_per_ms = 1.0 / reach_ms
  homing = lesser(gap_ms, 1000.0) * homing_per_ms
  lag = min(stage_lag, rows.size)
  var top_scores: Lanes = [0.0; width]
  for at in 0..lag {
    rows[at].meet_note(gap_ms, late_ms, weight, focus_per_ms, time_passes)
    if late_ms is none { rows[at].copy_to(edit stances[at], retained) }
    rows[at].pull(late_ms, grip, homing, time_passes)
  }

  for at in lag..rows.size {
    invariant every done in 0..at - lag { rows[done].is_under(top_scores) }

    rows[at - lag].add_evidence(retained, preferred_ms, time_passes, edit top_scores)
    rows[at].meet_note(gap_ms, late_ms, weight, focus_per_ms, time_passes)
    if late_ms is none { rows[at].copy_to(edit stances[at], retained) }
    rows[at].pull(late_ms, grip, homing, time_passes)
  }

  for at in rows.size - lag..rows.size {
    invariant every done in 0..at { rows[done].is_under(top_scores) }

    rows[at].add_evidence(retained, preferred_ms, time_passes, edit top_scores)
  }

  top_scores
}

// How far past an oscillator's beat a note's chord was struck. If a roll's notes were each felt at
// their own time, they would drag a steady beat late.
inline fn miss(phase: F32, rate: F32, late_ms: F32?, time_passes: Bool) -> F32 {
  if time_passes and late_ms is some(ms) { phase - ms * rate } else { phase }
}

inline fn Row.meet_note(
  edit self,
  gap_ms: F32,
  late_ms: F32?,
  weight: F32,
  focus_per_ms: F32,
  time_passes: Bool,
) {
  for k in 0..width {
    // The phase is positive if the note came after the oscillator's beat.
    phase = if time_passes { wrapped(@phase[k] + gap_ms * @rate[k]) } else { @phase[k] }

    // The distance is 1 where the note is no longer felt. The starting tempo saves a division.
    distance = miss(phase, @rate[k], late_ms, time_passes)
      * greater(@home_period[k] * focus_per_ms, least_focus)
    nearness = greater(1.0 - distance * distance, 0.0)
    @fit[k] = weight * nearness * nearness
    if time_passes { @phase[k] = phase }
  }
}

inline fn Row.copy_to(self, edit stance: Stance, retained: F32) {
  for k in 0..width {
    stance.phase[k] = @phase[k]
    stance.rate[k] = @rate[k]
    stance.score[k] = @score[k] * retained
  }
}

inline fn Row.pull(edit self, late_ms: F32?, grip: F32, homing: F32, time_passes: Bool) {
  for k in 0..width {
    (phase, rate) = (@phase[k], @rate[k])
    pull = @fit[k] * (miss(phase, rate, late_ms, time_passes) * grip)

    var bent = rate * (1.0 - @rate_gain[k] * pull)
    if time_passes { bent += (@home_rate[k] - rate) * homing }
    @rate[k] = lesser(greater(bent, @least_rate[k]), @most_rate[k])

    // An oscillator that can't bend to the tempo is only moved by a chord's first note. The rest
    // would drag it onto every beat, and it could take the lead at the wrong tempo.
    is_moved = (late_ms is none) | (@rate[k] == bent)
    @phase[k] = if is_moved { phase - @phase_gain[k] * pull } else { phase }
  }
}

// Each note is valued at the tempo of its own time. If the whole score were valued at the latest
// one, an oscillator could gain by lagging as the music left the preferred tempo.
inline fn Row.add_evidence(
  edit self,
  retained: F32,
  preferred_ms: F32,
  time_passes: Bool,
  edit top_scores: Lanes,
) {
  proved require every k in 0..width { not top_scores[k].is_nan() }

  claim @is_under(top_scores)
  claim every k in 0..width { top_scores[k] >= old top_scores[k] }

  for k in 0..width {
    remembered = if time_passes { @score[k] * retained } else { @score[k] }
    @score[k] = remembered + @fit[k] * appeal(@rate[k] * preferred_ms)
    top_scores[k] = greater(@score[k], top_scores[k])
  }
}

// What a note is worth at a speed, which is a multiple of the preferred tempo.
//
// A pulse that's twice as fast catches every note that the slower one does, so its worth is
// divided by the root of the speed, to charge it for its empty beats. That's multiplied by a
// resonance curve, 1 / (1 + choosiness * (speed + 1 / speed - 2)), which peaks at a speed of 1.
inline fn appeal(speed: F32) -> F32 {
  speed.sqrt() / (speed + choosiness * (speed - 1.0) * (speed - 1.0))
}

// An oscillator can take a chord for its beat if that's a step away, and the step is under a
// quarter of the beat. This leaves some room for unevenness.
const longest_misleading_step: F32 = 0.27

// Takes back the chord that found these stances, and all that has sounded since. That's what they
// added to the scores, and their pulls on any oscillator that their step could have misled. The
// chord began `since_ms` before the latest note.
pub simd fn Bank.take_back(edit self, stances: [Stance], step_ms: F32, since_ms: F32) {
  simd512.enable()
  for at, edit row in @rows {
    Stance { phase, rate, score } = stances[at]
    for k in 0..width {
      row.score[k] = lesser(score[k], row.score[k])
      if step_ms * rate[k] < longest_misleading_step {
        row.phase[k] = wrapped(phase[k] + since_ms * rate[k])
        row.rate[k] = rate[k]
      }
    }
  }
}

// Plays a chord that was taken back, as one note. It began `since_ms` before the latest note.
pub simd fn Bank.hear_again(edit self, nudge: Nudge, since_ms: F32, preferred_ms: F32) {
  simd512.enable()
  for edit row in @rows { row.run_for(-since_ms) }
  var no_stances = List<Stance>()
  @hear(Nudge { ..nudge, gap_ms: 0.0, late_ms: 0.0 }, preferred_ms, edit no_stances)
  for edit row in @rows { row.run_for(since_ms) }
}

inline fn Row.run_for(edit self, ms: F32) {
  for k in 0..width { @phase[k] = wrapped(@phase[k] + ms * @rate[k]) }
}

pub type Phase = F32 where -0.5 <= it <= 0.5

// This has room for any period that an oscillator can bend to.
pub type Rate = F32 where 1e-7 <= it <= 1.0

// The oscillators that agree with one of them, the center, merged into a single pulse.
pub data Group {
  center: Size,
  size: Size,
  // The member with the highest score, and that score. So a crowd counts for no more than its best.
  strongest: Size,
  score: F32,
  // These are the members' averages, in which those with high scores count for most.
  phase: Phase,
  rate: Rate,
}

pub fn Bank.score(self, lane: Size) -> F32 { @rows[lane / width].score[lane % width] }

pub fn Bank.rate(self, lane: Size) -> F32 { @rows[lane / width].rate[lane % width] }

fn Bank.phase_and_rate(self, lane: Size) -> (F32, F32) {
  (@rows[lane / width].phase[lane % width], @rows[lane / width].rate[lane % width])
}

// A lane with no oscillator has a rate of 0, so it never agrees with one.
inline fn Row.agrees(self, k: Column, center_phase: F32, center_rate: F32) -> Bool {
  ((@rate[k] - center_rate).abs() < rate_tolerance * center_rate)
    & (wrapped(@phase[k] - center_phase).abs() < phase_tolerance)
}

// An oscillator is the center, or is within 5% of its tempo and 15% of a beat of its phase.
pub spec fn Bank.is_in_group(self, lane: Size, center: Size) -> Bool {
  if lane == center { return true }
  row = @rows.get(lane / width) else return false
  center_row = @rows.get(center / width) else return false
  rate = center_row.rate[center % width]
  offset = row.phase[lane % width] - center_row.phase[center % width]
  (row.rate[lane % width] - rate).abs() < 0.05 * rate
    and (offset - offset.round_half_even()).abs() < 0.15
}

// Returns a range of rows, outside of which no rate can agree with this one.
inline fn Bank.rows_near(self, center_rate: F32) -> (Int, Int) {
  tolerance = rate_tolerance * center_rate
  var first = @rows.size, end = 0
  for block, reach in @reaches {
    near = u64(masks.bitmask_x32(k => {
      (reach.least_rate[k] - center_rate < tolerance)
        & (center_rate - reach.most_rate[k] < tolerance)
    }))

    if near == 0 { continue }
    first = min(first, block * rows_per_reach + masks.first_set_bit(near))
    end = block * rows_per_reach + near.bit_width()
  }

  (first, end)
}

pub inline fn Bank.has_score_above(self, bar: F32) -> Bool {
  claim result or every lane: Size { not @is_above(lane, bar) }

  masks.bitmask_x16(k => @top_scores[k] > bar) != 0
}

// A group's sums so far, for each column. Phases wrap around, so it's the offsets from the center
// that are averaged.
type Tally {
  center_phase: F32,
  center_rate: F32,
  sizes: [u32; width] = [0; width],
  votes: Lanes = [0.0; width],
  phases: Lanes = [0.0; width],
  rates: Lanes = [0.0; width],
}

inline fn Tally.add(edit self, row: Row, k: Column, is_member: Bool) {
  // A vote is worked out for every lane and then dropped, so that it needn't wait for the test.
  square = row.score[k] * row.score[k]
  vote = if is_member { square * square } else { 0.0 }
  @sizes[k] = @sizes[k] +% u32(is_member)
  @votes[k] += vote
  @phases[k] += vote * wrapped(row.phase[k] - @center_phase)
  @rates[k] += vote * (row.rate[k] - @center_rate)
}

inline fn Tally.group(self, center: Size, strongest: Size, score: F32) -> Group {
  var size: Size = 0
  for k in 0..width { size += @sizes[k] }

  // With no evidence at all, the group is where its center is.
  all_votes = total(@votes)
  share = if all_votes > F32.smallest_normal() { 1.0 / all_votes } else { 0.0 }
  phase = wrapped(@center_phase + total(@phases) * share)
  Group { center, size, strongest, score, phase, rate: @center_rate + total(@rates) * share }
}

// The highest score so far in each column, and the first place that had it.
type Best { scores: Lanes = [0.0; width], places: [u32; width] = [0; width] }

inline fn Best.offer(edit self, place: u32, k: Column, score: F32) {
  @places[k] = if score > @scores[k] { place } else { @places[k] }
  @scores[k] = greater(score, @scores[k])
}

spec fn Best.is_in_group(self, bank: Bank, k: Column, center: Size) -> Bool {
  @scores[k] >= 0.0 and (@scores[k] == 0.0 or bank.is_in_group(Int(@places[k]) * width + k, center))
}

pub simd fn Bank.merge(self, center: Size) -> Group {
  claim result.center == center
  claim @is_in_group(result.strongest, center)

  simd512.enable()
  (center_phase, center_rate) = @phase_and_rate(center)
  var tally = Tally { center_phase, center_rate }
  (first, end) = @rows_near(center_rate)
  center_score = @score(center)
  if not @has_score_above(center_score) {
    for row in @rows[first..end] {
      for k in 0..width { tally.add(row, k, row.agrees(k, center_phase, center_rate)) }
    }

    return tally.group(center, center, center_score)
  }

  var best = Best {}
  for at in first..end {
    invariant every j in 0..width { best.is_in_group(self, j, center) }

    (row, number) = (@rows[at], u32(at))
    for k in 0..width {
      is_member = row.agrees(k, center_phase, center_rate)
      tally.add(row, k, is_member)
      best.offer(number, k, if is_member { row.score[k] } else { 0.0 })
    }
  }

  // A tie goes to the center, and then to the first column. A score of 0 may be no member's.
  score = highest(best.scores)
  column = masks.first_set_bit(u64(masks.bitmask_x16(k => best.scores[k] == score)))
  is_better = score > greater(center_score, 0.0)
  strongest = if is_better { Int(best.places[column]) * width + column } else { center }
  tally.group(center, strongest, score)
}

inline fn highest(lanes: Lanes) -> F32 {
  var quarters = [F32(0); 4]
  for k in 0..4 {
    quarters[k] = greater(greater(lanes[k], lanes[k + 4]), greater(lanes[k + 8], lanes[k + 12]))
  }

  greater(greater(quarters[0], quarters[2]), greater(quarters[1], quarters[3]))
}

inline fn total(lanes: Lanes) -> F32 {
  var quarters = [F32(0); 4]
  for k in 0..4 {
    quarters[k] = (lanes[k] + lanes[k + 4]) + (lanes[k + 8] + lanes[k + 12])
  }

  (quarters[0] + quarters[2]) + (quarters[1] + quarters[3])
}

// The lanes of this many rows make one 64-bit mask.
const rows_per_mask = 64 / width

// Replaces the list's items with the oscillators whose scores are over the bar, in order.
pub simd fn Bank.find_above(self, bar: F32, edit ahead: List<Challenger>) {
  claim every lane: Size { has_lane(ahead, lane) == @is_above(lane, bar) }

  simd512.enable()
  ahead.clear()
  for first in 0..@rows.size by rows_per_mask {
    rows = @rows[first..min(first + rows_per_mask, @rows.size)]
    var above = mask_above(rows, bar)
    spec var from = 0
    while above != 0 {
      invariant 0 <= from <= 64
      invariant every k in 0..64 {
        has_bit(above, k) == (k >= from and @is_above(first * width + k, bar))
      }

      invariant every lane: Size {
        has_lane(ahead, lane) == (lane < first * width + from and @is_above(lane, bar))
      }

      at = masks.first_set_bit(above)

      ahead.push(Challenger { lane: first * width + at, score: rows[at / width].score[at % width] })
      above = masks.clear_first_set_bit(above)
      spec from = at + 1
    }
  }
}

// Returns a bit for each lane of up to four rows.
inline fn mask_above(rows: [Row], bar: F32) -> u64 {
  claim every k in 0..64 {
    has_bit(result, k) == (k / width < rows.size and rows[k / width].score[k % width] > bar)
  }

  var above: u64 = 0
  for at in 0..rows_per_mask {
    invariant every k in 0..64 {
      has_bit(above, k)
        == (k / width < min(at, rows.size) and rows[k / width].score[k % width] > bar)
    }

    if rows.get(at) is some(row) {
      above |= u64(masks.bitmask_x16(k => row.score[k] > bar)) << (at * width)
    }
  }

  above
}

// Takes groups out of a bank one after another, so that no oscillator is in two of them.
pub type Remainder {
  // The bank's scores, padded with zeros to a whole number of masks. When an oscillator is taken,
  // its score is replaced by its group's mark: -1, -2 and so on.
  scores: List<Lanes>,
  mark: F32 = -1.0,
}

// Returns all of the oscillators, apart from the group around a leader.
pub simd fn Bank.remainder(self, leader: Size?) -> Remainder {
  simd512.enable()
  var rest = Remainder { scores: @rows.map(row => row.score) }
  rest.scores.grow_to(@rows.size.round_up(rows_per_mask), [0.0; width])

  (center_phase, center_rate) = @phase_and_rate(leader else return rest)
  (first, end) = @rows_near(center_rate)
  for at in first..end {
    row = @rows[at]
    edit left = rest.scores[at]
    for k in 0..width {
      left[k] = if row.agrees(k, center_phase, center_rate) { -1.0 } else { left[k] }
    }
  }

  rest
}

// Returns the first lane with the highest score, or none if no oscillator that's left has any
// evidence.
pub simd fn Remainder.strongest(self) -> Size? {
  simd512.enable()
  first_highest(@scores)
}

inline fn first_highest(scores: [Lanes]) -> Size? {
  var best = Best {}
  for block in 0..scores.size / rows_per_mask {
    (rows, number) = (scores.chunk(block, rows_per_mask), u32(block))
    for k in 0..width {
      best.offer(
        number,
        k,
        greater(greater(rows[0][k], rows[1][k]), greater(rows[2][k], rows[3][k])),
      )
    }
  }

  top = highest(best.scores)
  if top == 0.0 { return none }

  var columns = u64(masks.bitmask_x16(k => best.scores[k] == top)), block = scores.size
  while columns != 0 {
    block = min(block, Int(best.places[masks.first_set_bit(columns)]))
    columns = masks.clear_first_set_bit(columns)
  }

  rows = scores.chunk(block, rows_per_mask)
  var found: u64 = 0
  for at in 0..rows_per_mask {
    found |= u64(masks.bitmask_x16(k => rows[at][k] == top)) << (at * width)
  }

  Size(block * rows_per_mask * width + masks.first_set_bit(found))
}

// Takes the group of the strongest oscillator that's left. The bank has to be the same one.
pub simd fn Remainder.take_group(edit self, bank: Bank) -> Group? {
  simd512.enable()
  center = try first_highest(@scores)
  (center_phase, center_rate) = bank.phase_and_rate(center)
  (first, end) = bank.rows_near(center_rate)
  mark = @mark - 1.0
  var tally = Tally { center_phase, center_rate }
  edit scores = @scores[first..end]
  for at, row in bank.rows[first..end] {
    var left = scores[at]
    for k in 0..width {
      is_member = (left[k] >= 0.0) & row.agrees(k, center_phase, center_rate)
      tally.add(row, k, is_member)
      left[k] = if is_member { mark } else { left[k] }
    }

    scores[at] = left
  }

  @mark = mark
  tally.group(center, center, bank.score(center))
}

pub fn Remainder.is_in_last_group(self, lane: Size) -> Bool {
  @scores[lane / width][lane % width] == @mark
}
