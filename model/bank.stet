// A bank of adaptive oscillators, one in each vector lane, and how notes move them.
//
// Oscillators run freely between notes, so the bank only does work when a note sounds. A phase is
// in beats, from -0.5 to 0.5, and is 0 on the beat. A rate is in beats per millisecond.

part groups

import masks
import cpu/simd512
import ./contest { Challenger, has_lane }
import ./numbers { greater, lesser }
import ./oscillator { Oscillator, most_bend }
import ./tolerance { phase_tolerance, tempo_tolerance }

const width = 16

// An oscillator attends only to notes within a quarter of a beat of its own. So one that has found
// the beat isn't thrown by the eighth and sixteenth notes in between. A note's reach can be less.
const least_focus: F32 = 4.0

// An oscillator drifts back to its starting tempo by this share, which is 5% a second, to keep the
// bank spread over all tempos. A silence counts as a second at most, so that it keeps the beat.
const homing_per_ms: F32 = 0.000_05

// How quickly a pulse loses its appeal as it gets further from the preferred tempo.
const choosiness: F32 = 1.5

// An oscillator can take a chord for its beat if that's a step away, and the step is under a
// quarter of the beat. This leaves some room for unevenness.
const longest_misleading_step: F32 = 0.27

// A row's work is one long chain, in which each step waits for the last. So it's cut into two
// stages that run this many rows apart, which gives the processor more to do at once.
const stage_lag = 8

type Lanes = [F32; width]
type Column = Int where 0 <= it < width

// The lanes after the last oscillator have a phase, a rate and a score of 0, and stay that way.
type Row {
  phase: Lanes = [0.0; width],
  rate: Lanes = [0.0; width],
  // How much of the recent notes' weight fell on this oscillator's beats, adjusted for its tempo.
  score: Lanes = [0.0; width],
  // How much of the latest note's weight did.
  fit: Lanes = [0.0; width],
  // The rest never change. The gains say how far a pull moves the phase and the rate.
  phase_gain: Lanes = [0.0; width],
  rate_gain: Lanes = [0.0; width],
  home_rate: Lanes = [0.0; width],
  home_period: Lanes = [0.0; width],
  least_rate: Lanes = [0.0; width],
  most_rate: Lanes = [0.0; width],
}

// A row as a chord found it.
pub type Stance {
  phase: Lanes = [0.0; width],
  rate: Lanes = [0.0; width],
  score: Lanes = [0.0; width],
}

pub type Bank {
  rows: List<Row>,
  reaches: List<Reach>,
  // The highest score in each column. At most notes, it shows that nobody has passed the leader.
  top_scores: Lanes = [0.0; width],
}
  claim every row in @rows { row.is_under(@top_scores) }

spec fn Row.is_under(self, top_scores: Lanes) -> Bool {
  every k in 0..width {
    not top_scores[k].is_nan() and not (@score[k] > top_scores[k])
  }
}

// A note as the bank feels it.
pub data Nudge {
  // The time since the last note.
  gap_ms: F32,
  // The share of a score that's still remembered after that gap.
  retained: F32,
  // From 0 to 1.
  weight: F32,
  // The share of that weight that pulls. All of it is evidence.
  grip: F32 = 1.0,
  // An oscillator at its starting tempo doesn't feel the note further than this from its beat.
  reach_ms: F32 = F32.infinity(),
  // The time since its chord was struck, or none for a chord's first note.
  late_ms: F32? = none,
}

pub fn Bank.new(oscillators: [Oscillator]) -> Bank {
  var rows = List.filled(oscillators.size.ceil_div(width), Row {})
  for lane, each in oscillators {
    edit row = rows[lane / width]
    k = lane % width
    row.phase[k] = wrapped(F32(each.phase))
    row.rate[k] = F32(1.0 / each.period_ms)
    row.phase_gain[k] = 0.3 + 0.6 * F32(each.willingness)
    row.rate_gain[k] = 0.02 + 1.3 * F32(each.willingness)
    row.home_rate[k] = row.rate[k]
    row.home_period[k] = F32(each.period_ms)
    row.least_rate[k] = row.rate[k] * F32(1.0 / most_bend)
    row.most_rate[k] = row.rate[k] * F32(most_bend)
  }

  reaches = reaches_of(rows, oscillators.size)
  Bank { rows, reaches }
}

// Returns a stance for each row, for `hear` to fill in.
pub fn Bank.blank_stances(self) -> List<Stance> { List.filled(@rows.size, Stance {}) }

inline fn wrapped(phase: F32) -> F32 { phase - phase.round_half_even() }

// Runs every oscillator up to a note, and lets the note pull it earlier or later. Only a chord's
// first note uses the stances, and fills them in with the rows as it finds them.
pub simd fn Bank.hear(edit self, nudge: Nudge, preferred_ms: F32, edit stances: [Stance]) {
  simd512.enable()

  // A chord's first note, those struck with it and those that come later each have their own copy
  // of the loops, with only the work that they need.
  if nudge.late_ms is none {
    @top_scores =
      sweep(edit @rows, edit stances, Nudge { ..nudge, late_ms: none }, preferred_ms, true)
  } else if nudge.late_ms == 0.0 and nudge.gap_ms == 0.0 {
    if nudge.weight == 0.0 { return }  // With no weight and no time passing, nothing changes.
    @top_scores =
      sweep(edit @rows, edit stances, Nudge { ..nudge, late_ms: 0.0 }, preferred_ms, false)
  } else {
    @top_scores = sweep(edit @rows, edit stances, nudge, preferred_ms, true)
  }
}

// Returns the highest score in each column. At a chord's first note, it also fills in the stances.
inline fn sweep(
  edit rows: [Row],
  edit stances: [Stance],
  nudge: Nudge,
  preferred_ms: F32,
  time_passes: Bool,
) -> Lanes {
  claim every row in rows { row.is_under(result) }

  Nudge { gap_ms, retained, weight, grip, reach_ms, late_ms } = nudge
  focus_per_ms = 1.0 / reach_ms
  homing = lesser(gap_ms, 1000.0) * homing_per_ms
  lag = min(stage_lag, rows.size)
  var top_scores: Lanes = [0.0; width]
  for at in 0..lag {
    rows[at].meet_note(gap_ms, late_ms, weight, focus_per_ms, time_passes)
    if late_ms is none { rows[at].copy_to(edit stances[at], retained) }
    rows[at].pull(late_ms, grip, homing, time_passes)
  }

  for at in lag..rows.size {
    invariant every done in 0..at - lag { rows[done].is_under(top_scores) }

    rows[at - lag].add_evidence(retained, preferred_ms, time_passes, edit top_scores)
    rows[at].meet_note(gap_ms, late_ms, weight, focus_per_ms, time_passes)
    if late_ms is none { rows[at].copy_to(edit stances[at], retained) }
    rows[at].pull(late_ms, grip, homing, time_passes)
  }

  for at in rows.size - lag..rows.size {
    invariant every done in 0..at { rows[done].is_under(top_scores) }

    rows[at].add_evidence(retained, preferred_ms, time_passes, edit top_scores)
  }

  top_scores
}

// How far past an oscillator's beat a note's chord was struck. If a roll's notes were each felt at
// their own time, they would drag a steady beat late.
inline fn miss(phase: F32, rate: F32, late_ms: F32?, time_passes: Bool) -> F32 {
  if time_passes and late_ms is some(ms) { phase - ms * rate } else { phase }
}

inline fn Row.meet_note(
  edit self,
  gap_ms: F32,
  late_ms: F32?,
  weight: F32,
  focus_per_ms: F32,
  time_passes: Bool,
) {
  for k in 0..width {
    // The phase is positive if the note came after the oscillator's beat.
    phase = if time_passes { wrapped(@phase[k] + gap_ms * @rate[k]) } else { @phase[k] }

    // The distance is 1 where the note is no longer felt. The starting tempo saves a division.
    distance = miss(phase, @rate[k], late_ms, time_passes)
      * greater(@home_period[k] * focus_per_ms, least_focus)
    nearness = greater(1.0 - distance * distance, 0.0)
    @fit[k] = weight * nearness * nearness
    if time_passes { @phase[k] = phase }
  }
}

inline fn Row.copy_to(self, edit stance: Stance, retained: F32) {
  for k in 0..width {
    stance.phase[k] = @phase[k]
    stance.rate[k] = @rate[k]
    stance.score[k] = @score[k] * retained
  }
}

inline fn Row.pull(edit self, late_ms: F32?, grip: F32, homing: F32, time_passes: Bool) {
  for k in 0..width {
    (phase, rate) = (@phase[k], @rate[k])
    pull = @fit[k] * (miss(phase, rate, late_ms, time_passes) * grip)

    var bent = rate * (1.0 - @rate_gain[k] * pull)
    if time_passes { bent += (@home_rate[k] - rate) * homing }
    @rate[k] = lesser(greater(bent, @least_rate[k]), @most_rate[k])

    // An oscillator that can't bend to the tempo is only moved by a chord's first note. The rest
    // would drag it onto every beat, and it could take the lead at the wrong tempo.
    is_moved = (late_ms is none) | (@rate[k] == bent)
    @phase[k] = if is_moved { phase - @phase_gain[k] * pull } else { phase }
  }
}

// Each note is valued at the tempo of its own time. If the whole score were valued at the latest
// one, an oscillator could gain by lagging as the music left the preferred tempo.
inline fn Row.add_evidence(
  edit self,
  retained: F32,
  preferred_ms: F32,
  time_passes: Bool,
  edit top_scores: Lanes,
) {
  proved require every k in 0..width { not top_scores[k].is_nan() }

  claim @is_under(top_scores)
  claim every k in 0..width { top_scores[k] >= old top_scores[k] }

  for k in 0..width {
    remembered = if time_passes { @score[k] * retained } else { @score[k] }
    @score[k] = remembered + @fit[k] * appeal(@rate[k] * preferred_ms)
    top_scores[k] = greater(@score[k], top_scores[k])
  }
}

// What a note is worth at a speed, which is a multiple of the preferred tempo.
//
// A pulse that's twice as fast catches every note that the slower one does, so its worth is
// divided by the root of the speed, to charge it for its empty beats. That's multiplied by a
// resonance curve, 1 / (1 + choosiness * (speed + 1 / speed - 2)), which peaks at a speed of 1.
inline fn appeal(speed: F32) -> F32 {
  speed.sqrt() / (speed + choosiness * (speed - 1.0) * (speed - 1.0))
}

// Takes back the chord that found these stances, and all that has sounded since. That's what they
// added to the scores, and their pulls on any oscillator that their step could have misled. The
// chord began `since_ms` before the latest note.
pub simd fn Bank.take_back(edit self, stances: [Stance], step_ms: F32, since_ms: F32) {
  simd512.enable()
  for at, edit row in @rows {
    Stance { phase, rate, score } = stances[at]
    for k in 0..width {
      row.score[k] = lesser(score[k], row.score[k])
      if step_ms * rate[k] < longest_misleading_step {
        row.phase[k] = wrapped(phase[k] + since_ms * rate[k])
        row.rate[k] = rate[k]
      }
    }
  }
}

// Plays a chord that was taken back, as one note. It began `since_ms` before the latest note.
pub simd fn Bank.hear_again(edit self, nudge: Nudge, since_ms: F32, preferred_ms: F32) {
  simd512.enable()
  for edit row in @rows { row.run_for(-since_ms) }
  var no_stances = List<Stance>()
  @hear(Nudge { ..nudge, gap_ms: 0.0, late_ms: 0.0 }, preferred_ms, edit no_stances)
  for edit row in @rows { row.run_for(since_ms) }
}

inline fn Row.run_for(edit self, ms: F32) {
  for k in 0..width { @phase[k] = wrapped(@phase[k] + ms * @rate[k]) }
}
