// A bank of adaptive oscillators, one in each vector lane.
//
// Oscillators run freely between notes, so the bank only does work when a note sounds. A phase is
// in beats, from -0.5 to 0.5, and is 0 on the beat. A rate is in beats per millisecond.

import ./oscillator { Oscillator, Period }

const width = 16

// An oscillator attends only to notes within a quarter of a beat of its own. So one that has found
// the beat isn't thrown by the eighth and sixteenth notes in between.
const focus: F32 = 16.0

// An oscillator drifts back to its starting tempo by this share, which is 5% a second, to keep the
// bank spread over all tempos. A silence counts as a second at most, so that it keeps the beat.
const homing_per_ms: F32 = 0.000_05

// How quickly a pulse loses its appeal as it gets further from the preferred tempo.
const choosiness: F32 = 1.5

type Lanes = [F32; width]

// The lanes after the last oscillator are all zeros, and stay that way.
type Row {
  phase: Lanes = [0.0; width],
  rate: Lanes = [0.0; width],
  home_rate: Lanes = [0.0; width],
  willingness: Lanes = [0.0; width],
  // How much of the recent notes' weight fell on this oscillator's beats.
  evidence: Lanes = [0.0; width],
  // The evidence, adjusted for tempo so that oscillators can be compared.
  score: Lanes = [0.0; width],
}

pub type Bank { rows: List<Row>, preferred_ms: F32 }

// A note as the bank feels it.
pub data Nudge {
  // The time since the last note.
  gap_ms: F32,
  // The share of the evidence that's still remembered after that gap.
  retained: F32,
  // From 0 to 1.
  weight: F32,
}

pub fn Bank.new(oscillators: [Oscillator], preferred_ms: Period) -> Bank {
  var rows = List.filled(oscillators.size.ceil_div(width), Row {})
  for lane, each in oscillators {
    edit row = rows[lane / width]
    k = lane % width
    row.phase[k] = wrapped(F32(each.phase))
    row.rate[k] = F32(1.0 / each.period_ms)
    row.home_rate[k] = row.rate[k]
    row.willingness[k] = F32(each.willingness)
  }

  Bank { rows, preferred_ms: F32(preferred_ms) }
}

inline fn wrapped(phase: F32) -> F32 { phase - phase.round_half_even() }

// Unlike min and max, these are one instruction each, since they don't look out for a NaN.
inline fn lesser(a: F32, b: F32) -> F32 {
  if a < b { a } else { b }
}

inline fn greater(a: F32, b: F32) -> F32 {
  if a > b { a } else { b }
}

// Runs every oscillator up to a note, and lets the note pull it earlier or later.
pub simd fn Bank.hear(edit self, nudge: Nudge) {
  Nudge { gap_ms, retained, weight } = nudge
  homing = lesser(gap_ms, 1000.0) * homing_per_ms
  preferred_ms = @preferred_ms

  for edit row in @rows {
    for k in 0..width {
      rate = row.rate[k]
      home_rate = row.home_rate[k]
      willingness = row.willingness[k]

      // The phase is positive if the note came after the oscillator's beat.
      phase = wrapped(row.phase[k] + gap_ms * rate)
      nearness = greater(1.0 - focus * phase * phase, 0.0)
      fit = weight * nearness * nearness
      pull = fit * phase
      row.phase[k] = phase - (0.3 + 0.6 * willingness) * pull

      bent = rate * (1.0 - (0.02 + 1.3 * willingness) * pull) + (home_rate - rate) * homing
      new_rate = lesser(greater(bent, home_rate * F32(2.0 / 3.0)), home_rate * 1.5)
      row.rate[k] = new_rate

      evidence = row.evidence[k] * retained + fit
      row.evidence[k] = evidence
      row.score[k] = evidence * appeal(new_rate * preferred_ms)
    }
  }
}

// What evidence is worth at a speed, which is a multiple of the preferred tempo.
//
// A pulse that's twice as fast catches every note that the slower one does, so the evidence is
// divided by the root of the speed, to charge it for its empty beats. That's multiplied by a
// resonance curve, 1 / (1 + choosiness * (speed + 1 / speed - 2)), which peaks at a speed of 1.
inline fn appeal(speed: F32) -> F32 {
  speed.sqrt() / (speed + choosiness * (speed - 1.0) * (speed - 1.0))
}
