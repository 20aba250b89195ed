// A group of oscillators as callers see it, and when two are the same pulse over again.

import ./bank { Group }
import ./numbers { whole_ms }
import ./tolerance { phase_tolerance, tempo_tolerance }

// One way of hearing the beat, shared by oscillators that agree.
pub data Pulse {
  period_ms: F64,
  // The time of the beat that's nearest to the latest note.
  beat_ms: Int,
  // How well it fits the recent notes. This is only for comparing pulses at one moment.
  score: F64,
  oscillators: Size,
}

pub fn pulse_of(group: Group, now_ms: Int) -> Pulse {
  period_ms = 1.0 / F64(group.rate)
  Pulse {
    period_ms,
    beat_ms: now_ms - whole_ms(F64(group.phase) * period_ms),
    score: F64(group.score),
    oscillators: group.size,
  }
}

// Two pulses at one moment are twins if they're within the tolerances, by the measure of the
// longer. Groups with no member in common can be, since a pulse is its members' average.
pub inline fn are_twin_pulses(a: Pulse, b: Pulse) -> Bool {
  (shorter_ms, longer_ms) = (min(a.period_ms, b.period_ms), max(a.period_ms, b.period_ms))
  if longer_ms - shorter_ms > tempo_tolerance * longer_ms { return false }

  // Their beats that are nearest to a note can be on either side of it.
  apart_ms = F64(a.beat_ms.checked_sub(b.beat_ms) else return false).abs()
  min(apart_ms, shorter_ms - apart_ms) <= phase_tolerance * longer_ms
}

pub fn are_twin_groups(a: Group, b: Group, now_ms: Int) -> Bool {
  are_twin_pulses(pulse_of(a, now_ms), pulse_of(b, now_ms))
}
