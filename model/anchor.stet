// Limits how far the leader can follow its oscillators during one chord.

import ./bank { Group }

// The leader as it stood before a chord, or as it was picked or changed during one.
pub data Anchor { leader: Group, time_ms: Int }

// The limit is 10% of the period, and 15% of it for the beat. A beat can be half a period from the
// note, so a new period moves it too, and these add up to 14.5%.
const most_stretch: F32 = 0.09
const most_shift = 0.1

// Among fast notes, the best oscillator is often the one that has just had its beat. So a leader
// could step back from one to the next for ever, if it didn't have to keep up this share of its
// pace.
const least_pace = 2.0 / 3.0

fn wrapped(phase: F64) -> F64 { phase - phase.round_half_even() }

// How many of its beats have passed by some time.
fn Anchor.beats_until(self, time_ms: Int) -> F64 { F64(time_ms - @time_ms) * F64(@leader.rate) }

// Its phase, carried forward to some time. An F32 would lose that in a long silence.
pub fn Anchor.phase_at(self, time_ms: Int) -> F64 {
  wrapped(F64(@leader.phase) + @beats_until(time_ms))
}

// Returns a group, with its tempo and phase as near to its own as the limit allows.
pub fn Anchor.limit(self, group: Group, now_ms: Int) -> Group {
  rate = group.rate.clamp(@leader.rate / (1.0 + most_stretch), @leader.rate / (1.0 - most_stretch))
  carried = @phase_at(now_ms)
  wanted = wrapped(F64(group.phase) - carried)
  most_behind = min(most_shift, (1.0 - least_pace) * @beats_until(now_ms))
  shift = wanted.clamp(-most_behind, most_shift)
  Group {
    ..group,
    rate,
    phase: if shift == wanted { group.phase } else { F32(wrapped(carried + shift)) },
  }
}
