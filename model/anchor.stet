// Limits how far the leader can follow its oscillators during one chord.

import ./bank { Group }

// The leader as it stood before a chord, or as it was picked or changed during one.
pub data Anchor { leader: Group, time_ms: Int }

// The limit is 10% of the period, and 15% of it for the beat. A beat can be half a period from the
// note, so a new period moves it too, and these add up to 14.5%.
const most_stretch: F32 = 0.09
const most_shift = 0.1

// Among fast notes, the best oscillator is often the one that has just had its beat. So a leader
// could step back from one to the next for ever, if it didn't have to keep up this share of its
// pace.
const least_pace = 2.0 / 3.0

fn wrapped(phase: F64) -> F64 { phase - phase.round_half_even() }

// Returns a group, with its tempo and phase as near to its own as the limit allows.
pub fn Anchor.limit(self, group: Group, now_ms: Int) -> Group {
  rate = group.rate.clamp(@leader.rate / (1.0 + most_stretch), @leader.rate / (1.0 - most_stretch))

  // An F32 would lose the phase in a long silence.
  beats = F64(now_ms - @time_ms) * F64(@leader.rate)
  carried = wrapped(F64(@leader.phase) + beats)
  wanted = wrapped(F64(group.phase) - carried)
  shift = wanted.clamp(-min(most_shift, (1.0 - least_pace) * beats), most_shift)
  Group {
    ..group,
    rate,
    phase: if shift == wanted { group.phase } else { F32(wrapped(carried + shift)) },
  }
}
