// Limits how far the leader can follow its oscillators during one chord.

import ./bank { Group, Phase, Rate }
import ./pickup { longest_pickup_ms }

// The leader as it stood before a chord, or as it was picked or changed during one.
pub data Anchor { leader: Group, time_ms: Int }

// The limit is 10% of the period, and 15% of it for the beat. A beat can be half a period from the
// note, so a new period moves it too, and these add up to 14.5%.
const most_stretch: F32 = 0.09
const most_shift = 0.1

// Among fast notes, the best oscillator is often the one that has just had its beat. So a leader
// could step back from one to the next for ever, if it didn't have to keep up this share of its
// pace.
const least_pace = 2.0 / 3.0

// A chord just before the beat may be a pickup, which is only known once the beat's tap is made. So
// it brings that beat forward by no more than this.
const most_haste_ms = 45.0

pub fn wrapped(phase: F64) -> F64 {
  claim if phase.abs() <= 1e13 { result.abs() <= 0.51 }

  phase - phase.round()
}

// How many of its beats have passed by some time.
pub fn Anchor.beats_until(self, time_ms: Int) -> F64 { F64(time_ms - @time_ms) * F64(@leader.rate) }

// The proofs allow for the worst rounding, so they only reach 34 years past an anchor.
pub spec fn Anchor.is_recent(self, now_ms: Int) -> Bool { 0 <= now_ms - @time_ms <= 1 << 40 }

// Its phase, carried forward to some time. An F32 would lose that in a long silence.
pub fn Anchor.phase_at(self, time_ms: Int) -> F64 {
  claim if @is_recent(time_ms) { result.abs() <= 0.51 }

  proof if @is_recent(time_ms) { has_range(@leader.phase, @leader.rate, time_ms - @time_ms) }
  wrapped(F64(@leader.phase) + @beats_until(time_ms))
}

// Whether a chord is within half a step of one of its beats, and so nearer than its neighbors.
pub fn Anchor.is_on_beat(self, chord_ms: Int, step_ms: F64) -> Bool {
  @phase_at(chord_ms).abs() * F64(1.0 / @leader.rate) <= step_ms / 2.0
}

proof fn has_range(phase: Phase, rate: Rate, gap_ms: Int) {
  require 0 <= gap_ms <= 1 << 40
  claim F64(gap_ms) * F64(rate) >= 0.0 and (F64(phase) + F64(gap_ms) * F64(rate)).abs() <= 1e13
}

// Two phases are within a tenth of a beat, one way round or the other.
pub spec fn is_near(a: F64, b: F64) -> Bool {
  is_near_by(a, b, 0) or is_near_by(a, b, 1) or is_near_by(a, b, -1)
}

pub spec fn is_near_by(a: F64, b: F64, turn: Int) -> Bool { (a - b - F64(turn)).abs() <= 0.1001 }

// The limit, in tempo and phase. proved.stet has it in a caller's terms.
pub spec fn Anchor.allows(self, group: Group, now_ms: Int) -> Bool {
  period_ms = 1.0 / F64(@leader.rate)
  (1.0 / F64(group.rate) - period_ms).abs() <= 0.091 * period_ms
    and (not @is_recent(now_ms)
      or is_near(
        F64(group.phase),
        wrapped(F64(@leader.phase) + F64(now_ms - @time_ms) * F64(@leader.rate)),
      ))
}

// Where the leader's phase has got to at a note, and how far the limit lets it move from there.
// It's worked out before the group is, so that the processor can do both at once.
pub data Leeway { now_ms: Int, carried: F64, most_behind: F64, most_ahead: F64 }

pub spec fn Anchor.gives(self, leeway: Leeway) -> Bool {
  Leeway { now_ms, carried, most_behind, most_ahead } = leeway
  identical(carried, @phase_at(now_ms))
    and (not @is_recent(now_ms) or (0.0 <= most_behind <= 0.1 and 0.0 <= most_ahead <= 0.1))
}

pub fn Anchor.leeway(self, now_ms: Int) -> Leeway {
  claim @gives(result) and result.now_ms == now_ms

  carried = @phase_at(now_ms)
  may_be_pickup = (-longest_pickup_ms * F64(@leader.rate) < carried) & (carried < 0.0)
  most_haste = min(most_shift, most_haste_ms * F64(@leader.rate))
  Leeway {
    now_ms,
    carried,
    most_behind: min(most_shift, (1.0 - least_pace) * @beats_until(now_ms)),
    most_ahead: if may_be_pickup { most_haste } else { most_shift },
  }
}

// Returns a group, with its tempo and phase as near to its own as the limit allows.
pub fn Anchor.limit(self, group: Group, leeway: Leeway) -> Group {
  claim if @gives(leeway) { @allows(result, leeway.now_ms) }

  Leeway { carried, most_behind, most_ahead, .. } = leeway
  rate = group.rate.clamp(@leader.rate / (1.0 + most_stretch), @leader.rate / (1.0 - most_stretch))
  Group { ..group, rate, phase: toward(group.phase, carried, most_behind, most_ahead) }
}

fn toward(goal: Phase, carried: F64, most_behind: F64, most_ahead: F64) -> F32 {
  claim if carried.abs() <= 0.51 and 0.0 <= most_behind <= 0.1 and 0.0 <= most_ahead <= 0.1 {
    is_near(F64(result), carried)
  }

  wanted = wrapped(F64(goal) - carried)
  if -most_behind <= wanted <= most_ahead { return goal }
  shift = if wanted > 0.0 { most_ahead } else { -most_behind }
  proof if carried.abs() <= 0.51 and shift.abs() <= 0.1 { stays_near(carried, shift) }
  F32(wrapped(carried + shift))
}

proof fn stays_near(carried: F64, shift: F64) {
  require carried.abs() <= 0.51, shift.abs() <= 0.1
  claim is_near(F64(F32(wrapped(carried + shift))), carried)

  spec turn = (carried + shift).round()
  prove (F64(F32(wrapped(carried + shift))) - carried + turn).abs() <= 0.10001
}
