// What a note may do to the lead, for claims.

part of lead

// The oscillator outscores the leading pulse.
pub spec fn Lead.is_ahead(self, lane: Size) -> Bool {
  @leading is some(leader) and @bank.is_above(lane, leader.score)
}

// The oscillator that the leader will gather around next is one of its own.
pub spec fn Lead.has_its_best(self) -> Bool {
  leader = @leading else return true
  @bank.is_in_group(leader.strongest, leader.center)
}

// A pulse's score is an F32 that has been widened.
pub spec fn Lead.outscores(self, lane: Size, pulse: Pulse) -> Bool {
  any score: F32 {
    identical(F64(score), pulse.score) and @bank.is_above(lane, score)
  }
}

// What a note may do to the lead, and to the list of changes.
pub spec fn is_round(
  before: Lead,
  earlier: [Change],
  now_ms: Int,
  after: Lead,
  changes: [Change],
) -> Bool {
  after.contest.hold_ms == before.contest.hold_ms
    and earlier.size <= changes.size <= earlier.size + 1
    and identical(changes[..earlier.size], earlier)
    and after.has_its_best()
    and if before.leading is none {
      changes.size == earlier.size and identical(after.contest, before.contest)
    } else if changes.get(earlier.size) is some(change) {
      passes_lead(before, now_ms, after, change)
    } else {
      keeps_lead(before, now_ms, after)
    }
}

// Had an earlier leader followed only its own oscillators, a twin would now outscore it.
pub spec fn Lead.has_twin_ahead(self, earlier: Group, now_ms: Int) -> Bool {
  anchor = @hearing.anchor() else return false
  has_twin_above(@bank, anchor.limit(@bank.merge(earlier.strongest), anchor.leeway(now_ms)), now_ms)
}

// An oscillator outscores a leader, and its group or the strongest other group is that one's twin.
spec fn has_twin_above(bank: Bank, leader: Group, now_ms: Int) -> Bool {
  opaque

  any lane: Size {
    bank.is_above(lane, leader.score)
      and (are_twin_groups(leader, bank.merge(lane), now_ms)
        or (runner_up(bank, leader) is some(group) and are_twin_groups(leader, group, now_ms)))
  }
}

// The leader stays with its own best oscillator, unless a twin is ahead. The clocks that run are
// just those of the oscillators that outscore it, and none has reached the chosen time.
spec fn keeps_lead(before: Lead, now_ms: Int, after: Lead) -> Bool {
  before.leading is some(earlier)
    and after.leading is some(leader)
    and (leader.center == earlier.strongest or after.has_twin_ahead(earlier, now_ms))
    and every lane: Size {
      if after.is_ahead(lane) {
        after.contest.ahead_since(lane) == before.contest.clock_start(lane, now_ms)
          and now_ms - before.contest.clock_start(lane, now_ms) < before.contest.hold_ms
      } else {
        after.contest.ahead_since(lane) is none
      }
    }
}

// The lead goes to an oscillator that outscores the old pulse, and whose clock has run for the
// chosen time. That stops every clock.
spec fn passes_lead(before: Lead, now_ms: Int, after: Lead, change: Change) -> Bool {
  after.leading is some(winner)
    and change.time_ms == now_ms
    and identical(change.to, pulse_of(winner, now_ms))
    and not are_twin_pulses(change.from, change.to)
    and after.outscores(winner.center, change.from)
    and change.ahead_since_ms == before.contest.clock_start(winner.center, now_ms)
    and now_ms - change.ahead_since_ms >= before.contest.hold_ms
    and every lane: Size { after.contest.ahead_since(lane) is none }
}

// A new leader is its own anchor. One that follows stays within the limit of the anchor that it
// had, or at the start of a chord, of where it stood.
pub spec fn is_anchored(
  before: Lead,
  previous_ms: Int,
  starts_chord: Bool,
  is_change: Bool,
  now_ms: Int,
  after: Lead,
) -> Bool {
  opaque

  leader = after.leading else return before.leading is none
  anchor = after.hearing.anchor() else return false
  if before.leading is some(earlier) and not is_change {
    anchor.allows(leader, now_ms)
      and if starts_chord {
        identical(anchor, Anchor { leader: earlier, time_ms: previous_ms })
      } else {
        identical(after.hearing.anchor(), before.hearing.anchor())
      }
  } else {
    identical(anchor, Anchor { leader, time_ms: now_ms })
  }
}
