// Follows the leading pulse from note to note, and decides when a rival takes its place.

import ./anchor { Anchor }
import ./bank { Bank, Group }
import ./contest { Challenger, Contest, has_lane }
import ./hearing { Hearing, Onset }
import ./oscillator { Oscillator, Period }
import ./taps { whole_ms }

// One way of hearing the beat, shared by oscillators that agree.
pub data Pulse {
  period_ms: F64,
  // The time of the beat that's nearest to the latest note.
  beat_ms: Int,
  // How well it fits the recent notes. This is only for comparing pulses at one moment.
  score: F64,
  oscillators: Size,
}

// Two pulses at one moment are twins if they're within the limits for merging, by the measure of
// the longer. Groups with no member in common can be, since a pulse is its members' average.
pub inline fn are_twins(a: Pulse, b: Pulse) -> Bool {
  (shorter_ms, longer_ms) = (min(a.period_ms, b.period_ms), max(a.period_ms, b.period_ms))
  if longer_ms - shorter_ms > 0.05 * longer_ms { return false }

  // Their beats that are nearest to a note can be on either side of it.
  apart_ms = F64(a.beat_ms.checked_sub(b.beat_ms) else return false).abs()
  min(apart_ms, shorter_ms - apart_ms) <= 0.15 * longer_ms
}

// No rival is a twin of the leader, or of an earlier rival.
pub spec fn are_distinct(leader: Pulse?, rivals: [Rival]) -> Bool {
  every at in 0..rivals.size {
    not (leader is some(pulse) and are_twins(pulse, rivals[at].pulse))
      and every earlier in 0..at { not are_twins(rivals[earlier].pulse, rivals[at].pulse) }
  }
}

// A rival that stays ahead takes the lead by the first note from ahead_since_ms + hold_ms on. If it
// and the leader become twins first, the two merge, and no change is recorded.
pub data Rival { pulse: Pulse, ahead_since_ms: Int? }

// A change of mind. Both pulses are as they were at that moment.
pub data Change { time_ms: Int, ahead_since_ms: Int, from: Pulse, to: Pulse }

pub type Lead {
  pub readonly bank: Bank,
  pub readonly hearing: Hearing,
  pub readonly contest: Contest,
  pub readonly leading: Group? = none,
  // The oscillators that were ahead of the leader at the latest note.
  challengers: List<Challenger> = [],
}

// The oscillator outscores the leading pulse.
pub spec fn Lead.is_ahead(self, lane: Size) -> Bool {
  @leading is some(leader) and @bank.is_above(lane, leader.score)
}

// The oscillator that the leader will gather around next is one of its own.
pub spec fn Lead.has_its_best(self) -> Bool {
  leader = @leading else return true
  @bank.is_in_group(leader.strongest, leader.center)
}

// A pulse's score is an F32 that has been widened.
pub spec fn Lead.outscores(self, lane: Size, pulse: Pulse) -> Bool {
  any score: F32 {
    identical(F64(score), pulse.score) and @bank.is_above(lane, score)
  }
}

pub fn Lead.new(oscillators: [Oscillator], preferred_ms: Period, hold_ms: Int) -> Lead {
  bank = Bank.new(oscillators)
  hearing = Hearing.new(bank, F32(preferred_ms))
  Lead { bank, hearing, contest: Contest.new(oscillators.size, hold_ms) }
}

// What a note may do to the lead, and to the list of changes.
pub spec fn is_round(
  before: Lead,
  earlier: [Change],
  now_ms: Int,
  after: Lead,
  changes: [Change],
) -> Bool {
  after.contest.hold_ms == before.contest.hold_ms
    and earlier.size <= changes.size <= earlier.size + 1
    and identical(changes[..earlier.size], earlier)
    and after.has_its_best()
    and if before.leading is none {
      changes.size == earlier.size and identical(after.contest, before.contest)
    } else if changes.get(earlier.size) is some(change) {
      passes_lead(before, now_ms, after, change)
    } else {
      keeps_lead(before, now_ms, after)
    }
}

// Had an earlier leader followed only its own oscillators, a twin would now outscore it.
pub spec fn Lead.has_twin_ahead(self, earlier: Group, now_ms: Int) -> Bool {
  anchor = @hearing.anchor() else return false
  has_twin_above(@bank, anchor.limit(@bank.merge(earlier.strongest), anchor.leeway(now_ms)), now_ms)
}

// An oscillator outscores a leader, and its group or the strongest other group is that one's twin.
spec fn has_twin_above(bank: Bank, leader: Group, now_ms: Int) -> Bool {
  opaque

  any lane: Size {
    bank.is_above(lane, leader.score)
      and (is_twin(leader, bank.merge(lane), now_ms)
        or (runner_up(bank, leader) is some(group) and is_twin(leader, group, now_ms)))
  }
}

// The leader stays with its own best oscillator, unless a twin is ahead. The clocks that run are
// just those of the oscillators that outscore it, and none has reached the chosen time.
spec fn keeps_lead(before: Lead, now_ms: Int, after: Lead) -> Bool {
  before.leading is some(earlier)
    and after.leading is some(leader)
    and (leader.center == earlier.strongest or after.has_twin_ahead(earlier, now_ms))
    and every lane: Size {
      if after.is_ahead(lane) {
        after.contest.ahead_since(lane) == before.contest.clock_start(lane, now_ms)
          and now_ms - before.contest.clock_start(lane, now_ms) < before.contest.hold_ms
      } else {
        after.contest.ahead_since(lane) is none
      }
    }
}

// The lead goes to an oscillator that outscores the old pulse, and whose clock has run for the
// chosen time. That stops every clock.
spec fn passes_lead(before: Lead, now_ms: Int, after: Lead, change: Change) -> Bool {
  after.leading is some(winner)
    and change.time_ms == now_ms
    and identical(change.to, pulse_of(winner, now_ms))
    and not are_twins(change.from, change.to)
    and after.outscores(winner.center, change.from)
    and change.ahead_since_ms == before.contest.clock_start(winner.center, now_ms)
    and now_ms - change.ahead_since_ms >= before.contest.hold_ms
    and every lane: Size { after.contest.ahead_since(lane) is none }
}

// A new leader is its own anchor. One that follows stays within the limit of the anchor that it
// had, or at the start of a chord, of where it stood.
pub spec fn is_anchored(
  before: Lead,
  previous_ms: Int,
  starts_chord: Bool,
  is_change: Bool,
  now_ms: Int,
  after: Lead,
) -> Bool {
  opaque

  leader = after.leading else return before.leading is none
  anchor = after.hearing.anchor() else return false
  if before.leading is some(earlier) and not is_change {
    anchor.allows(leader, now_ms)
      and if starts_chord {
        identical(anchor, Anchor { leader: earlier, time_ms: previous_ms })
      } else {
        identical(after.hearing.anchor(), before.hearing.anchor())
      }
  } else {
    identical(anchor, Anchor { leader, time_ms: now_ms })
  }
}

// Plays a note to the oscillators, and returns the leader after it.
pub fn Lead.follow(edit self, onset: Onset, edit changes: List<Change>) -> Group? {
  claim is_round(old self, old changes, onset.time_ms, self, changes)
  claim is_anchored(
    old self,
    onset.previous_ms,
    onset.starts_chord,
    changes.size != old changes.size,
    onset.time_ms,
    self,
  )
  claim identical(result, @leading)

  @hearing.play(onset, @leading, edit @bank)
  leader = try @choose_leader(onset.time_ms, onset.is_in_warm_up, edit changes)
  @leading = leader
  leader
}

fn Lead.choose_leader(
  edit self,
  now_ms: Int,
  is_in_warm_up: Bool,
  edit changes: List<Change>,
) -> Group? {
  claim if changes.size != old changes.size {
    result is some(winner)
      and changes.last() is some(change)
      and @outscores(winner.center, change.from)
  }

  before = @leading else {
    if is_in_warm_up { return none }
    return @crown(try @bank.remainder(none).strongest(), now_ms)
  }

  incumbent = @keep_up(before, now_ms)
  win = @contest.judge(now_ms, @challengers) else return incumbent

  successor = @crown(win.lane, now_ms)
  changes.push(Change {
    time_ms: now_ms,
    ahead_since_ms: win.ahead_since,
    from: pulse_of(incumbent, now_ms),
    to: pulse_of(successor, now_ms),
  })

  successor
}

// Returns the leader after a note, short of a change, and finds its challengers. It gathers around
// its own best oscillator, and so follows the music as it bends.
inline fn Lead.keep_up(edit self, before: Group, now_ms: Int) -> Group {
  claim identical(self, Lead { ..old self, challengers: @challengers })
  claim @hearing.anchor() is some(anchor) and anchor.allows(result, now_ms)
  claim @bank.is_in_group(result.strongest, result.center)
  claim result.center == before.strongest or @has_twin_ahead(before, now_ms)
  claim every lane: Size {
    has_lane(@challengers, lane) == @bank.is_above(lane, result.score)
  }

  claim if @contest.winner(now_ms, @challengers) is some(win) {
    not is_twin(result, @bank.merge(win.lane), now_ms)
  }

  anchor = @hearing.anchor() else panic("a leader has an anchor")
  leeway = anchor.leeway(now_ms)
  var leader = anchor.limit(@bank.merge(before.strongest), leeway)
  spec own = leader

  // A twin that's ahead is the same pulse, so the leader follows that. Each pass raises its score.
  loop {
    invariant anchor.allows(leader, now_ms) and @bank.is_in_group(leader.strongest, leader.center)
    invariant identical(leader, own) or has_twin_above(@bank, own, now_ms)

    if @bank.has_score_above(leader.score) {
      @bank.find_above(leader.score, edit @challengers)
    } else {
      @challengers.clear()
    }

    center = @twin_ahead(leader, now_ms) else return leader
    leader = anchor.limit(@bank.merge(center), leeway)
  }
}

// Returns the center to follow if a twin is ahead. One that would be the first rival needn't wait,
// so that whenever a clock runs, callers can see a rival that's ahead.
fn Lead.twin_ahead(self, leader: Group, now_ms: Int) -> Size? {
  proved require every each in @challengers { @bank.is_above(each.lane, leader.score) }

  claim result is none or has_twin_above(@bank, leader, now_ms)
  claim if result is none and @contest.winner(now_ms, @challengers) is some(win) {
    not is_twin(leader, @bank.merge(win.lane), now_ms)
  }

  if @challengers.is_empty() { return none }

  // A group's tempo is within 5% of its center's, so most challengers are ruled out with no search.
  margin = 0.12 * leader.rate
  is_near = @challengers.any(each => (@bank.rate(each.lane) - leader.rate).abs() < margin)
  if is_near and runner_up(@bank, leader) is some(group) and is_twin(leader, group, now_ms) {
    return group.center
  }

  win = try @contest.winner(now_ms, @challengers)
  if is_twin(leader, @bank.merge(win.lane), now_ms) { win.lane } else { none }
}

// The strongest group outside a leader's.
fn runner_up(bank: Bank, leader: Group) -> Group? {
  var rest = bank.remainder(leader.center)
  rest.take_group(bank)
}

fn is_twin(leader: Group, other: Group, now_ms: Int) -> Bool {
  are_twins(pulse_of(leader, now_ms), pulse_of(other, now_ms))
}

// Returns a new leader. The rest of the chord is measured from it.
fn Lead.crown(edit self, center: Size, now_ms: Int) -> Group {
  leader = @bank.merge(center)
  @hearing.set_anchor(Anchor { leader, time_ms: now_ms })
  leader
}

pub fn Lead.pulse(self, now_ms: Int) -> Pulse? { pulse_of(try @leading, now_ms) }

pub fn Lead.rivals(self, count: Size, now_ms: Int) -> List<Rival> {
  claim are_distinct(@pulse(now_ms), result)

  leader = @pulse(now_ms)
  var rest = @bank.remainder(@leading?.center), rivals = List<Rival>()
  while rivals.size < count and rest.take_group(@bank) is some(group) {
    pulse = pulse_of(group, now_ms)
    if leader is some(first) and are_twins(first, pulse) { continue }
    if rivals.any(rival => are_twins(rival.pulse, pulse)) { continue }

    var ahead_since_ms: Int? = none
    for Challenger { lane, .. } in @challengers {
      if rest.is_in_last_group(lane) and @contest.ahead_since(lane) is some(since) {
        ahead_since_ms = min(since, ahead_since_ms else since)
      }
    }

    rivals.push(Rival { pulse, ahead_since_ms })
  }

  rivals
}

pub fn pulse_of(group: Group, now_ms: Int) -> Pulse {
  period_ms = 1.0 / F64(group.rate)
  Pulse {
    period_ms,
    beat_ms: now_ms - whole_ms(F64(group.phase) * period_ms),
    score: F64(group.score),
    oscillators: group.size,
  }
}
