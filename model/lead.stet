// Follows the leading pulse from note to note, and decides when a rival takes its place.

part rivals, proofs/rounds

import ./anchor { Anchor }
import ./bank { Bank, Group }
import ./contest { Challenger, Contest, has_lane }
import ./hearing { Hearing, Onset }
import ./oscillator { Oscillator, Period }
import ./pulses { Pulse, are_twin_groups, are_twin_pulses, pulse_of }
import ./tolerance { twin_center_tolerance }

// A change of mind. Both pulses are as they were at that moment.
pub data Change { time_ms: Int, ahead_since_ms: Int, from: Pulse, to: Pulse }

pub type Lead {
  pub readonly bank: Bank,
  pub readonly hearing: Hearing,
  pub readonly contest: Contest,
  pub readonly leading: Group? = none,
  // The oscillators that were ahead of the leader at the latest note.
  challengers: List<Challenger> = [],
}

pub fn Lead.new(oscillators: [Oscillator], preferred_ms: Period, hold_ms: Int) -> Lead {
  bank = Bank.new(oscillators)
  hearing = Hearing.new(bank, F32(preferred_ms))
  Lead { bank, hearing, contest: Contest.new(oscillators.size, hold_ms) }
}

// Plays a note to the oscillators, and returns the leader after it.
pub fn Lead.follow(edit self, onset: Onset, edit changes: List<Change>) -> Group? {
  claim is_round(old self, old changes, onset.time_ms, self, changes)
  claim is_anchored(
    old self,
    onset.previous_ms,
    onset.starts_chord,
    changes.size != old changes.size,
    onset.time_ms,
    self,
  )
  claim identical(result, @leading)

  @hearing.play(onset, @leading, edit @bank)
  leader = try @choose_leader(onset.time_ms, onset.is_in_warm_up, edit changes)
  @leading = leader
  leader
}

inline fn Lead.choose_leader(
  edit self,
  now_ms: Int,
  is_in_warm_up: Bool,
  edit changes: List<Change>,
) -> Group? {
  claim if changes.size != old changes.size {
    result is some(winner)
      and changes.last() is some(change)
      and @outscores(winner.center, change.from)
  }

  before = @leading else {
    if is_in_warm_up { return none }
    return @crown(try @bank.remainder(none).strongest(), now_ms)
  }

  incumbent = @keep_up(before, now_ms)
  win = @contest.judge(now_ms, @challengers) else return incumbent

  successor = @crown(win.lane, now_ms)
  changes.push(Change {
    time_ms: now_ms,
    ahead_since_ms: win.ahead_since,
    from: pulse_of(incumbent, now_ms),
    to: pulse_of(successor, now_ms),
  })

  successor
}

// Returns the leader after a note, short of a change, and finds its challengers. It gathers around
// its own best oscillator, and so follows the music as it bends.
inline fn Lead.keep_up(edit self, before: Group, now_ms: Int) -> Group {
  claim identical(self, Lead { ..old self, challengers: @challengers })
  claim @hearing.anchor() is some(anchor) and anchor.allows(result, now_ms)
  claim @bank.is_in_group(result.strongest, result.center)
  claim result.center == before.strongest or @has_twin_ahead(before, now_ms)
  claim every lane: Size {
    has_lane(@challengers, lane) == @bank.is_above(lane, result.score)
  }

  claim if @contest.winner(now_ms, @challengers) is some(win) {
    not are_twin_groups(result, @bank.merge(win.lane), now_ms)
  }

  anchor = @hearing.anchor() else panic("a leader has an anchor")
  leeway = anchor.leeway(now_ms)
  var leader = anchor.limit(@bank.merge(before.strongest), leeway)
  spec own = leader

  // A twin that's ahead is the same pulse, so the leader follows that. Each pass raises its score.
  loop {
    invariant anchor.allows(leader, now_ms) and @bank.is_in_group(leader.strongest, leader.center)
    invariant identical(leader, own) or has_twin_above(@bank, own, now_ms)

    if @bank.has_score_above(leader.score) {
      @bank.find_above(leader.score, edit @challengers)
    } else {
      @challengers.clear()
    }

    center = @twin_ahead(leader, now_ms) else return leader
    leader = anchor.limit(@bank.merge(center), leeway)
  }
}

// Returns the center to follow if a twin is ahead. One that would be the first rival needn't wait,
// so that whenever a clock runs, callers can see a rival that's ahead.
fn Lead.twin_ahead(self, leader: Group, now_ms: Int) -> Size? {
  proved require every each in @challengers { @bank.is_above(each.lane, leader.score) }

  claim result is none or has_twin_above(@bank, leader, now_ms)
  claim if result is none and @contest.winner(now_ms, @challengers) is some(win) {
    not are_twin_groups(leader, @bank.merge(win.lane), now_ms)
  }

  if @challengers.is_empty() { return none }

  // Most challengers are too far off in tempo to be a twin's center, and that saves a search.
  margin = F32(twin_center_tolerance) * leader.rate
  is_near = @challengers.any(each => (@bank.rate(each.lane) - leader.rate).abs() < margin)
  if is_near
      and runner_up(@bank, leader) is some(group)
      and are_twin_groups(leader, group, now_ms) {
    return group.center
  }

  win = try @contest.winner(now_ms, @challengers)
  if are_twin_groups(leader, @bank.merge(win.lane), now_ms) { win.lane } else { none }
}

// The strongest group outside a leader's.
fn runner_up(bank: Bank, leader: Group) -> Group? {
  var rest = bank.remainder(leader.center)
  rest.take_group(bank)
}

// Returns a new leader. The rest of the chord is measured from it.
fn Lead.crown(edit self, center: Size, now_ms: Int) -> Group {
  leader = @bank.merge(center)
  @hearing.set_anchor(Anchor { leader, time_ms: now_ms })
  leader
}

pub fn Lead.pulse(self, now_ms: Int) -> Pulse? { pulse_of(try @leading, now_ms) }
