// Decides when a rival has been ahead of the leading pulse for long enough to take its place.
//
// Each note is a round. Every oscillator has its own clock, so two rivals that are both ahead don't
// restart each other's, and can't add their times together either.

// An oscillator that's ahead of the leading pulse.
pub data Challenger { lane: Size, score: F32 }

pub data Win { lane: Size, ahead_since: Int }

// A streak is alive only if it reached the latest round, so a round doesn't have to visit the many
// oscillators that are behind.
type Streak { since: Int, last_round: Size }

pub type Contest { pub readonly hold_ms: Int, round: Size, streaks: List<Streak> }
  claim every streak in @streaks { streak.last_round <= @round }

pub fn Contest.new(lanes: Size, hold_ms: Int) -> Contest {
  claim result.hold_ms == hold_ms
  claim every lane: Size { result.ahead_since(lane) is none }

  Contest { hold_ms, round: 1, streaks: List.filled(lanes, Streak { since: 0, last_round: 0 }) }
}

// If the oscillator is ahead, returns the time since which it has been ahead in every round.
pub fn Contest.ahead_since(self, lane: Size) -> Int? {
  streak = try @streaks.get(lane)
  if streak.last_round == @round { streak.since } else { none }
}

// When an oscillator's clock started, if it's ahead in a new round at this time.
pub spec fn Contest.clock_start(self, lane: Size, time: Int) -> Int { @ahead_since(lane) else time }

pub spec fn has_lane(ahead: [Challenger], lane: Int) -> Bool {
  any challenger in ahead { challenger.lane == lane }
}

// Returns the strongest of those ahead at a note that have stayed ahead for long enough.
pub fn Contest.winner(self, time: Int, ahead: [Challenger]) -> Win? {
  claim (result is not none)
    == any challenger in ahead { time - @clock_start(challenger.lane, time) >= @hold_ms }

  claim if result is some(win) {
    has_lane(ahead, win.lane)
      and win.ahead_since == @clock_start(win.lane, time)
      and time - win.ahead_since >= @hold_ms
  }

  var winner: Win? = none, best: F32 = 0.0
  for challenger in ahead {
    since = @ahead_since(challenger.lane) else time
    has_stayed = i128(time) - since >= @hold_ms
    if has_stayed and (winner is none or challenger.score > best) {
      winner = Win { lane: challenger.lane, ahead_since: since }
      best = challenger.score
    }
  }

  winner
}

// Records who is ahead at a note, and returns the winner. A win stops every clock, since nobody has
// been ahead of the new leader yet.
pub fn Contest.judge(edit self, time: Int, ahead: [Challenger]) -> Win? {
  require every challenger in ahead { challenger.lane < @streaks.size }

  claim @hold_ms == old @hold_ms
  claim result == (old self).winner(time, ahead)
  claim every lane: Size {
    if result is none and has_lane(ahead, lane) {
      @ahead_since(lane) == (old self).clock_start(lane, time)
    } else {
      @ahead_since(lane) is none
    }
  }

  winner = @winner(time, ahead)
  for at, challenger in ahead {
    invariant every lane in 0..@streaks.size {
      if has_lane(ahead[..at], lane) {
        @streaks[lane].last_round == @round + 1
          and @streaks[lane].since == (old self).clock_start(lane, time)
      } else {
        @streaks[lane] == old @streaks[lane]
      }
    }

    // It's hard to predict who is newly ahead, so this stores a time either way.
    edit streak = @streaks[challenger.lane]
    streak.since = if streak.last_round < @round { time } else { streak.since }
    streak.last_round = @round + 1
  }

  @round += if winner is none { 1 } else { 2 }
  winner
}
