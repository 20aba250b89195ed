// Rules about many calls. This file is only here for its proofs, and users can't import it.

import ./entrain { Note, Tracker }
import ./model/contest { Challenger, Contest, Win, has_lane }
import ./model/taps { same_until }

// Whatever is played from some time on, the taps up to that time are those predicted beforehand.
pub fn play_on(edit tracker: Tracker, from_ms: Int, notes: [Note]) {
  require every note in notes { note.time_ms >= from_ms }

  claim same_until((old tracker).taps(), tracker.taps(), from_ms)

  for note in notes { tracker.hear(note) }
}

pub data Round { time: Int, ahead: List<Challenger> }

// The oscillator was ahead in a round at that time, and in every later one before `end`.
spec fn stayed_ahead(rounds: [Round], end: Int, lane: Size, since: Int) -> Bool {
  any first in 0..min(end, rounds.size) {
    rounds[first].time == since
      and every at in first..min(end, rounds.size) { has_lane(rounds[at].ahead, lane) }
  }
}

// Whoever wins the last of any rounds has been ahead in every one for at least the chosen time.
pub fn last_win(lanes: Size, hold_ms: Int, rounds: [Round]) -> Win? {
  claim if result is some(win) {
    stayed_ahead(rounds, rounds.size, win.lane, win.ahead_since)
      and rounds[rounds.size - 1].time - win.ahead_since >= hold_ms
  }

  var contest = Contest.new(lanes, hold_ms), latest: Win? = none
  for at, round in rounds {
    invariant every lane: Size {
      if contest.ahead_since(lane) is some(since) { stayed_ahead(rounds, at, lane, since) }
    }

    invariant if latest is some(win) {
      stayed_ahead(rounds, at, win.lane, win.ahead_since)
        and rounds[at - 1].time - win.ahead_since >= hold_ms
    }

    latest = contest.judge(round.time, round.ahead)
  }

  latest
}
