// The rules on listeners' changes, written plainly and sharing no code with the package.

import entrain {
  Change, ChangePair, ChangeReport, ChangeScore, Foreseer, Foresight, ListenerChange, Note, Pulse,
  Settings,
}
import ./plain { Plain, plain_agreement }

// Times here are in 400ths of a millisecond, so any whole percentage of a period is a whole number.
const fine = 400

fn at(taps: [Int], position: Int) -> i128 { i128(taps[position]) * fine }

fn period(taps: [Int], first: Int) -> i128 { (at(taps, first + 4) - at(taps, first)) / 4 }

fn is_steady(taps: [Int], first: Int) -> Bool {
  [1, 2, 3].all(step => {
    even = at(taps, first) + step * period(taps, first)
    (at(taps, first + step) - even).abs() <= period(taps, first) / 100 * 15
  })
}

fn explains(taps: [Int], earlier: Int, later: Int) -> Bool {
  (before, after) = (period(taps, earlier), period(taps, later))
  gap = at(taps, later) - at(taps, earlier + 4)
  is_on_beat = List
    .filled_by(9, n => n - 4)
    .any(beats => { (gap - beats * before).abs() <= before / 100 * 30 })

  max(before, after) <= min(before, after) / 100 * 120 and (gap > 4 * before or is_on_beat)
}

pub fn plain_changes(taps: [Int]) -> List<ListenerChange> {
  steady = List
    .filled_by(max(taps.size - 4, 0), first => first)
    .filter(first => { is_steady(taps, first) })

  steady.filter_map(first => {
    earlier = try steady.last_where(other => other < first)
    if is_steady(taps, first - 1) or explains(taps, earlier, first) { return none }
    ListenerChange {
      time_ms: taps[first],
      fifth_tap_ms: taps[first + 4],
      old_period_ms: F64(i128(taps[earlier + 4]) - taps[earlier]) / 4.0,
      new_period_ms: F64(i128(taps[first + 4]) - taps[first]) / 4.0,
    }
  })
}

fn agree(a_ms: F64, b_ms: F64) -> Bool { max(a_ms, b_ms) / min(a_ms, b_ms) <= 1.1 }

fn plain_score(model: [Change], standings: [Standing], taps: [Int], window_ms: Int) -> ChangeScore {
  changes = plain_changes(taps)
  var counted = Map<Int, F64>(), own = Map<Int, F64>()
  for change in model {
    if taps.any(tap => tap <= change.time_ms) and taps.any(tap => tap >= change.time_ms) {
      counted[change.time_ms] = change.to.period_ms
    }
  }

  for change in changes { own[change.time_ms] = change.new_period_ms }
  pairs = plain_agreement(counted.keys(), own.keys(), window_ms).pairs.map(pair => {
    ChangePair {
      model_ms: pair.predicted_ms,
      listener_ms: pair.human_ms,
      periods_agree: agree(counted[pair.predicted_ms], own[pair.human_ms]),
    }
  })

  (lag_ms, all) = (pairs.sum(pair => pair.listener_ms - pair.model_ms), counted.size + own.size)
  ChangeScore {
    changes: changes.map(change => Foresight { change, foreseen_by: foreseer(standings, change) }),
    model_change_count: counted.size,
    pairs,
    mean_lag_ms: if pairs.is_empty() { none } else { F64(lag_ms) / F64(pairs.size) },
    f_measure: if all == 0 { none } else { F64(2 * pairs.size) / F64(all) },
  }
}

fn foresees(pulse: Pulse, change: ListenerChange) -> Bool {
  beats = F64(change.time_ms - pulse.beat_ms) / pulse.period_ms
  agree(pulse.period_ms, change.new_period_ms) and (beats - beats.round()).abs() <= 0.2
}

// The pulses after a note: the leader, and then its rivals.
data Standing { time_ms: Int, pulses: List<Pulse> }

fn foreseer(standings: [Standing], change: ListenerChange) -> Foreseer {
  before = standings.last_where(each => each.time_ms < change.time_ms) else return :nobody
  place = before.pulses.find_where(pulse => foresees(pulse, change)) else return :nobody
  if place == 0 { :leader } else { :rival(place - 1) }
}

pub fn plain_report(
  notes: [Note],
  listeners: [List<Int>],
  settings: Settings,
  rival_count: Size,
  window_ms: Int,
) -> ChangeReport {
  var plain = Plain.new(settings), standings = List<Standing>()
  for note in notes.filter(each => each.strength > 0.0) {
    plain.hear(note)
    leader = plain.leader() else continue
    pulses = [leader].list() + plain.rivals(rival_count).map(rival => rival.pulse)
    standings.push(Standing { time_ms: note.time_ms, pulses })
  }

  ChangeReport {
    changes: plain.changes,
    listeners: listeners.map(taps => plain_score(plain.changes, standings, taps, window_ms)),
  }
}
