// How the lead may move, judged only by what a caller can see.
//
// Oscillators don't affect each other, apart from in a run of equal notes, and this music has none.
// So a tracker with just one of them shows what that one is doing in a full bank, without a look
// at the contest's clocks or at the groups.

import entrain { Note, Pulse, Settings, Tracker }
import ../bench/pieces { compose }
import ./music { Hold, restless }

// These never pick a leader, since a leader can lag behind its oscillator.
fn solo_trackers(settings: Settings) -> List<Tracker> {
  settings.oscillators.map(each => {
    Tracker.new(Settings { oscillators: [each], warm_up_ms: Int.max_value() })
  })
}

fn pulse_of(solo: Tracker) -> Pulse? { solo.rivals(1).first()?.pulse }

fn score_of(solo: Tracker) -> F64 { pulse_of(solo)?.score else 0.0 }

// Oscillators that are close enough for groups to overlap, or so far apart that few agree.
fn settings_with(hold_ms: Int, is_dense: Bool) -> Settings {
  (first_ms, last_ms) = if is_dense { (450.0, 600.0) } else { (250.0, 1500.0) }
  Settings { hold_ms, oscillators: entrain.spread(30, first_ms, last_ms) }
}

test "the lead passes just when one and the same oscillator has stayed ahead for the chosen time" (
  seed: Int,
  hold_ms: Hold,
  is_dense: Bool,
) {
  settings = settings_with(hold_ms, is_dense)
  var tracker = Tracker.new(settings), solos = solo_trackers(settings)
  var ahead_since = List<Int?>.filled(solos.size, none)
  for note in restless(seed) {
    (had_leader, changes_before) = (tracker.leader() is not none, tracker.changes.size)
    tracker.hear(note)
    for edit solo in solos { solo.hear(note) }
    if not had_leader { continue }

    change = tracker.changes.get(changes_before)
    incumbent = change?.from else tracker.leader() else panic("a leader is never lost")
    var waited = List<(F64, Int)>()
    for lane, solo in solos {
      is_ahead = score_of(solo) > incumbent.score
      ahead_since[lane] = if is_ahead { ahead_since[lane] else note.time_ms } else { none }
      if ahead_since[lane] is some(since) and note.time_ms - since >= hold_ms {
        waited.push((score_of(solo), since))
      }
    }

    expect change?.ahead_since_ms == waited.max_by(((score, _)) => score).map(((_, since)) => since)
    if change is some(made) {
      expect solos.any(solo => {
        pulse_of(solo) is some(pulse)
          and waited.has((pulse.score, made.ahead_since_ms))
          and is_within_group(made.to, pulse, note)
      })

      for edit since in ahead_since { since = none }
    }
  }
}

// How far one pulse is ahead of another at a note, in beats.
fn phase_lead(a: Pulse, b: Pulse, note: Note) -> F64 {
  beats = F64(note.time_ms - a.beat_ms) / a.period_ms - F64(note.time_ms - b.beat_ms) / b.period_ms
  beats - beats.round()
}

// How far apart they are, beyond what whole milliseconds can explain.
fn phase_gap(a: Pulse, b: Pulse, note: Note) -> F64 {
  phase_lead(a, b, note).abs() - 0.5 / a.period_ms - 0.5 / b.period_ms
}

fn is_within_group(pulse: Pulse, center: Pulse, note: Note) -> Bool {
  (center.period_ms / pulse.period_ms).is_near(1.0, 0.05001)
    and phase_gap(pulse, center, note) <= 0.15001
}

// The strongest pull is 0.0716 of a beat, and the gains are at most 0.9 and 1.32. The drift home
// adds from -1.7% to 2.5% to the rate.
fn is_within_pull(after: Pulse, before: Pulse, note: Note) -> Bool {
  0.888 < before.period_ms / after.period_ms < 1.12 and phase_gap(after, before, note) < 0.065
}

// In tempo and in phase, a pulse is within the center's group, or has gone as far from the leader
// before the chord as the model lets it.
fn is_keeping_up(pulse: Pulse, center: Pulse, origin: (Pulse, Int), note: Note) -> Bool {
  (earlier, earlier_ms) = origin
  stretch = pulse.period_ms / earlier.period_ms - 1.0
  is_stretched = stretch.abs() > 0.0899 and (stretch > 0.0) == (center.period_ms > pulse.period_ms)
  most_behind = min(0.1, F64(note.time_ms - earlier_ms) / earlier.period_ms / 3.0)
  rounding = 0.51 / pulse.period_ms + 0.51 / earlier.period_ms
  wait_ms = F64(earlier.beat_ms - note.time_ms).floor_mod(earlier.period_ms)
  may_be_pickup = wait_ms < 151.0 or wait_ms > earlier.period_ms - 1.0
  most_ahead = if may_be_pickup { min(0.1, 45.0 / earlier.period_ms) } else { 0.1 }
  is_shifted =
    not (rounding - most_behind < phase_lead(pulse, earlier, note) < most_ahead - rounding)
  (is_stretched or (center.period_ms / pulse.period_ms).is_near(1.0, 0.05001))
    and (is_shifted or phase_gap(pulse, center, note) <= 0.15001)
}

// Each oscillator can be at the far edge of its pulse, and so three limits from the other.
fn is_twin_ahead(other: Pulse, own: Pulse, note: Note) -> Bool {
  other.score > own.score
    and (own.period_ms / other.period_ms).is_near(1.0, 0.17)
    and phase_gap(other, own, note) <= 0.45
}

test "with no change, the leader keeps up with its best oscillator, or a twin's, as far as it may" (
  seed: Int,
  hold_ms: Hold,
  is_dense: Bool,
) {
  settings = settings_with(hold_ms, is_dense)
  var tracker = Tracker.new(settings), solos = solo_trackers(settings)
  var chord_ms = Int.min_value(), previous_ms = 0, before_chord: (Pulse, Int)? = none
  var peak = 0.0, pickup_bar = F64.infinity()
  for note in restless(seed) {
    (before, changes_before) = (tracker.leader(), tracker.changes.size)
    if note.time_ms > chord_ms + 40 {
      pickup_bar = if note.time_ms <= chord_ms + 150 { 1.2 * peak } else { F64.infinity() }
      (chord_ms, before_chord) = (note.time_ms, before.map(pulse => (pulse, previous_ms)))
      peak = 0.0
    }

    takes_back = peak <= pickup_bar < note.strength
    peak = max(peak, note.strength)
    previous_ms = note.time_ms
    measured_from = before_chord
    tracker.hear(note)
    if before is none or tracker.changes.size > changes_before {
      before_chord = tracker.leader().map(pulse => (pulse, note.time_ms))
    }

    var moves = List<(Pulse, Pulse)>()
    for edit solo in solos {
      earlier = pulse_of(solo)
      solo.hear(note)
      if earlier is some(from) and pulse_of(solo) is some(to) { moves.push((from, to)) }
    }

    expect takes_back or moves.all(((from, to)) => is_within_pull(to, from, note))

    // A change's old pulse has to follow on from the leader too.
    (leader, origin) = (before else continue, measured_from else panic("there was a leader"))
    incumbent = tracker.changes.get(changes_before)?.from
      else tracker.leader()
      else panic("a leader is never lost")
    expect moves.any(((from, to)) => {
      from.score == leader.score
        and (is_keeping_up(incumbent, to, origin, note)
          or moves.any(
            ((_, other)) => is_twin_ahead(other, to, note)
              and is_keeping_up(incumbent, other, origin, note)
          ))
    })
  }
}

// The test above can't bound this, since the best oscillator may be at the far edge of its group.
test "in a study's pieces, the leader's beat seldom jumps with no change, and never by a third" {
  set_time_limit(120s)
  var jumps = List<F64>()
  for seed in 0..8 {
    var tracker = Tracker.new()
    for note in compose(seed).notes {
      (before, changes_before) = (tracker.leader(), tracker.changes.size)
      tracker.hear(note)
      if tracker.changes.size > changes_before { continue }
      if before is some(from) and tracker.leader() is some(to) {
        expect 0.87 < to.period_ms / from.period_ms < 1.15
        jumps.push(phase_gap(to, from, note))
      }
    }
  }

  expect jumps.all(jump => jump < 0.3)
  expect jumps.size > 8000 and jumps.count(jump => jump > 0.15) < jumps.size / 1000
}
