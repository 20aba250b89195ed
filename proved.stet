// Rules about many calls. This file is only here for its proofs, and users can't import it.

part model/proofs/limit, model/proofs/turns

import ./entrain {
  BadNote, Change, Foresight, Note, Pulse, Settings, Tracker, are_good, count_before, history,
  listen, score_changes,
}
import ./model/anchor { Anchor, is_near, is_near_by, wrapped }
import ./model/bank { Group, Phase, Rate }
import ./model/lead { is_anchored, is_round }
import ./model/matching { is_rising }
import ./model/minds
import ./model/numbers { whole_ms }
import ./model/pulses { are_twin_pulses, pulse_of }
import ./model/taps { same_until }

// Whatever is played from some time on, the taps up to that time are those predicted beforehand,
// and the changes of mind before it stay as they were.
pub fn play_on(edit tracker: Tracker, from_ms: Int, notes: [Note]) {
  require every note in notes { note.time_ms >= from_ms }

  claim same_until((old tracker).taps(), tracker.taps(), from_ms)
  claim adds_from((old tracker).changes, tracker.changes, from_ms)

  for note in notes { tracker.hear(note) }
}

// A tracker accepts just the pieces that `listen` does, and `history` is what it goes through. So
// the laws below that speak of a history cover a tracker too.
pub fn hear_in_turn(notes: [Note], settings: Settings) -> Tracker fails BadNote {
  spec turns = history(Tracker.new(settings), notes)

  claim succeeds == are_good(notes, notes.size)
  claim if fails refusal { entrain.is_first_bad(notes, refusal) }
  claim if succeeds {
    turns.size == notes.size + 1 and identical(result, turns[notes.size])
  }

  var tracker = Tracker.new(settings)
  for at, note in notes {
    invariant are_good(notes, at) and tracker.is_after(notes, at)
    invariant turns.size > at and identical(tracker, turns[at])

    tracker.hear(note)
  }

  tracker
}

// A tracker gets through the piece without a panic.
spec fn is_heard(notes: [Note], settings: Settings) -> Bool {
  history(Tracker.new(settings), notes).size > notes.size
}

// The later list begins with the earlier, and adds no change before this time.
spec fn adds_from(earlier: [Change], later: [Change], from_ms: Int) -> Bool {
  earlier.size <= later.size and every at in 0..later.size {
    if at < earlier.size { identical(later[at], earlier[at]) } else { later[at].time_ms >= from_ms }
  }
}

// If a piece goes on from some time, the report on it has the same taps up to and including that
// time, and the same changes of mind before it, as the report on the notes so far.
pub proof fn listen_does_not_peek(
  notes: [Note],
  so_far: Size,
  from_ms: Int,
  settings: Settings,
  listeners: [List<Int>],
  tolerance_ms: entrain.Span,
  rival_count: Size,
) {
  require so_far <= notes.size, is_heard(notes, settings)
  require every at in so_far..notes.size { notes[at].time_ms >= from_ms }

  claim if listen(notes[..so_far], [], settings) returns part
      and listen(notes, listeners, settings, tolerance_ms, rival_count) returns whole {
    same_until(part.taps + part.continuation, whole.taps + whole.continuation, from_ms)
      and adds_from(part.changes, whole.changes, from_ms)
  }

  starts_alike(Tracker.new(settings), notes, so_far)
  goes_on(Tracker.new(settings), notes, so_far, notes.size, from_ms)
}

// The note at `first` sounded at that time, and the oscillator outscored the leader at every note
// that sounded from there up to `end`.
spec fn is_ahead_since(
  turns: [Tracker],
  notes: [Note],
  end: Int,
  lane: Size,
  since_ms: Int,
) -> Bool {
  end <= notes.size < turns.size and any first in 0..min(end + 1, notes.size) {
    notes[first].time_ms == since_ms and notes[first].strength > 0.0 and every at in first..end {
      notes[at].strength == 0.0 or turns[at + 1].lead.is_ahead(lane)
    }
  }
}

// The change was made at this note, to the group around an oscillator that outscored the old pulse
// then, and had outscored the leader at every note for the chosen time. It isn't the old pulse's
// twin.
spec fn is_earned(change: Change, turns: [Tracker], notes: [Note], at: Int, hold_ms: Int) -> Bool {
  opaque

  0 <= at < notes.size < turns.size
    and change.time_ms == notes[at].time_ms
    and turns[at + 1].lead.leading is some(winner)
    and identical(change.to, pulse_of(winner, change.time_ms))
    and not are_twin_pulses(change.from, change.to)
    and turns[at + 1].lead.outscores(winner.center, change.from)
    and is_ahead_since(turns, notes, at, winner.center, change.ahead_since_ms)
    and change.time_ms - change.ahead_since_ms >= hold_ms
}

// Every change of mind in a report waited for one rival to stay ahead for the chosen time.
pub proof fn listen_waits(
  notes: [Note],
  settings: Settings,
  listeners: [List<Int>],
  tolerance_ms: entrain.Span,
  rival_count: Size,
) {
  require is_heard(notes, settings)

  spec turns = history(Tracker.new(settings), notes)

  claim if listen(notes, listeners, settings, tolerance_ms, rival_count) returns report {
    every change in report.changes {
      any at in 0..notes.size { is_earned(change, turns, notes, at, settings.hold_ms) }
    }
  }

  tracker_waits(notes, settings, notes.size)
}

// So did each of a tracker's, after any number of notes.
pub proof fn tracker_waits(notes: [Note], settings: Settings, count: Size) {
  require is_heard(notes, settings), count <= notes.size
  decreases count

  spec turns = history(Tracker.new(settings), notes)

  claim every change in turns[count].changes {
    any at in 0..count { is_earned(change, turns, notes, at, settings.hold_ms) }
  }

  if count > 0 {
    tracker_waits(notes, settings, count - 1)
    earns_its_change(notes, settings, count - 1)
  }
}

// If a note records no change, the leader isn't lost, and its new center is an oscillator that
// agreed with its old one, unless a twin was ahead.
pub proof fn leader_moves_by_steps(notes: [Note], settings: Settings, at: Size) {
  require is_heard(notes, settings), at < notes.size

  spec turns = history(Tracker.new(settings), notes)

  claim if turns[at + 1].changes.size == turns[at].changes.size
      and turns[at].lead.leading is some(before) {
    turns[at + 1].lead.leading is some(after)
      and (turns[at].lead.bank.is_in_group(after.center, before.center)
        or turns[at + 1].lead.has_twin_ahead(before, notes[at].time_ms))
  }

  keeps_its_best(notes, settings, at)
  takes_turn(turns[at], notes[at], turns[at + 1])
}

// When the chord began that's sounding after the first few notes.
spec fn chord_start(notes: [Note], count: Int) -> Int? {
  require count <= notes.size

  if count <= 0 { return none }
  (note, earlier) = (notes[count - 1], chord_start(notes, count - 1))
  is_in_chord = earlier is some(start_ms) and note.time_ms - start_ms <= 40
  if note.strength == 0.0 or is_in_chord { earlier } else { note.time_ms }
}

// The turn that that chord is measured from: the one before it, or the latest in it at which a
// leader was picked or changed.
spec fn origin(turns: [Tracker], notes: [Note], count: Int) -> Int {
  require 0 <= count <= notes.size < turns.size

  claim 0 <= result <= count

  if count == 0 { return 0 }
  before = turns[count - 1]
  if before.lead.leading is none or turns[count].changes.size != before.changes.size {
    return count
  }

  if chord_start(notes, count) != chord_start(notes, count - 1) { return count - 1 }
  origin(turns, notes, count - 1)
}

spec fn keeps_period(earlier: Pulse, later: Pulse) -> Bool {
  (later.period_ms - earlier.period_ms).abs() <= 0.1 * earlier.period_ms
}

spec fn keeps_beat(earlier: Pulse, later: Pulse) -> Bool {
  any beats: Int {
    (F64(later.beat_ms - earlier.beat_ms) - F64(beats) * earlier.period_ms).abs()
      <= 0.15 * earlier.period_ms + 2.0
  }
}

// After any note, the leader is within the limit on following of the one that its chord is measured
// from. For its beat, this leaves out a silence of over 34 years.
pub proof fn chords_keep_the_limit(notes: [Note], settings: Settings, count: Size) {
  require is_heard(notes, settings), count <= notes.size

  spec turns = history(Tracker.new(settings), notes)
  spec from = turns[origin(turns, notes, count)]

  claim if turns[count].leader() is some(later) {
    from.leader() is some(earlier)
      and keeps_period(earlier, later)
      and (turns[count].now_ms() - from.now_ms() > 1 << 40 or keeps_beat(earlier, later))
  }

  has_its_anchor(notes, settings, count)
  if turns[count].lead.leading is some(leader)
      and turns[count].lead.hearing.anchor() is some(anchor) {
    allows_in_ms(anchor, leader, turns[count].now_ms())
  }
}

// A listener's first few taps have just those of their changes whose fifth taps are among them.
pub proof fn later_taps_keep_changes(taps: [Int], so_far: Size) {
  require 0 < so_far <= taps.size

  claim if entrain.find_changes(taps[..so_far]) returns part
      and entrain.find_changes(taps) returns whole {
    part.size <= whole.size
      and identical(whole[..part.size], part)
      and every at in part.size..whole.size { whole[at].fifth_tap_ms > taps[so_far - 1] }
  }

  minds.starts_alike(taps, so_far, so_far - 4)
  if is_rising(taps) { minds.only_adds(taps, so_far, taps.size - 4) }
}

// If a piece goes on from some time, each listener's changes up to and including that time are
// foreseen by just what foresees them in the notes so far.
pub proof fn foresight_does_not_peek(
  notes: [Note],
  so_far: Size,
  from_ms: Int,
  listeners: [List<Int>],
  settings: Settings,
  rival_count: Size,
  window_ms: entrain.Span,
) {
  require so_far <= notes.size, is_heard(notes, settings)
  require every at in so_far..notes.size {
    notes[at].strength == 0.0 or notes[at].time_ms >= from_ms
  }

  claim if score_changes(notes[..so_far], listeners, settings, rival_count, window_ms) returns part
      and score_changes(notes, listeners, settings, rival_count, window_ms) returns whole {
    every listener in 0..listeners.size {
      agree_until(part.listeners[listener].changes, whole.listeners[listener].changes, from_ms)
    }
  }

  starts_alike(Tracker.new(settings), notes, so_far)
  prove every time_ms: Int {
    if time_ms <= from_ms { stands_alike(Tracker.new(settings), notes, so_far, time_ms) }
  } by {
    ignores_the_rest(Tracker.new(settings), notes, so_far, time_ms)
  }
}

spec fn agree_until(a: [Foresight], b: [Foresight], time_ms: Int) -> Bool {
  a.size == b.size
    and every at in 0..a.size { a[at].change.time_ms > time_ms or identical(a[at], b[at]) }
}

spec fn differ_in_anticipation(a: Settings, b: Settings) -> Bool {
  identical(a, Settings { ..b, anticipation_ms: a.anticipation_ms })
}

// The anticipation changes no leader, rival or change of mind.
pub proof fn only_taps_move(
  notes: [Note],
  a: Settings,
  b: Settings,
  listeners: [List<Int>],
  tolerance_ms: entrain.Span,
  rival_count: Size,
) {
  require differ_in_anticipation(a, b), is_heard(notes, a), is_heard(notes, b)

  claim if listen(notes, listeners, a, tolerance_ms, rival_count) returns one
      and listen(notes, listeners, b, tolerance_ms, rival_count) returns other {
    identical(one.leader, other.leader)
      and identical(one.rivals, other.rivals)
      and identical(one.changes, other.changes)
  }

  hear_alike(notes, a, b, notes.size)
}

// Nor does it change any score of changes.
pub proof fn scores_ignore_anticipation(
  notes: [Note],
  a: Settings,
  b: Settings,
  listeners: [List<Int>],
  rival_count: Size,
  window_ms: entrain.Span,
) {
  require differ_in_anticipation(a, b), is_heard(notes, a), is_heard(notes, b)

  claim if score_changes(notes, listeners, a, rival_count, window_ms) returns one
      and score_changes(notes, listeners, b, rival_count, window_ms) returns other {
    identical(one, other)
  }

  prove every count in 0..notes.size + 1 {
    history(Tracker.new(a), notes)[count].hears_like(history(Tracker.new(b), notes)[count])
  } by {
    hear_alike(notes, a, b, count)
  }
}
