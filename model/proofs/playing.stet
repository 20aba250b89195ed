// What holds of a playback, for claims.

part of entrain

// The notes so far are good, and the changes so far are in order. If a tracker gets through the
// piece, this is where it was after as many notes.
spec fn Playback.is_in(self, notes: [Note]) -> Bool {
  are_good(notes, @played)
    and @ear.is_after(notes, @played)
    and @ear.is_past(@changes)
    and is_turn(@ear, @lead, @changes, history(@start, notes), notes, @played)
    and @has_true_rivals()
}

spec fn Playback.has_true_rivals(self) -> Bool {
  @rivals is none or identical(@rivals, @lead.rivals(@rival_count, @ear.now_ms))
}

spec fn Ear.is_past(self, changes: [Change]) -> Bool {
  scoring.are_in_order(changes)
    and every change in changes { @has_heard and change.time_ms <= @now_ms }
}

// Each list has just that listener's changes.
spec fn are_found(foresights: [List<Foresight>], listeners: [List<Int>]) -> Bool {
  foresights.size == listeners.size
    and every at in 0..listeners.size { has_changes(foresights[at], listeners[at]) }
}

spec fn has_changes(foresights: [Foresight], taps: [Int]) -> Bool {
  changes = minds.changes_before(taps, taps.size - 4)
  foresights.size == changes.size
    and (every at in 0..changes.size { identical(foresights[at].change, changes[at]) })
    and every at in 1..changes.size { changes[at - 1].time_ms < changes[at].time_ms }
}

// The lists differ at most in what foresaw their changes.
spec fn have_same_changes(a: [List<Foresight>], b: [List<Foresight>]) -> Bool {
  a.size == b.size and every listener in 0..a.size {
    a[listener].size == b[listener].size and every at in 0..a[listener].size {
      identical(a[listener][at].change, b[listener][at].change)
    }
  }
}

// How many notes come before the first that sounds at or after a time.
internal spec fn count_before(notes: [Note], time_ms: Int) -> Int {
  claim 0 <= result <= notes.size

  notes.find_where(note => note.strength > 0.0 and note.time_ms >= time_ms) else notes.size
}

// The first of the leader and its rivals that foresees a change.
spec fn foreseer_among(state: Lead, now_ms: Int, count: Size, change: ListenerChange) -> Foreseer {
  opaque

  leader = state.leading else return :nobody
  if foresees(pulse_of(leader, now_ms), change) { return :leader }
  rivals = state.rivals(count, now_ms)
  place = rivals.find_where(rival => foresees(rival.pulse, change)) else return :nobody
  :rival(place)
}

// What foresaw a change is judged by the tracker that has heard just the notes before it.
internal spec fn is_judged(
  foresight: Foresight,
  turns: [Tracker],
  notes: [Note],
  rival_count: Size,
) -> Bool {
  tracker = turns.get(count_before(notes, foresight.change.time_ms)) else return false
  foresight.foreseen_by
    == foreseer_among(tracker.lead, tracker.ear.now_ms, rival_count, foresight.change)
}

spec fn is_turn(
  ear: Ear,
  state: Lead,
  changes: [Change],
  turns: [Tracker],
  notes: [Note],
  at: Size,
) -> Bool {
  turns.size <= notes.size
    or (at <= notes.size
      and identical(ear, turns[at].ear)
      and identical(state, turns[at].lead)
      and identical(changes, turns[at].changes))
}

// Each place is that of a change, and has its time.
spec fn are_places_in(places: [Place], listeners: [List<Foresight>]) -> Bool {
  every place in places {
    place.listener < listeners.size
      and place.position < listeners[place.listener].size
      and place.time_ms == listeners[place.listener][place.position].change.time_ms
  }
}

spec fn has_place(places: [Place], listener: Int, position: Int) -> Bool {
  any place in places { place.listener == listener and place.position == position }
}
