// Plays a piece once, and stops at each listener's change to see what foresaw it.

part of entrain

// A tracker partway through a piece. It plans no taps, since nothing here depends on them.
type Playback {
  ear: Ear,
  lead: Lead,
  changes: List<Change> = [],
  // How many notes have been played.
  played: Size = 0,
  // The rivals since the latest of those, once they've been needed. They cost as much as a note.
  rivals: List<Rival>? = none,
  rival_count: Size,
  // A tracker with the same settings that has heard nothing.
  start: ProofOnly<Tracker>,
}

fn Playback.new(settings: Settings, rival_count: Size) -> Playback {
  claim result.played == 0 and not result.ear.has_heard and result.changes.is_empty()
  claim identical(result.start, Tracker.new(settings)) and result.rival_count == rival_count
  claim identical(result.ear, result.start.ear) and identical(result.lead, result.start.lead)
  claim result.start.changes.is_empty() and result.rivals is none

  tracker = Tracker.new(settings)
  start: ProofOnly<Tracker> = proof_only(tracker)
  Tracker { ear, lead, .. } = take tracker
  Playback { ear, lead, rival_count, start }
}

fn Playback.play_to(edit self, notes: [Note], end: Size) fails BadNote {
  proved require @is_in(notes), @played <= end <= notes.size

  claim if fails refusal { is_first_bad(notes, refusal) }
  claim if succeeds { @is_in(notes) and @played == end }

  for at in @played..end {
    invariant is_turn(@ear, @lead, @changes, history(@start, notes), notes, at)
    invariant @has_true_rivals()
    invariant are_good(notes, at) and @ear.is_after(notes, at) and @ear.is_past(@changes)

    proof if history(@start, notes).size > notes.size {
      takes_step(Batch { start: @start, piece: notes, first: 0, size: notes.size }, at)
    }

    note = notes[at]
    if @ear.problem_with(note) is some(problem) { fail BadNote { note, problem } }
    if note.strength > 0.0 { _ = @lead.follow(@ear.take_in(note), edit @changes) }
    @rivals = none
  }

  @played = end
}

// Stops at the first note that sounds at or after a time. Silent notes needn't be in order.
fn Playback.play_until(edit self, notes: [Note], time_ms: Int) fails BadNote {
  proved require @is_in(notes), @played <= count_before(notes, time_ms)

  claim if fails refusal { is_first_bad(notes, refusal) }
  claim if succeeds { @is_in(notes) and @played == count_before(notes, time_ms) }

  rest = notes[@played..]
  count = rest.find_where(note => note.strength > 0.0 and note.time_ms >= time_ms) else rest.size
  @play_to(notes, @played + count)
}

// Says which of the pulses, as they stand, is the first to foresee a change.
fn Playback.foreseer(edit self, change: ListenerChange) -> Foreseer {
  proved require @has_true_rivals()

  claim result == foreseer_among(@lead, @ear.now_ms, @rival_count, change)
  claim @has_true_rivals() and identical(self, Playback { ..old self, rivals: @rivals })

  leader = @lead.leading else return :nobody
  if foresees(pulse_of(leader, @ear.now_ms), change) { return :leader }

  if @rivals is none { @rivals = @lead.rivals(@rival_count, @ear.now_ms) }
  rivals = @rivals else panic("they've just been found")
  :rival(rivals.find_where(rival => foresees(rival.pulse, change)) else return :nobody)
}

// Where a change is in the listeners' lists.
data Place { time_ms: Int, listener: Size, position: Size }

fn in_time_order(listeners: [List<Foresight>]) -> List<Place> {
  claim are_places_in(result, listeners)
  claim every listener in 0..listeners.size {
    every position in 0..listeners[listener].size { has_place(result, listener, position) }
  }

  claim every at in 1..result.size { result[at - 1].time_ms <= result[at].time_ms }

  var places = List<Place>()
  for listener, foresights in listeners {
    invariant every done in 0..listener {
      every at in 0..listeners[done].size { has_place(places, done, at) }
    }

    for position, each in foresights {
      invariant are_places_in(places, listeners)

      places.push(Place { time_ms: each.change.time_ms, listener, position })
    }
  }

  places.sort_by_int(place => place.time_ms)
  places
}

// Plays as far as the last of the listeners' changes, and fills in what foresaw each.
fn Playback.foresee(edit self, notes: [Note], edit listeners: [List<Foresight>]) fails BadNote {
  proved require @is_in(notes), @played == 0

  spec turns = history(old @start, notes)

  claim if fails refusal { is_first_bad(notes, refusal) }
  claim if succeeds { @is_in(notes) }
  claim have_same_changes(old listeners, listeners)
  claim if succeeds and turns.size > notes.size {
    every listener in 0..listeners.size {
      every each in listeners[listener] { is_judged(each, turns, notes, @rival_count) }
    }
  }

  places = in_time_order(listeners)
  for at, place in places {
    // The changes are in order, so the playback is never past the next one.
    invariant if at < places.size { @played <= count_before(notes, places[at].time_ms) }
    invariant if turns.size > notes.size {
      every done in places[..at] {
        is_judged(listeners[done.listener][done.position], turns, notes, @rival_count)
      }
    }

    @play_until(notes, place.time_ms)
    edit foresight = listeners[place.listener][place.position]
    foresight.foreseen_by = @foreseer(foresight.change)
  }
}
