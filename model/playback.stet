// Plays a piece once, and stops at each listener's change to see what foresaw it.

part of entrain

// A tracker partway through a piece. It plans no taps, since nothing here depends on them.
type Playback {
  ear: Ear,
  lead: Lead,
  changes: List<Change> = [],
  // How many notes have been played.
  played: Size = 0,
  // The rivals since the latest of those, once they've been needed. They cost as much as a note.
  rivals: List<Rival>? = none,
  rival_count: Size,
}

fn Playback.new(settings: Settings, rival_count: Size) -> Playback {
  claim result.played == 0 and not result.ear.has_heard and result.changes.is_empty()

  Tracker { ear, lead, .. } = take Tracker.new(settings)
  Playback { ear, lead, rival_count }
}

fn Playback.play_to(edit self, notes: [Note], end: Size) fails BadNote {
  proved require @is_in(notes), @played <= end <= notes.size

  claim if fails refusal { is_first_bad(notes, refusal) }
  claim if succeeds { @is_in(notes) and @played == end }

  for at in @played..end {
    invariant are_good(notes, at) and @ear.is_after(notes, at) and @ear.is_past(@changes)

    note = notes[at]
    if @ear.problem_with(note) is some(problem) { fail BadNote { note, problem } }
    if note.strength > 0.0 { _ = @lead.follow(@ear.take_in(note), edit @changes) }
    @rivals = none
  }

  @played = end
}

// Stops at the first note that sounds at or after a time. Silent notes needn't be in order.
fn Playback.play_until(edit self, notes: [Note], time_ms: Int) fails BadNote {
  proved require @is_in(notes)

  claim if fails refusal { is_first_bad(notes, refusal) }
  claim if succeeds { @is_in(notes) }

  rest = notes[@played..]
  count = rest.find_where(note => note.strength > 0.0 and note.time_ms >= time_ms) else rest.size
  @play_to(notes, @played + count)
}

// Says which of the pulses, as they stand, is the first to foresee a change.
fn Playback.foreseer(edit self, change: ListenerChange) -> Foreseer {
  leader = @lead.leading else return :nobody
  if foresees(pulse_of(leader, @ear.now_ms), change) { return :leader }

  if @rivals is none { @rivals = @lead.rivals(@rival_count, @ear.now_ms) }
  rivals = @rivals else panic("they've just been found")
  :rival(rivals.find_where(rival => foresees(rival.pulse, change)) else return :nobody)
}

// Where a change is in the listeners' lists.
data Place { time_ms: Int, listener: Size, position: Size }

fn in_time_order(listeners: [List<Foresight>]) -> List<Place> {
  var places = List<Place>()
  for listener, foresights in listeners {
    for position, each in foresights {
      places.push(Place { time_ms: each.change.time_ms, listener, position })
    }
  }

  places.sort_by_int(place => place.time_ms)
  places
}

// Plays as far as the last of the listeners' changes, and fills in what foresaw each.
fn Playback.foresee(edit self, notes: [Note], edit listeners: [List<Foresight>]) fails BadNote {
  proved require @is_in(notes)

  claim if fails refusal { is_first_bad(notes, refusal) }
  claim if succeeds { @is_in(notes) }
  claim have_same_changes(old listeners, listeners)

  for place in in_time_order(listeners) {
    invariant @is_in(notes) and have_same_changes(old listeners, listeners)

    @play_until(notes, place.time_ms)
    edit foresight = listeners[place.listener][place.position]
    foresight.foreseen_by = @foreseer(foresight.change)
  }
}
