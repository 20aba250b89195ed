// What a tracker goes through as it hears notes one by one. This is only for claims.

part of entrain

// To a proof, this is also none if `hear` panics.
internal fn after_note(tracker: Tracker, note: Note) -> Tracker? {
  var next = tracker
  next.hear(note) catch _ { return none }
  next
}

internal spec fn is_step(before: Tracker, note: Note, after: Tracker) -> Bool {
  opaque

  after_note(before, note) is some(next) and identical(next, after)
}

// A tracker as it is at first and after each note, as far as it accepts them.
internal spec fn history(start: Tracker, notes: [Note]) -> [Tracker] {
  claim 1 <= result.size <= notes.size + 1 and identical(result[0], start)
  claim every at in 0..result.size - 1 { is_step(result[at], notes[at], result[at + 1]) }
  claim result.size > notes.size
    or after_note(result[result.size - 1], notes[result.size - 1]) is none

  last = notes.last() else return [start]
  before = history(start, notes[..notes.size - 1])
  if before.size < notes.size { return before }
  next = after_note(before[before.size - 1], last) else return before
  before + [next]
}

internal spec fn Tracker.now_ms(self) -> Int { @ear.now_ms }

internal spec fn Tracker.has_heard(self) -> Bool { @ear.has_heard }

internal spec fn Tracker.chord_ms(self) -> Int? { @ear.chords.start_ms() }

internal spec fn Tracker.is_after(self, notes: [Note], count: Int) -> Bool {
  @ear.is_after(notes, count)
}

// The trackers differ at most in their taps.
internal spec fn Tracker.hears_like(self, other: Tracker) -> Bool {
  identical(@ear, other.ear) and identical(@lead, other.lead) and identical(@changes, other.changes)
}
