// Lemmas for the laws in proved.stet, which follow a tracker's history a note at a time.

part of proved

// A history begins with that of its first few notes.
proof fn starts_alike(start: Tracker, notes: [Note], count: Size) {
  require count <= notes.size, history(start, notes).size > notes.size
  decreases notes.size

  claim history(start, notes[..count]).size == count + 1
    and identical(history(start, notes[..count])[count], history(start, notes)[count])

  if count < notes.size { starts_alike(start, notes[..notes.size - 1], count) }
}

// Later notes leave the earlier taps and changes alone.
proof fn goes_on(start: Tracker, notes: [Note], first: Size, end: Size, from_ms: Int) {
  require first <= end <= notes.size, history(start, notes).size > notes.size
  require every at in first..notes.size { notes[at].time_ms >= from_ms }
  decreases end

  spec turns = history(start, notes)

  claim same_until(turns[first].taps(), turns[end].taps(), from_ms)
  claim adds_from(turns[first].changes, turns[end].changes, from_ms)

  if first < end {
    goes_on(start, notes, first, end - 1, from_ms)
    unfold entrain.is_step(turns[end - 1], notes[end - 1], turns[end])
  }
}

// Just before a time, a tracker is the same whether or not the piece stops after a few notes.
spec fn stands_alike(start: Tracker, notes: [Note], count: Size, time_ms: Int) -> Bool {
  count <= notes.size
    and history(start, notes[..count]).get(count_before(notes[..count], time_ms)) is some(part)
    and history(start, notes).get(count_before(notes, time_ms)) is some(whole)
    and identical(part, whole)
}

proof fn ignores_the_rest(start: Tracker, notes: [Note], count: Size, time_ms: Int) {
  require count <= notes.size, history(start, notes).size > notes.size
  require every at in count..notes.size {
    notes[at].strength == 0.0 or notes[at].time_ms >= time_ms
  }

  claim stands_alike(start, notes, count, time_ms)

  spec before = count_before(notes[..count], time_ms)
  starts_alike(start, notes, count)
  starts_alike(start, notes[..count], before)
}

proof fn keeps_its_best(notes: [Note], settings: Settings, count: Size) {
  require is_heard(notes, settings), count <= notes.size
  decreases count

  spec turns = history(Tracker.new(settings), notes)

  claim turns[count].lead.has_its_best()

  if count > 0 {
    keeps_its_best(notes, settings, count - 1)
    takes_turn(turns[count - 1], notes[count - 1], turns[count])
  }
}

// An oscillator whose clock is running has been ahead at every note since it started.
proof fn clocks_are_true(notes: [Note], settings: Settings, count: Size) {
  require is_heard(notes, settings), count <= notes.size
  decreases count

  spec turns = history(Tracker.new(settings), notes)

  claim turns[count].lead.contest.hold_ms == settings.hold_ms
  claim every lane: Size {
    if turns[count].lead.contest.ahead_since(lane) is some(since_ms) {
      turns[count].lead.leading is not none and is_ahead_since(turns, notes, count, lane, since_ms)
    }
  }

  if count > 0 {
    clocks_are_true(notes, settings, count - 1)
    takes_turn(turns[count - 1], notes[count - 1], turns[count])
  }
}

// A note keeps the earlier changes of mind, and any that it adds is earned.
proof fn earns_its_change(notes: [Note], settings: Settings, at: Size) {
  require is_heard(notes, settings), at < notes.size

  spec turns = history(Tracker.new(settings), notes)
  spec earlier = turns[at].changes
  spec later = turns[at + 1].changes

  claim earlier.size <= later.size <= earlier.size + 1 and identical(later[..earlier.size], earlier)
  claim if later.get(earlier.size) is some(change) {
    is_earned(change, turns, notes, at, settings.hold_ms)
  }

  clocks_are_true(notes, settings, at)
  takes_turn(turns[at], notes[at], turns[at + 1])
}

proof fn takes_turn(before: Tracker, note: Note, after: Tracker) {
  require entrain.is_step(before, note, after)

  claim note.strength >= 0.0
  claim if note.strength == 0.0 {
    identical(after, before)
  } else {
    is_round(before.lead, before.changes, note.time_ms, after.lead, after.changes)
  }
}

// Whatever the anticipation, trackers go through the same turns, apart from their taps.
proof fn hear_alike(notes: [Note], a: Settings, b: Settings, count: Size) {
  require differ_in_anticipation(a, b), is_heard(notes, a), is_heard(notes, b), count <= notes.size
  decreases count

  spec a_turns = history(Tracker.new(a), notes)
  spec b_turns = history(Tracker.new(b), notes)

  claim a_turns[count].hears_like(b_turns[count])

  if count > 0 {
    hear_alike(notes, a, b, count - 1)
    unfold entrain.is_step(a_turns[count - 1], notes[count - 1], a_turns[count])
    unfold entrain.is_step(b_turns[count - 1], notes[count - 1], b_turns[count])
  }
}
