// Hears a whole piece faster than a note at a time.
//
// Each of a note's three steps is slow to start, and waits for the one before. So a batch of notes
// goes through one step at a time, and the processor overlaps each note's with the next note's.
// Each step claims to leave its own part of the tracker as `hear` would have.

part of entrain

const notes_per_batch = 128

// The leader's place in its beat at a note.
data Beat { time_ms: Int, phase: F32, rate: F32 }

// Does what `hear` does to each note, but if one is bad, leaves the tracker unfit for use.
fn Tracker.hear_all(edit self, notes: [Note]) fails BadNote {
  proved require not @ear.has_heard

  spec turns = history(old self, notes)

  claim if succeeds { are_good(notes, notes.size) }
  claim if fails refusal { is_first_bad(notes, refusal) }
  claim if succeeds and turns.size > notes.size { identical(self, turns[notes.size]) }

  spec start = self
  var onsets = List<Onset?>(), beats = List<Beat?>(), first: Size = 0
  while first < notes.size {
    // The notes so far are good, and the next is checked against the latest that sounded.
    invariant first <= notes.size and are_good(notes, first) and @ear.is_after(notes, first)

    // Between batches, the tracker is just what `hear` would have made it.
    invariant if turns.size > notes.size { identical(self, turns[first]) }

    end = min(first + notes_per_batch, notes.size)
    batch: ProofOnly<Batch> = proof_only(Batch { start, piece: notes, first, size: end - first })
    take_in_all(edit @ear, notes[first..end], edit onsets, batch)
    follow_all(edit @lead, edit @changes, onsets, edit beats, batch)
    plan_all(edit @tapped, beats, @coast_beats, batch)
    first = end
  }
}

// Lists an onset for each note, or none for a silent one.
inline fn take_in_all(
  edit ear: Ear,
  notes: [Note],
  edit onsets: List<Onset?>,
  batch: ProofOnly<Batch>,
) fails BadNote {
  proved require batch.is_in_piece() and notes.size == batch.size
  proved require every at in 0..notes.size { identical(notes[at], batch.note(at)) }
  proved require are_good(batch.piece, batch.first) and ear.is_after(batch.piece, batch.first)

  spec is_in_step = batch.is_heard() and identical(old ear, batch.before(0).ear)

  claim if fails refusal { is_first_bad(batch.piece, refusal) }
  claim if succeeds {
    onsets.size == batch.size
      and are_good(batch.piece, batch.first + batch.size)
      and ear.is_after(batch.piece, batch.first + batch.size)
  }

  claim if succeeds and is_in_step {
    identical(ear, batch.before(batch.size).ear) and batch.has_onsets(onsets)
  }

  onsets.clear()
  for at, note in notes {
    invariant onsets.size == at
    invariant are_good(batch.piece, batch.first + at)
      and ear.is_after(batch.piece, batch.first + at)
    invariant if is_in_step {
      identical(ear, batch.before(at).ear) and batch.has_onsets(onsets)
    }

    proof if is_in_step { takes_step(batch, at) }
    if ear.problem_with(note) is some(problem) { fail BadNote { note, problem } }
    onsets.push(if note.strength == 0.0 { none } else { ear.take_in(note) })
  }
}

// Lists a beat for each note, or none if it's silent or there's no leader yet.
inline fn follow_all(
  edit state: Lead,
  edit changes: List<Change>,
  onsets: [Onset?],
  edit beats: List<Beat?>,
  batch: ProofOnly<Batch>,
) {
  proved require onsets.size == batch.size

  spec is_in_step = batch.is_heard()
    and batch.has_onsets(onsets)
    and identical(old state, batch.before(0).lead)
    and identical(old changes, batch.before(0).changes)

  claim beats.size == batch.size
  claim if is_in_step {
    identical(state, batch.before(batch.size).lead)
      and identical(changes, batch.before(batch.size).changes)
      and batch.has_beats(beats)
  }

  beats.clear()
  for at, onset in onsets {
    invariant beats.size == at
    invariant if is_in_step {
      identical(state, batch.before(at).lead) and identical(changes, batch.before(at).changes)
    }

    invariant if is_in_step { batch.has_beats(beats) }

    proof if is_in_step { takes_step(batch, at) }
    if onset is some(sounded) and state.follow(sounded, edit changes) is some(leader) {
      beats.push(Beat { time_ms: sounded.time_ms, phase: leader.phase, rate: leader.rate })
    } else {
      beats.push(none)
    }
  }
}

// Plans only the taps that the next note can keep. A batch's last plan is a full one.
inline fn plan_all(edit tapped: Taps, beats: [Beat?], coast_beats: Beats, batch: ProofOnly<Batch>) {
  proved require beats.size == batch.size

  spec is_in_step = batch.is_heard()
    and batch.has_beats(beats)
    and identical(old tapped, batch.before(0).tapped)
    and coast_beats == batch.before(0).coast_beats

  claim if is_in_step {
    identical(tapped, batch.before(batch.size).tapped)
      and coast_beats == batch.before(batch.size).coast_beats
  }

  for at in 0..beats.size {
    invariant if is_in_step { batch.before(at).coast_beats == coast_beats }
    invariant if is_in_step {
      tapped.is_cut_from(batch.before(at).tapped, replan_time(beats, at))
    }

    proof if is_in_step { replans(batch, at) }
    beat = beats[at] else continue
    (phase, period_ms) = (F64(beat.phase), 1.0 / F64(beat.rate))
    spec uncut = batch.before(at).tapped
    spec due_ms = uncut.due_after(beat.time_ms, period_ms)

    // This note can't tell that the last plan was cut short.
    proof if is_in_step {
      cut_is_unseen(tapped.times, uncut.times, due_ms, forecast_at(batch.before(at), beat))
    }

    tapped.replan(beat.time_ms, phase, period_ms, coast_beats, replan_time(beats, at + 1))
  }
}

// Returns the time of the note at a position, if that note will replace the plan.
fn replan_time(beats: [Beat?], at: Size) -> Int {
  if at < beats.size and beats[at] is some(beat) { beat.time_ms } else { Int.max_value() }
}
