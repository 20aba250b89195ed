// Spec functions and lemmas which show that a batch is heard as its notes would be one by one.

part of entrain

// Where a batch is in its piece, and the tracker as it was before that piece.
spec data Batch { start: Tracker, piece: [Note], first: Size, size: Size }

spec fn Batch.is_in_piece(self) -> Bool { @first + @size <= @piece.size }

// A tracker that hears the notes in turn gets through them all.
spec fn Batch.is_heard(self) -> Bool {
  @is_in_piece() and history(@start, @piece).size > @piece.size
}

spec fn Batch.note(self, at: Int) -> Note { @piece.get(@first + at) else Note { time_ms: 0 } }

// That tracker, as it is before one of the batch's notes.
spec fn Batch.before(self, at: Int) -> Tracker {
  history(@start, @piece).get(@first + at) else @start
}

spec fn Batch.has_onsets(self, onsets: [Onset?]) -> Bool {
  every at in 0..onsets.size { identical(onsets[at], onset_of(@before(at).ear, @note(at))) }
}

spec fn Batch.has_beats(self, beats: [Beat?]) -> Bool {
  every at in 0..beats.size { identical(beats[at], beat_of(@before(at + 1), @note(at))) }
}

fn onset_of(ear: Ear, note: Note) -> Onset? {
  var next = copy ear
  if note.strength == 0.0 { none } else { next.take_in(note) }
}

spec fn beat_of(after: Tracker, note: Note) -> Beat? {
  if note.strength == 0.0 { return none }
  leader = try after.lead.leading
  Beat { time_ms: note.time_ms, phase: leader.phase, rate: leader.rate }
}

spec fn forecast_at(before: Tracker, beat: Beat) -> Forecast {
  Forecast {
    now_ms: beat.time_ms,
    phase: F64(beat.phase),
    period_ms: 1.0 / F64(beat.rate),
    count: before.coast_beats,
    anticipation_ms: before.tapped.anticipation_ms,
  }
}

proof fn takes_step(batch: Batch, at: Int) {
  require batch.is_heard(), 0 <= at < batch.size

  claim after_note(batch.before(at), batch.note(at)) is some(next)
    and identical(next, batch.before(at + 1))
}

proof fn replans(batch: Batch, at: Int) {
  require batch.is_heard(), 0 <= at < batch.size

  spec before = batch.before(at)
  spec after = batch.before(at + 1)

  claim after.coast_beats == before.coast_beats
    and after.tapped.anticipation_ms == before.tapped.anticipation_ms
  claim if beat_of(after, batch.note(at)) is some(beat) {
    after.tapped.times == full_plan(
      before.tapped.times,
      before.tapped.due_after(beat.time_ms, 1.0 / F64(beat.rate)),
      forecast_at(before, beat),
    )
      and after.tapped.settled == first_after(before.tapped.times, beat.time_ms)
      and after.tapped.due_ms == before.tapped.due_after(beat.time_ms, 1.0 / F64(beat.rate))
  } else {
    identical(after.tapped, before.tapped)
  }

  takes_step(batch, at)
}

// The ear's clock is at the latest of the first few notes that sounded.
spec fn Ear.is_after(self, notes: [Note], count: Int) -> Bool {
  count <= notes.size
    and (every at in 0..count {
      if notes[at].strength > 0.0 { @has_heard and notes[at].time_ms <= @now_ms }
    })
    and (not @has_heard
      or any at in 0..count { notes[at].strength > 0.0 and notes[at].time_ms == @now_ms })
}
