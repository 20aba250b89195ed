// Tests that need to see inside the package. Those that only use its calls are in tests/.

import ./tests/music { drum }
import ./tests/plain { Plain }

// Something unusual that happens at a note.
type Event =
  | chord
  | roll
  | rest
  | long_silence
  | silent_notes
  | silent_batch
  | warm_up_ends
  | last_note

// Returns three batches of notes, or fewer if the event ends them.
fn piece_with(event: Event, at: Size) -> List<Note> {
  var notes = drum(0, 220, "XxXxXxXxXxXxXxxXxxXxxXxxXxxXxx", 14)[..3 * notes_per_batch].list()
  start_ms = notes[at].time_ms
  match event {
    :chord => for edit note in notes[at..at + 3] { note.time_ms = start_ms }
    :roll => for step in 0..3 { notes[at + step].time_ms = start_ms + step }
    :rest => for edit note in notes[at..] { note.time_ms += 1700 }
    :long_silence => for edit note in notes[at..] { note.time_ms += 60_000 }
    :silent_notes => for edit note in notes[at..at + 3] { note.strength = 0.0 }
    :silent_batch => for edit note in notes[at..].first_items(notes_per_batch) {
      note.strength = 0.0
    }
    :warm_up_ends => for edit note in notes[..at - 10] { note.strength = 0.0 }
    :last_note => notes.truncate(at + 1)
  }

  notes
}

// The positions on both sides of the first two edges between batches.
fn each_edge() -> Size { each(1, 2) * notes_per_batch + each(-3..3) }

test "the edge of a batch makes no difference to what happens on it" {
  notes = piece_with(each(Event.all), each_edge())
  (hold_ms, coast_beats) = each((0, 1), (1500, 8))
  settings = Settings { hold_ms, coast_beats, oscillators: spread(20, 400.0, 700.0) }
  var plain = Plain.new(settings)
  for note in notes { plain.hear(note) }
  expect listen(notes, [], settings) == plain.report([], 70, 3)
}

test "the first bad note is the one that's refused, on either side of a batch's edge" {
  at = each_edge()
  var notes = drum(0, 220, "Xx", 2 * notes_per_batch)
  (note, problem) = each(
    (Note { time_ms: notes[at - 1].time_ms - 1 }, NoteProblem.out_of_order),
    (Note { time_ms: notes[at - 1].time_ms - 1, strength: 0.0 }, NoteProblem.out_of_order),
    (Note { time_ms: (1 << 53) + 1 }, NoteProblem.time_out_of_range),
    (Note { ..notes[at], strength: -1.0 }, NoteProblem.bad_strength),
    (Note { ..notes[at], strength: F64.infinity() }, NoteProblem.bad_strength),
  )
  notes[at] = note
  notes[at + 1].strength = -2.0
  _ = listen(notes, [[2, 2]], Settings { oscillators: spread(4, 400.0, 700.0) }) catch BadNote(e) {
    expect e == BadNote { note, problem }
    return
  }

  panic("it should have been refused")
}

test "a silent note on a batch's edge doesn't make the next one out of order" {
  at = each_edge()
  var notes = drum(0, 220, "Xx", 2 * notes_per_batch)
  notes[at] = Note { time_ms: 1 << 40, strength: 0.0 }
  settings = Settings { oscillators: spread(4, 400.0, 700.0) }
  expect listen(notes, [], settings) == listen(notes[..at] + notes[at + 1..], [], settings)
}
