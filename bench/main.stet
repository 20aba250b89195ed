// Times a million notes, which is about three days of music, on banks of several sizes.

import entrain { Note, Settings }
import random

const note_count = 1_000_000

// Eighth notes with accents. The leader is seldom challenged.
fn steady_notes() -> List<Note> {
  var rng = random.new(1)
  List.filled_by(note_count, index => {
    Note { time_ms: index * 250 + rng.below(30), strength: if index % 2 == 0 { 1.0 } else { 0.6 } }
  })
}

// Notes with no beat at all. There are rivals ahead at most of them, which takes more work.
fn random_notes() -> List<Note> {
  var rng = random.new(2), time_ms = 0
  List.filled_by(note_count, _ => {
    time_ms += rng.below(500)
    Note { time_ms, strength: 0.1 + rng.float() }
  })
}

fn time_listening(name: Str, notes: [Note]) {
  listeners = [List.filled_by(note_count / 2, beat => beat * 500)]
  for count in [128, 512, 2048] {
    settings = Settings { oscillators: entrain.spread(count, 250.0, 1500.0) }
    start = Clock.monotonic()
    report = entrain.listen(notes, listeners, settings)
    each_ns = (Clock.monotonic() - start).micros() * 1000 / note_count
    outcome = "{report.changes.size} changes, F-measure {report.listeners[0].f_measure.to_fixed(3)}"
    Console.print("{name}, {count} oscillators: {each_ns} ns a note, {outcome}")
  }
}

fn main() {
  time_listening("steady", steady_notes())
  time_listening("random", random_notes())
}
