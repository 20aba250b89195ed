// Times a lab's study. Each of 200 pieces is heard whole and scored against its listeners under 25
// settings, and then five times a note at a time. The totals show whether an edit changed an
// answer.

import entrain { Note, Settings, Tracker }
import random

const piece_count = 200
const piece_ms = 180_000.0
const listener_count = 30
const holds_ms = [500, 1000, 1500, 2500, 4000]
const memories_ms = [1000, 2000, 3000, 5000, 8000]

// What a player may do in one beat, with a character for each subdivision.
const figures = ["x", "x", "xx", "xx", "xx", "xxx", "x..x", "xxxx", "xxxx", "x.xx", ".", ".x"]

data Piece { notes: List<Note>, listeners: List<List<Int>> }

fn whole(ms: F64) -> Int { ms.round().to_int() else panic("it's finite") }

fn compose(seed: Int) -> Piece {
  var rng = random.new(seed), notes = List<Note>(), beats = List<F64>()
  var beat_ms = 1000.0, period_ms = 400.0 + 400.0 * rng.float()
  meter = rng.between(3, 4)
  while beat_ms < piece_ms {
    if rng.chance(0.01) { period_ms = 400.0 + 400.0 * rng.float() }
    figure = figures[rng.below(figures.size)]
    for step, mark in figure.bytes {
      if mark == '.' { continue }
      onset_ms = beat_ms + F64(step) * period_ms / F64(figure.size) + 10.0 * rng.normal()
      accent = if step > 0 { 0.0 } else if beats.size % meter == 0 { 35.0 } else { 20.0 }

      // Half of the chords are struck exactly together.
      roll_ms = if rng.chance(0.5) { 0.0 } else { 15.0 }
      for _ in 0..rng.between(1, if step == 0 { 5 } else { 2 }) {
        time_ms = whole(onset_ms + roll_ms * rng.float())
        notes.push(Note { time_ms, strength: 50.0 + accent + 25.0 * rng.float() })
      }
    }

    beats.push(beat_ms)
    beat_ms += period_ms * (1.0 + 0.01 * rng.normal())
  }

  notes.sort_by(note => note.time_ms)
  Piece { notes, listeners: List.filled_by(listener_count, _ => tap_along(beats, edit rng)) }
}

// People tap a little early and unevenly, miss a beat now and then, and sometimes add one.
fn tap_along(beats: [F64], edit rng: random.Rng) -> List<Int> {
  lead_ms = 50.0 * rng.float()
  unevenness_ms = 15.0 + 25.0 * rng.float()
  var taps = List<Int>()
  for beat_ms in beats[rng.between(2, 8)..] {
    if rng.chance(0.03) { continue }
    taps.push(whole(beat_ms - lead_ms + unevenness_ms * rng.normal()))
    if rng.chance(0.01) { taps.push(whole(beat_ms + 300.0 * rng.float())) }
  }

  taps.sort()
  taps.dedup()
  taps
}

data Totals { changes: Int = 0, times: Int = 0, scores: F64 = 0.0 }

fn hear_whole(piece: Piece, settings: Settings, edit totals: Totals) {
  report = entrain.listen(piece.notes, piece.listeners, settings)
  totals.changes += report.changes.size
  totals.times += report.taps.sum()
  for agreement in report.listeners { totals.scores += agreement.f_measure }
}

fn hear_live(piece: Piece, settings: Settings, edit totals: Totals) {
  var tracker = Tracker.new(settings)
  for note in piece.notes {
    tracker.hear(note)
    if tracker.leader() is some(pulse) { totals.scores += pulse.period_ms }
    for rival in tracker.rivals(3) {
      totals.scores += rival.pulse.score
      totals.times += rival.pulse.beat_ms + rival.pulse.oscillators + (rival.ahead_since_ms else 0)
    }

    totals.times += tracker.next_tap(note.time_ms) else 0
  }

  totals.changes += tracker.changes.size
}

fn main() {
  var whole_totals = Totals {}, live_totals = Totals {}, whole_time = 0ms, live_time = 0ms
  var note_count = 0, tap_count = 0
  for seed in 0..piece_count {
    piece = compose(seed)
    note_count += piece.notes.size
    tap_count += piece.listeners.sum(taps => taps.size)

    start = Clock.monotonic()
    for hold_ms in holds_ms {
      for memory_ms in memories_ms {
        hear_whole(piece, Settings { hold_ms, memory_ms }, edit whole_totals)
      }
    }

    middle = Clock.monotonic()
    for hold_ms in holds_ms { hear_live(piece, Settings { hold_ms }, edit live_totals) }
    whole_time += middle - start
    live_time += Clock.monotonic() - middle
  }

  taps_each = tap_count / piece_count / listener_count
  Console.print("{note_count / piece_count} notes a piece, and {taps_each} taps a listener")
  Console.print("whole: {whole_totals}")
  Console.print("live: {live_totals}")
  Log.line("whole pieces took {whole_time.ms()} ms, and a note at a time {live_time.ms()} ms")
}
