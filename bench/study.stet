// Times a lab's study. Each of 200 pieces is heard whole and scored against its listeners under 25
// settings, and then five times a note at a time. The totals show whether an edit changed an
// answer.

import entrain { Settings, Tracker }
import ./pieces { Piece, compose }

const piece_count = 200
const holds_ms = [500, 1000, 1500, 2500, 4000]
const memories_ms = [1000, 2000, 3000, 5000, 8000]

data Totals { changes: Int = 0, times: Int = 0, scores: F64 = 0.0 }

fn hear_whole(piece: Piece, settings: Settings, edit totals: Totals) {
  report = entrain.listen(piece.notes, piece.listeners, settings)
  totals.changes += report.changes.size
  totals.times += report.taps.sum()
  for agreement in report.listeners { totals.scores += agreement.f_measure }
}

fn hear_live(piece: Piece, settings: Settings, edit totals: Totals) {
  var tracker = Tracker.new(settings)
  for note in piece.notes {
    tracker.hear(note)
    if tracker.leader() is some(pulse) { totals.scores += pulse.period_ms }
    for rival in tracker.rivals(3) {
      totals.scores += rival.pulse.score
      totals.times += rival.pulse.beat_ms + rival.pulse.oscillators + (rival.ahead_since_ms else 0)
    }

    totals.times += tracker.next_tap(note.time_ms) else 0
  }

  totals.changes += tracker.changes.size
}

fn main() {
  var whole_totals = Totals {}, live_totals = Totals {}, whole_time = 0ms, live_time = 0ms
  var note_count = 0, tap_count = 0
  for seed in 0..piece_count {
    piece = compose(seed)
    note_count += piece.notes.size
    tap_count += piece.listeners.sum(taps => taps.size) / piece.listeners.size

    start = Clock.monotonic()
    for hold_ms in holds_ms {
      for memory_ms in memories_ms {
        hear_whole(piece, Settings { hold_ms, memory_ms }, edit whole_totals)
      }
    }

    middle = Clock.monotonic()
    for hold_ms in holds_ms { hear_live(piece, Settings { hold_ms }, edit live_totals) }
    whole_time += middle - start
    live_time += Clock.monotonic() - middle
  }

  taps_each = tap_count / piece_count
  Console.print("{note_count / piece_count} notes a piece, and {taps_each} taps a listener")
  Console.print("whole: {whole_totals}")
  Console.print("live: {live_totals}")
  Log.line("whole pieces took {whole_time.ms()} ms, and a note at a time {live_time.ms()} ms")
}
