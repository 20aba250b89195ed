// Times the scoring of 30 listeners' changes against the scoring of their taps, which it should
// take at most three times as long as.

import entrain { Note, Settings }
import random
import ./pieces { Piece, compose, listener_count }

const piece_count = 40
const rounds = 15

// Changes tempo at every fourth tap, which is about as often as anyone can.
fn fickle_listener(edit rng: random.Rng) -> List<Int> {
  var taps = List<Int>(), time_ms = rng.below(1000), is_quick = false
  while time_ms < 180_000 {
    period_ms = if is_quick { rng.between(300, 450) } else { rng.between(600, 900) }
    for _ in 0..4 {
      taps.push(time_ms)
      time_ms += period_ms
    }

    is_quick = not is_quick
  }

  taps
}

fn with_fickle_listeners(piece: Piece) -> Piece {
  var rng = random.new(piece.notes.size)
  Piece { ..piece, listeners: List.filled_by(listener_count, _ => fickle_listener(edit rng)) }
}

// With few notes, hearing them hides less of the work on the listeners.
fn with_clicks(piece: Piece) -> Piece {
  Piece { ..piece, notes: List.filled_by(360, beat => Note { time_ms: beat * 500 }) }
}

// Takes the best round of each, since other programs slow some rounds down.
fn time_both(name: Str, pieces: [Piece], settings: Settings = Settings {}, rival_count: Size = 3) {
  var taps_time = 1h, changes_time = 1h, change_count = 0
  for _ in 0..rounds {
    start = Clock.monotonic()
    for piece in pieces {
      _ = entrain.listen(piece.notes, piece.listeners, settings, rival_count: rival_count)
    }

    middle = Clock.monotonic()
    change_count = pieces.sum(piece => {
      report = entrain.score_changes(piece.notes, piece.listeners, settings, rival_count)
      report.listeners.sum(score => score.changes.size)
    })

    changes_time = min(changes_time, Clock.monotonic() - middle)
    taps_time = min(taps_time, middle - start)
  }

  ratio = changes_time.float_seconds() / taps_time.float_seconds()
  times = "{changes_time.micros() / pieces.size} µs, {ratio.to_fixed(2)} times as long"
  Console.print("{name}: {change_count / pieces.size} changes a piece, {times}")
}

fn main() {
  study = List.filled_by(piece_count, compose)
  fickle = study.map(with_fickle_listeners)
  small_bank = Settings { oscillators: entrain.spread(32, 250.0, 1500.0) }
  for (name, pieces) in [
    ("study", study),
    ("study, clicks", study.map(with_clicks)),
    ("fickle", fickle),
    ("fickle, clicks", fickle.map(with_clicks)),
  ] {
    time_both(name, pieces)
    time_both("{name}, no hold", pieces, Settings { hold_ms: 0 })
    time_both("{name}, 32 oscillators", pieces, small_bank)
    time_both("{name}, every rival", pieces, rival_count: 512)
  }
}
