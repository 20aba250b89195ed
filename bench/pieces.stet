// Made-up performances, each three minutes long, and the taps of people who listened to them.

import entrain { Note }
import random

const piece_ms = 180_000.0
pub const listener_count = 30

// What a player may do in one beat, with a character for each subdivision.
const figures = ["x", "x", "xx", "xx", "xx", "xxx", "x..x", "xxxx", "xxxx", "x.xx", ".", ".x"]

pub data Piece { notes: List<Note>, listeners: List<List<Int>> }

fn whole(ms: F64) -> Int { ms.round().to_int() else panic("it's finite") }

pub fn compose(seed: Int) -> Piece {
  var rng = random.new(seed), notes = List<Note>(), beats = List<F64>()
  var beat_ms = 1000.0, period_ms = 400.0 + 400.0 * rng.float()
  meter = rng.between(3, 4)
  while beat_ms < piece_ms {
    if rng.chance(0.01) { period_ms = 400.0 + 400.0 * rng.float() }
    figure = figures[rng.below(figures.size)]
    for step, mark in figure.bytes {
      if mark == '.' { continue }
      onset_ms = beat_ms + F64(step) * period_ms / F64(figure.size) + 10.0 * rng.normal()
      accent = if step > 0 { 0.0 } else if beats.size % meter == 0 { 35.0 } else { 20.0 }

      // Half of the chords are struck exactly together.
      roll_ms = if rng.chance(0.5) { 0.0 } else { 15.0 }
      for _ in 0..rng.between(1, if step == 0 { 5 } else { 2 }) {
        time_ms = whole(onset_ms + roll_ms * rng.float())
        notes.push(Note { time_ms, strength: 50.0 + accent + 25.0 * rng.float() })
      }
    }

    beats.push(beat_ms)
    beat_ms += period_ms * (1.0 + 0.01 * rng.normal())
  }

  notes.sort_by(note => note.time_ms)
  Piece { notes, listeners: List.filled_by(listener_count, _ => tap_along(beats, edit rng)) }
}

fn tap_along(beats: [F64], edit rng: random.Rng) -> List<Int> {
  lead_ms = 50.0 * rng.float()
  tap(beats, lead_ms, 15.0 + 25.0 * rng.float(), edit rng)
}

// People tap a little early and unevenly, miss a beat now and then, and sometimes add one.
pub fn tap(beats: [F64], lead_ms: F64, unevenness_ms: F64, edit rng: random.Rng) -> List<Int> {
  var taps = List<Int>()
  for beat_ms in beats[rng.between(2, 8)..] {
    if rng.chance(0.03) { continue }
    taps.push(whole(beat_ms - lead_ms + unevenness_ms * rng.normal()))
    if rng.chance(0.01) { taps.push(whole(beat_ms + 300.0 * rng.float())) }
  }

  taps.sort()
  taps.dedup()
  taps
}
