// Measures how far `find_changes` and `score_changes` can be trusted, on made-up listeners whose
// real changes are known. README.md gives these figures.

import entrain { Foreseer }
import random
import ./pieces { compose, tap }

const listeners_each = 1000

// A new period is this many times the old one, or the other way round. The shift is in beats.
pub table Turn  | ratio: F64 | shift: F64 {
  double_time   | 2.0        | 0.0
  three_to_two  | 1.5        | 0.0
  four_to_three | 4.0 / 3.0  | 0.0
  off_the_beat  | 1.0        | 0.5
}

fn beats(from_ms: F64, period_ms: F64, count: Size) -> List<F64> {
  List.filled_by(count, beat => from_ms + F64(beat) * period_ms)
}

// The share of listeners whose change is listed within 5 s, with its new period right to 10%.
pub fn found(turn: Turn, unevenness_ms: F64) -> F64 {
  var rng = random.new(1), count = 0
  for _ in 0..listeners_each {
    old_ms = 400.0 + 400.0 * rng.float()
    new_ms = if rng.chance(0.5) { old_ms * turn.ratio } else { old_ms / turn.ratio }
    turn_ms = (40.0 + turn.shift) * old_ms
    taps = tap(beats(0.0, old_ms, 40) + beats(turn_ms, new_ms, 40), 25.0, unevenness_ms, edit rng)
    count += Int(entrain.find_changes(taps).any(change => {
      (F64(change.time_ms) - turn_ms).abs() <= 5000.0
        and change.new_period_ms.is_near(new_ms, 0.1 * new_ms)
    }))
  }

  F64(count) / F64(listeners_each)
}

// How many changes are listed in an hour of listeners who each keep one beat for three minutes.
pub fn false_per_hour(unevenness_ms: F64) -> F64 {
  var rng = random.new(2), count = 0
  for _ in 0..listeners_each {
    period_ms = rng.between(400, 800)
    taps = tap(beats(0.0, F64(period_ms), 180_000 / period_ms), 25.0, unevenness_ms, edit rng)
    count += entrain.find_changes(taps).size
  }

  F64(count) * 20.0 / F64(listeners_each)
}

// Has one change, to a beat of 300 to 900 ms at a time that has nothing to do with the music.
fn random_listener(edit rng: random.Rng) -> List<Int> {
  (time_ms, period_ms) = (rng.between(10_000, 175_000), rng.between(300, 900))
  List.filled_by(5, beat => beat * 100) + List.filled_by(5, beat => time_ms + beat * period_ms)
}

// The share of those that are foreseen in the study's pieces.
pub fn foreseen_by_chance(rival_count: Size) -> F64 {
  var rng = random.new(3), foreseers = List<Foreseer>()
  for seed in 0..20 {
    listeners = List.filled_by(listeners_each, _ => random_listener(edit rng))
    report = entrain.score_changes(compose(seed).notes, listeners, rival_count: rival_count)
    for score in report.listeners { foreseers.push(score.changes[0].foreseen_by) }
  }

  F64(foreseers.count(each => each is not :nobody)) / F64(foreseers.size)
}

fn percent(share: F64) -> Text { "{(100.0 * share).to_fixed(1)}%" }

fn main() {
  for unevenness_ms in [15.0, 25.0, 40.0] {
    Console.print("taps uneven by {unevenness_ms} ms")
    for turn in Turn.all {
      Console.print("  {turn}: {percent(found(turn, unevenness_ms))} found")
    }

    Console.print("  {false_per_hour(unevenness_ms).to_fixed(2)} false changes an hour")
  }

  for count in [0, 1, 3, 10, 30] {
    Console.print("{count} rivals: {percent(foreseen_by_chance(count))} of random beats foreseen")
  }
}
