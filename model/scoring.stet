// Scores the model's changes of mind against a listener's.

part proofs/scores

import ./lead { Change }
import ./matching { Pair, is_rising }
import ./minds { ListenerChange }
import ./pulses { Pulse }

// A rival is given by its place, which counts from 0, as in `Tracker.rivals`.
pub type Foreseer = leader | rival(Size) | nobody

// One of a listener's changes, and which of the model's pulses foresaw it.
pub data Foresight { change: ListenerChange, foreseen_by: Foreseer }

// One of the model's changes and one of a listener's, and whether their new periods agree.
pub data ChangePair { model_ms: Int, listener_ms: Int, periods_agree: Bool }

pub data ChangeScore {
  changes: List<Foresight>,
  // How many of the model's changes came from the listener's first tap to their last.
  model_change_count: Size,
  pairs: List<ChangePair>,
  // This is positive if the listener tends to change after the model, and none with no pairs.
  mean_lag_ms: F64?,
  // This is none if neither side has a change that counts.
  f_measure: F64?,
}

// The longer is at most 1.1 times the shorter. A float can't hold 1.1 exactly.
fn periods_agree(a_ms: F64, b_ms: F64) -> Bool { 10.0 * max(a_ms, b_ms) <= 11.0 * min(a_ms, b_ms) }

// The pulse has about the new period, and the change is within 20% of a period of one of its beats.
pub fn foresees(pulse: Pulse, change: ListenerChange) -> Bool {
  if not periods_agree(pulse.period_ms, change.new_period_ms) { return false }
  offset_ms = F64(i128(change.time_ms) - pulse.beat_ms)
  miss_ms = offset_ms - (offset_ms / pulse.period_ms).round_half_even() * pulse.period_ms
  5.0 * miss_ms.abs() <= pulse.period_ms
}

// The times at which the lead changed, and the period that it had after each.
pub type Timeline { times_ms: List<Int>, periods_ms: List<F64> }

// Several changes at one time count as the last of them.
pub fn Timeline.of(changes: [Change]) -> Timeline {
  proved require are_in_order(changes)

  claim result.is_of(changes)

  var times_ms = List<Int>(), periods_ms = List<F64>()
  for at, change in changes {
    invariant every done in 0..at {
      times_ms.has(changes[done].time_ms)
        or (at < changes.size and changes[done].time_ms == changes[at].time_ms)
    }

    if changes.get(at + 1) is some(next) and next.time_ms == change.time_ms { continue }
    times_ms.push(change.time_ms)
    periods_ms.push(change.to.period_ms)
  }

  Timeline { times_ms, periods_ms }
}

// Returns the times from a listener's first tap to their last.
fn Timeline.during(self, taps: [Int]) -> [Int] {
  proved require is_rising(@times_ms)

  claim is_rising(result)
  claim every time_ms: Int {
    result.has(time_ms)
      == (@times_ms.has(time_ms) and taps.size > 0 and taps[0] <= time_ms <= taps[taps.size - 1])
  }

  if taps.is_empty() { return [] }
  first = @times_ms.partition_point(time_ms => time_ms < taps[0])
  end = @times_ms.partition_point(time_ms => time_ms <= taps[taps.size - 1])
  @times_ms[first..end]
}

pub fn Timeline.score(
  self,
  taps: [Int],
  take changes: List<Foresight>,
  window_ms: Int,
) -> ChangeScore {
  proved require is_rising(@times_ms), window_ms >= 0
  proved require every at in 1..changes.size {
    changes[at - 1].change.time_ms < changes[at].change.time_ms
  }

  claim identical(result.changes, old changes)
  claim every model: List<Change> {
    if @is_of(model) { has_most_pairs(result, model, taps, window_ms) }
  }

  model_times = @during(taps)
  listener_times = changes.map(each => each.change.time_ms)
  agreement = matching.agreement(model_times, listener_times, window_ms)
  pairs = agreement.pairs.map(pair => {
    model_at = @times_ms.partition_point(time_ms => time_ms < pair.predicted_ms)
    listener_at = listener_times.partition_point(time_ms => time_ms < pair.human_ms)
    ChangePair {
      model_ms: pair.predicted_ms,
      listener_ms: pair.human_ms,
      periods_agree: periods_agree(
        @periods_ms[model_at],
        changes[listener_at].change.new_period_ms,
      ),
    }
  })

  prove every model: List<Change> {
    if @is_of(model) { is_pairing(pairs, model, taps, changes, window_ms) }
  }

  prove every model: List<Change> {
    every other: List<ChangePair> {
      if @is_of(model) and is_pairing(other, model, taps, changes, window_ms) {
        other.size <= pairs.size
      }
    }
  } by {
    is_no_larger(other, pairs.size, model, taps, changes, model_times, listener_times, window_ms)
  }

  has_changes = model_times.size + changes.size > 0
  ChangeScore {
    changes,
    model_change_count: model_times.size,
    pairs,
    mean_lag_ms: agreement.mean_asynchrony_ms,
    f_measure: if has_changes { agreement.f_measure } else { none },
  }
}
