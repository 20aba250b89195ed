// Turns the leading pulse into tap times.
//
// Taps are always planned ahead, from the notes so far. A note can only replace the part of the
// plan that comes after it, so no tap can depend on a later note, or on one at its own time. That's
// why the anticipation is part of the plan, and isn't taken off the taps afterward.

import ./numbers { whole_ms }

pub type Anticipation = Int where 0 <= it <= 200

pub type Taps {
  // How long before its beat each tap is aimed.
  pub readonly anticipation_ms: Anticipation,
  pub readonly times: List<Int>,
  // How many taps there were up to the latest note. The plan starts here.
  pub readonly settled: Size = 0,
  // When the next tap should have come by, as judged at the first note after the last one.
  pub readonly due_ms: Int? = none,
}
  claim every at in 1..@times.size { @times[at - 1] < @times[at] }

// Two lists have the same taps up to and including a time.
pub spec fn same_until(a: [Int], b: [Int], time_ms: Int) -> Bool {
  every at in 0..a.size {
    if a[at] <= time_ms { at < b.size and b[at] == a[at] }
  }
    and every at in 0..b.size {
      if b[at] <= time_ms { at < a.size and a[at] == b[at] }
    }
}

spec fn is_count_until(times: [Int], time_ms: Int, count: Int) -> Bool {
  0 <= count <= times.size and every at in 0..times.size { (times[at] <= time_ms) == (at < count) }
}

spec fn starts(short: [Int], full: [Int]) -> Bool {
  short.size <= full.size and every at in 0..short.size { short[at] == full[at] }
}

// The short list is the full one, or else stops at some tap after this time.
pub spec fn is_cut_after(short: [Int], full: [Int], time_ms: Int) -> Bool {
  starts(short, full)
    and (short.size == full.size or (short.size > 0 and short[short.size - 1] > time_ms))
}

pub spec fn Taps.is_cut_from(self, full: Taps, time_ms: Int) -> Bool {
  is_cut_after(@times, full.times, time_ms)
    and @settled == full.settled
    and @due_ms == full.due_ms
    and @anticipation_ms == full.anticipation_ms
}

spec fn rounded(ms: F64) -> Int { ms.round().to_int() else 0 }

// Each tap after a note is made at once, or comes the anticipation before one of a pulse's beats.
pub spec fn Taps.are_aimed(self, now_ms: Int, phase: F64, period_ms: F64) -> Bool {
  every tap in @times {
    tap <= now_ms + 1 or any beat in 0..Int.max_value() {
      tap + @anticipation_ms == now_ms + rounded((F64(beat) - phase) * period_ms)
    }
  }
}

// A pulse as it stands at a note, how many of its beats are forecast, and how early they're tapped.
pub spec data Forecast {
  now_ms: Int,
  phase: F64,
  period_ms: F64,
  count: Size,
  anticipation_ms: Anticipation,
}

// The taps that were kept, and then those for a pulse's first few beats.
spec fn with_beats(kept: [Int], forecast: Forecast, was_due: Bool, beats: Int) -> [Int] {
  require beats <= Int.max_value()

  if beats <= 0 { return kept }
  Forecast { now_ms, phase, period_ms, count, anticipation_ms } = forecast
  (times, beat) = (with_beats(kept, forecast, was_due, beats - 1), beats - 1)
  wait_ms = rounded((F64(beat) - phase) * period_ms) - anticipation_ms
  time_ms = now_ms + max(wait_ms, 1)
  is_spare = beat > count and times.size > 0 and times[times.size - 1] > now_ms
  is_past =
    wait_ms < 1 and not (was_due and phase - F64(beat) + F64(anticipation_ms) / period_ms < 0.25)
  is_crowded = times.size > 0 and time_ms - times[times.size - 1] < max(rounded(period_ms / 2.0), 1)
  if is_spare or is_past or is_crowded { times } else { times + [time_ms] }
}

pub spec fn first_after(times: [Int], time_ms: Int) -> Int {
  times.find_where(tap => tap > time_ms) else times.size
}

// The taps after a note, if its plan isn't cut short.
pub spec fn full_plan(times: [Int], due_ms: Int, forecast: Forecast) -> [Int] {
  opaque

  Forecast { now_ms, period_ms, count, anticipation_ms, .. } = forecast
  next = first_after(times, now_ms)
  was_due = next < times.size and F64(min(times[next] - now_ms, Int.max_value())) < period_ms / 4.0
  kept = if now_ms - due_ms >= rounded(period_ms) {
    times[..next] + [now_ms + 1]
  } else {
    times[..next]
  }

  with_beats(kept, forecast, was_due, count + anticipation_ms + 1)
}

// When the next tap is due, after a note.
pub spec fn Taps.due_after(self, now_ms: Int, period_ms: F64) -> Int {
  if @due_ms is some(due_ms) and first_after(@times, now_ms) == @settled {
    due_ms
  } else {
    now_ms + rounded(period_ms)
  }
}

// A note's plan is the same whether or not the one before was cut short for it.
pub proof fn cut_is_unseen(short: [Int], full: [Int], due_ms: Int, forecast: Forecast) {
  require is_cut_after(short, full, forecast.now_ms)
  claim first_after(short, forecast.now_ms) == first_after(full, forecast.now_ms)
  claim full_plan(short, due_ms, forecast) == full_plan(full, due_ms, forecast)
}

pub fn Taps.new(anticipation_ms: Anticipation = 0) -> Taps { Taps { anticipation_ms, times: [] } }

// Returns how many taps there are up to and including a time.
pub fn Taps.count_until(self, time_ms: Int) -> Size {
  claim is_count_until(@times, time_ms, result)

  // The answer is nearly always at the start of the plan, or one tap into it.
  var count = min(@settled, @times.size)
  if @times.get(count) is some(tap) { count += Int(tap <= time_ms) }
  is_too_few = count < @times.size and @times[count] <= time_ms
  is_too_many = count > 0 and @times[count - 1] > time_ms
  if is_too_few or is_too_many { @times.partition_point(tap => tap <= time_ms) } else { count }
}

// Replaces the taps after a note with those of a pulse: its beat that's nearest to the note, if
// its tap is still to come, and then `count` more. The phase is how far the note is past that beat.
//
// If the next note's time is known, the plan stops at its first tap after that. The next note will
// replace that tap and any later ones, and only looks at the first.
pub inline fn Taps.replan(
  edit self,
  now_ms: Int,
  phase: F64,
  period_ms: F64,
  count: Size,
  next_note_ms: Int = Int.max_value(),
) {
  spec next_due_ms = (old self).due_after(now_ms, period_ms)
  spec forecast = Forecast {
    now_ms,
    phase,
    period_ms,
    count,
    anticipation_ms: old @anticipation_ms,
  }

  spec plan = full_plan(old @times, next_due_ms, forecast)

  claim same_until(old @times, @times, now_ms)
  claim @are_aimed(now_ms, phase, period_ms)
  claim is_cut_after(@times, plan, next_note_ms)
  claim @settled == first_after(old @times, now_ms) and @due_ms == next_due_ms

  (settled, beat_ms) = (@count_until(now_ms), whole_ms(period_ms))
  due_ms = if @due_ms is some(earlier_ms) and settled == @settled {
    earlier_ms
  } else {
    now_ms + beat_ms
  }

  (@settled, @due_ms) = (settled, due_ms)
  was_due = @times.get(@settled) is some(tap) and F64(tap - now_ms) < period_ms / 4.0
  @times.truncate(@settled)

  // With a short hold, the lead can keep passing to whichever oscillator has just had its beat, and
  // each change puts the tap off. One that's a whole beat overdue is tapped at once.
  if now_ms - due_ms >= beat_ms { @times.push(now_ms + 1) }
  spec kept = @times
  prove plan == with_beats(kept, forecast, was_due, count + @anticipation_ms + 1)

  // A note can pull a beat back before a tap that was made for it already, and a new leader's beat
  // can come just after the old one's. A hand wouldn't tap twice there.
  least_gap_ms = max(whole_ms(period_ms / 2.0), 1)

  // The anticipation can put all of those taps in the past, and then the plan goes on until it has
  // one. A beat lasts over 1 ms, so a spare beat for each millisecond is enough.
  for beat in 0..=count + @anticipation_ms {
    invariant @times == with_beats(kept, forecast, was_due, beat)
    invariant @are_aimed(now_ms, phase, period_ms)
    invariant @times.size >= @settled
      and (@times.size > @settled) == (@times.size > 0 and @times[@times.size - 1] > now_ms)

    if beat > count and @times.size > @settled {
      prove every beats in beat..count + @anticipation_ms + 2 {
        @times == with_beats(kept, forecast, was_due, beats)
      }

      break
    }

    wait_ms = whole_ms((F64(beat) - phase) * period_ms) - @anticipation_ms

    // A note can also pull a tap that was about to be made into the past. It's made at once.
    if wait_ms < 1 and not (was_due and is_just_past(phase, period_ms, @anticipation_ms, beat)) {
      continue
    }

    time_ms = now_ms + max(wait_ms, 1)
    if @times.last() is some(last) and time_ms - last < least_gap_ms { continue }
    @times.push(time_ms)
    prove every beats in beat + 1..count + @anticipation_ms + 2 {
      starts(@times, with_beats(kept, forecast, was_due, beats))
    }

    if time_ms > next_note_ms { break }
  }
}

// The note is less than a quarter of a beat past where this beat's tap is aimed.
fn is_just_past(phase: F64, period_ms: F64, anticipation_ms: Anticipation, beat: Int) -> Bool {
  phase - F64(beat) + F64(anticipation_ms) / period_ms < 0.25
}
