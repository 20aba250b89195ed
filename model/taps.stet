// Turns the leading pulse into tap times.
//
// Taps are always planned ahead, from the notes so far. A note can only replace the part of the
// plan that comes after it, so no tap can depend on a later note, or on one at its own time.

pub type Taps {
  pub readonly times: List<Int>,
  // How many taps there were up to the latest note. The plan starts here.
  settled: Size = 0,
}
  claim every at in 1..@times.size { @times[at - 1] < @times[at] }

// Two lists have the same taps up to and including a time.
pub spec fn same_until(a: [Int], b: [Int], time_ms: Int) -> Bool {
  every at in 0..a.size {
    if a[at] <= time_ms { at < b.size and b[at] == a[at] }
  }
    and every at in 0..b.size {
      if b[at] <= time_ms { at < a.size and a[at] == b[at] }
    }
}

pub fn Taps.new() -> Taps { Taps { times: [] } }

// Returns how many taps there are up to and including a time.
pub fn Taps.count_until(self, time_ms: Int) -> Size {
  // The answer is nearly always at the start of the plan, or one tap into it.
  var count = min(@settled, @times.size)
  if @times.get(count) is some(tap) { count += Int(tap <= time_ms) }
  is_too_few = count < @times.size and @times[count] <= time_ms
  is_too_many = count > 0 and @times[count - 1] > time_ms
  if is_too_few or is_too_many { @times.partition_point(tap => tap <= time_ms) } else { count }
}

// Replaces the taps after a note with those of a pulse: its beat that's nearest to the note, if
// that's still to come, and then `count` more. The phase is how far the note is past that beat.
//
// If the next note's time is known, the plan stops at its first tap after that. The next note will
// replace that tap and any later ones, and only looks at the first.
pub fn Taps.replan(
  edit self,
  now_ms: Int,
  phase: F64,
  period_ms: F64,
  count: Size,
  next_note_ms: Int = Int.max_value(),
) {
  claim same_until(old @times, @times, now_ms)

  @settled = @count_until(now_ms)
  was_due = @times.get(@settled) is some(tap) and F64(tap - now_ms) < period_ms / 4.0
  @times.truncate(@settled)

  // A note can pull a beat back before a tap that was made for it already, and a new leader's beat
  // can come just after the old one's. A hand wouldn't tap twice there.
  least_gap_ms = max(whole_ms(period_ms / 2.0), 1)
  for beat in 0..=count {
    wait_ms = whole_ms((F64(beat) - phase) * period_ms)

    // A note can also pull a beat that was about to be tapped into the past. It's tapped at once.
    if wait_ms < 1 and not (was_due and phase < 0.25) { continue }
    time_ms = now_ms + max(wait_ms, 1)
    if @times.last() is some(last) and time_ms - last < least_gap_ms { continue }
    @times.push(time_ms)
    if time_ms > next_note_ms { break }
  }
}

pub fn whole_ms(ms: F64) -> Int { ms.round().to_int() else panic("a pulse's period is finite") }
