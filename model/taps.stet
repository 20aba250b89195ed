// Turns the leading pulse into tap times.
//
// Taps are always planned ahead, from the notes so far. A note can only replace the part of the
// plan that comes after it, so no tap can depend on a later note, or on one at its own time.

pub type Taps { pub readonly times: List<Int> }
  claim every at in 1..@times.size { @times[at - 1] < @times[at] }

// Two lists have the same taps up to and including a time.
pub spec fn same_until(a: [Int], b: [Int], time_ms: Int) -> Bool {
  every at in 0..a.size {
    if a[at] <= time_ms { at < b.size and b[at] == a[at] }
  }
    and every at in 0..b.size {
      if b[at] <= time_ms { at < a.size and a[at] == b[at] }
    }
}

pub fn Taps.new() -> Taps { Taps { times: [] } }

// Replaces the taps after a note with those of a pulse: its beat that's nearest to the note, if
// that's still to come, and then `count` more. The phase is how far the note is past that beat.
pub fn Taps.replan(edit self, now_ms: Int, phase: F64, period_ms: F64, count: Size) {
  claim same_until(old @times, @times, now_ms)

  var was_due = false
  while @times.last() is some(last) and last > now_ms {
    was_due = F64(last - now_ms) < period_ms / 4.0
    _ = @times.pop()
  }

  // A note can pull a beat back before a tap that was made for it already, and a new leader's beat
  // can come just after the old one's. A hand wouldn't tap twice there.
  least_gap_ms = max(whole_ms(period_ms / 2.0), 1)
  for beat in 0..=count {
    wait_ms = whole_ms((F64(beat) - phase) * period_ms)

    // A note can also pull a beat that was about to be tapped into the past. It's tapped at once.
    if wait_ms < 1 and not (was_due and phase < 0.25) { continue }
    time_ms = now_ms + max(wait_ms, 1)
    if @times.last() is some(last) and time_ms - last < least_gap_ms { continue }
    @times.push(time_ms)
  }
}

pub fn whole_ms(ms: F64) -> Int { ms.round().to_int() else panic("a pulse's period is finite") }
