// How each oscillator starts out.

// Taps are whole milliseconds, which are too coarse for a beat much faster than this range's. Its
// slow end keeps a phase, which is an F32, finer than a millisecond.
pub type Period = F64 where 10.0 <= it <= 1_000_000.0

pub type Fraction = F64 where 0.0 <= it <= 1.0

pub data Oscillator {
  // The time between its beats at the start. It can bend to between 2/3 and 3/2 of this.
  period_ms: Period,
  // At 0 it all but holds its tempo, and at 1 it chases every note.
  willingness: Fraction,
  // How far through a beat it is at the first note. At 0, it takes that note for a beat.
  phase: Fraction = 0.0,
}

// An oscillator can become this many times faster or slower than it started.
pub const most_bend = 1.5

// Returns the longest period that any of these can bend to, or 0 if there are none.
pub fn slowest_beat_ms(oscillators: [Oscillator]) -> F64 {
  most_bend * (oscillators.max_by(each => each.period_ms)?.period_ms else 0.0)
}

// These steps, from the plastic ratio, scatter points evenly over a square. So any few neighbors in
// tempo include both stubborn and willing oscillators, on and off the beat.
const willingness_step = 0.754_877_666_2
const phase_step = 0.569_840_291_0

// Returns oscillators whose periods go from the first to the last by equal ratios.
pub fn spread(count: Size, first_ms: Period, last_ms: Period) -> List<Oscillator> {
  List.filled_by(count, index => {
    period_ms = first_ms * (last_ms / first_ms).pow(F64(index) / F64(max(count - 1, 1)))
    Oscillator {
      // Rounding can take the last period just past its end.
      period_ms: period_ms.clamp(min(first_ms, last_ms), max(first_ms, last_ms)),
      willingness: (F64(index) * willingness_step).floor_mod(1.0),
      phase: (F64(index) * phase_step).floor_mod(1.0),
    }
  })
}
