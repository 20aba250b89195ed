// Even runs: equal chords that follow each other quickly, and in step.

// A run's steps are up to 250 ms, give or take some unevenness, and each is within this ratio of
// the one before.
pub const longest_step_ms = 275.0
const most_unevenness = 1.25

// A run's mean step is of about this many. That evens out a player's timing, and still reaches a
// new division of the beat before the beat is lost.
const steps_per_mean = 4

// The steps that led up to a chord. A step is the time from one chord's start to the next one's.
pub data Pace {
  step_ms: F64 = F64.infinity(),
  // How many even steps there have been, and their recent mean. Every chord has at least one.
  even_steps: Size = 0,
  mean_step_ms: F64 = 0.0,
}

// Returns the pace after one more step. That's only even if the two chords before it were equal.
pub fn Pace.after(self, step_ms: F64, follows_equals: Bool) -> Pace {
  is_even = follows_equals
    and step_ms <= longest_step_ms
    and max(step_ms, @step_ms) <= most_unevenness * min(step_ms, @step_ms)
  if not is_even {
    return Pace { step_ms, even_steps: 1, mean_step_ms: step_ms }
  }

  even_steps = @even_steps + 1
  mean_step_ms = @mean_step_ms + (step_ms - @mean_step_ms) / F64(min(even_steps, steps_per_mean))
  Pace { step_ms, even_steps, mean_step_ms }
}

// A run is only known from its third chord on.
pub fn Pace.is_in_run(self) -> Bool { @even_steps >= 2 }

// The first two chords of a new run, which were heard as other music.
pub data Opening {
  // The first had several notes.
  has_several: Bool,
  // What the second weighed, and so what any chord of the run does.
  weight: F32,
}

// A chord that only carries on an even run.
pub data Run {
  // When the chord began, and the run's mean step.
  chord_ms: Int,
  step_ms: F64,
  // This is only there at the third chord of a new run.
  opening: Opening?,
}

// Whether a beat is two or more whole steps, to within a quarter of one.
pub fn Run.fits(self, period_ms: F64) -> Bool {
  steps = period_ms / @step_ms
  steps > 1.5 and (steps - steps.round_half_even()).abs() < 0.25
}
