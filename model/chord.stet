// Gathers notes into chords, so that a crowd of notes doesn't overpower the oscillators.

// A chord is a note and all that sound up to this long after it.
const chord_ms = 40

// A note is felt this far from a beat, as a share of the time since the chord before. That's under
// 1, so that one fast note on the beat counts for more than two on either side of it.
const reach_per_step: F32 = 0.8

// This leaves room for a player's unevenness.
const least_reach_ms: F32 = 60.0

// The chord that's sounding.
pub type Chord {
  // These are none until there has been a chord, and a chord before it.
  start_ms: Int? = none,
  step_ms: Int? = none,
  // How much more of its notes' weight may pull.
  pull_left: F32 = 0.0,
}

pub fn Chord.new() -> Chord { Chord {} }

// Moves on to a note, and returns whether that starts the next chord.
pub fn Chord.move_to(edit self, time_ms: Int) -> Bool {
  step_ms = @start_ms.map(start_ms => time_ms - start_ms)
  if step_ms is some(since_ms) and since_ms <= chord_ms { return false }
  self = Chord { start_ms: time_ms, step_ms, pull_left: 1.0 }
  true
}

// Returns the share of a note's weight that pulls. A whole chord pulls no more than one loud note.
pub fn Chord.take_grip(edit self, weight: F32) -> F32 {
  pull = min(weight, @pull_left)
  @pull_left -= pull
  if pull < weight { pull / weight } else { 1.0 }
}

// How far from its beat an oscillator may feel this chord. If it felt every note of a fast run,
// each would pull it back as far as it had come since the last, and it would stand still.
pub fn Chord.reach_ms(self) -> F32 {
  max(reach_per_step * F32(@step_ms else return F32.infinity()), least_reach_ms)
}
