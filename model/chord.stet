// Gathers notes into chords, and chords into even runs, so that a crowd of notes doesn't overpower
// the oscillators.

import ./bank { greater, lesser }

// A chord is a note and all that sound up to this long after it.
const longest_chord_ms = 40

// If a note is this many times as strong as the rest of its chord so far, those were grace notes.
const grace_ratio = 1.25

// A chord was a pickup if the next begins this soon, with a note that's over this many times as
// strong as any of its own.
pub const longest_pickup_ms = 150.0
const pickup_ratio = 1.2

// But up to this ratio, a chord that's the stronger in total may be a beat with a melody after it.
const most_melody_ratio = 1.4

// A chord is soft if its notes all weigh less than this, which is 90% of the loudest recent one.
const soft_weight: F32 = 0.73

// A note is felt this far from a beat, as a share of the time since the chord before. That's under
// 1, so that one fast note on the beat counts for more than two on either side of it.
const reach_per_step = 0.8

// This leaves room for a player's unevenness.
const least_reach_ms = 60.0

// A chord weighs no more than its heaviest note for each of these since the chord before. So the
// first chords of a run can't outweigh the beat before they're known to be a run, and a loud chord
// still outweighs a soft one.
const ms_per_weight = 50.0

// A run's steps are up to 250 ms, give or take some unevenness, and each is within this ratio of
// the one before.
const longest_step_ms = 275.0
const most_unevenness = 1.25

// A run's mean step is of about this many. That evens out a player's timing, and still reaches a
// new division of the beat before the beat is lost.
const steps_per_mean = 4

// Strengths can be on any scale, so what rounding does to a sum or a ratio mustn't break a tie.
fn is_stronger(a: F64, b: F64) -> Bool { a > b * 1.000_000_001 }

// The chord that's sounding.
pub type Chord {
  pub readonly start_ms: Int? = none,
  // When its first note came, apart from grace notes.
  struck_ms: Int = 0,
  // The time since the chord before it began.
  step_ms: F64 = F64.infinity(),
  // The sum of its notes' strengths so far, and that of the chord before it.
  strength: F64 = 0.0,
  previous_strength: F64 = 0.0,
  // The same for their strongest notes.
  peak: F64 = 0.0,
  previous_peak: F64 = 0.0,
  // It so far outdoes the chord before it, in total or in its strongest note.
  is_accented: Bool = false,
  // Its latest note is the one that suggests that the chord before was a pickup.
  reveals_pickup: Bool = false,
  // How many even steps led up to it, and their recent mean. Every chord has at least one.
  run_steps: Size = 0,
  mean_step_ms: F64 = 0.0,
  has_several: Bool = false,
  previous_has_several: Bool = false,
  // A fresh start is a chord that isn't known to be in a run. If a run that came out of another
  // were new too, some rhythms would have every chord taken back.
  is_after_fresh_start: Bool = false,
  opening: Opening? = none,
  // The full weight of its heaviest note so far, and how much its notes have weighed and pulled.
  heaviest: F32 = 0.0,
  weighed: F32 = 0.0,
  pulled: F32 = 0.0,
}

// A chord that a louder one has followed closely.
pub data Pickup {
  // When the louder one began.
  louder_ms: Int,
  // How long before that the pickup began, and how long before the latest note.
  step_ms: F32,
  since_ms: F32,
  // By their strengths, the louder one could as well be a melody that follows the beat.
  is_in_doubt: Bool,
}

// The first two chords of a new run, which were heard as other music.
pub data Opening {
  // The first had several notes.
  has_several: Bool,
  // What the second weighed, and so what any chord of the run does.
  weight: F32,
}

// A chord that only carries on an even run.
pub data Run {
  // When the chord began, and the run's mean step.
  chord_ms: Int,
  step_ms: F64,
  // This is only there at the third chord from a fresh start.
  opening: Opening?,
}

// Whether a beat is two or more whole steps, to within a quarter of one.
pub fn Run.fits(self, period_ms: F64) -> Bool {
  steps = period_ms / @step_ms
  steps > 1.5 and (steps - steps.round_half_even()).abs() < 0.25
}

pub fn Chord.new() -> Chord { Chord {} }

// Adds a note, and returns whether it starts the next chord.
pub fn Chord.add(edit self, time_ms: Int, strength: F64) -> Bool {
  is_first = not (@start_ms is some(start_ms) and time_ms - start_ms <= longest_chord_ms)
  if is_first { self = @next(time_ms) } else { @has_several = true }

  // It's hard to predict which notes are the stronger, so nothing branches on that.
  @struck_ms = if is_stronger(strength, grace_ratio * @strength) { time_ms } else { @struck_ms }
  @reveals_pickup = @follows_pickup(strength) & (not @follows_pickup(@peak))
  @strength += strength
  @peak = if strength > @peak { strength } else { @peak }
  is_accented = is_stronger(@strength, @previous_strength) | is_stronger(@peak, @previous_peak)

  // The notes before an accent may have been heard as a run's, so they don't use up its weight.
  @weighed *= F32(u8(is_accented == @is_accented))
  @is_accented = is_accented
  is_first
}

// Returns the chord after this one, with no notes yet.
fn Chord.next(self, time_ms: Int) -> Chord {
  step_ms = if @start_ms is some(start_ms) { F64(time_ms - start_ms) } else { F64.infinity() }
  is_equal =
    not (is_stronger(@strength, @previous_strength) | is_stronger(@previous_strength, @strength))
  is_even = is_equal
    and step_ms <= longest_step_ms
    and max(step_ms, @step_ms) <= most_unevenness * min(step_ms, @step_ms)
  Chord {
    start_ms: time_ms,
    struck_ms: time_ms,
    step_ms,
    previous_strength: @strength,
    previous_peak: @peak,
    run_steps: if is_even { @run_steps + 1 } else { 1 },
    mean_step_ms: if is_even { @mean_step_with(step_ms) } else { step_ms },
    previous_has_several: @has_several,
    is_after_fresh_start: @run_steps < 2,
    opening: if is_even and @is_after_fresh_start and @run_steps < 2 {
      Opening { has_several: @previous_has_several, weight: @weighed }
    } else {
      none
    },
  }
}

fn Chord.mean_step_with(self, step_ms: F64) -> F64 {
  @mean_step_ms + (step_ms - @mean_step_ms) / F64(min(@run_steps + 1, steps_per_mean))
}

fn Chord.follows_pickup(self, strength: F64) -> Bool {
  (@step_ms <= longest_pickup_ms) & is_stronger(strength, pickup_ratio * @previous_peak)
}

// It takes the pull of all of a chord's notes to keep up with rubato. But a soft chord may be a
// pickup, and one that comes quickly with no accent may be part of a run. One that comes quickly
// after a louder note isn't held back for being soft, or a melody would outpull its chords.
fn Chord.most_pull(self) -> F32 {
  is_quick = @step_ms <= longest_step_ms
  may_be_run = is_quick & (not @is_accented)
  follows_louder = is_quick & is_stronger(@previous_peak, @peak)
  if_loud = if may_be_run { 1.0 } else { F32.infinity() }
  if (@heaviest < soft_weight) & (not follows_louder) { soft_weight } else { if_loud }
}

// Returns as much of a note's weight as the chord has room for, and the share of that which pulls.
pub fn Chord.make_room(edit self, full_weight: F32) -> (F32, F32) {
  @heaviest = greater(@heaviest, full_weight)
  most_weight = @heaviest * F32(max(@step_ms / ms_per_weight, 1.0))
  weight = lesser(greater(most_weight - @weighed, 0.0), full_weight)
  pull = lesser(greater(@most_pull() - @pulled, 0.0), weight)
  @weighed += weight
  @pulled += pull
  (weight, if pull < weight { pull / weight } else { 1.0 })
}

// Returns none unless the latest note has just suggested that the chord before was a pickup.
pub fn Chord.pickup(self, time_ms: Int) -> Pickup? {
  if not @reveals_pickup { return none }
  louder_ms = try @start_ms
  Pickup {
    louder_ms,
    step_ms: F32(@step_ms),
    since_ms: F32(@step_ms) + F32(time_ms - louder_ms),
    is_in_doubt: not is_stronger(@strength, @previous_strength)
      and not is_stronger(@peak, most_melody_ratio * @previous_peak),
  }
}

// How long after it was struck its latest note came.
pub fn Chord.late_ms(self, time_ms: Int) -> F32 { F32(time_ms - @struck_ms) }

// How far from its beat an oscillator may feel this chord. If it felt every note of a fast run,
// each would pull it back as far as it had come since the last, and it would stand still.
pub fn Chord.reach_ms(self) -> F32 { F32(max(reach_per_step * @step_ms, least_reach_ms)) }

// Returns none unless this chord follows two equal ones in step, and is so far no louder than they.
pub fn Chord.run(self) -> Run? {
  if @run_steps < 2 or @is_accented { return none }
  Run { chord_ms: try @start_ms, step_ms: @mean_step_ms, opening: @opening }
}
