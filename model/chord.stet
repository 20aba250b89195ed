// Gathers notes into chords, and weighs them so that a crowd of notes doesn't overpower the
// oscillators.

import ./numbers { greater, lesser }
import ./pickup { Clash, clashes }
import ./recent { Recent }
import ./run { Opening, Pace, Run, longest_step_ms }
import ./sound { Sound, is_stronger }

// A chord is a note and all that sound up to this long after it.
const longest_chord_ms = 40

// If a note is this many times as strong as the rest of its chord so far, those were grace notes.
const grace_ratio = 1.25

// A chord is soft if its notes all weigh less than this, which is 90% of the loudest recent one.
const soft_weight: F32 = 0.73

// A note is felt this far from a beat, as a share of the time since the chord before. That's under
// 1, so that one fast note on the beat counts for more than two on either side of it.
const reach_per_step = 0.8

// This leaves room for a player's unevenness.
const least_reach_ms = 60.0

// A chord weighs no more than its heaviest note for each of these since the chord before. So the
// first chords of a run can't outweigh the beat before they're known to be a run, and a loud chord
// still outweighs a soft one.
const ms_per_weight = 50.0

// The full weight of a chord's heaviest note so far, and how much its notes have weighed and
// pulled.
type Load { heaviest: F32 = 0.0, weighed: F32 = 0.0, pulled: F32 = 0.0 }

type Chord {
  start_ms: Int? = none,
  // When its first note came, apart from grace notes.
  struck_ms: Int = 0,
  has_several: Bool = false,
  sound: Sound = Sound {},
  load: Load = Load {},
  pace: Pace = Pace {},
  // The two chords before it, if it shows that they began a run.
  opening: Opening? = none,
}

// The chord that's sounding, and the one before it.
pub type Chords { recent: Recent<Chord> }

pub fn Chords.new() -> Chords {
  Chords { recent: Recent { current: Chord {}, previous: Chord {} } }
}

pub spec fn Chords.start_ms(self) -> Int? { @recent.current.start_ms }

// Gets ready for a note, and returns whether it starts the next chord.
pub fn Chords.advance_to(edit self, time_ms: Int) -> Bool {
  if @recent.current.start_ms is some(start_ms) and time_ms - start_ms <= longest_chord_ms {
    @recent.current.has_several = true
    return false
  }

  @recent.move_on(@next(time_ms))
  true
}

// Returns the chord after these two, with no notes yet.
fn Chords.next(self, time_ms: Int) -> Chord {
  Recent { current, previous } = @recent
  step_ms = if current.start_ms is some(ms) { F64(time_ms - ms) } else { F64.infinity() }
  pace = current.pace.after(step_ms, current.sound.has_same_total(previous.sound))

  // If a run that came out of another were new too, some rhythms would have every chord taken back.
  is_new_run = pace.is_in_run() and not current.pace.is_in_run() and not previous.pace.is_in_run()
  opening = Opening { has_several: previous.has_several, weight: current.load.weighed }
  Chord {
    start_ms: time_ms,
    struck_ms: time_ms,
    pace,
    opening: if is_new_run { opening } else { none },
  }
}

// Adds a note to the current chord. Returns none unless this is the note at which that chord
// becomes loud enough to clash with the one before.
pub fn Chords.add(edit self, time_ms: Int, strength: F64) -> Clash? {
  previous = @recent.previous.sound
  edit chord = @recent.current
  before = chord.sound
  chord.sound = before.with_note(strength)

  // It's hard to predict which notes are the stronger, so these store a value either way.
  follows_grace_notes = is_stronger(strength, grace_ratio * before.total)
  chord.struck_ms = if follows_grace_notes { time_ms } else { chord.struck_ms }

  // The notes before an accent may have been heard as a run's, so they don't use up its weight.
  becomes_accent = chord.sound.is_accent_after(previous) & (not before.is_accent_after(previous))
  chord.load.weighed = if becomes_accent { 0.0 } else { chord.load.weighed }

  step_ms = chord.pace.step_ms
  begins_clash = clashes(previous, chord.sound, step_ms) & (not clashes(previous, before, step_ms))
  if not begins_clash { return none }
  Clash { softer: previous, louder: chord.sound, louder_ms: try chord.start_ms, step_ms }
}

fn Chords.is_accented(self) -> Bool {
  @recent.current.sound.is_accent_after(@recent.previous.sound)
}

// It takes the pull of all of a chord's notes to keep up with rubato. But a soft chord may be a
// pickup, and one that comes quickly with no accent may be part of a run. One that comes quickly
// after a louder note isn't held back for being soft, or a melody would outpull its chords.
fn Chords.most_pull(self) -> F32 {
  Recent { current, previous } = @recent
  is_quick = current.pace.step_ms <= longest_step_ms
  may_be_run = is_quick & (not @is_accented())
  follows_louder = is_quick & is_stronger(previous.sound.peak, current.sound.peak)
  if_loud = if may_be_run { 1.0 } else { F32.infinity() }
  if (current.load.heaviest < soft_weight) & (not follows_louder) { soft_weight } else { if_loud }
}

// Returns as much of a note's weight as its chord has room for, and the share of that which pulls.
pub fn Chords.make_room(edit self, full_weight: F32) -> (F32, F32) {
  @recent.current.load.heaviest = greater(@recent.current.load.heaviest, full_weight)
  (step_ms, most_pull) = (@recent.current.pace.step_ms, @most_pull())
  edit load = @recent.current.load
  most_weight = load.heaviest * F32(max(step_ms / ms_per_weight, 1.0))
  weight = lesser(greater(most_weight - load.weighed, 0.0), full_weight)
  pull = lesser(greater(most_pull - load.pulled, 0.0), weight)
  load.weighed += weight
  load.pulled += pull
  (weight, if pull < weight { pull / weight } else { 1.0 })
}

// How long after its chord was struck a note came.
pub fn Chords.late_ms(self, time_ms: Int) -> F32 { F32(time_ms - @recent.current.struck_ms) }

// How far from its beat an oscillator may feel the current chord. If it felt every note of a fast
// run, each would pull it back as far as it had come since the last, and it would stand still.
pub fn Chords.reach_ms(self) -> F32 {
  F32(max(reach_per_step * @recent.current.pace.step_ms, least_reach_ms))
}

// Returns none unless the current chord follows two equal ones in step, and is so far no louder.
pub fn Chords.run(self) -> Run? {
  Chord { start_ms, pace, opening, .. } = @recent.current
  if not pace.is_in_run() or @is_accented() { return none }
  Run { chord_ms: try start_ms, step_ms: pace.mean_step_ms, opening }
}
