// Decides how the oscillators hear each note, and takes back chords that turn out to have misled
// them.

import ./anchor { Anchor }
import ./bank { Bank, Group, Nudge, Stance }
import ./numbers { whole_ms }
import ./pickup { Clash }
import ./recent { Recent }
import ./run { Opening, Run }

// A run keeps only a beat in this range of preferred periods, which is usually 300 to 902 ms. Or it
// could drag one that didn't fit it out to the next step, and keep it there.
const quickest_kept: F32 = 0.545
const slowest_kept: F32 = 1.64

// A note that sounded.
pub data Onset {
  time_ms: Int,
  // When the note before it sounded.
  previous_ms: Int,
  starts_chord: Bool,
  clash: Clash?,
  run: Run?,
  nudge: Nudge,
  is_in_warm_up: Bool,
}

// How things stood for a chord: the leader that it's measured from, once there is one, and the
// oscillators as it found them.
type Footing { anchor: Anchor? = none, stances: List<Stance> }

pub type Hearing {
  preferred_ms: F32,
  footings: Recent<Footing>,
  // How much of the current chord's weight has counted for nothing, as part of a run.
  unheard: F32 = 0.0,
  // When a chord was last taken for a melody.
  melody_ms: Int? = none,
}

pub fn Hearing.new(bank: Bank, preferred_ms: F32) -> Hearing {
  footing = Footing { stances: bank.blank_stances() }
  Hearing { preferred_ms, footings: Recent { current: footing, previous: footing } }
}

// What the current chord is measured from.
pub fn Hearing.anchor(self) -> Anchor? { @footings.current.anchor }

pub fn Hearing.set_anchor(edit self, anchor: Anchor) { @footings.current.anchor = anchor }

// Plays a note to the bank, given the leader as it stood before that note.
//
// A pickup, or the opening of a run, is first taken for rubato, and could lose the beat. So it's
// taken back at the note that shows what it was, by going back to the previous chord's footing.
pub inline fn Hearing.play(edit self, onset: Onset, leading: Group?, edit bank: Bank) {
  claim if onset.starts_chord and leading is some(leader) {
    identical(@anchor(), Anchor { leader, time_ms: onset.previous_ms })
  }

  claim if not onset.starts_chord { identical(@anchor(), (old self).anchor()) }

  if onset.starts_chord {
    // An opening is the two chords that are remembered now. Moving on would forget the first.
    if onset.run is some(run) and run.opening is some(opening) {
      @take_back_opening(opening, run.step_ms, onset, edit bank)
    }

    // The stances that are about to be forgotten lend their memory to this chord's.
    anchor = leading.map(leader => Anchor { leader, time_ms: onset.previous_ms })
    @footings.move_on(Footing { anchor, stances: replace(edit @footings.previous.stances, []) })
    @unheard = 0.0
  }

  if onset.clash is some(clash) {
    match clash.verdict(@footings.previous.anchor, @melody_ms) {
      :pickup => @take_back_pickup(clash, onset, edit bank)
      :melody => @melody_ms = clash.louder_ms
    }
  }

  (nudge, preferred_ms) = @as_heard(onset)
  bank.hear(nudge, preferred_ms, edit @footings.current.stances)
}

// Any softer notes that came first in the current chord go with the pickup.
fn Hearing.take_back_pickup(self, clash: Clash, onset: Onset, edit bank: Bank) {
  step_ms = F32(clash.step_ms)
  since_ms = step_ms + F32(onset.time_ms - clash.louder_ms) - onset.nudge.gap_ms
  bank.take_back(@footings.previous.stances, step_ms, since_ms)
}

// A first chord on the beat is then heard again, since in a short run it's all that the beat has.
fn Hearing.take_back_opening(self, opening: Opening, step_ms: F64, onset: Onset, edit bank: Bank) {
  Opening { has_several, weight } = opening
  first = @footings.previous
  first_ms = onset.time_ms - whole_ms(2.0 * step_ms)
  is_on_beat = first.anchor is some(anchor) and anchor.is_on_beat(first_ms, step_ms)
  since_ms = F32(onset.previous_ms - first_ms)
  if has_several or is_on_beat { bank.take_back(first.stances, F32(step_ms), since_ms) }
  if is_on_beat {
    nudge = Nudge { ..onset.nudge, weight, grip: min(1.0 / weight, 1.0) }
    bank.hear_again(nudge, since_ms, @preferred_ms)
  }
}

// Returns a note as the oscillators are to hear it, and the period to prefer.
//
// An even run fits many beats, and can't settle which is meant. So if it fits the leader, it's
// heard as that pulse: the notes between its beats count for nothing, and its tempo is preferred.
fn Hearing.as_heard(edit self, onset: Onset) -> (Nudge, F32) {
  if onset.run is some(run) and @anchor() is some(anchor) {
    period_ms = 1.0 / anchor.leader.rate
    if run.fits(F64(period_ms)) and quickest_kept < period_ms / @preferred_ms < slowest_kept {
      if anchor.is_on_beat(run.chord_ms, run.step_ms) { return (onset.nudge, period_ms) }
      @unheard += onset.nudge.weight
      return (Nudge { ..onset.nudge, weight: 0.0 }, period_ms)
    }
  }

  // The chord has turned out to be an accent, so its earlier notes are evidence after all.
  if onset.run is none and @unheard > 0.0 {
    weight = onset.nudge.weight + replace(edit @unheard, 0.0)
    grip = onset.nudge.grip * onset.nudge.weight / weight
    return (Nudge { ..onset.nudge, weight, grip }, @preferred_ms)
  }

  (onset.nudge, @preferred_ms)
}
