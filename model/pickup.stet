// Tells a pickup and its beat from a beat and its melody. Both are a chord with a louder one just
// after it.

import ./anchor { Anchor }
import ./sound { Sound, is_stronger }

// A chord may be a pickup if the next begins this soon, with a note that's over this many times as
// strong as any of its own.
pub const longest_pickup_ms = 150.0
const pickup_ratio = 1.2

// But up to this ratio, a chord that's the stronger in total may be a beat with a melody after it.
const most_melody_ratio = 1.4

// A melody is taken to go on through a gap of up to this long.
const longest_melody_gap_ms = 2000

// A chord, and a louder one that has followed it closely.
pub data Clash {
  softer: Sound,
  // This is as far as the note that made it the louder.
  louder: Sound,
  // When the louder one began, and how long that was after the softer.
  louder_ms: Int,
  step_ms: F64,
}

// The softer chord was a pickup, and the louder is the beat. Or else the louder is a melody.
pub type Verdict = pickup | melody

// Whether a chord that began this long after another has become loud enough to clash with it.
pub fn clashes(softer: Sound, louder: Sound, step_ms: F64) -> Bool {
  (step_ms <= longest_pickup_ms) & is_stronger(louder.peak, pickup_ratio * softer.peak)
}

// Takes the leader from before the two chords, and when a chord was last taken for a melody.
pub fn Clash.verdict(self, anchor: Anchor?, melody_ms: Int?) -> Verdict {
  is_far_louder = is_stronger(@louder.total, @softer.total)
    or is_stronger(@louder.peak, most_melody_ratio * @softer.peak)
  if is_far_louder { return :pickup }

  // Strength can't tell, so the louder chord only keeps a beat that it had first. A leader that has
  // lost the beat can cross a melody by chance, and that mustn't keep it there.
  is_in_melody = melody_ms is some(last_ms) and @louder_ms - last_ms <= longest_melody_gap_ms
  had_beat_first =
    not is_in_melody and anchor is some(before) and before.is_on_beat(@louder_ms, @step_ms)
  if had_beat_first { :pickup } else { :melody }
}
