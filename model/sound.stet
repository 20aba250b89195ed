// Compares the strengths of chords.

// Strengths can be on any scale, so what rounding does to a sum or a ratio mustn't break a tie.
pub fn is_stronger(a: F64, b: F64) -> Bool { a > b * 1.000_000_001 }

// The sum of a chord's strengths so far, and the strongest of them.
pub data Sound { total: F64 = 0.0, peak: F64 = 0.0 }

// It's hard to predict which notes are the stronger, so nothing here branches on that.
pub fn Sound.with_note(self, strength: F64) -> Sound {
  Sound { total: @total + strength, peak: if strength > @peak { strength } else { @peak } }
}

// An accent outdoes the chord before it, in total or in its strongest note.
pub fn Sound.is_accent_after(self, previous: Sound) -> Bool {
  is_stronger(@total, previous.total) | is_stronger(@peak, previous.peak)
}

pub fn Sound.has_same_total(self, other: Sound) -> Bool {
  not (is_stronger(@total, other.total) | is_stronger(other.total, @total))
}
