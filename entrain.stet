// Hears a beat as the music unfolds, by letting hundreds of adaptive oscillators fall into step
// with its notes.

pub module

import ./model/oscillator

pub type Fraction = oscillator.Fraction

pub type Oscillator = oscillator.Oscillator
pub type Period = oscillator.Period
