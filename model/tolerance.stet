// How near two oscillators have to be to agree, and two pulses to be twins.

// These are shares of a tempo and of a beat.
pub const tempo_tolerance = 0.05
pub const phase_tolerance = 0.15

// How far from a leader's tempo the center of its twin can be, as a share of it. The tolerance
// counts twice, from the leader to the twin and from the twin to its center. That comes to 10.8%,
// and the rest is room for rounding.
pub const twin_center_tolerance = 0.12
