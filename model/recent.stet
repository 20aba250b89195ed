// The one shape in which the model remembers chords.

// What's kept of the chord that's sounding, and of the one before it. Every one of these moves on
// at the same moment, which is just before a chord's first note is added.
pub data Recent<T> { current: T, previous: T }

// The current chord becomes the previous one, and the one before it is forgotten.
pub inline fn Recent.move_on(edit self, take next: T) { @previous = replace(edit @current, next) }
