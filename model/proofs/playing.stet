// What holds of a playback, for claims.

part of entrain

// The notes so far are good, and the changes so far are in order.
spec fn Playback.is_in(self, notes: [Note]) -> Bool {
  are_good(notes, @played) and @ear.is_after(notes, @played) and @ear.is_past(@changes)
}

spec fn Ear.is_past(self, changes: [Change]) -> Bool {
  scoring.are_in_order(changes)
    and every change in changes { @has_heard and change.time_ms <= @now_ms }
}

// Each list has just that listener's changes.
spec fn are_found(foresights: [List<Foresight>], listeners: [List<Int>]) -> Bool {
  foresights.size == listeners.size
    and every at in 0..listeners.size { has_changes(foresights[at], listeners[at]) }
}

spec fn has_changes(foresights: [Foresight], taps: [Int]) -> Bool {
  changes = minds.changes_before(taps, taps.size - 4)
  foresights.size == changes.size
    and (every at in 0..changes.size { identical(foresights[at].change, changes[at]) })
    and every at in 1..changes.size { changes[at - 1].time_ms < changes[at].time_ms }
}

// The lists differ at most in what foresaw their changes.
spec fn have_same_changes(a: [List<Foresight>], b: [List<Foresight>]) -> Bool {
  a.size == b.size and every listener in 0..a.size {
    a[listener].size == b[listener].size and every at in 0..a[listener].size {
      identical(a[listener][at].change, b[listener][at].change)
    }
  }
}
