// Lemmas for the limit on following, in proved.stet.

part of proved

// A tracker's anchor is the leader that its chord is measured from, and allows its leader.
proof fn has_its_anchor(notes: [Note], settings: Settings, count: Size) {
  require is_heard(notes, settings), count <= notes.size
  decreases count

  spec turns = history(Tracker.new(settings), notes)
  spec tracker = turns[count]
  spec from = turns[origin(turns, notes, count)]

  claim tracker.chord_ms() == chord_start(notes, count)
  claim tracker.now_ms().abs() <= 1 << 53
  claim if tracker.lead.leading is some(leader) {
    tracker.has_heard()
      and tracker.lead.hearing.anchor() is some(anchor)
      and identical(from.lead.leading, anchor.leader)
      and anchor.time_ms == from.now_ms()
      and -(1 << 53) <= anchor.time_ms <= tracker.now_ms()
      and anchor.allows(leader, tracker.now_ms())
  }

  if count > 0 {
    has_its_anchor(notes, settings, count - 1)
    takes_turn(turns[count - 1], notes[count - 1], tracker)
    moves_anchor(turns[count - 1], notes[count - 1], tracker)
    if tracker.lead.leading is some(leader) { allows_itself(leader, tracker.now_ms()) }
  }
}

proof fn moves_anchor(before: Tracker, note: Note, after: Tracker) {
  require entrain.is_step(before, note, after), note.strength >= 0.0

  spec starts_chord = not (before.chord_ms() is some(start_ms) and note.time_ms - start_ms <= 40)

  claim if note.strength > 0.0 {
    after.has_heard()
      and after.now_ms() == note.time_ms
      and note.time_ms.abs() <= 1 << 53
      and after.chord_ms() == (if starts_chord { note.time_ms } else { before.chord_ms() })
  }

  claim if note.strength > 0.0 and before.has_heard() { before.now_ms() <= note.time_ms }
  claim if note.strength > 0.0 {
    is_anchored(
      before.lead,
      if before.has_heard() { before.now_ms() } else { note.time_ms },
      starts_chord,
      after.changes.size != before.changes.size,
      note.time_ms,
      after.lead,
    )
  }
}

proof fn allows_itself(leader: Group, time_ms: Int) {
  claim (Anchor { leader, time_ms }).allows(leader, time_ms)

  keeps_phase(leader.phase, leader.rate)
}

proof fn keeps_phase(phase: Phase, rate: Rate) {
  spec carried = F64(phase) + F64(0) * F64(rate)

  claim is_near(F64(phase), wrapped(carried))

  prove carried.round() == 0.0 or carried.round() == 1.0 or carried.round() == -1.0
  prove (F64(phase) - wrapped(carried) - carried.round()).abs() <= 0.01
}

// What an anchor allows keeps the limit in the pulses that a caller sees.
proof fn allows_in_ms(anchor: Anchor, leader: Group, now_ms: Int) {
  require anchor.allows(leader, now_ms), -(1 << 53) <= anchor.time_ms <= now_ms <= 1 << 53

  spec earlier = pulse_of(anchor.leader, anchor.time_ms)
  spec later = pulse_of(leader, now_ms)

  claim keeps_period(earlier, later)
  claim if anchor.is_recent(now_ms) { keeps_beat(earlier, later) }

  has_room(anchor.leader.rate)
  if anchor.is_recent(now_ms) {
    (phase, carried) = (F64(leader.phase), anchor.phase_at(now_ms))
    turn = if is_near_by(phase, carried, 0) {
      0
    } else if is_near_by(phase, carried, 1) {
      1
    } else {
      -1
    }

    shifts_in_ms(anchor, leader, now_ms, turn)
  }
}

proof fn has_room(rate: Rate) { claim 0.091 * (1.0 / F64(rate)) <= 0.1 * (1.0 / F64(rate)) }

// The turn is the whole beat that was lost or gained when the leader's phase wrapped around.
proof fn shifts_in_ms(anchor: Anchor, leader: Group, now_ms: Int, turn: Int) {
  require anchor.is_recent(now_ms), anchor.allows(leader, now_ms), -1 <= turn <= 1
  require is_near_by(F64(leader.phase), anchor.phase_at(now_ms), turn)

  spec earlier = pulse_of(anchor.leader, anchor.time_ms)
  spec later = pulse_of(leader, now_ms)

  claim keeps_beat(earlier, later)

  (gap_ms, moved_ms, period_ms) =
    (now_ms - anchor.time_ms, later.beat_ms - earlier.beat_ms, earlier.period_ms)
  (was_past_ms, past_ms) =
    (F64(anchor.leader.phase) * period_ms, F64(leader.phase) * later.period_ms)
  whole = (F64(anchor.leader.phase) + anchor.beats_until(now_ms)).round()
  carries(F64(anchor.leader.phase), F64(anchor.leader.rate), F64(gap_ms))
  stretches(period_ms, later.period_ms, anchor.phase_at(now_ms), F64(leader.phase), F64(turn))
  rounds(gap_ms, was_past_ms, past_ms, moved_ms)
  adds_up(
    F64(moved_ms),
    F64(gap_ms),
    was_past_ms,
    past_ms,
    whole,
    anchor.phase_at(now_ms),
    F64(turn),
    period_ms,
  )
  counts(earlier, later, F64(anchor.leader.phase) + anchor.beats_until(now_ms), turn)
}

// The time since a beat is some whole periods, and then the phase that's left over.
proof fn carries(phase: F64, rate: F64, gap_ms: F64) {
  require phase.abs() <= 0.5, 1e-7 <= rate <= 1.0, 0.0 <= gap_ms <= 2e12

  spec period_ms = 1.0 / rate
  spec beats = phase + gap_ms * rate

  claim (gap_ms + phase * period_ms - beats.round() * period_ms - wrapped(beats) * period_ms).abs()
    <= 0.01
}

// A shift of phase and a stretch of period together move the nearest beat by under 15%.
proof fn stretches(period_ms: F64, later_ms: F64, carried: F64, phase: F64, turn: F64) {
  require 1.0 <= period_ms <= 1.1e7, (later_ms - period_ms).abs() <= 0.091 * period_ms
  require carried.abs() <= 0.51, phase.abs() <= 0.5, turn.abs() <= 1.0
  require (phase - carried - turn).abs() <= 0.1001
  claim (carried * period_ms + turn * period_ms - phase * later_ms).abs() <= 0.149 * period_ms
}

// Each of the two beats is rounded to a whole millisecond.
proof fn rounds(gap_ms: Int, was_past_ms: F64, past_ms: F64, moved_ms: Int) {
  require 0 <= gap_ms <= 1 << 40, was_past_ms.abs() <= 1e7, past_ms.abs() <= 1e7
  claim if moved_ms == gap_ms + whole_ms(was_past_ms) - whole_ms(past_ms) {
    (F64(moved_ms) - (F64(gap_ms) + was_past_ms - past_ms)).abs() <= 1.1
  }
}

proof fn adds_up(
  moved_ms: F64,
  gap_ms: F64,
  was_past_ms: F64,
  past_ms: F64,
  whole: F64,
  carried: F64,
  turn: F64,
  period_ms: F64,
) {
  require 1.0 <= period_ms <= 1.1e7, 0.0 <= gap_ms <= 2e12, whole.abs() <= 1e13
  require was_past_ms.abs() <= 1e7, past_ms.abs() <= 1e7, carried.abs() <= 0.51, turn.abs() <= 1.0
  require (moved_ms - (gap_ms + was_past_ms - past_ms)).abs() <= 1.1
  require (gap_ms + was_past_ms - whole * period_ms - carried * period_ms).abs() <= 0.01
  require (carried * period_ms + turn * period_ms - past_ms).abs() <= 0.149 * period_ms
  claim (moved_ms - (whole - turn) * period_ms).abs() <= 0.15 * period_ms + 2.0
}

// A rounded float is a whole number of beats.
proof fn counts(earlier: Pulse, later: Pulse, beats: F64, turn: Int) {
  require beats.abs() <= 1e13, -1 <= turn <= 1
  require (
    F64(later.beat_ms - earlier.beat_ms) - (beats.round() - F64(turn)) * earlier.period_ms
  ).abs() <= 0.15 * earlier.period_ms + 2.0
  claim keeps_beat(earlier, later)

  prove beats.round().to_int() is some(count) and F64(count) == beats.round()

  if beats.round().to_int() is some(whole) { subtracts(whole, turn) }
}

proof fn subtracts(whole: Int, turn: Int) {
  require whole.abs() <= 1 << 50, -1 <= turn <= 1
  claim F64(whole - turn) == F64(whole) - F64(turn)
}
