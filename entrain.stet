// Hears a beat as the music unfolds, by letting hundreds of adaptive oscillators fall into step
// with its notes. All times are whole milliseconds, on the caller's clock.

pub module

part model/batches, model/playback
part model/proofs/batching, model/proofs/history, model/proofs/playing

import ./model/bank { Nudge }
import ./model/chord { Chords }
import ./model/hearing { Onset }
import ./model/lead { Lead, are_distinct, is_round }
import ./model/matching { are_best, are_matchings, is_rising }
import ./model/minds
import ./model/numbers { whole_ms }
import ./model/oscillator
import ./model/pulses { pulse_of }
import ./model/scoring { Timeline, foresees }
import ./model/taps {
  Forecast, Taps, cut_is_unseen, first_after, full_plan, is_cut_after, same_until,
}

pub type Pulse = pulses.Pulse
pub type Rival = lead.Rival
pub type Change = lead.Change
pub type Agreement = matching.Agreement
pub type Pair = matching.Pair
pub type ListenerChange = minds.ListenerChange
pub type Foreseer = scoring.Foreseer
pub type Foresight = scoring.Foresight
pub type ChangePair = scoring.ChangePair
pub type ChangeScore = scoring.ChangeScore
pub type Oscillator = oscillator.Oscillator
pub type Period = oscillator.Period
pub type Fraction = oscillator.Fraction
pub type Anticipation = taps.Anticipation

// Returns oscillators whose periods go from the first to the last by equal ratios, with willingness
// and phase scattered evenly among them.
pub fn spread(count: Size, first_ms: Period, last_ms: Period) -> List<Oscillator> {
  oscillator.spread(count, first_ms, last_ms)
}

pub type Span = Int where it >= 0
pub type HalfLife = Int where it >= 1
pub type Beats = Size where it >= 1

const usual_oscillators = oscillator.spread(512, 250.0, 1500.0)

pub data Settings {
  // How long a rival has to stay ahead before it takes the lead.
  hold_ms: Span = 1500,
  // How much music the model hears before it picks its first pulse. Long silences don't count.
  warm_up_ms: Span = 2000,
  // A note counts for half as much after this long.
  memory_ms: HalfLife = 3000,
  // Of two pulses that fit the notes equally well, the one nearer to this period wins.
  preferred_period_ms: Period = 550.0,
  // How many beats the tapping goes on for after a note, if no other note comes.
  coast_beats: Beats = 8,
  // How long before the leader's beat each tap is aimed. Only the taps move.
  anticipation_ms: Anticipation = 0,
  oscillators: List<Oscillator> = usual_oscillators,
}

// A strength can be on any scale, such as MIDI's velocities, since it's only compared with recent
// ones. A note of strength 0 is silent.
pub data Note { time_ms: Int, strength: F64 = 1.0 }

// This is 285,000 years, and leaves room in an Int for the beats around a note.
const max_time_ms = 1 << 53

pub type NoteProblem = out_of_order | time_out_of_range | bad_strength
pub data BadNote { note: Note, problem: NoteProblem }

BadNote is Shown {
  fn text(self) -> Text {
    reason = match @problem {
      :out_of_order => "is earlier than the note before it"
      :time_out_of_range => "is more than 2^53 ms from 0"
      :bad_strength => "has the strength {@note.strength}, which is negative or isn't finite"
    }

    "the note at {@note.time_ms} ms {reason}"
  }
}

// What can be wrong with a note of a piece.
spec fn has_problem(notes: [Note], at: Int, problem: NoteProblem) -> Bool {
  require 0 <= at < notes.size

  note = notes[at]
  match problem {
    :out_of_order => any earlier in 0..at {
      notes[earlier].strength > 0.0 and notes[earlier].time_ms > note.time_ms
    }
    :time_out_of_range => note.time_ms.abs() > 1 << 53
    :bad_strength => not (note.strength.is_finite() and note.strength >= 0.0)
  }
}

// Nothing is wrong with the first few notes.
internal spec fn are_good(notes: [Note], count: Int) -> Bool {
  count <= notes.size and every at in 0..count {
    not has_problem(notes, at, :out_of_order)
      and not has_problem(notes, at, :time_out_of_range)
      and not has_problem(notes, at, :bad_strength)
  }
}

internal spec fn is_first_bad(notes: [Note], refusal: BadNote) -> Bool {
  any at in 0..notes.size {
    are_good(notes, at)
      and identical(refusal.note, notes[at])
      and has_problem(notes, at, refusal.problem)
  }
}

// Checks each note, and weighs it against those before it.
type Ear {
  warm_up_ms: Span,
  memory_ms: HalfLife,
  // A longer gap between notes is a silence, and not part of the music.
  longest_gap_ms: F64,
  // These are about notes that sounded, and are 0 until one has.
  has_heard: Bool = false,
  now_ms: Int = 0,
  music_ms: Int = 0,
  loudest: F64 = 0.0,
  chords: Chords = Chords.new(),
}

fn Ear.problem_with(self, note: Note) -> NoteProblem? {
  if not (-max_time_ms <= note.time_ms <= max_time_ms) { return :time_out_of_range }
  if @has_heard and note.time_ms < @now_ms { return :out_of_order }
  if not note.strength.is_finite() or note.strength < 0.0 { return :bad_strength }
  none
}

// Moves the clock on to a note, and weighs it.
inline fn Ear.take_in(edit self, note: Note) -> Onset {
  previous_ms = if @has_heard { @now_ms } else { note.time_ms }
  gap_ms = note.time_ms - previous_ms
  starts_chord = @chords.advance_to(note.time_ms)
  clash = @chords.add(note.time_ms, note.strength)

  // A stray note long before the music shouldn't use up the warm-up.
  if F64(gap_ms) <= @longest_gap_ms { @music_ms += gap_ms }
  @has_heard = true
  @now_ms = note.time_ms

  // Cubing the loudness lets an accent stand out from the notes around it.
  retained = (-F64(gap_ms) / F64(@memory_ms)).exp2()
  @loudest = max(@loudest * retained, note.strength)
  loudness = F32(note.strength / @loudest)
  (weight, grip) = @chords.make_room(loudness * loudness * loudness)
  Onset {
    time_ms: note.time_ms,
    previous_ms,
    starts_chord,
    clash,
    run: @chords.run(),
    nudge: Nudge {
      gap_ms: F32(gap_ms),
      retained: F32(retained),
      weight,
      grip,
      reach_ms: @chords.reach_ms(),
      late_ms: if starts_chord { none } else { @chords.late_ms(note.time_ms) },
    },
    is_in_warm_up: @music_ms < @warm_up_ms,
  }
}

// The model of one listener, who hears notes one at a time.
pub type Tracker {
  // Every change of the leading pulse so far.
  pub readonly changes: List<Change> = [],
  // A note goes through these three in turn, and none of them looks at a later one.
  ear: Ear,
  internal readonly lead: Lead,
  tapped: Taps,
  coast_beats: Beats,
}

pub fn Tracker.new(settings: Settings = Settings {}) -> Tracker {
  claim result.lead.contest.hold_ms == settings.hold_ms and not result.ear.has_heard
  claim result.tapped.anticipation_ms == settings.anticipation_ms

  longest_gap_ms = max(F64(settings.memory_ms), oscillator.slowest_beat_ms(settings.oscillators))
  Tracker {
    ear: Ear { warm_up_ms: settings.warm_up_ms, memory_ms: settings.memory_ms, longest_gap_ms },
    lead: Lead.new(settings.oscillators, settings.preferred_period_ms, settings.hold_ms),
    tapped: Taps.new(settings.anticipation_ms),
    coast_beats: settings.coast_beats,
  }
}

// Hears the next note. The notes of a chord can have the same time.
pub fn Tracker.hear(edit self, note: Note) fails BadNote {
  claim same_until((old self).taps(), @taps(), note.time_ms)
  claim if fails or note.strength == 0.0 { identical(self, old self) }
  claim succeeds
    == (note.time_ms.abs() <= 1 << 53
      and (not old @ear.has_heard or note.time_ms >= old @ear.now_ms)
      and note.strength.is_finite()
      and note.strength >= 0.0)
  claim if succeeds and note.strength > 0.0 { @ear.has_heard and @ear.now_ms == note.time_ms }

  // The taps are aimed the chosen time before the leader's beats.
  claim @tapped.anticipation_ms == old @tapped.anticipation_ms
  claim if succeeds and note.strength > 0.0 and @lead.leading is some(leader) {
    @tapped.are_aimed(note.time_ms, F64(leader.phase), 1.0 / F64(leader.rate))
  }

  claim @changes.size >= old @changes.size
    and identical(@changes[..old @changes.size], old @changes)

  // Unless a change is recorded, the leader stays with its own oscillators or passes to a twin.
  claim if @changes.size == old @changes.size and old @lead.leading is some(before) {
    @lead.leading is some(after)
      and (after.center == before.strongest
        or @lead.has_twin_ahead(before, note.time_ms)
        or identical(self, old self))
  }

  // A change goes to an oscillator whose clock has run for the chosen time.
  claim @lead.contest.hold_ms == old @lead.contest.hold_ms
  claim if @changes.size != old @changes.size {
    @changes.size == old @changes.size + 1
      and @changes.last() is some(change)
      and @lead.leading is some(after)
      and change.time_ms == note.time_ms
      and change.ahead_since_ms == (old @lead.contest).clock_start(after.center, note.time_ms)
      and change.time_ms - change.ahead_since_ms >= @lead.contest.hold_ms
  }

  if @ear.problem_with(note) is some(problem) { fail BadNote { note, problem } }
  if note.strength == 0.0 { return }

  leader = @lead.follow(@ear.take_in(note), edit @changes) else return
  @tapped.replan(note.time_ms, F64(leader.phase), 1.0 / F64(leader.rate), @coast_beats)
}

// Returns every predicted tap. Those up to the latest note are final. The rest are a forecast, in
// which the next note can change the taps that come after it.
pub fn Tracker.taps(self) -> [Int] {
  claim is_rising(result)

  @tapped.times
}

// Returns the first predicted tap after a time, such as the present.
pub fn Tracker.next_tap(self, after_ms: Int) -> Int? {
  claim result == @taps().first_where(tap => tap > after_ms)

  try @tapped.times.get(@tapped.count_until(after_ms))
}

// Returns the leading pulse, or none during the warm-up.
pub fn Tracker.leader(self) -> Pulse? { @lead.pulse(@ear.now_ms) }

const usual_rival_count = 3

// Returns at most this many other pulses, strongest first. No oscillator is in two pulses, and no
// two pulses are within 5% in tempo and 15% of a beat of each other.
pub fn Tracker.rivals(self, count: Size = usual_rival_count) -> List<Rival> {
  claim are_distinct(@leader(), result)

  @lead.rivals(count, @ear.now_ms)
}

// This is the usual window in studies of beat tracking.
const usual_tolerance_ms = 70

pub type Tapper = model | listener(Size)

// The tap at this position in a list isn't later than the one before it. Positions and listeners
// count from 0.
pub data TapOutOfOrder { tapper: Tapper, position: Size }

TapOutOfOrder is Shown {
  fn text(self) -> Text {
    whose = match @tapper {
      :model => "the prediction"
      :listener(index) => "listener {index}"
    }

    "tap {@position} of {whose} isn't later than the tap before it"
  }
}

// Says how well predicted taps match each listener's. Two taps can match if they're at most the
// tolerance apart, and as many are matched as can be without using any twice.
pub fn compare(
  predicted: [Int],
  listeners: [List<Int>],
  tolerance_ms: Span = usual_tolerance_ms,
) -> List<Agreement> fails TapOutOfOrder {
  claim succeeds == (is_rising(predicted) and every human in listeners { is_rising(human) })
  claim if succeeds { are_matchings(result, predicted, listeners, tolerance_ms) }
  claim if succeeds { are_best(result, predicted, listeners, tolerance_ms) }

  check_order(predicted, :model)
  for index, human in listeners { check_order(human, :listener(index)) }
  matching.agreements(predicted, listeners, tolerance_ms)
}

fn check_order(taps: [Int], tapper: Tapper) fails TapOutOfOrder {
  if matching.first_out_of_order(taps) is some(position) { fail TapOutOfOrder { tapper, position } }
}

// What the model made of a whole piece.
pub data Report {
  // The leader and its rivals are as they stood at the last note.
  leader: Pulse?,
  rivals: List<Rival>,
  changes: List<Change>,
  // The predicted taps, up to half a beat after the last note.
  taps: List<Int>,
  // The taps that would follow those. They're kept apart so that listeners who stop with the music
  // aren't marked down.
  continuation: List<Int>,
  // How well `taps` matches each listener, in the order that they were given.
  listeners: List<Agreement>,
}

// Plays a whole piece to a new tracker, and compares its taps with those of any listeners.
pub fn listen(
  notes: [Note],
  listeners: [List<Int>] = [],
  settings: Settings = Settings {},
  tolerance_ms: Span = usual_tolerance_ms,
  rival_count: Size = usual_rival_count,
) -> Report fails BadNote | TapOutOfOrder {
  spec turns = history(Tracker.new(settings), notes)

  claim succeeds == (are_good(notes, notes.size) and every human in listeners { is_rising(human) })
  claim if fails BadNote(refusal) { is_first_bad(notes, refusal) }

  // It reports what a tracker would after hearing the notes one by one.
  claim if succeeds and turns.get(notes.size) is some(tracker) {
    identical(result.leader, tracker.leader())
      and identical(result.rivals, tracker.rivals(rival_count))
      and identical(result.changes, tracker.changes)
      and result.taps + result.continuation == tracker.taps()
  }

  claim if succeeds { are_distinct(result.leader, result.rivals) }
  claim if succeeds { is_rising(result.taps + result.continuation) }
  claim if succeeds { is_rising(result.taps) }
  claim if succeeds {
    are_matchings(result.listeners, result.taps, listeners, tolerance_ms)
      and are_best(result.listeners, result.taps, listeners, tolerance_ms)
  }

  var tracker = Tracker.new(settings)
  tracker.hear_all(notes)

  leader = tracker.leader()
  end_ms = tracker.ear.now_ms
    + if leader is some(pulse) { whole_ms(pulse.period_ms / 2.0) } else { 0 }
  all_taps = tracker.taps()
  during = all_taps.partition_point(tap => tap <= end_ms)
  Report {
    leader,
    rivals: tracker.rivals(rival_count),
    changes: tracker.changes,
    taps: all_taps[..during],
    continuation: all_taps[during..],
    listeners: compare(all_taps[..during], listeners, tolerance_ms),
  }
}

// Lists the changes of mind in one listener's taps, in order. A refusal calls them listener 0.
pub fn find_changes(taps: [Int]) -> List<ListenerChange> fails TapOutOfOrder {
  claim succeeds == is_rising(taps)
  claim if succeeds { minds.are_changes_of(result, taps) }

  check_order(taps, :listener(0))
  minds.changes_in(taps)
}

const usual_window_ms = 5000

// How the model's changes of mind in a piece compare with its listeners'.
pub data ChangeReport {
  // All of the model's, as `listen` gives them.
  changes: List<Change>,
  // There's one for each listener, in the order that they were given.
  listeners: List<ChangeScore>,
}

// Plays a whole piece to the model, and scores it on each listener's changes of mind. The leader or
// one of this many rivals can foresee a change, and two changes can be paired if they're at most
// the window apart.
pub fn score_changes(
  notes: [Note],
  listeners: [List<Int>],
  settings: Settings = Settings {},
  rival_count: Size = usual_rival_count,
  window_ms: Span = usual_window_ms,
) -> ChangeReport fails BadNote | TapOutOfOrder {
  spec turns = history(Tracker.new(settings), notes)

  claim succeeds == (are_good(notes, notes.size) and every taps in listeners { is_rising(taps) })
  claim if fails BadNote(refusal) { is_first_bad(notes, refusal) }
  claim if succeeds {
    result.listeners.size == listeners.size and every at in 0..listeners.size {
      has_changes(result.listeners[at].changes, listeners[at])
        and scoring.has_most_pairs(result.listeners[at], result.changes, listeners[at], window_ms)
    }
  }

  // Nothing else goes into a score.
  claim if succeeds {
    every at in 0..listeners.size {
      identical(
        result.listeners[at],
        Timeline.of(result.changes).score(listeners[at], result.listeners[at].changes, window_ms),
      )
    }
  }

  // The changes and the pulses are those of a tracker that hears the notes one by one.
  claim if succeeds and turns.get(notes.size) is some(tracker) {
    identical(result.changes, tracker.changes) and every score in result.listeners {
      every each in score.changes { is_judged(each, turns, notes, rival_count) }
    }
  }

  var playback = Playback.new(settings, rival_count)
  for index, taps in listeners {
    check_order(taps, :listener(index)) catch refusal {
      // As in `listen`, a bad note is refused first.
      playback.play_to(notes, notes.size)
      fail refusal
    }
  }

  var foresights = listeners.map(taps => {
    minds.changes_in(taps).map(change => Foresight { change, foreseen_by: :nobody })
  })

  playback.foresee(notes, edit foresights)
  playback.play_to(notes, notes.size)

  timeline = Timeline.of(playback.changes)
  var scores = List<ChangeScore>()
  prove are_found(foresights, listeners)
  spec found = foresights
  for at, own in take foresights {
    invariant scores.size == at and every done in 0..at {
      identical(scores[done].changes, found[done])
        and identical(scores[done], timeline.score(listeners[done], found[done], window_ms))
        and scoring.has_most_pairs(scores[done], playback.changes, listeners[done], window_ms)
    }

    scores.push(timeline.score(listeners[at], own, window_ms))
  }

  ChangeReport { changes: playback.changes, listeners: scores }
}
