// The whole model, written plainly and sharing no code with the package. It runs one oscillator at
// a time and works everything out at every note. The package has to give exactly its answers.

import entrain { Agreement, Change, Note, Pair, Pulse, Report, Rival, Settings }

data Single {
  phase: F32,
  rate: F32,
  home: F32,
  home_ms: F32,
  willingness: F32,
  score: F32 = 0.0,
  ahead_since: Int? = none,
}

data Merged { members: List<Size>, strongest: Size, score: F32, phase: F32, rate: F32 }

data Struck {
  time_ms: Int,
  // Its notes' strengths and full weights, and how much they've weighed since any accent.
  strengths: List<F64> = [],
  weights: List<F32> = [],
  weighed: F32 = 0.0,
  // The weights that a run has silenced.
  silenced: List<F32> = [],
  // It was taken for a melody after the chord before.
  is_melody: Bool = false,
  // The leader that it's measured from, and the time at which that had its phase.
  origin: (Merged, Int)? = none,
}

fn Struck.total(self) -> F64 { @strengths.sum() }

fn Struck.peak(self) -> F64 { @strengths.max() else 0.0 }

pub type Plain {
  pub readonly changes: List<Change> = [],
  pub readonly taps: List<Int> = [],
  settings: Settings,
  singles: List<Single>,
  now_ms: Int? = none,
  music_ms: Int = 0,
  loudest: F64 = 0.0,
  leading: Merged? = none,
  chords: List<Struck> = [],
  // The oscillators as each of the last two chords found them, by its position.
  found: Map<Int, List<Single>> = Map(),
  // When the latest chord is felt to have sounded.
  felt_ms: Int = 0,
  // How much the latest chord has pulled.
  pulled: F32 = 0.0,
  // When the tap at each position was first due.
  dues_ms: Map<Int, Int> = Map(),
}

fn wrapped(phase: F32) -> F32 { phase - phase.round_half_even() }

fn exceeds(a: F64, b: F64) -> Bool { a - b > 1e-9 * b }

fn whole(ms: F64) -> Int { ms.round().to_int() else panic("it's finite") }

pub fn Plain.new(settings: Settings) -> Plain {
  singles = settings.oscillators.map(each => {
    rate = F32(1.0 / each.period_ms)
    Single {
      phase: wrapped(F32(each.phase)),
      rate,
      home: rate,
      home_ms: F32(each.period_ms),
      willingness: F32(each.willingness),
    }
  })

  Plain { settings, singles }
}

data Felt {
  gap_ms: F32,
  is_first: Bool,
  late_ms: F32,
  retained: F32,
  weight: F32,
  grip: F32,
  reach_ms: F32,
  preferred_ms: F32,
}

fn Single.hear(edit self, felt: Felt) {
  Felt { gap_ms, is_first, late_ms, retained, weight, grip, reach_ms, preferred_ms } = felt
  @phase = wrapped(@phase + gap_ms * @rate)
  at_chord = @phase - late_ms * @rate
  distance = at_chord * max(4.0, @home_ms * (1.0 / reach_ms))
  nearness = max(1.0 - distance * distance, 0.0)
  fit = weight * nearness * nearness
  pull = fit * (at_chord * grip)

  drift = (@home - @rate) * (min(gap_ms, 1000.0) * 0.000_05)
  @rate = @rate * (1.0 - (0.02 + 1.3 * @willingness) * pull) + drift
  (least, most) = (@home * F32(2.0 / 3.0), @home * 1.5)
  if is_first or least <= @rate <= most { @phase -= (0.3 + 0.6 * @willingness) * pull }
  @rate = @rate.clamp(least, most)

  speed = @rate * preferred_ms
  @score = @score * retained + fit * (speed.sqrt() / (speed + 1.5 * (speed - 1.0) * (speed - 1.0)))
}

// The note has to be a good one.
pub fn Plain.hear(edit self, note: Note) {
  if note.strength == 0.0 { return }
  now_ms = note.time_ms
  gap_ms = now_ms - (@now_ms else now_ms)
  could_be_beat = @settings.oscillators.any(each => F64(gap_ms) <= 1.5 * each.period_ms)
  if could_be_beat or gap_ms <= @settings.memory_ms { @music_ms += gap_ms }
  is_first = not (@chords.last() is some(chord) and now_ms <= chord.time_ms + 40)
  if is_first {
    @chords.push(Struck {
      time_ms: now_ms,
      origin: @leading.map(leader => (leader, now_ms - gap_ms)),
    })

    @pulled = 0.0
  }

  @now_ms = now_ms
  last = @chords.size - 1
  if exceeds(note.strength, 1.25 * @chords[last].total()) { @felt_ms = now_ms }
  (knew_of_pickup, was_accented) = (@has_pickup(), @is_accented())
  @chords[last].strengths.push(note.strength)
  if @is_accented() != was_accented { @chords[last].weighed = 0.0 }

  retained = (-F64(gap_ms) / F64(@settings.memory_ms)).exp2()
  @loudest = max(@loudest * retained, note.strength)
  loudness = F32(note.strength / @loudest)
  full_weight = loudness * loudness * loudness
  @chords[last].weights.push(full_weight)
  room = (@chords[last].weights.max() else 0.0) * F32(max(@step_to(last) / 50.0, 1.0))
  weighed = @chords[last].weighed
  weight = (room - weighed).clamp(0.0, full_weight)
  var pull = weight
  if @step_to(last) <= 275.0 and not @is_accented() { pull = min(pull, max(1.0 - @pulled, 0.0)) }
  if @chords[last].weights.all(each => each < 0.73) and not @follows_louder() {
    pull = min(pull, max(0.73 - @pulled, 0.0))
  }

  var felt = Felt {
    gap_ms: F32(gap_ms),
    is_first,
    late_ms: F32(now_ms - @felt_ms),
    retained: F32(retained),
    weight,
    grip: if pull < weight { pull / weight } else { 1.0 },
    reach_ms: F32(max(0.8 * @step_to(last), 60.0)),
    preferred_ms: F32(@settings.preferred_period_ms),
  }

  (@chords[last].weighed, @pulled) = (weighed + weight, @pulled + pull)
  if @has_pickup() and not knew_of_pickup {
    @chords[last].is_melody = @is_melody()
    if not @chords[last].is_melody { @take_back(last - 1, F32(@step_to(last)), now_ms - gap_ms) }
  } else if is_first {
    @take_back_run(now_ms - gap_ms, felt)
  }

  if is_first { @remember(felt) }
  if @is_accented() and not was_accented and @chords[last].silenced.sum() > 0.0 {
    felt.weight += @chords[last].silenced.sum()
    felt.grip = felt.grip * weight / felt.weight
  }

  @keep_beat(edit felt)
  for edit single in @singles { single.hear(felt) }

  change_count = @changes.size
  leader = @choose_leader(now_ms) else return
  if @leading is none or @changes.size > change_count { @chords[last].origin = (leader, now_ms) }
  @replan(now_ms, F64(leader.phase), 1.0 / F64(leader.rate))
  @leading = leader
}

fn Plain.step_to(self, at: Size) -> F64 {
  if at == 0 { F64.infinity() } else { F64(@chords[at].time_ms - @chords[at - 1].time_ms) }
}

fn Plain.is_accented(self) -> Bool {
  [before, latest] = @chords.last_items(2) else return true
  exceeds(latest.total(), before.total()) or exceeds(latest.peak(), before.peak())
}

fn Plain.follows_louder(self) -> Bool {
  [before, latest] = @chords.last_items(2) else return false
  latest.time_ms - before.time_ms <= 275 and exceeds(before.peak(), latest.peak())
}

fn Plain.has_pickup(self) -> Bool {
  [before, latest] = @chords.last_items(2) else return false
  latest.time_ms - before.time_ms <= 150 and exceeds(latest.peak(), 1.2 * before.peak())
}

// Where strength can't tell a pickup and its beat from a beat and its melody, it's a melody unless
// the louder chord had the beat first.
fn Plain.is_melody(self) -> Bool {
  [before, latest] = @chords.last_items(2) else return false
  if exceeds(latest.total(), before.total()) or exceeds(latest.peak(), 1.4 * before.peak()) {
    return false
  }

  step_ms = F64(latest.time_ms - before.time_ms)
  @chords.any(chord => chord.is_melody and chord.time_ms >= latest.time_ms - 2000)
    or not Struck { time_ms: latest.time_ms, origin: before.origin }.is_on_beat(step_ms)
}

// Whether a chord comes in step after two equal ones.
fn Plain.is_in_run(self, at: Int) -> Bool {
  if at < 2 { return false }
  (step_ms, earlier_ms) = (@step_to(at), @step_to(at - 1))
  (a, b) = (@chords[at - 2].total(), @chords[at - 1].total())
  not exceeds(max(a, b), min(a, b))
    and step_ms <= min(275.0, 1.25 * earlier_ms)
    and earlier_ms <= 1.25 * step_ms
}

fn Plain.remember(edit self, felt: Felt) {
  @found[@chords.size - 1] = @singles.map(single => {
    Single {
      ..single,
      phase: wrapped(single.phase + felt.gap_ms * single.rate),
      score: single.score * felt.retained,
    }
  })

  _ = @found.swap_remove(@chords.size - 3)
}

// At the third chord of a run that doesn't come out of another, the first two are undone, unless it
// began with a lone note off the beat. If the first was on the beat, it's heard again.
fn Plain.take_back_run(edit self, previous_ms: Int, felt: Felt) {
  last = @chords.size - 1
  if not @is_in_run(last) or @is_in_run(last - 1) or @is_in_run(last - 2) { return }
  (first, second, third) = (@chords[last - 2], @chords[last - 1], @chords[last])
  step_ms = F64(third.time_ms - first.time_ms) / 2.0
  starts_on_beat = first.is_on_beat(step_ms)
  if @is_accented() or (first.strengths.size == 1 and not starts_on_beat) { return }
  @take_back(last - 2, F32(step_ms), previous_ms)

  if not starts_on_beat { return }
  (weight, since_ms) = (second.weighed, F32(previous_ms - first.time_ms))
  grip = if weight > 1.0 { 1.0 / weight } else { 1.0 }
  for edit single in @singles {
    single.phase = wrapped(single.phase - since_ms * single.rate)
    single.hear(Felt { ..felt, gap_ms: 0.0, is_first: false, retained: 1.0, weight, grip })
    single.phase = wrapped(single.phase + since_ms * single.rate)
  }
}

// Undoes the chords from one of them on. This leaves the oscillators at the time of the note
// before.
fn Plain.take_back(edit self, from: Int, step_ms: F32, previous_ms: Int) {
  for lane, was in @found.get(from) else panic("it's one of the last two") {
    edit single = @singles[lane]
    single.score = min(single.score, was.score)
    if step_ms * was.rate >= 0.27 { continue }
    single.phase = wrapped(was.phase + F32(previous_ms - @chords[from].time_ms) * was.rate)
    single.rate = was.rate
  }
}

// In an even run that fits the leader, only its beats are heard, and its tempo is preferred.
fn Plain.keep_beat(edit self, edit felt: Felt) {
  last = @chords.size - 1
  (leader, _) = @chords[last].origin else return
  if not @is_in_run(last) or @is_accented() { return }
  var first = last
  while @is_in_run(first) { first -= 1 }
  var step_ms = @step_to(first)
  for at in first + 1..=last {
    step_ms += (@step_to(at) - step_ms) / F64(min(at - first + 1, 4))
  }

  period_ms = 1.0 / leader.rate
  steps = F64(period_ms) / step_ms
  if steps.round() < 2.0 or (steps - steps.round()).abs() >= 0.25 { return }
  if not (0.545 < period_ms / felt.preferred_ms < 1.64) { return }
  felt.preferred_ms = period_ms
  if not @chords[last].is_on_beat(step_ms) {
    @chords[last].silenced.push(replace(edit felt.weight, 0.0))
  }
}

// Whether the leader that a chord is measured from has a beat within half a step of it.
fn Struck.is_on_beat(self, step_ms: F64) -> Bool {
  (leader, leader_ms) = @origin else return false
  beats = F64(leader.phase) + F64(@time_ms - leader_ms) * F64(leader.rate)
  (beats - beats.round()).abs() * F64(1.0 / leader.rate) <= step_ms / 2.0
}

fn Plain.lanes(self) -> List<Size> { List.filled_by(@singles.size, lane => Size(lane)) }

// Returns the first of these lanes that has the highest score, if that's over 0.
fn Plain.strongest(self, lanes: [Size]) -> Size? {
  var found: Size? = none, best: F32 = 0.0
  for lane in lanes {
    if @singles[lane].score > best { (found, best) = (lane, @singles[lane].score) }
  }

  found
}

// Floats round, so the order of a sum is part of the answer. Each of 16 columns is added up first.
fn total(columns: [F32; 16]) -> F32 {
  quarters = [0, 1, 2, 3].map(k => {
    (columns[k] + columns[k + 4]) + (columns[k + 8] + columns[k + 12])
  })

  (quarters[0] + quarters[2]) + (quarters[1] + quarters[3])
}

fn Plain.merge(self, center: Size, lanes: [Size]) -> Merged {
  Single { phase, rate, .. } = @singles[center]
  members = lanes.filter(lane => {
    wrapped(@singles[lane].phase - phase).abs() < 0.15
      and (@singles[lane].rate - rate).abs() < 0.05 * rate
  })

  var votes = [F32(0); 16], phases = [F32(0); 16], rates = [F32(0); 16]
  for lane in members {
    member = @singles[lane]
    vote = (member.score * member.score) * (member.score * member.score)
    votes[lane % 16] += vote
    phases[lane % 16] += vote * wrapped(member.phase - phase)
    rates[lane % 16] += vote * (member.rate - rate)
  }

  // A tie goes to the center, and then to the first column.
  strongest = @strongest([center].list() + members.sorted_by(lane => lane % 16)) else center
  share = if total(votes) > F32.smallest_normal() { 1.0 / total(votes) } else { 0.0 }
  Merged {
    members,
    strongest,
    score: @singles[strongest].score,
    phase: wrapped(phase + total(phases) * share),
    rate: rate + total(rates) * share,
  }
}

// Takes the leader as far toward its oscillators as one chord may.
fn Plain.step_toward(self, take goal: Merged, now_ms: Int) -> Merged {
  (from, from_ms) = @chords[@chords.size - 1].origin else panic("there's a leader")
  beats = F64(now_ms - from_ms) * F64(from.rate)
  carried = F64(from.phase) + beats
  expected = carried - carried.round()
  ahead = F64(goal.phase) - expected - (F64(goal.phase) - expected).round()
  most_behind = min(0.1, (1.0 - 2.0 / 3.0) * beats)
  is_just_before_beat = expected < 0.0 and -expected < 150.0 * F64(from.rate)
  most_ahead = min(0.1, if is_just_before_beat { 45.0 * F64(from.rate) } else { 0.1 })
  if ahead > most_ahead or ahead < -most_behind {
    phase = expected + if ahead > 0.0 { most_ahead } else { -most_behind }
    goal.phase = F32(phase - phase.round())
  }

  goal.rate = min(max(goal.rate, from.rate / 1.09), from.rate / (1.0 - 0.09))
  goal
}

// Of the oscillators that are ahead, the strongest if its rival pulse is the leader's twin, or else
// the strongest that has waited, if it would bring a change to a twin.
fn Plain.twin_ahead(self, leader: Merged, now_ms: Int) -> Size? {
  ahead = @lanes().filter(lane => @singles[lane].score > leader.score)
  first = try @strongest(ahead)
  others = @lanes().filter(lane => not leader.members.has(lane))
  if @are_twins(@merge(first, others), leader) { return first }
  winner = try @strongest(ahead.filter(lane => {
    now_ms - (@singles[lane].ahead_since else now_ms) >= @settings.hold_ms
  }))

  if @are_twins(@merge(winner, @lanes()), leader) { winner } else { none }
}

fn Plain.choose_leader(edit self, now_ms: Int) -> Merged? {
  lanes = @lanes()
  before = @leading else {
    if @music_ms < @settings.warm_up_ms { return none }
    return @merge(try @strongest(lanes), lanes)
  }

  var incumbent = @step_toward(@merge(before.strongest, lanes), now_ms)
  while @twin_ahead(incumbent, now_ms) is some(center) {
    incumbent = @step_toward(@merge(center, lanes), now_ms)
  }

  for edit single in @singles {
    is_ahead = single.score > incumbent.score
    single.ahead_since = if is_ahead { single.ahead_since else now_ms } else { none }
  }

  waited = lanes.filter(lane => {
    @singles[lane].ahead_since is some(since) and now_ms - since >= @settings.hold_ms
  })

  winner = @strongest(waited) else return incumbent
  successor = @merge(winner, lanes)
  @changes.push(Change {
    time_ms: now_ms,
    ahead_since_ms: @singles[winner].ahead_since else panic("it has waited"),
    from: @pulse_of(incumbent),
    to: @pulse_of(successor),
  })

  for edit single in @singles { single.ahead_since = none }
  successor
}

fn Plain.replan(edit self, now_ms: Int, phase: F64, period_ms: F64) {
  was_due = @next_tap(now_ms) is some(tap) and F64(tap - now_ms) < period_ms / 4.0
  @taps.retain(tap => tap <= now_ms)
  due_ms = @dues_ms.get_or_insert(@taps.size, now_ms + whole(period_ms))
  if now_ms >= due_ms + whole(period_ms) { @taps.push(now_ms + 1) }
  var beat = -1
  while beat < @settings.coast_beats or @next_tap(now_ms) is none {
    beat += 1
    beat_ms = now_ms + whole((F64(beat) - phase) * period_ms)
    aim_ms = beat_ms - @settings.anticipation_ms
    beats_late = phase - F64(beat) + F64(@settings.anticipation_ms) / period_ms
    if aim_ms <= now_ms and not (was_due and beats_late < 0.25) { continue }
    time_ms = max(aim_ms, now_ms + 1)
    if @taps.last() is some(last) and time_ms - last < max(whole(period_ms / 2.0), 1) { continue }
    @taps.push(time_ms)
  }
}

pub fn Plain.next_tap(self, after_ms: Int) -> Int? { try @taps.first_where(tap => tap > after_ms) }

fn Plain.pulse_of(self, merged: Merged) -> Pulse {
  period_ms = 1.0 / F64(merged.rate)
  Pulse {
    period_ms,
    beat_ms: (@now_ms else 0) - whole(F64(merged.phase) * period_ms),
    score: F64(merged.score),
    oscillators: merged.members.size,
  }
}

fn Plain.are_twins(self, one: Merged, other: Merged) -> Bool {
  [a, b] = [@pulse_of(one), @pulse_of(other)].sorted_by(pulse => pulse.period_ms)
    else panic("there are two")
  apart_ms = F64((a.beat_ms - b.beat_ms).abs())
  b.period_ms - a.period_ms <= 0.05 * b.period_ms
    and (apart_ms <= 0.15 * b.period_ms or a.period_ms - apart_ms <= 0.15 * b.period_ms)
}

pub fn Plain.leader(self) -> Pulse? { @pulse_of(try @leading) }

pub fn Plain.rivals(self, count: Size) -> List<Rival> {
  var rest = @lanes(), listed = List<Merged>(), rivals = List<Rival>()
  if @leading is some(leader) {
    rest.retain(lane => not leader.members.has(lane))
    listed.push(leader)
  }

  while rivals.size < count and @strongest(rest) is some(center) {
    merged = @merge(center, rest)
    rest.retain(lane => not merged.members.has(lane))
    if listed.any(other => @are_twins(merged, other)) { continue }
    listed.push(merged)
    ahead_since_ms = merged.members.filter_map(lane => @singles[lane].ahead_since).min()
    rivals.push(Rival { pulse: @pulse_of(merged), ahead_since_ms })
  }

  rivals
}

pub fn Plain.report(self, listeners: [List<Int>], tolerance_ms: Int, rival_count: Size) -> Report {
  end_ms = (@now_ms else 0) + whole((@leader()?.period_ms else 0.0) / 2.0)
  taps = @taps.filter(tap => tap <= end_ms)
  Report {
    leader: @leader(),
    rivals: @rivals(rival_count),
    changes: @changes,
    taps,
    continuation: @taps.filter(tap => tap > end_ms),
    listeners: listeners.map(human => plain_agreement(taps, human, tolerance_ms)),
  }
}

fn distance(a: Int, b: Int) -> i128 {
  if a < b { i128(b) - a } else { i128(a) - b }
}

// Whether the second of some taps should have the first of the partners, in place of the first.
fn gives_way(taps: [Int], partners: [Int], tolerance_ms: Int) -> Bool {
  taps.size > 1
    and (partners.size == 1 or i128(partners[1]) - taps[1] > tolerance_ms)
    and distance(taps[1], partners[0]) < distance(taps[0], partners[0])
}

pub fn plain_agreement(predicted: [Int], human: [Int], tolerance_ms: Int) -> Agreement {
  var pairs = List<Pair>(), asynchrony_ms: i128 = 0, p = 0, h = 0
  while p < predicted.size and h < human.size {
    if distance(predicted[p], human[h]) > tolerance_ms {
      if predicted[p] < human[h] { p += 1 } else { h += 1 }
    } else if gives_way(human[h..], predicted[p..], tolerance_ms) {
      h += 1
    } else if gives_way(predicted[p..], human[h..], tolerance_ms) {
      p += 1
    } else {
      pairs.push(Pair { predicted_ms: predicted[p], human_ms: human[h] })
      asynchrony_ms += i128(human[h]) - predicted[p]
      p += 1
      h += 1
    }
  }

  matched = F64(pairs.size)
  Agreement {
    pairs,
    precision: matched / F64(max(predicted.size, 1)),
    recall: matched / F64(max(human.size, 1)),
    f_measure: 2.0 * matched / F64(max(predicted.size + human.size, 1)),
    mean_asynchrony_ms: if matched > 0.0 { F64(asynchrony_ms) / matched } else { none },
  }
}
