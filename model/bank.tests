import random
import ./oscillator { spread }

// The plain version: one oscillator at a time, with no rows and no spare lanes.
data Single { phase: F32, rate: F32, home: F32, home_ms: F32, willingness: F32, score: F32 }

fn plain_bank(oscillators: [Oscillator]) -> List<Single> {
  oscillators.map(each => {
    rate = F32(1.0 / each.period_ms)
    Single {
      phase: F32(each.phase) - F32(each.phase).round_half_even(),
      rate,
      home: rate,
      home_ms: F32(each.period_ms),
      willingness: F32(each.willingness),
      score: 0.0,
    }
  })
}

fn Single.hear(edit self, nudge: Nudge) {
  @phase += nudge.gap_ms * @rate
  @phase -= @phase.round_half_even()
  distance = @phase.abs() * max(4.0, @home_ms * (1.0 / nudge.reach_ms))
  nearness = if distance < 1.0 { 1.0 - distance * distance } else { 0.0 }
  fit = nudge.weight * nearness * nearness
  pull = fit * (@phase * nudge.grip)
  @phase -= (0.3 + 0.6 * @willingness) * pull

  drift = (@home - @rate) * (min(nudge.gap_ms, 1000.0) * 0.000_05)
  @rate = @rate * (1.0 - (0.02 + 1.3 * @willingness) * pull) + drift
  @rate = @rate.clamp(@home * F32(2.0 / 3.0), @home * 1.5)

  speed = @rate * 550.0
  @score =
    @score * nudge.retained + fit * (speed.sqrt() / (speed + 1.5 * (speed - 1.0) * (speed - 1.0)))
}

// What a bank keeps of an oscillator. It has the two gains in place of the willingness.
data State { phase: F32, rate: F32, home: F32, gains: (F32, F32), score: F32 }

fn Single.state(self) -> State {
  gains = (0.3 + 0.6 * @willingness, 0.02 + 1.3 * @willingness)
  State { phase: @phase, rate: @rate, home: @home, gains, score: @score }
}

fn Bank.single(self, lane: Size) -> State {
  row = @rows[lane / width]
  k = lane % width
  gains = (row.phase_gain[k], row.rate_gain[k])
  State {
    phase: row.phase[k],
    rate: row.rate[k],
    home: row.home_rate[k],
    gains,
    score: row.score[k],
  }
}

// Plays the same random notes, with chords and silences, to a bank and to the plain version.
fn after_random_notes(count: Size, seed: Int) -> (Bank, List<Single>) {
  oscillators = spread(count, 400.0, 700.0)
  var bank = Bank.new(oscillators), plain = plain_bank(oscillators), rng = random.new(seed)
  var stances = bank.blank_stances()
  for _ in 0..rng.below(60) {
    gap_ms = [0, 250, 500, rng.below(900), rng.below(9000)][rng.below(5)]
    nudge = Nudge {
      gap_ms: F32(gap_ms),
      retained: F32(rng.float()),
      weight: F32(rng.float()),
      grip: F32(rng.float()),
      reach_ms: F32(rng.between(60, 300)),
    }

    bank.hear(nudge, 550.0, edit stances)
    for edit single in plain { single.hear(nudge) }
  }

  (bank, plain)
}

test "every lane does exactly what the plain version does" (count: u8, seed: Int) {
  (bank, plain) = after_random_notes(count, seed)
  for lane, single in plain { expect bank.single(lane) == single.state() }
  for lane in count..bank.rows.size * width { expect bank.single(lane).score == 0.0 }
}

// Returns an oscillator that starts at 500 ms, after notes with these gaps before them.
fn after_gaps(willingness: F64, gaps_ms: [F32]) -> State {
  var bank = Bank.new([Oscillator { period_ms: 500.0, willingness }])
  var stances = bank.blank_stances()
  for gap_ms in gaps_ms {
    bank.hear(Nudge { gap_ms, retained: 0.9, weight: 1.0 }, 550.0, edit stances)
  }

  bank.single(0)
}

test "a late note slows an oscillator, and an early one hurries it" {
  late = after_gaps(0.5, [530.0])
  expect late.rate < late.home and 0.0 < late.phase < 0.06
  early = after_gaps(0.5, [470.0])
  expect early.rate > early.home and -0.06 < early.phase < 0.0
}

test "a note that's halfway between beats pulls nothing, and is no evidence" {
  offbeat = after_gaps(1.0, [250.0])
  expect offbeat.rate == offbeat.home and offbeat.score == 0.0
}

test "a willing oscillator takes up a new tempo, and a stubborn one doesn't" {
  gaps_ms = List.filled(40, F32(550.0))
  expect (1.0 / after_gaps(1.0, gaps_ms).rate).is_near(550.0, 3.0)
  expect (1.0 / after_gaps(0.0, gaps_ms).rate).is_near(500.0, 10.0)
}

test "a drum roll can't bring an oscillator to a halt" {
  expect (1.0 / after_gaps(1.0, List.filled(2000, F32(5.0))).rate).is_near(750.0, 0.01)
}

// How far one phase is past another, the short way round.
fn phase_offset(phase: F32, from: F32) -> F32 {
  offset = phase - from
  if offset > 0.5 { offset - 1.0 } else if offset < -0.5 { offset + 1.0 } else { offset }
}

fn lanes_where(plain: [Single], passes: fn(Single) -> Bool) -> List<Size> {
  var lanes = List<Size>()
  for lane, single in plain {
    if passes(single) { lanes.push(lane) }
  }

  lanes
}

fn plain_members(plain: [Single], center: Single) -> List<Size> {
  lanes_where(plain, single => {
    phase_offset(single.phase, center.phase).abs() < 0.15
      and (single.rate - center.rate).abs() < 0.05 * center.rate
  })
}

test "a group is the weighted average of the oscillators that agree" (count: u8, seed: Int) {
  (bank, plain) = after_random_notes(Int(count) + 1, seed)
  center = seed.floor_mod(plain.size)
  members = plain_members(plain, plain[center])
  group = bank.merge(center)
  expect group.size == members.size and members.has(group.strongest)
  expect group.score == plain[group.strongest].score
  expect members.all(lane => plain[lane].score <= group.score)

  var votes = 0.0, phase = 0.0, rate = 0.0
  for lane in members {
    vote = F64(plain[lane].score).powi(4)
    votes += vote
    phase += vote * F64(phase_offset(plain[lane].phase, group.phase))
    rate += vote * F64(plain[lane].rate)
  }

  if votes > 1e-30 {
    expect (phase / votes).is_near(0.0, 1e-5)
    expect (rate / votes / F64(group.rate)).is_near(1.0, 1e-5)
  } else if votes == 0.0 {
    expect group.phase == plain[center].phase and group.rate == plain[center].rate
  }
}

test "oscillators on either side of the half beat merge there, and not on the beat" {
  var bank =
    Bank.new([0.46, 0.54].map(phase => Oscillator { period_ms: 500.0, willingness: 0.5, phase }))
  bank.rows[0].score[0] = 1.0
  bank.rows[0].score[1] = 1.0
  group = bank.merge(0)
  expect group.size == 2 and group.phase.abs().is_near(0.5, 1e-6)
}

test "the searches find the lanes that a plain search does" (count: u8, seed: Int) {
  (bank, plain) = after_random_notes(Int(count) + 1, seed)
  bar = plain[seed.floor_mod(plain.size)].score
  var above: List<Challenger> = [Challenger { lane: 7, score: 0.0 }]
  bank.find_above(bar, edit above)
  lanes = lanes_where(plain, single => single.score > bar)
  expect above == lanes.map(lane => Challenger { lane, score: plain[lane].score })
  expect bank.has_score_above(bar) == (lanes.size > 0)

  top = plain.map(single => single.score).max() else panic("there's an oscillator")
  expect bank.remainder(none).strongest()
    == lanes_where(plain, single => single.score == top and top > 0.0).first()
}

test "a removed group's oscillators are in no later group" (count: u8, seed: Int) {
  (bank, plain) = after_random_notes(count, seed)
  var rest = bank.remainder(none), taken = List<Size>()
  while rest.take_group(bank) is some(group) {
    Group { center, size, .. } = group
    members = List.filled_by(count, lane => Size(lane)).filter(lane => rest.is_in_last_group(lane))
    expect members == plain_members(plain, plain[center]).filter(lane => not taken.has(lane))
    expect members.size == size
    taken.extend(members)
  }

  expect taken.size <= count
    and lanes_where(plain, single => single.score > 0.0).all(lane => taken.has(lane))
}
