import random
import ./oscillator { spread }

// The plain version: one oscillator at a time, with no rows and no spare lanes.
data Single { phase: F32, rate: F32, home: F32, willingness: F32, evidence: F32, score: F32 }

fn plain_bank(oscillators: [Oscillator]) -> List<Single> {
  oscillators.map(each => {
    rate = F32(1.0 / each.period_ms)
    Single {
      phase: F32(each.phase) - F32(each.phase).round_half_even(),
      rate,
      home: rate,
      willingness: F32(each.willingness),
      evidence: 0.0,
      score: 0.0,
    }
  })
}

fn Single.hear(edit self, nudge: Nudge) {
  @phase += nudge.gap_ms * @rate
  @phase -= @phase.round_half_even()
  nearness = if @phase.abs() < 0.25 { 1.0 - 16.0 * @phase * @phase } else { 0.0 }
  fit = nudge.weight * nearness * nearness
  pull = fit * @phase
  @phase -= (0.3 + 0.6 * @willingness) * pull

  drift = (@home - @rate) * (min(nudge.gap_ms, 1000.0) * 0.000_05)
  @rate = @rate * (1.0 - (0.02 + 1.3 * @willingness) * pull) + drift
  @rate = @rate.clamp(@home * F32(2.0 / 3.0), @home * 1.5)

  @evidence = @evidence * nudge.retained + fit
  speed = @rate * 550.0
  @score = @evidence * (speed.sqrt() / (speed + 1.5 * (speed - 1.0) * (speed - 1.0)))
}

fn Bank.single(self, lane: Size) -> Single {
  row = @rows[lane / width]
  k = lane % width
  Single {
    phase: row.phase[k],
    rate: row.rate[k],
    home: row.home_rate[k],
    willingness: row.willingness[k],
    evidence: row.evidence[k],
    score: row.score[k],
  }
}

// Plays the same random notes, with chords and silences, to a bank and to the plain version.
fn after_random_notes(count: Size, seed: Int) -> (Bank, List<Single>) {
  oscillators = spread(count, 400.0, 700.0)
  var bank = Bank.new(oscillators, 550.0), plain = plain_bank(oscillators), rng = random.new(seed)
  for _ in 0..rng.below(60) {
    gap_ms = [0, 250, 500, rng.below(900), rng.below(9000)][rng.below(5)]
    nudge = Nudge { gap_ms: F32(gap_ms), retained: F32(rng.float()), weight: F32(rng.float()) }
    bank.hear(nudge)
    for edit single in plain { single.hear(nudge) }
  }

  (bank, plain)
}

test "every lane does exactly what the plain version does" (count: u8, seed: Int) {
  (bank, plain) = after_random_notes(count, seed)
  for lane, single in plain { expect bank.single(lane) == single }
  for lane in count..bank.rows.size * width { expect bank.single(lane).score == 0.0 }
}

// Returns an oscillator that starts at 500 ms, after notes with these gaps before them.
fn after_gaps(willingness: F64, gaps_ms: [F32]) -> Single {
  var bank = Bank.new([Oscillator { period_ms: 500.0, willingness }], 550.0)
  for gap_ms in gaps_ms { bank.hear(Nudge { gap_ms, retained: 0.9, weight: 1.0 }) }
  bank.single(0)
}

test "a late note slows an oscillator, and an early one hurries it" {
  late = after_gaps(0.5, [530.0])
  expect late.rate < late.home and 0.0 < late.phase < 0.06
  early = after_gaps(0.5, [470.0])
  expect early.rate > early.home and -0.06 < early.phase < 0.0
}

test "a note that's halfway between beats pulls nothing, and is no evidence" {
  offbeat = after_gaps(1.0, [250.0])
  expect offbeat.rate == offbeat.home and offbeat.evidence == 0.0
}

test "a willing oscillator takes up a new tempo, and a stubborn one doesn't" {
  gaps_ms = List.filled(40, F32(550.0))
  expect (1.0 / after_gaps(1.0, gaps_ms).rate).is_near(550.0, 3.0)
  expect (1.0 / after_gaps(0.0, gaps_ms).rate).is_near(500.0, 10.0)
}

test "a drum roll can't bring an oscillator to a halt" {
  expect (1.0 / after_gaps(1.0, List.filled(2000, F32(5.0))).rate).is_near(750.0, 0.01)
}
