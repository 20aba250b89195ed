// Chords on the beat, with a louder melody between them.

import entrain { Note, listen }
import random
import ./checks { are_tapped, expect_kept }
import ./music { chords, one_of, playing, tapping, together }

// A note of a melody, on one of the three sixteenths after a chord.
data Offbeat { step: Int, strength: F64 }

const rhythms: List<List<Int>> = [[1], [2], [3], [1, 2], [1, 3], [2, 3], [1, 2, 3]]

fn figure(steps: [Int], strength: F64) -> List<Offbeat> {
  steps.map(step => Offbeat { step, strength })
}

// Plays chords of strength 60 at all of the beats but the last. The figures follow them by turns.
fn accompanied(beats: [Int], size: Size, figures: [List<Offbeat>], roll_ms: Int = 0) -> List<Note> {
  var notes = List<Note>()
  for at in 0..beats.size - 1 {
    (beat_ms, length_ms) = (beats[at], beats[at + 1] - beats[at])
    notes.append(chords([Note { time_ms: beat_ms, strength: 60.0 }], size, roll_ms))
    for Offbeat { step, strength } in figures[at % figures.size] {
      notes.push(Note { time_ms: beat_ms + step * length_ms / 4, strength })
    }
  }

  notes
}

test "the taps stay on the chords when a melody enters a sixteenth after them" {
  notes = together(chords(playing(0, 50_000, 500, 70.0), 4), playing(10_125, 50_125, 500, 90.0))
  expect_kept(listen(notes), tapping(10_000, 50_000, 500))
}

test "the taps stay on the chords when a melody has the first and last sixteenths after them" {
  melody = playing(12_150, 47_850, 300, 100.0)
  notes = together(chords(playing(0, 47_400, 600, 80.0), 6), melody)
  expect_kept(listen(notes), tapping(12_000, 47_400, 600))
}

test "the taps find struck or rolled chords under a melody that's there from the start" {
  (period_ms, last_ms, size, roll_ms) = each((500, 29_500, 3, 0), (480, 37_920, 4, 5))
  beats = tapping(0, last_ms + period_ms, period_ms)
  notes = accompanied(beats, size, [figure([1, 2, 3], 80.0)], roll_ms)
  expect_kept(listen(notes), tapping(10 * period_ms, last_ms, period_ms))
}

// Plays 60 steady beats, and a melody that's within README.md's limit. Its rhythm and its strength
// are each either fixed or drawn as it goes.
fn any_accompanied(edit rng: random.Rng) -> (List<Note>, List<Int>) {
  period_ms = rng.between(450, 600)
  (size, roll_ms) = (rng.between(3, 6), one_of(edit rng, [0, rng.below(8)]))
  (rhythm, is_repeated) = (rng.between(1, 7), rng.chance(0.7))
  loudest = one_of(edit rng, [80.0, 80.0 - 10.0 * rng.float(), 80.0 * rng.float()])
  unevenness = one_of(edit rng, [0.0, 0.0, 0.3])
  var figures = List.filled(one_of(edit rng, [0, rng.below(30)]), List<Offbeat>())
  while figures.size < 60 {
    sixteenths = if is_repeated { rhythm } else { rng.below(8) }
    steps = [1, 2, 3].filter(step => (sixteenths >> (step - 1)) & 1 == 1)
    figures.push(steps.map(step => {
      Offbeat { step, strength: loudest * (1.0 - unevenness * rng.float()) }
    }))
  }

  beats = tapping(0, 60 * period_ms, period_ms)
  (accompanied(beats, size, figures, roll_ms), beats[..60].list())
}

test "in 99 in 100 pieces, chords under a melody each have a tap after the first 15" {
  set_time_limit(120s)
  var rng = random.new(0), kept = 0
  for _ in 0..1000 {
    (notes, beats) = any_accompanied(edit rng)
    kept += Int(are_tapped(beats[15..], notes))
  }

  expect kept >= 990
}

test "chords of each size keep the taps under each rhythm of a melody that's 4/3 as strong" {
  set_time_limit(120s)
  (size, steps) = (each(3..=6), each(rhythms))
  var lost = 0
  for period_ms in 450..=600 {
    beats = tapping(0, 40 * period_ms, period_ms)
    lost += Int(not are_tapped(beats[15..40], accompanied(beats, size, [figure(steps, 80.0)])))
  }

  expect lost <= 1
}

// The old beat then falls on the melody now and then, and mustn't stay there.
test "in 95 in 100 pieces, chords under a melody regain the taps within 20 beats of a new tempo" {
  set_time_limit(120s)
  var rng = random.new(0), kept = 0
  for _ in 0..400 {
    (old_ms, new_ms) = (rng.between(450, 600), rng.between(450, 600))
    beats = tapping(-30 * old_ms, -old_ms, old_ms) + tapping(0, 40 * new_ms, new_ms)
    (size, steps) = (rng.between(3, 6), rhythms[rng.below(rhythms.size)])
    notes = accompanied(beats, size, [figure(steps, 80.0)])
    kept += Int(are_tapped(beats[50..70], notes))
  }

  expect kept >= 380
}

// Returns the times of 81 beats, whose length sways by this share.
fn swaying(period_ms: Int, sway: F64) -> List<Int> {
  var time_ms = 0.0
  List.filled_by(81, beat => {
    time_ms += F64(period_ms) * (1.0 + sway * (F64(beat) * 0.4).sin())
    time_ms.to_int() else panic("it's finite")
  })
}

test "swaying chords are followed when a melody comes both just after and just before them" {
  beats = swaying(each(480, 500, 550), 0.1)
  expect are_tapped(beats[15..80], accompanied(beats, 4, [figure([1, 3], 70.0)]))
}

test "in 99 in 100 pieces, chords under a melody are followed through a sway of up to 10%" {
  set_time_limit(120s)
  var rng = random.new(0), kept = 0
  for _ in 0..500 {
    beats = swaying(rng.between(450, 600), one_of(edit rng, [0.1, 0.1 * rng.float()]))
    strength = F64(one_of(edit rng, [80, rng.between(40, 80)]))
    (size, steps) = (rng.between(3, 6), rhythms[rng.below(rhythms.size)])
    notes = accompanied(beats, size, [figure(steps, strength)])
    kept += Int(are_tapped(beats[15..80], notes))
  }

  expect kept >= 495
}

test "chords keep the taps under a melody that's 1.4 times as strong, and lose them to a stronger" {
  (strength, beats) =
    each((98.0, tapping(10_000, 50_000, 500)), (99.0, tapping(20_125, 50_125, 500)))
  melody = playing(10_125, 50_125, 500, strength)
  expect_kept(listen(together(chords(playing(0, 50_000, 500, 70.0), 4), melody)), beats)
}

test "a much louder melody takes the taps if it's 150 ms after its chords, but not if it's 151" {
  (delay_ms, beats) = each((150, tapping(24_150, 47_550, 600)), (151, tapping(12_000, 47_400, 600)))
  melody = playing(12_000 + delay_ms, 47_400 + delay_ms, 600, 90.0)
  expect_kept(listen(together(chords(playing(0, 47_400, 600, 60.0), 4), melody)), beats)
}
