// Chords on a beat that sways, and on one that doesn't.

import entrain { Note, listen }
import ./checks { expect_near }
import ./music { chords, playing, tapping }

// How the beats are played. Each has a four-note chord, and a note at each of these later quarters.
data Rhythm { quarters: List<Int>, roll_ms: Int = 0, rests_every_fourth: Bool = false }

// Plays 64 beats that repeat these lengths. The last 59 have to be tapped, with no change of mind.
fn expect_followed(lengths_ms: [Int], rhythm: Rhythm) {
  var notes = List<Note>(), beats = List<Int>(), beat_ms = 0
  for beat in 0..64 {
    length_ms = lengths_ms[beat % lengths_ms.size]
    if not (rhythm.rests_every_fourth and beat % 4 == 3) {
      notes.append(chords([Note { time_ms: beat_ms }], 4, rhythm.roll_ms))
      for quarter in rhythm.quarters {
        notes.push(Note { time_ms: beat_ms + quarter * length_ms / 4 })
      }
    }

    beats.push(beat_ms)
    beat_ms += length_ms
  }

  report = listen(notes, [beats[5..].list()])
  expect report.changes.is_empty() and report.listeners[0].f_measure >= 0.95
}

const gentle_sway = [500, 520, 540, 560, 540, 520, 500, 480, 460, 440, 460, 480]

test "a dotted rhythm is followed as it sways, whether its chords are struck or rolled" {
  expect_followed(gentle_sway, Rhythm { quarters: [3], roll_ms: each(0, 5) })
}

test "a slow dotted rhythm is followed as it sways" {
  lengths_ms = [700, 725, 750, 775, 750, 725, 700, 675, 650, 625, 650, 675]
  expect_followed(lengths_ms, Rhythm { quarters: [3] })
}

test "swaying eighths are followed across their rests" {
  expect_followed(gentle_sway, Rhythm { quarters: [2], rests_every_fourth: true })
}

test "bare chords are followed across their rests, through a deep sway" {
  lengths_ms = [500, 525, 550, 575, 600, 575, 550, 525, 500, 475, 450, 425, 400, 425, 450, 475]
  expect_followed(lengths_ms, Rhythm { quarters: [], rests_every_fourth: true })
}

test "chords among sixteenths are followed through a deep sway" {
  lengths_ms = [600, 630, 660, 690, 720, 690, 660, 630, 600, 570, 540, 510, 480, 510, 540, 570]
  expect_followed(lengths_ms, Rhythm { quarters: [1, 2, 3] })
}

test "a rolled chord is tapped at its start" {
  taps = listen(chords(playing(0, 14_500, 500), 6, 8)).taps.filter(tap => tap > 4750)
  expect_near(taps, tapping(5000, 14_500, 500), 3)
}

test "a grace note isn't taken for its chord's start" {
  notes = playing(0, 14_500, 500).flat_map(note => {
    [Note { time_ms: note.time_ms - 35, strength: 0.3 }, note].list()
  })

  taps = listen(notes).taps.filter(tap => tap > 4750)
  expect_near(taps, tapping(5000, 14_500, 500), 3)
}

// A chord that pulled too well would let an oscillator of the wrong tempo stay on the beat.
test "steady chords are heard at their own tempo, with no change of mind" {
  set_time_limit(120s)
  (size, roll_ms) = each((4, 0), (4, 4), (10, 0), (10, 4))
  for period_ms in 345..=900 by 5 {
    report = listen(chords(playing(0, 39 * period_ms, period_ms), size, roll_ms))
    expect report.changes.all(change => change.time_ms <= 10 * period_ms)
    expect ((report.leader?.period_ms else 0.0) / F64(period_ms)).is_near(1.0, 0.03)
  }
}
