# entrain
This package predicts where listeners will tap along to a piece of music, and when they will change their minds about its beat. It's for a lab that has the time and strength of each note, and perhaps the taps of people who listened. It lets hundreds of adaptive oscillators fall into step with the notes as they unfold, taps along with the best of them, and says how well those taps match each listener's.

Add it with `stet add PATH_TO_THIS_FOLDER lab/entrain`. Before you choose your music, read [Limits](#limits).

## Terms
- A **note** has a time and a strength. All times are whole milliseconds, and strengths can be on any scale. A **chord** is a note and all that sound up to and including 40 ms after it.
- An **oscillator** keeps a beat of its own, which notes pull earlier or later. Its **period** is the time between its beats, and its **score** says how well they have fitted the recent notes. The **bank** is all of the oscillators.
- A **pulse** is one way of hearing the beat. It's a group of oscillators that agree on the tempo, and on where the beat falls.
- The **leader** is the pulse that the model taps to, and the other pulses are its **rivals**. The model picks its first leader after a **warm-up**, in which it only listens.
- The model makes a **change of mind** when a rival has outscored the leader for a chosen time, and takes its place. A listener makes one when their taps settle into another tempo, or another place in the beat.
- An **F-measure** says how well the model's taps match a listener's, from 0 for not at all to 1 for tap for tap.

## Comparing the model's taps with listeners'
Call `listen` with the notes of a piece, in order, and a list of taps for each listener.

```stet
import lab/entrain { Note, Settings }

fn main() {
  // Ten seconds of eighth notes, with every other one accented.
  notes = List.filled_by(40, n => {
    Note { time_ms: n * 250, strength: if n % 2 == 0 { 100.0 } else { 60.0 } }
  })

  // One listener, who joins in at the sixth accent and taps 20 ms early.
  listener = List.filled_by(15, beat => 2480 + beat * 500)

  report = entrain.listen(notes, [listener], Settings { hold_ms: 2000 })
  if report.leader is some(pulse) { Console.print("a beat every {pulse.period_ms.round()} ms") }

  agreement = report.listeners[0]
  Console.print("{report.taps.size} taps, and {agreement.pairs.size} match the listener's")
  Console.print("F-measure {agreement.f_measure.to_fixed(2)}")
}
```
It prints:
```text
a beat every 500 ms
16 taps, and 15 match the listener's
F-measure 0.97
```

A predicted tap and a listener's can be paired if they're within a tolerance, which is usually 70 ms, and no tap is in two pairs. Each listener's agreement has those `pairs`, and four figures:
- `precision` is the share of the predicted taps that are paired.
- `recall` is the share of the listener's taps that are paired. Any that they made during the warm-up count as missed, so you may want to leave those out.
- `f_measure` is the harmonic mean of those two.
- `mean_asynchrony_ms` is how long after the model the listener taps, on average. It's negative if they tap first.

The report also has the `leader` and its `rivals` as they stood at the last note, and the model's `changes` of mind. Its `taps` end half a beat after the last note. The later ones are its `continuation`, and aren't compared with listeners.

For a demo in which the model and its listeners change their minds, run `stet build demo/main.stet -o tmp/demo && tmp/demo`.

## Hearing a note at a time
A `Tracker` is the same model, for music that's still being played. Its leader outlasts any silence, so use a new one for each piece.

```stet
import lab/entrain { Note, Tracker }

fn main() {
  var tracker = Tracker.new()
  for beat in 0..20 { tracker.hear(Note { time_ms: beat * 500 }) }
  if tracker.next_tap(9750) is some(tap) { Console.print("the next tap is at {tap} ms") }
}
```
It prints:
```text
the next tap is at 10000 ms
```

## Calls and settings
| Call | What it gives |
|-|-|
| `listen(notes, listeners, settings)` | The leading pulse, its rivals, each change of mind, the predicted taps and how well they match each listener |
| `Tracker.new(settings)`, `hear(note)` | The same model, a note at a time. Read it with `leader()`, `rivals(count)`, `changes`, `taps()` and `next_tap(after_ms)` |
| `compare(predicted, listeners, tolerance_ms)` | For each listener: the matched pairs, precision, recall, F-measure and mean asynchrony. The usual tolerance is 70 ms. Keep it under half a beat, or a tap may be paired with the wrong beat, which skews the asynchrony |
| `find_changes(taps)` | Each change of mind in one listener's taps: its time, its fifth tap's time, and the old and new periods |
| `score_changes(notes, listeners, settings, rival_count, window_ms)` | The model's changes, and for each listener: their changes with what foresaw each, how many of the model's count, the pairs, the mean lag and the F-measure. Usually 3 rivals count, and the window is 5,000 ms |
| `spread(count, first_ms, last_ms)` | Oscillators for the settings. You can also list your own, each with a period, a willingness and a phase |

| Setting | Default | Meaning |
|-|-|-|
| `hold_ms` | 1500 | How long a rival has to stay ahead to take the lead |
| `warm_up_ms` | 2000 | How much music the model hears before it picks its first pulse. Long silences don't count |
| `memory_ms` | 3000 | The half-life of a note's evidence |
| `preferred_period_ms` | 550 | The tempo that wins when others fit as well |
| `coast_beats` | 8 | How many beats are forecast after each note, and so tapped in a silence. See [its limits](#early-taps-and-the-forecast) |
| `anticipation_ms` | 0 | How long before the leader's beat each tap is aimed, from 0 to 200. See [Tapping early](#tapping-early) |
| `oscillators` | `spread(512, 250.0, 1500.0)` | The bank |

A note is refused with `BadNote` if it's earlier than the last one that sounded, more than 2^53 ms from 0, or of a strength that's negative or not finite. Taps that aren't strictly increasing are refused with `TapOutOfOrder`.

## Tapping early
People tap a little ahead of the beat, and `anticipation_ms` lets the model do so too. It moves the taps, their continuation and `next_tap`, and listeners are compared with the earlier taps. Pulses, changes of mind and their scores stay as they are.

To choose it, take a listener's `mean_asynchrony_ms`, which is negative if they tap before the model, and subtract it from the anticipation that it was measured with. Round that, and keep it from 0 to 200. So a mean asynchrony of -40 calls for 40 if it was measured with 0, and for 80 if it was measured with 40.

Only paired taps count in that mean, so the usual tolerance understates a large lead, or finds no pairs at all. Measure it with a wider one, under half a beat. These means are for made-up listeners whose taps are uneven by 25 ms, on 200 performances with accents:

| Listener | Anticipation | Tolerance | Mean asynchrony | F-measure |
|-|-|-|-|-|
| On the beat | 0 | 70 | 3 | 0.96 |
| 60 ms early | 0 | 70 | -41 | 0.68 |
| 60 ms early | 0 | 150 | -56 | 0.98 |
| 60 ms early | 56 | 70 | -4 | 0.96 |

## Listeners' changes of mind
`find_changes` lists the changes of mind in a listener's taps. `score_changes` also says whether the model foresaw each one, and pairs them with the model's own.

```stet
import lab/entrain { Note }

fn main() {
  // The beat slows from 500 ms to 700, and a listener follows it at 13 s.
  notes = List.filled_by(50, n => Note { time_ms: if n < 20 { n * 500 } else { n * 700 - 3800 } })
  taps = List.filled_by(14, n => 3000 + n * 500) + List.filled_by(26, n => 13_000 + n * 700)

  for change in entrain.find_changes(taps) {
    Console.print("{change.old_period_ms} to {change.new_period_ms} ms at {change.time_ms}")
  }

  score = entrain.score_changes(notes, [taps]).listeners[0]
  if score.changes[0].foreseen_by is :rival(place) { Console.print("rival {place} foresaw it") }
  if score.mean_lag_ms is some(lag_ms) { Console.print("the lag is {lag_ms} ms") }
}
```
It prints:
```text
500 to 700 ms at 13000
rival 0 foresaw it
the lag is -1400 ms
```
Rivals count from 0, and the lag is negative because the listener changed 1.4 s before the model.

A listener has changed their mind when their taps stop being steady, and then five steady ones have a period over 1.2 times longer or shorter, or are over 30% of a period off the old beat. NOTES.md has the exact rules.

Two periods agree if the longer is at most 1.1 times the shorter. A pulse foresaw a change if, after the last note before it, that pulse's period agreed with the new one, and the change came within 20% of the pulse's period of one of its beats. The model's changes from a listener's first tap to their last are paired with that listener's as taps are, with the window as the tolerance.

## How the model hears
**Notes pull the oscillators.** A note within a quarter of a beat of an oscillator's own pulls its beat and its tempo toward the note. The pull is stronger for a louder note and a more willing oscillator. Every note of a chord pulls, toward the time at which the chord was struck. The note also adds to the oscillator's score, by how near it fell and how near the tempo is to the preferred one.

**Oscillators merge into pulses.** Those within 5% in tempo and 15% of a beat make one pulse, which has the score of its best member. Two pulses can still come out within those limits of each other, by the measure of the longer, and then they're *twins*. A twin of the leader or of a stronger rival isn't listed, and its place goes to the next pulse.

**The leader follows the music by small steps.** It follows its own best member from note to note, or its twin if that gets ahead. Neither is a change of mind. One chord moves its period by at most 10%, and its beat by at most 15% of that period. Only a change of mind moves it further, and that comes when an oscillator of another pulse has outscored it at every note for `hold_ms`.

**A pickup is taken back.** A *pickup* is a softer note or chord just before the beat. A chord is usually taken for one if the next begins within 150 ms, and has a note over 1.2 times as strong as any of its own. The model then undoes what the pickup did to the oscillators.

**A melody can look the same.** A chord on the beat may have a louder *melody* note just after it. So if the earlier chord is at least as strong in total, and the louder note is at most 1.4 times as strong as any of its own, whichever had the beat first keeps it. If neither did, the earlier chord does.

**A run keeps the beat that it finds.** A *run* is a series of equal notes or chords that are fast and evenly spaced. It can't settle which beat is meant, so if it fits the leader, only the notes on the leader's beats count. Among any fast notes, an oscillator only feels those that are nearest to its beat, and a chord with no accent pulls no more than one loud note.

## Limits
The constants were tuned on generated performances, and haven't been fitted to human taps. These limits are for the usual settings, unless they say otherwise.

### Tempo
On the performances in tests/listening.tests with beats of 480 to 750 ms, the mean F-measure against the intended beat is 0.96 with accents, 0.88 without, 0.96 when speeding up and 0.92 when the tempo sways by 5%. Against the made-up listeners of the study in bench/study.stet, it's 0.85 with the usual settings, and 0.83 over all 25 that it tries.

A beat that's far from `preferred_period_ms` is usually tapped at half or double time, and a fast one with no accents is often missed. So set the preference near the tempo that you expect. These are the mean F-measures, with accents and without:

| Beat | Usual preference | Preference in the middle of the range |
|-|-|-|
| 250 to 350 ms | 0.64, 0.43 | 0.97, 0.90 |
| 350 to 480 ms | 0.97, 0.76 | 0.98, 0.91 |
| 750 to 1,000 ms | 0.71, 0.66 | 0.95, 0.87 |
| 1,000 to 1,500 ms | 0.64, 0.64 | 0.92, 0.82 |

### Rubato
Chords are followed through deeper rubato than lone notes, in which a sway of over 5% tends to show up as changes of mind. These are the mean F-measures of 200 such performances with accents, rubato and four-note chords on the beat. The benchmark, in brackets, is this model before it had any limits on fast notes or on following.

| Chords | 10% sway | 15% sway |
|-|-|-|
| Struck together | 0.88 (0.89) | 0.77 (0.80) |
| Each note with its own time and strength | 0.91 (0.93) | 0.81 (0.85) |

### Pickups
Once a steady beat of 450 to 750 ms is found, pickups 75 to 125 ms early leave a tap within 60 ms of every beat. That's for lone pickups at most 80% as strong as their beats, and at most 70% where both are chords of up to four. A pickup isn't known for one until its beat has been tapped, so it still brings that tap a little early.

A pickup that's nearly as strong as its beat can take the taps with it, with no change recorded. So can a chord pickup that looks like a beat with a melody after it, if it's there from the start, or if the beat is lost among such pickups. For example, four-note chords 100 ms before each click take the taps from the start if they're 75% as strong, but not if they're 70%.

### Melodies
Chords keep the beat under a melody that's up to 4/3 as strong. Take equal chords of three to six notes on a steady beat of 450 to 600 ms, and lone notes on any of the three sixteenths after each, at most 4/3 as strong as one note of the chord. In 99 in 100 such pieces, every beat after the first 15 has a tap within 60 ms.

A melody that's over 1.4 times as strong, and within 150 ms of its chords, makes pickups of them and takes the taps, with no change recorded.

### Fast notes and runs
Equal notes or chords of up to six, at any even spacing from 60 to 250 ms, get a leader of 300 to 900 ms and are tapped to the end.

A beat of 345 to 900 ms is kept through a run that fits it and starts on the beat. The strengths have to be exactly equal, since any difference is heard as an accent. A run that enters off the beat is first heard as rubato, so it can put a tap or two off. The beat is kept through 99 in 100 such runs of chords, but is lost in about 1 in 7 of lone notes. Short runs that enter off the beat again and again often lose it too.

### The leader can drift with no change of mind
The leader's small steps can add up to another beat or tempo, however long `hold_ms` is. No change is recorded then, so `score_changes` has none to pair with a listener's. For example, take three-note chords every 500 ms. If from some point each is followed by another 375 ms later, the taps move to the added chords within 15 s, and stay a quarter of a beat early.

### Early taps and the forecast
An early tap doesn't peek, so a note between it and its beat is too late to correct it. The taps therefore aren't always exactly those of 0, moved earlier. On the study's pieces, with 40 or 200, at least 95% are within 30 ms of that. The forecast also ends that much sooner, so if `coast_beats` beats last little longer than the anticipation, raise it, or taps will be missed between notes.

`coast_beats` can't be used to mean "for ever". Each beat is stored, and planned again at each note that a tracker hears, so a huge number is slow and can run out of memory.

### Finding and pairing listeners' changes
A gradual change of tempo isn't a change of mind, and a sudden one by less than 1.24 times can be missed, even with perfect taps.

A listener's change can be paired with a farther change of the model's while a nearer one goes unpaired, which skews the mean lag. That's rare with the usual `hold_ms`, but commoner with a short one, so take care when you compare lags between holds.

These figures are from bench/limits.stet, and haven't been measured on people. Its made-up listeners start at a beat of 400 to 800 ms, miss 3% of their taps and add a stray one after 1%. There are 1,000 for each figure. A real change is found if one is listed within 5 s of it, with its new period right to 10%.

| Standard deviation of a tap | 15 ms | 25 ms | 40 ms |
|-|-|-|-|
| Changes to half or double time that are found | 98% | 97% | 92% |
| Changes of tempo by 3 to 2, either way | 99% | 99% | 97% |
| Changes of tempo by 4 to 3, either way | 99% | 97% | 92% |
| Shifts of half a beat | 79% | 73% | 53% |
| False changes in an hour of keeping one beat | 0.1 | 1.3 | 20.2 |

A shift is easily lost, since a missed or uneven tap near it can leave more than four periods between the steady fives, and then only their tempos are compared.

Some changes are foreseen by chance, and more rivals foresee more. So compare the share that's foreseen with these, which are for a random beat of 300 to 900 ms at a random time in the study's pieces.

| Rivals that count | 0 | 1 | 3 (usual) | 10 | 30 |
|-|-|-|-|-|-|
| Random beats that count as foreseen | 8% | 13% | 22% | 49% | 86% |

## Speed
With 512 oscillators, `listen` takes about 0.5 to 0.6 µs a note on one core with AVX-512, and 0.6 to 0.7 µs with AVX2. These figures are from the best runs on a busy, shared machine, and a quiet one may be twice as fast. To measure yours, build and run bench/main.stet.

bench/study.stet is a lab's study: 200 three-minute pieces, each scored against 30 listeners under 25 settings, and then heard five times a note at a time. It takes about 5 s with AVX-512, in under 1 MB of memory.

With the study's 30 listeners, `score_changes` takes about 1.1 times as long as `listen`, and at most twice as long on bare clicks, with a small bank or with every rival counted. If all 30 change at every fourth tap, it takes twice as long on the study's pieces, and three times on clicks. For such listeners, it can take more than that with a smaller bank, and over 20 times with every rival counted. bench/changes.stet measures these.

A call uses one core. To use more, give each its own pieces, as in `parallel.map(pieces, piece => entrain.listen(piece.notes, piece.listeners))`.

## What's proved
The compiler proves the rules below. They hold with any settings, for all calls that return, on pieces that a tracker gets through, so they don't rule out a panic. Most are stated on the calls in entrain.stet, and those about many notes are in proved.stet.

They don't say that the model finds the beat, or that there's ever a leader or a tap. How the oscillators move and are scored, and how a pulse's period, beat and score come from its members, are only tested.

These are proved of the model:
- **`listen` is a tracker.** Its leader, rivals, changes and taps (with the continuation) are exactly those of a tracker that hears the same notes one by one. So the rules on the model hold for both.
- **Nothing peeks.** Whatever is played from some time on, the taps up to and including that time stay as they were predicted, and so do the changes of mind before it.
- **A recorded change of mind waits.** The lead goes to the pulse around one oscillator, which has outscored the leader for at least `hold_ms`, at every note that sounded in that time. No oscillator stays ahead that long without a change being recorded. That the change's `from` pulse is the leader that lost is only tested.
- **Without a recorded change, the leader moves only by small steps.** These can add up to a different beat or tempo, however long `hold_ms` is, so `changes` doesn't list every way in which the pulse has moved.
  - After each note of a chord, the leader's period is within 10% of the one before that chord. Its beat is within 15% of that period, plus 2 ms, of one of the earlier leader's beats, unless the chord follows over 34 years of silence. If a leader is picked or changed during a chord, the rest of the chord is measured from it.
  - The leader is never lost. It's gathered around one oscillator, and passes only to one that was within 5% in tempo and 15% of a beat of that one at the note before, unless it has been outscored and another group of oscillators is its twin. That it then passes to that twin is only tested.
- **No rival is a twin of the leader or of another rival, and no change of mind is between twins.** The arithmetic that tells whether two pulses are twins is only tested, and so is that a twin's place goes to the next pulse.
- **Predicted taps are strictly increasing** whole milliseconds, and `next_tap` gives the first one after a time.
- **Taps are aimed at the leader's beats.** Each tap that's planned at a note comes `anticipation_ms` before one of those beats, or else 1 ms after that note. Which beats get a tap is only tested.
- **The anticipation moves only the taps.** With any two anticipations, `listen` gives the same leader, rivals and changes, and `score_changes` gives the same report.

These are proved of the comparison with listeners:
- **No tap is in two pairs.** Each pair is a real predicted tap and a real human tap within the tolerance. No other pairing has more pairs, but another may have nearer ones. Precision, recall, F-measure and mean asynchrony are those of the pairs.
- **A listener's changes are exactly those that NOTES.md defines.** Once a change's fifth tap is made, no later tap moves, alters or removes it. `score_changes` lists the same changes as `find_changes`.
- **What foresaw a change doesn't peek.** The leader and then its rivals are tried in order, as a tracker had them after the last note before the change, and the first that foresees it is named. So no note from the change's time on affects the answer. Whether one pulse foresees one change is only tested.
- **No change is in two pairs, and no other pairing has more.** Each pair is one of the listener's changes and one of the model's, within the window. The model's changes are those that `listen` gives, from the listener's first tap to their last, and several at one time count as one.

These are proved of bad input:
- **Exactly the bad notes described above are refused,** by a tracker, `listen` and `score_changes`. The refusal names the first bad note and something that's wrong with it, and leaves a tracker as it was.
- **Exactly the taps that aren't strictly increasing are refused,** by `compare`, `listen`, `find_changes` and `score_changes`.

## What's only tested
The rest is checked on fixed and randomly drawn pieces, so there may be others on which it doesn't hold.

- Every answer is exactly that of a plain version in tests/plain.tests, which runs one oscillator at a time. That covers the bank's arithmetic, how chords, pickups, melodies and runs are weighed and taken back, a pulse's members, score and averages, the rivals, passing to a twin, which of several waiting rivals wins, the warm-up, and where a report's taps end and its continuation begins.
- With an anticipation of 0, 300 drawn pieces get a fixed set of answers. With any other, steady clicks of 345 to 900 ms get the same forecast, only earlier, with no tap lost or doubled. Clicks that are closer than the anticipation are each still tapped, and early listeners are matched as the figures above say.
- Dividing every strength by the same number moves no tap.
- The first pulse comes after `warm_up_ms` of music, at any beat in the bank and however rests break it up.
- Fast notes or chords don't stall the tapping. That's tried at every spacing from 60 to 250 ms with every size of chord up to six, and on drawn rolls and clusters with any settings, where three beats never pass without a tap.
- A beat of 345 to 900 ms is kept through an even run that fits it and starts on the beat, whether its chords are struck or rolled, through short ones on every beat, and from any division of it to any other. Of 1,000 drawn runs of chords that enter off the beat, at least 990 keep it. Accents, or a run that doesn't fit, still move it, and within 12 s of a change in a run's speed, the taps are on its notes.
- Among chords of two to six notes, 80 to 250 ms apart, accents every 400 to 700 ms are tapped within 20 s, if the other chords are at most 75% as strong. Those over 650 ms apart may get a tap between them too. So are 99 in 100 drawn accents that are a chord of twice the size, or one added note that's louder.
- The model finds the beat, as well as the figures above say. It follows gradual changes of tempo, and neither drops nor doubles a tap when a note moves the beat by less than a quarter.
- A steady beat is kept through pickups within the limit above, also when they come and go, or the bar has a strong downbeat. So it is through chords of up to six that are 75% as strong as the beat's notes, if the beat was found before they began. Pickups that follow a louder note leave a tap on every beat too.
- Chords keep the beat under a melody within the limit above, whether they're struck or rolled, and whenever it enters. They're followed through a sway of up to 10% in 99 in 100 pieces. After a sudden change of tempo within that range, the taps are back on them within 20 beats in 95 in 100 pieces.
- Chords with rubato are followed to within 0.06 of the benchmark, and steady ones are heard at their own tempo. Music with no two notes within 40 ms gets a fixed set of answers on 200 drawn pieces.
- One note pulls an oscillator by less than 6.5% of a beat and 12% in tempo, apart from taking back a pickup or a run's first chords. With no change recorded, the leader is then within 15% of a beat and 5% in tempo of the oscillator that was its best or of a twin's that has outscored that, or has moved as far as it may. A change's old pulse keeps the limit on following too.
- Every score of changes is exactly that of a plain version in tests/plain_changes.tests. That covers whether a pulse foresees a change, whether two periods agree, how many of the model's changes count and which of several at one time, which of the largest pairings is chosen, the mean lag and the F-measure.
- Changes are found, falsely listed and foreseen by chance as often as the figures above say. With perfect taps, a sudden change of tempo by 1.24 times is found.
- Of two taps that could only have the same partner, the nearer one gets it.
- A refusal of taps says whose they are, and which one is out of order. If a note is bad too, the note is refused.
- Extreme times, strengths and settings don't cause a panic, apart from a `coast_beats` too large for memory. Overflow, indexes and the ranges of settings and of a pulse's phase and tempo are checked at run time.
