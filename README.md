# entrain
A package that lets hundreds of adaptive oscillators fall into step with a rhythm, and predicts where listeners will tap and when they will change their minds.

Add it with `stet add PATH_TO_THIS_FOLDER lab/entrain`. All times are whole milliseconds.

```stet
import lab/entrain { Note, Settings, Tracker }

fn main() {
  // Eighth notes, with every other one accented. Strengths can be on any scale.
  notes = List.filled_by(40, n => {
    Note { time_ms: n * 250, strength: if n % 2 == 0 { 100.0 } else { 60.0 } }
  })

  // A whole piece at once, with a list of taps for each listener.
  listener = List.filled_by(15, beat => 2480 + beat * 500)
  report = entrain.listen(notes, [listener], Settings { hold_ms: 2000 })
  if report.leader is some(pulse) { Console.print("a beat every {pulse.period_ms.round()} ms") }
  Console.print("{report.taps.size} taps, F-measure {report.listeners[0].f_measure.to_fixed(2)}")

  // Or a note at a time, as the music unfolds.
  var tracker = Tracker.new()
  for note in notes { tracker.hear(note) }
  if tracker.next_tap(9750) is some(tap) { Console.print("the next tap is at {tap} ms") }
}
```

For a demo in which the model changes its mind, run `stet build demo/main.stet -o tmp/demo && tmp/demo`.

| Call | What it gives |
|-|-|
| `listen(notes, listeners, settings)` | The leading pulse, its rivals, each change of mind, the predicted taps and how well they match each listener |
| `Tracker.new(settings)`, `hear(note)` | The same model, a note at a time. Read it with `leader()`, `rivals(count)`, `changes`, `taps()` and `next_tap(after_ms)` |
| `compare(predicted, listeners, tolerance_ms)` | For each listener: the matched pairs, precision, recall, F-measure and mean asynchrony. The usual tolerance is 70 ms |
| `spread(count, first_ms, last_ms)` | Oscillators for the settings. You can also list your own, each with a period, a willingness and a phase |

| Setting | Default | Meaning |
|-|-|-|
| `hold_ms` | 1500 | How long a rival has to stay ahead to take the lead |
| `warm_up_ms` | 2000 | How long the model listens before it picks its first pulse |
| `memory_ms` | 3000 | The half-life of a note's evidence |
| `preferred_period_ms` | 550 | The tempo that wins when others fit as well |
| `coast_beats` | 8 | How many beats are forecast after each note, and so tapped in a silence |
| `oscillators` | `spread(512, 250.0, 1500.0)` | The bank |

A note is refused with `BadNote` if it's earlier than the last one that sounded, more than 2^53 ms from 0, or of a strength that's negative or not finite. Taps that aren't strictly increasing are refused with `TapOutOfOrder`.

## The model
A note within a quarter of a beat of an oscillator's own pulls its phase and its tempo toward the note. The pull is stronger for a louder note and a more willing oscillator. The note also adds to that oscillator's score, by how near it fell and how appealing the tempo is. Oscillators within 5% in tempo and 15% of a beat in phase merge into a pulse, which has the score of its best member. The leading pulse follows its own best member from note to note, until an oscillator outside it has outscored it at every note for `hold_ms`.

The constants were tuned on generated performances, and haven't been fitted to human taps. On those in tests/listening.tests with beats of 480 to 750 ms, the mean F-measure against the intended beat is 0.96 with accents, 0.88 without, 0.96 when speeding up and 0.91 with a 5% sway. Deeper rubato tends to show up as changes of mind.

A beat that's far from `preferred_period_ms` is usually tapped at half or double time, and a fast one with no accents is often missed. So set the preference near the tempo that you expect. These are the mean F-measures, with accents and without:

| Beat | Usual preference | Preference in the middle of the range |
|-|-|-|
| 250 to 350 ms | 0.59, 0.35 | 0.97, 0.88 |
| 350 to 480 ms | 0.94, 0.64 | 0.97, 0.90 |
| 750 to 1,000 ms | 0.72, 0.66 | 0.95, 0.85 |
| 1,000 to 1,500 ms | 0.65, 0.65 | 0.91, 0.81 |

## Speed
With 512 oscillators, `listen` takes 0.2 to 0.35 µs a note on one core with AVX-512, and 0.35 to 0.5 µs with AVX2. To measure that, build and run bench/main.stet.

bench/study.stet is a lab's study: 200 three-minute pieces, each scored against 30 listeners under 25 settings, and then heard five times a note at a time. It takes about 2.1 s with AVX-512, in under 1 MB of memory.

A call uses one core. To use more, give each its own pieces, as in `parallel.map(pieces, piece => entrain.listen(piece.notes, piece.listeners))`.

## What's proved
These hold for every call that returns.
- Whatever is played from some time on, a tracker's taps up to and including that time stay as they were predicted.
- Predicted taps are strictly increasing whole milliseconds.
- Each matched pair is a real predicted tap and a real human tap within the tolerance, and no tap is in two pairs.
- In a tracker, the lead only passes to an oscillator that was reported as ahead in every round of the contest for at least `hold_ms`, and that's recorded as a change. Otherwise the leader stays with the oscillator that was picked as its best. Working out which oscillators agree and which is best, and holding a round at each note with those that are ahead, are only tested.
- A tracker refuses exactly the bad notes described above, and a refusal changes nothing. `compare` refuses exactly the taps that aren't strictly increasing.

## What's only tested
- Every answer is exactly that of a plain version in tests/plain.tests, which runs one oscillator at a time.
- The model finds the beat, follows gradual changes of tempo, and neither drops nor doubles a tap when a note moves the beat.
- Past changes of mind don't depend on later notes.
- `listen` reports and refuses what a tracker would. It takes its notes in batches, so the proofs about a tracker don't cover it. Those about rising taps and matched pairs do.
- Matching makes as many pairs as there can be, and its scores are right.
- Extreme times, strengths and settings don't cause a panic. Overflow and the ranges of settings are checked at run time.
