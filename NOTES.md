# Notes

## Open questions
None.

## Rules that must always hold
1. Nothing peeks ahead. A tap depends only on notes that sounded before it, and what foresaw a listener's change depends on no note at or after its time.
2. Predicted taps are whole milliseconds, and each is later than the one before.
3. Nothing is counted twice. No tap or change of mind, the model's or a listener's, is in two pairs, and no other pairing has more pairs.
4. The leading pulse changes only after a rival has stayed ahead of it for the chosen time.
5. With no change recorded, no chord moves the leader past the limit on following, with any settings. After each of its notes, the period is within 10% of the one before the chord, and the beat is within 15% of that period of one of the earlier leader's beats. Rounding may add 2 ms. If a leader is picked or changed during a chord, the rest of the chord is measured from it.
6. Fast notes or chords never stall the tapping. With the usual settings, equal notes or chords of up to six, at any even spacing from 60 to 250 ms, get a leader of 300 to 900 ms, and from the end of the warm-up 2 s never pass without a tap.
7. A beat of 345 to 900 ms that was already found is kept through an even run that fits it, however short, if the run starts on the beat and its strengths are exactly equal. The run may go from one division of the beat to another. It's also kept through 99 in 100 such runs of chords that don't start on it, where that's one run that goes on. Nothing is promised for a run of lone notes that doesn't, or for short runs that enter off the beat again and again.
8. Chords played with rubato are followed. On README.md's made-up performances with accents, beats of 480 to 750 ms and four-note chords on the beat, the mean F-measure is at most 0.06 below README.md's benchmark, with a sway of 10% and of 15%.
9. Bad input is refused with a reason, and leaves the model as it was.
10. Once the fifth tap of a listener's change is made, no later tap moves, alters or removes that change.
11. The anticipation changes no leader, rival or change of mind, and no score of changes.
12. With the usual settings, once a steady beat of 450 to 750 ms is found, pickups 75 to 125 ms early leave a tap within 60 ms of every beat. That's for lone pickups at most 80% as strong as their beats, and at most 70% where both are chords of up to four.
13. With any settings, no rival is a twin of the leader or of another rival, and no change of mind is between twins.
14. A melody doesn't take the taps from its chords. With the usual settings, take equal chords of three to six notes on a steady beat of 450 to 600 ms, and lone notes on any of the three sixteenths after each, at most 4/3 as strong as one note of the chord. In 99 in 100 such pieces, every beat after the first 15 has a tap within 60 ms.

## Other rules
These are the details that SPEC.md and README.md leave out.

### The lead
- Who is ahead is judged only when a note sounds, so the lead changes only at a note. A tie isn't ahead.
- If several rivals have waited long enough, the strongest wins. After a change, every rival's wait starts again.
- In the test for twins, beats on opposite sides of the latest note are compared a shorter period apart. A twin's oscillators are in no listed pulse.
- The leader passes to a twin that's ahead at once if that would be the first rival, or else when it would have won. That keeps rule 5's limit, and rivals that are still ahead keep their clocks.
- The first leader is the best pulse at the end of the warm-up. It isn't a change, and needn't wait for `hold_ms`.
- The warm-up leaves out any gap between notes that's longer than both `memory_ms` and the slowest beat that an oscillator can bend to (3 s with the usual settings). So notes that are all that far apart get no pulse.
- A chord moves the leader by at most 9% of its period and a tenth of a beat, which keeps it inside rule 5's limit. A beat that's less than 150 ms away is brought forward by at most 45 ms. If its oscillators have gone further, it catches up over the next chords. Following never holds it back by more than a third of the time that has passed.

### Notes, chords and oscillators
- A note's weight is the cube of its strength over the loudest recent one, which fades by `memory_ms`. A note of strength 0 is checked and then ignored.
- Strengths, and their sums and ratios, count as equal if they're within a billionth of each other.
- The notes of a chord are heard one after another, in the order given. None waits for the rest. Together they weigh no more than the heaviest so far for each 50 ms since the chord before, or than that one note if that's more.
- A chord is an accent from the first note that takes it past the total strength of the chord before, or that's stronger than any note of that one. Its limit on weight starts again at that note.
- If a note is over 1.25 times as strong as the rest of its chord so far, those were grace notes. It and the chord's later notes are felt at its time.
- A note pulls with all of its weight. But a chord that begins up to 275 ms after the one before pulls no more than one note of full weight, until it's an accent. One whose notes all weigh less than 0.73 pulls no more than that, unless it begins up to 275 ms after a chord with a stronger note than any of its own.
- An oscillator's starting period is from 10 ms to 1,000 s, and it can bend to between 2/3 and 3/2 of that.
- If a note would bend an oscillator past its fastest or slowest tempo, it only moves that oscillator's beat if it's the first of its chord.
- An oscillator feels a chord within a quarter of its beat, but no further off than 0.8 of the time since the chord before, or 60 ms if that's more. That distance grows and shrinks as its period bends.

### Pickups, melodies and runs
- A pickup is judged once, at the first note that's loud enough, and by that note's chord so far. Any softer notes that came first in that chord are taken back with it.
- The louder chord had the beat first if it begins within half the gap between the two of a beat of the leader from before them, and no chord in the 2 s before it was taken for a melody.
- An even run begins at the third of three chords whose gaps are up to 275 ms, and within a ratio of 1.25 of each other. The first two have the same total strength. An accent in it is heard as usual, and if its earlier notes counted for nothing, they count then, but don't pull.
- If a run's first chord wasn't in a run itself, its first two chords are taken back at the third, unless the first was a lone note off the beat. If the first was within half a step of the leader's beat, it's heard again, with the weight of the second.
- When chords are taken back, no oscillator keeps a higher score than it had before them, and one whose beat is over 3.7 of their steps long goes on as if they hadn't pulled it. Taps and changes that were made meanwhile stay.
- A run's mean step is that of its first four, and each later step moves it a quarter of the way to its own length.
- A run fits the leader if that's two or more of its mean steps long, to within a quarter of a step, and is 0.545 to 1.64 times `preferred_period_ms`. Then only the chord that's nearest to each beat counts, and the leader's tempo is the preferred one.

### Taps
- With an anticipation, a beat that's only found after its tap's time isn't tapped. The rules below go by the taps' own times.
- The anticipation doesn't change which beats are forecast, unless it leaves none of their taps after the note. Then the forecast goes on to the first beat that can be tapped.
- A tap is left out if it would come less than half a beat after the one before.
- If a tap was due within a quarter of a beat, and a note pulls it less than a quarter of a beat into the past, it's made 1 ms after that note. One that jumps there from further off isn't made.
- If changes of mind keep putting a tap off, as they can when `hold_ms` is less than a beat, it's made 1 ms after the first note at which it's a whole beat overdue. It was due a beat after the first note since the last tap.
- Of the pairings with the most pairs, the earliest taps that are close enough are paired, at any tolerance.
- If no taps match, precision, recall and F-measure are 0, even if both lists are empty.

### Listeners' changes of mind
- Five taps in a row have a period, which is a quarter of their span. They're steady if each of the middle three is within 15% of that period of where even spacing would put it. This limit and those below include their edges.
- An earlier five explain a later five if the longer period is at most 1.2 times the shorter, and the later five's first tap is a whole number of earlier periods from the earlier five's last tap, give or take 30% of one. After more than four of those periods, only the periods are compared.
- A listener's change is a steady five that the latest earlier steady five don't explain, if the five that start one tap earlier aren't steady. The first steady five are never one.
- If there's no leader yet, nobody foresaw a change.
- Several of the model's changes at one time count as the last of them.
- With the usual settings and count of rivals, and 30 listeners like the study's, scoring their changes takes at most three times as long as scoring their taps with `listen`.
- `find_changes` calls its listener 0 when it refuses their taps.
