// How the model is scored on listeners' changes of mind.

import entrain {
  BadNote, ChangePair, ChangeScore, Foreseer, Foresight, Note, Settings, TapOutOfOrder, listen,
  score_changes,
}
import random
import ./music { any_notes, any_settings, fickle_taps, one_of, playing, tapping }
import ./plain_changes { plain_report }

// The beat goes from 500 ms to 700 at 9,500, and the model follows at 14,400.
fn slowing() -> List<Note> { playing(0, 9500, 500) + playing(10_200, 30_500, 700) }

// A listener who taps its first tempo, and then these taps.
fn listener(from_ms: Int, to_ms: Int, period_ms: Int) -> List<Int> {
  tapping(3000, 9500, 500) + tapping(from_ms, to_ms, period_ms)
}

fn score(taps: List<Int>) -> ChangeScore { score_changes(slowing(), [taps]).listeners[0] }

fn pair(listener_ms: Int, periods_agree: Bool) -> ChangePair {
  ChangePair { model_ms: 14_400, listener_ms, periods_agree }
}

test "listeners who change before the model, with it and after it are each paired with it" {
  times = [13_000, 14_400, 15_100]
  report = score_changes(slowing(), times.map(time_ms => listener(time_ms, 30_500, 700)).list())
  expect report.changes.map(change => change.time_ms) == [14_400]
  expect report.changes[0].to.period_ms.is_near(700.0, 5.0)
  expect report.listeners.map(each => each.mean_lag_ms else 1.0) == [-1400.0, 0.0, 700.0]
  for at, each in report.listeners {
    [Foresight { change, .. }] = each.changes else panic("there's one change")
    expect (change.time_ms, change.old_period_ms, change.new_period_ms) == (times[at], 500.0, 700.0)
    expect each.pairs == [pair(times[at], true)] and each.f_measure == 1.0
  }
}

test "a change to double time is paired, but the periods don't agree" {
  expect score(listener(15_100, 30_500, 350)).pairs == [pair(15_100, false)]
}

test "changes are paired up to 5,000 ms apart, unless the caller chooses" {
  near = score(listener(19_400, 22_200, 700))
  expect near.pairs == [pair(19_400, true)] and near.mean_lag_ms == 5000.0

  taps = listener(19_401, 22_201, 700)
  far = score(taps)
  expect far.changes.size == 1 and far.pairs.is_empty()
  expect far.mean_lag_ms is none and far.f_measure == 0.0
  expect score_changes(slowing(), [taps], window_ms: 5001).listeners[0].f_measure == 1.0
}

test "the model's change counts against a steady listener, but only while they tap" {
  throughout = score(tapping(3000, 30_500, 500))
  expect throughout.changes.is_empty() and throughout.model_change_count == 1
  expect throughout.f_measure == 0.0

  elsewhere = score(each(tapping(3000, 9500, 500), tapping(14_401, 30_500, 700), [14_399], []))
  expect elsewhere.model_change_count == 0 and elsewhere.f_measure is none
}

test "a change at a listener's first tap or their last counts" {
  expect score(each([3000, 14_400].list(), [14_400, 20_000], [14_400])).model_change_count == 1
}

test "with no notes, a listener's change is missed" {
  expect score_changes([], [listener(13_000, 30_500, 700)]).listeners[0].f_measure == 0.0
}

test "bad notes and taps are refused as `listen` refuses them, notes first" {
  expect score_changes(slowing(), [[1, 2], [0, 500, 500]]) fails TapOutOfOrder {
    tapper: :listener(1),
    position: 2,
  }

  bad = each(
    Note { time_ms: 0 },
    Note { time_ms: 1 << 54 },
    Note { time_ms: 40_000, strength: -1.0 },
  )
  notes = slowing() + [bad, Note { time_ms: -1 }]
  _ = listen(notes, [[2, 2]]) catch BadNote(refusal) {
    _ = score_changes(notes, [[2, 2]]) catch BadNote(same) {
      expect same == refusal
      return
    }
  }

  panic("it should have been refused")
}

fn foreseers(taps: List<Int>, rival_count: Size = 3, notes: [Note] = slowing()) -> List<Foreseer> {
  report = score_changes(notes, [taps], rival_count: rival_count)
  report.listeners[0].changes.map(each => each.foreseen_by)
}

test "a change is foreseen by the first rival until that has led before it, and then by the leader" {
  for time_ms in [13_000, 14_400] {
    expect foreseers(listener(time_ms, 30_500, 700)) == [:rival(0)]
    expect foreseers(listener(time_ms, 30_500, 700), 0) == [:nobody]
  }

  for time_ms in [14_401, 15_100, 19_400, 19_401] {
    expect foreseers(listener(time_ms, time_ms + 2800, 700), each(0, 3)) == [:leader]
  }
}

test "the third rival foresees double time, unless fewer rivals count" {
  taps = listener(15_100, 30_500, 350)
  expect score(taps).changes.map(each => (each.change.time_ms, each.foreseen_by))
    == [(15_100, :rival(2))]
  expect foreseers(taps, 2) == [:nobody]
}

test "with no leader yet, nobody foresees a change, though there are pulses" {
  expect foreseers(tapping(-4000, 0, 1000) + tapping(2000, 4000, 500), 100) == [:nobody]
  expect foreseers(tapping(-4000, 0, 1000) + tapping(2500, 4500, 500), 100) == [:leader]
}

test "the last note's pulses foresee a change after it" {
  expect foreseers(listener(37_500, 40_300, 700)) == [:leader]
  expect foreseers(listener(37_850, 40_650, 700), 0) == [:nobody]
}

test "a silent note from after a change doesn't hide the notes before it" {
  var notes = slowing()
  notes.insert(10, Note { time_ms: 1 << 40, strength: 0.0 })
  expect foreseers(listener(15_100, 30_500, 700), 3, notes) == [:leader]
}

test "the furthest times don't overflow" {
  from_ms = each(-(1 << 53), (1 << 53) - 10_000)
  notes = playing(from_ms, from_ms + 9500, 500)
  (least, most) = (Int.min_value(), Int.max_value())
  taps = tapping(least, least + 400, 100)
    + tapping(least + 1000, least + 3000, 500)
    + tapping(most - 6000, most - 5600, 100)
    + tapping(most - 2000, most, 500)
  expect score_changes(notes, [taps], window_ms: most).listeners[0].changes.size == 3
}

data Study { notes: List<Note>, listeners: List<List<Int>>, settings: Settings, rival_count: Size }

fn any_study(edit rng: random.Rng) -> Study {
  settings = any_settings(edit rng, one_of(edit rng, [0, 1, 17, 40, 40]))
  notes = any_notes(edit rng, rng.below(200))
  listeners = List.filled_by(rng.below(5), _ => {
    from_ms = (rng.choice(notes)?.time_ms else 0) - 3000
    fickle_taps(edit rng, from_ms, rng.below(100), one_of(edit rng, [1, 10, 25]))
  })

  Study { notes, listeners, settings, rival_count: one_of(edit rng, [0, 1, 3, 1 << 56]) }
}

test "any piece gets the plain version's scores" (seed: Int) {
  var rng = random.new(seed)
  Study { notes, listeners, settings, rival_count } = any_study(edit rng)
  window_ms = one_of(edit rng, [0, 300, 5000, Int.max_value()])
  expect score_changes(notes, listeners, settings, rival_count, window_ms)
    == plain_report(notes, listeners, settings, rival_count, window_ms)
}

test "what foresaw a change depends on no note from its time on, or other listener" (seed: Int) {
  var rng = random.new(seed)
  Study { notes, listeners, settings, rival_count } = any_study(edit rng)
  for at, whole in score_changes(notes, listeners, settings, rival_count).listeners {
    for position, each in whole.changes {
      time_ms = each.change.time_ms
      var other = notes.filter(note => note.time_ms < time_ms)
      if time_ms.abs() < 1 << 53 { other.push(Note { time_ms, strength: 1000.0 }) }
      alone = score_changes(other, [listeners[at]], settings, rival_count).listeners[0]
      expect alone.changes[position] == each
    }
  }
}
