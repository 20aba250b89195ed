// Plays a drum pattern whose accents turn from twos to threes, and compares the model's taps and
// changes of mind with those of three made-up listeners.

import entrain { ChangeScore, Foresight, Note, Pulse }

const step_ms = 220

// There's a character for each step. X is a loud note, and x is a soft one.
const pattern = "Xx".repeat(15) + "Xxx".repeat(17)

fn notes() -> List<Note> {
  List.filled_by(pattern.size, step => {
    Note { time_ms: step * step_ms, strength: if pattern[step] == 'X' { 100.0 } else { 60.0 } }
  })
}

// Taps once in so many steps, and a little early, as people do.
fn tapping(from: Int, to: Int, steps: Int) -> List<Int> {
  List.filled_by((to - from).ceil_div(steps), beat => (from + beat * steps) * step_ms - 25)
}

// Draws a mark under the step that's nearest to each time.
fn timeline(name: Str, times_ms: [Int], mark: Str) -> Text {
  steps = times_ms.map(time_ms => (time_ms + step_ms / 2) / step_ms)
  marks = List.filled_by(pattern.size, step => if steps.has(step) { mark } else { " " })
  "{name.pad_end(8)}{marks.join("").trim_end()}"
}

fn describe(pulse: Pulse) -> Text {
  beats = "every {pulse.period_ms.to_fixed(0)} ms, with a beat at {seconds(pulse.beat_ms)}"
  "{beats}: score {pulse.score.to_fixed(1)}, from {pulse.oscillators} oscillators"
}

fn seconds(time_ms: Int) -> Text { "{(F64(time_ms) / 1000.0).to_fixed(1)} s" }

fn describe_change(foresight: Foresight) -> Text {
  change = foresight.change
  periods = "from {change.old_period_ms.to_fixed(0)} to {change.new_period_ms.to_fixed(0)} ms"
  foreseer = match foresight.foreseen_by {
    :leader => "the leader"
    :rival(place) => "rival {place + 1}"
    :nobody => "nobody"
  }

  "changed {periods} at {seconds(change.time_ms)}, which {foreseer} foresaw"
}

fn describe_score(score: ChangeScore) -> Text {
  f_measure = score.f_measure else return "no changes to score"
  paired = "paired with {score.pairs.size} of the model's {score.model_change_count}"
  lag = if score.mean_lag_ms is some(lag_ms) { ", mean lag {lag_ms.to_fixed(0)} ms" } else { "" }
  "{paired}, F-measure of changes {f_measure.to_fixed(2)}{lag}"
}

fn main() {
  // They differ in when they change their minds.
  names = ["quick", "slow", "never"]
  listeners = [
    tapping(10, 36, 2) + tapping(36, pattern.size, 3),
    tapping(10, 54, 2) + tapping(54, pattern.size, 3),
    tapping(10, pattern.size, 2),
  ]

  settings = entrain.Settings { hold_ms: 1500 }
  report = entrain.listen(notes(), listeners, settings)
  scores = entrain.score_changes(notes(), listeners, settings).listeners

  Console.print("notes   {pattern}")
  Console.print(timeline("model", report.taps, "|"))
  Console.print(timeline("change", report.changes.map(change => change.time_ms), "^"))
  for index, taps in listeners {
    Console.print(timeline(names[index], taps, "|"))
    times_ms = entrain.find_changes(taps).map(change => change.time_ms)
    if not times_ms.is_empty() { Console.print(timeline("change", times_ms, "^")) }
  }

  Console.print("")
  for change in report.changes {
    since = seconds(change.ahead_since_ms)
    Console.print("A rival got ahead at {since}, and took the lead at {seconds(change.time_ms)}.")
  }

  if report.leader is some(pulse) { Console.print("leader  {describe(pulse)}") }
  for rival in report.rivals { Console.print("rival   {describe(rival.pulse)}") }

  Console.print("")
  for index, agreement in report.listeners {
    Console.print("{names[index].pad_end(8)}F-measure of taps {agreement.f_measure.to_fixed(2)}")
    for foresight in scores[index].changes { Console.print("        {describe_change(foresight)}") }
    Console.print("        {describe_score(scores[index])}")
  }
}
