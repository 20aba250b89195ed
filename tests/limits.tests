// The limits that README.md gives for finding and foreseeing changes, to the last digit shown.

import ../bench/limits { Turn, false_per_hour, foreseen_by_chance, found }

fn percent(share: F64) -> F64 { (100.0 * share).round() }

test "real changes are found, and false ones listed, as often as README.md says" {
  (unevenness_ms, percents, false_changes) = each(
    (15.0, [98.0, 99.0, 99.0, 79.0], "0.1"),
    (25.0, [97.0, 99.0, 97.0, 73.0], "1.3"),
    (40.0, [92.0, 97.0, 92.0, 53.0], "20.2"),
  )
  expect Turn.all.map(turn => percent(found(turn, unevenness_ms))) == percents
  expect false_per_hour(unevenness_ms).to_fixed(1) == false_changes
}

test "a random beat counts as foreseen as often as README.md says" {
  set_time_limit(120s)
  (rival_count, expected) = each((0, 8.0), (1, 13.0), (3, 22.0), (10, 49.0), (30, 86.0))
  expect percent(foreseen_by_chance(rival_count)) == expected
}
