// Tapping ahead of the beat.

import entrain { listen }
import random
import ./music { any_notes, any_settings, one_of }

// The checksum was taken before there was an anticipation.
test "with no anticipation, drawn pieces get exactly the reports that they're known to" {
  set_time_limit(120s)
  var checksum: u64 = 0
  for seed in 0..300 {
    var rng = random.new(seed)
    settings = any_settings(edit rng, one_of(edit rng, [1, 17, 65]))
    notes = any_notes(edit rng, 200)
    report = listen(notes, [Set.of(notes.map(note => note.time_ms)).keys()], settings)
    for byte in "{report}".bytes { checksum = checksum *% 31 +% u64(byte) }
  }

  expect checksum == 9_981_250_407_557_026_104
}
