// Lists the pulses that aren't leading.

part of lead

// A rival that stays ahead takes the lead by the first note from ahead_since_ms + hold_ms on. If it
// and the leader become twins first, the two merge, and no change is recorded.
pub data Rival { pulse: Pulse, ahead_since_ms: Int? }

// No rival is a twin of the leader, or of an earlier rival.
pub spec fn are_distinct(leader: Pulse?, rivals: [Rival]) -> Bool {
  every at in 0..rivals.size {
    not (leader is some(pulse) and are_twin_pulses(pulse, rivals[at].pulse))
      and every earlier in 0..at { not are_twin_pulses(rivals[earlier].pulse, rivals[at].pulse) }
  }
}

pub fn Lead.rivals(self, count: Size, now_ms: Int) -> List<Rival> {
  claim are_distinct(@pulse(now_ms), result)

  leader = @pulse(now_ms)
  var rest = @bank.remainder(@leading?.center), rivals = List<Rival>()
  while rivals.size < count and rest.take_group(@bank) is some(group) {
    pulse = pulse_of(group, now_ms)
    if leader is some(first) and are_twin_pulses(first, pulse) { continue }
    if rivals.any(rival => are_twin_pulses(rival.pulse, pulse)) { continue }

    var ahead_since_ms: Int? = none
    for Challenger { lane, .. } in @challengers {
      if rest.is_in_last_group(lane) and @contest.ahead_since(lane) is some(since) {
        ahead_since_ms = min(since, ahead_since_ms else since)
      }
    }

    rivals.push(Rival { pulse, ahead_since_ms })
  }

  rivals
}
