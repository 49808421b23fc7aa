// Says which neighborhoods went without.
import ./demand { Estimate }
import ./history { History }
import ./spans { Instant, Span }
import ./spelling
import ./units

part proofs/neighborhoods

// From the worst to the best.
pub table Verdict       | text: Str {
  went_without          | "went without"
  may_have_gone_without | "may have gone without"
  ran_short             | "ran short"
  unknown               | "unknown"
  had_water             | "had water"
}

// The times are in seconds.
pub data Neighborhood {
  name: Text,
  tank_count: Int,
  all_dry: Int,
  any_dry: Int,
  any_unknown: Int,
  unmet: Estimate,
  verdict: Verdict,
}

// Returns the worst off first.
pub fn summarize(histories: [History]) -> List<Neighborhood> {
  claim is_permutation(result, by_neighborhood(histories).map(members => summary_of(members)))

  by_neighborhood(histories)
    .map(members => summary_of(members))
    .sorted_by(each => (Int(each.verdict), -each.all_dry, -each.unmet.liters))
}

pub fn by_neighborhood(histories: [History]) -> List<List<History>> {
  // Each group has all the tanks of one neighborhood, and each neighborhood has just one group.
  claim every members in result {
    members.size > 0
      and identical(members, histories.filter(own => key_of(own) == key_of(members[0])))
  }

  claim every own in histories {
    any members in result { key_of(members[0]) == key_of(own) }
  }

  claim every j in 0..result.size {
    every i in 0..j { key_of(result[i][0]) != key_of(result[j][0]) }
  }

  histories.group_by(own => key_of(own)).values()
}

pub fn key_of(own: History) -> Text { spelling.key(own.tank.neighborhood) }

fn summary_of(members: [History]) -> Neighborhood {
  // It went without just if all its tanks were dry for a while, or when one was seen empty.
  claim (result.verdict == :went_without)
    == (result.all_dry > 0 or any own in members {
      any time in own.seen_empty {
        every other in members { other.has_spell_at(Instant { time }) }
      }
    })

  // Failing that, it may have gone without just if that was in doubt at some moment.
  claim (result.verdict == :may_have_gone_without)
    == (result.verdict != :went_without and any instant: Instant { is_in_doubt(members, instant) })

  // It never merely ran short if, at some moment, a tank was dry and all the others were silent.
  claim if result.verdict == :ran_short {
    every instant: Instant { not is_in_doubt(members, instant) }
  }

  // It had water just if none of its tanks was ever dry or silent. A silence alone is unknown.
  claim (result.verdict == :had_water)
    == every own in members { own.shortages.is_empty() and own.silences.is_empty() }
  claim (result.verdict == :unknown)
    == ((every own in members { own.shortages.is_empty() })
      and any own in members { not own.silences.is_empty() })

  // Its times count the seconds in which all or any of its tanks were in a spell, or any was
  // silent.
  claim result.all_dry == every_second().count(time => members.all(own => is_dry_in(own, time)))
  claim result.any_dry == every_second().count(time => members.any(own => is_dry_in(own, time)))
  claim result.any_unknown
    == every_second().count(time => members.any(own => is_silent_in(own, time)))

  // Its unmet demand is that of all its tanks, and isn't given as complete if any was silent.
  claim result.tank_count == members.size
  claim result.unmet.liters
    == members.sum(own => own.shortages.sum(shortage => shortage.unmet.liters))
  claim if any own in members { not own.silences.is_empty() } { result.unmet.basis == :partial }

  dry = members.flat_map(own => own.dry_spans())
  silences = members.flat_map(own => own.silences)
  proof depths_count_tanks(members, dry, silences)
  all_dry = spans.seconds_covered(dry, members.size)
  were_all_dry = all_dry > 0 or members.any(own => {
    own.seen_empty.any(time => members.all(other => other.was_dry_at(Instant { time })))
  })

  Neighborhood {
    name: members[0].tank.neighborhood,
    tank_count: members.size,
    all_dry,
    any_dry: spans.seconds_covered(dry, 1),
    any_unknown: spans.seconds_covered(silences, 1),
    unmet: demand.total(members.map(own => own.unmet())),
    verdict: verdict(
      were_all_dry,
      was_ever_in_doubt(members, dry + silences),
      not dry.is_empty(),
      not silences.is_empty(),
    ),
  }
}

// Doubt can only begin where a spell or a silence does, so it's enough to look there. Tanks that
// are read together share those times, and each is tried once.
fn was_ever_in_doubt(members: [History], dry_or_silent: [Span]) -> Bool {
  proved require has_all_spans(dry_or_silent, members)
  claim result == any instant: Instant { is_in_doubt(members, instant) }

  proof doubt_begins_with_a_span(members, dry_or_silent)
  Set.of(dry_or_silent.map(span => span.from)).any(time => {
    was_in_doubt_at(members, Instant { time })
      or was_in_doubt_at(members, Instant { time, is_just_after: true })
  })
}

fn was_in_doubt_at(members: [History], instant: Instant) -> Bool {
  claim result == is_in_doubt(members, instant)

  members.any(own => own.was_dry_at(instant))
    and members.all(own => own.was_dry_at(instant) or own.was_silent_at(instant))
    and members.any(own => own.was_silent_at(instant))
}

// At least one tank is dry, at least one is silent, and each is one or the other.
spec fn is_in_doubt(members: [History], instant: Instant) -> Bool {
  (any own in members { own.has_spell_at(instant) })
    and (any own in members { own.has_silence_at(instant) })
    and every own in members { own.has_spell_at(instant) or own.has_silence_at(instant) }
}

spec fn every_second() -> [Int] { range_list(units.start_of_time, units.end_of_time) }

spec fn is_dry_in(own: History, second: Int) -> Bool {
  any shortage in own.shortages { shortage.spell.span.from <= second < shortage.spell.span.to }
}

spec fn is_silent_in(own: History, second: Int) -> Bool {
  any silence in own.silences { silence.from <= second < silence.to }
}

table verdict(
  were_all_dry: Bool,
  was_in_doubt: Bool,
  was_any_dry: Bool,
  was_any_silent: Bool,
) -> Verdict {
  true  | _     | _     | _     => :went_without
  false | true  | _     | _     => :may_have_gone_without
  false | false | true  | _     => :ran_short
  false | false | false | true  => :unknown
  false | false | false | false => :had_water
}
