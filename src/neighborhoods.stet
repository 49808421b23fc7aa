// Says which neighborhoods went without.
import unicode
import ./demand { Estimate }
import ./history { History }
import ./spans { Span }

// From the worst to the best.
pub table Verdict | text: Str {
  went_without    | "went without"
  ran_short       | "ran short"
  unknown         | "unknown"
  had_water       | "had water"
}

// The times are in seconds.
pub data Neighborhood {
  name: Text,
  tank_count: Int,
  all_dry: Int,
  any_dry: Int,
  any_unknown: Int,
  unmet: Estimate,
  verdict: Verdict,
}

// Returns the worst off first.
pub fn summarize(histories: [History]) -> List<Neighborhood> {
  var groups = Map<Text, List<Size>>()
  for tank, own in histories {
    groups.get_or_insert(unicode.name_key(own.tank.neighborhood), []).push(tank)
  }

  groups.values()
    .map(tanks => summary_of(tanks.map(tank => histories[tank])))
    .sorted_by(each => (Int(each.verdict), -each.all_dry, -each.unmet.liters))
}

fn summary_of(members: [History]) -> Neighborhood {
  // It went without just if all its tanks were dry for a while, or when one was seen empty.
  claim (result.verdict == :went_without)
    == (result.all_dry > 0 or any own in members {
      any time in own.seen_empty {
        every other in members { other.has_spell_at(time) }
      }
    })

  dry = members.flat_map(own => own.dry_spans())
  silences = members.flat_map(own => own.silences)
  all_dry = spans.seconds_covered(dry, members.size)
  were_all_dry = all_dry > 0 or members.any(own => {
    own.seen_empty.any(time => members.all(other => other.was_dry_at(time)))
  })

  Neighborhood {
    name: members[0].tank.neighborhood,
    tank_count: members.size,
    all_dry,
    any_dry: spans.seconds_covered(dry, 1),
    any_unknown: spans.seconds_covered(silences, 1),
    unmet: demand.total(members.map(own => own.unmet())),
    verdict: verdict(were_all_dry, not dry.is_empty(), not silences.is_empty()),
  }
}

table verdict(were_all_dry: Bool, was_any_dry: Bool, was_any_silent: Bool) -> Verdict {
  true  | _     | _     => :went_without
  false | true  | _     => :ran_short
  false | false | true  => :unknown
  false | false | false => :had_water
}
