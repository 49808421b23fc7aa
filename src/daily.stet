// Says on which days each neighborhood's people drew too little.
import ./census { Census, People }
import ./demand { Estimate }
import ./findings { Findings }
import ./history { History }
import ./neighborhoods { Neighborhood }
import ./spans { Span }
import ./spelling
import ./units { LitersEach, Minimum }

pub table Verdict | text: Str {
  too_little      | "too little"
  unknown         | "unknown"
  enough          | "enough"
}

// One neighborhood's day. The times are in seconds.
pub data Day {
  span: Span,
  people: People?,
  drawn: Estimate,
  verdict: Verdict,
  short_by: Estimate,
  all_dry: Int,
  any_dry: Int,
}

// It's rounded down, so a day that fell short never shows the minimum.
pub fn Day.each(self) -> LitersEach? {
  @people.map(people => LitersEach.units(10 * @drawn.liters / people))
}

// One neighborhood's days, in order.
pub data Supply { name: Text, days: List<Day> }

pub fn summarize(found: Findings, counted: Census, listed: [Neighborhood]) -> List<Supply> {
  groups = found.histories.group_by(own => spelling.key(own.tank.neighborhood))
  listed.map(each => {
    members = groups.get(spelling.key(each.name)) else panic("a neighborhood has a tank")
    counts = counted.counts_of(each.name)
    days = List.filled_by(found.days.size, at => {
      day_of(members, at, census.people_on(found.days[at].date, counts), found.minimum)
    })

    Supply { name: each.name, days }
  })
}

// `at` is the day's position in each tank's history.
fn day_of(members: [History], at: Size, people: People?, minimum: Minimum) -> Day {
  span = members[0].days[at].span
  seen = demand.total(members.map(own => own.days[at].drawn))
  drawn = if members.all(own => own.was_watched(span)) {
    seen
  } else {
    Estimate { ..seen, basis: :partial }
  }

  (verdict, short_by) = judge(drawn, people, minimum)
  dry = members.flat_map(own => own.dry_spans_in(span))
  Day {
    span,
    people,
    drawn,
    verdict,
    short_by,
    all_dry: spans.seconds_covered(dry, members.size),
    any_dry: spans.seconds_covered(dry, 1),
  }
}

// Returns the verdict and the liters that were lacking.
fn judge(drawn: Estimate, people: People?, minimum: Minimum) -> (Verdict, Estimate) {
  count = people else return (:unknown, Estimate { basis: :partial })
  lacking = (minimum.units * count).ceil_div(10) - drawn.liters
  if lacking <= 0 { return (:enough, Estimate {}) }
  if drawn.basis == :partial { return (:unknown, Estimate { basis: :partial }) }
  (:too_little, Estimate { liters: lacking, basis: drawn.basis })
}
