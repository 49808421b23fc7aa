// Says on which days each neighborhood's people drew too little.
import ./census { Census, People }
import ./demand { Estimate }
import ./findings { Findings }
import ./history { History }
import ./neighborhoods { Neighborhood, key_of }
import ./spans { Span }
import ./spelling
import ./units { LitersEach, Minimum }

pub table Verdict | text: Str {
  too_little      | "too little"
  unknown         | "unknown"
  enough          | "enough"
}

// One neighborhood's day. The times are in seconds.
pub data Day {
  span: Span,
  people: People?,
  drawn: Estimate,
  verdict: Verdict,
  short_by: Estimate,
  all_dry: Int,
  any_dry: Int,
  may_have_drawn_more: Bool,  // It's too little, but a queue may have drawn a load.
}

// It's rounded down, so a day that fell short never shows the minimum.
pub fn Day.each(self) -> LitersEach? {
  @people.map(people => LitersEach.units(10 * @drawn.liters / people))
}

// One neighborhood's days, in order.
pub data Supply { name: Text, days: List<Day> }

pub fn Supply.count(self, verdict: Verdict) -> Int { @days.count(day => day.verdict == verdict) }

// The most days in a row with too little.
pub fn Supply.longest_run(self) -> Int {
  var longest = 0, run = 0
  for day in @days {
    run = if day.verdict == :too_little { run + 1 } else { 0 }
    longest = max(longest, run)
  }

  longest
}

pub fn Supply.short_by(self) -> Estimate { demand.total(@days.map(day => day.short_by)) }

// Returns the worst off first. Those that tie keep their order in `listed`.
pub fn summarize(found: Findings, counted: Census, listed: [Neighborhood]) -> List<Supply> {
  groups = found.histories.group_by(own => key_of(own))
  queues = queue_days(found)
  supplies = listed.map(each => {
    key = spelling.key(each.name)
    members = groups.get(key) else panic("a neighborhood has a tank")
    counts = counted.counts_of(each.name)
    days = List.filled_by(found.days.size, at => {
      people = census.people_on(found.days[at].date, counts)
      day_of(members, at, people, found.minimum, had_queue: queues.has((key, at)))
    })

    Supply { name: each.name, days }
  })

  supplies.sorted_by(supply => (-supply.count(:too_little), -supply.short_by().liters))
}

// Where and when a queue may have drawn an unexplained load, by the neighborhood's key and the
// position of the day on which the refill began.
fn queue_days(found: Findings) -> Set<(Text, Int)> {
  var queues = Set<(Text, Int)>()
  for load in 0..found.matching.plan.rounds.size {
    if not found.matching.is_unexplained(load) { continue }
    for target in found.queues(load) {
      at = found.days.partition_point(day => day.span.to <= target.window.from)
      _ = queues.add((key_of(found.histories[target.tank]), at))
    }
  }

  queues
}

// `at` is the day's position in each tank's history.
fn day_of(members: [History], at: Size, people: People?, minimum: Minimum, had_queue: Bool) -> Day {
  span = members[0].days[at].span
  seen = demand.total(members.map(own => own.days[at].drawn))
  drawn = if members.all(own => own.was_watched(span)) {
    seen
  } else {
    Estimate { ..seen, basis: :partial }
  }

  (verdict, short_by) = judge(drawn, people, minimum)
  dry = members.flat_map(own => own.dry_spans_in(span))
  Day {
    span,
    people,
    drawn,
    verdict,
    short_by,
    all_dry: spans.seconds_covered(dry, members.size),
    any_dry: spans.seconds_covered(dry, 1),
    may_have_drawn_more: had_queue and verdict == :too_little,
  }
}

// Returns the verdict and the liters that were lacking.
fn judge(drawn: Estimate, people: People?, minimum: Minimum) -> (Verdict, Estimate) {
  count = people else return (:unknown, Estimate { basis: :partial })
  lacking = (minimum.units * count).ceil_div(10) - drawn.liters
  if lacking <= 0 { return (:enough, Estimate {}) }
  if drawn.basis == :partial { return (:unknown, Estimate { basis: :partial }) }
  (:too_little, Estimate { liters: lacking, basis: drawn.basis })
}
