// Says on which days each neighborhood's people drew too little.
import ./census { Census, Count, People }
import ./demand { Estimate }
import ./findings { Findings }
import ./history { History }
import ./neighborhoods { Neighborhood, by_neighborhood, key_of }
import ./spans { Span }
import ./units { LitersEach, Minimum }

pub table Verdict | text: Str {
  too_little      | "too little"
  unknown         | "unknown"
  enough          | "enough"
}

// One neighborhood's day. The times are in seconds.
pub data Day {
  span: Span,
  people: People?,
  drawn: Estimate,
  verdict: Verdict,
  short_by: Estimate,
  all_dry: Int,
  any_dry: Int,
  may_have_drawn_more: Bool,  // It's too little, but a queue may have drawn a load.
}

// It's rounded down, so a day that fell short never shows the minimum.
pub fn Day.each(self) -> LitersEach? {
  @people.map(people => LitersEach.units(10 * @drawn.liters / people))
}

// One neighborhood's days, in order.
pub data Supply { name: Text, days: List<Day> }

pub fn Supply.count(self, verdict: Verdict) -> Int { @days.count(day => day.verdict == verdict) }

// The most days in a row with too little.
pub fn Supply.longest_run(self) -> Int {
  var longest = 0, run = 0
  for day in @days {
    run = if day.verdict == :too_little { run + 1 } else { 0 }
    longest = max(longest, run)
  }

  longest
}

pub fn Supply.short_by(self) -> Estimate { demand.total(@days.map(day => day.short_by)) }

// Returns the worst off first. Those that tie keep their order in `listed`.
pub fn summarize(found: Findings, counted: Census, listed: [Neighborhood]) -> List<Supply> {
  // Each neighborhood is there once, and is judged from all its tanks.
  claim is_permutation(
    result,
    by_neighborhood(found.histories)
      .map(members => supply_of(members, counted, found, queue_days(found))),
  )

  queues = queue_days(found)
  var ranks = Map<Text, Int>()
  for rank, each in listed { ranks[each.name] = rank }
  by_neighborhood(found.histories)
    .map(members => supply_of(members, counted, found, queues))
    .sorted_by(supply => {
      rank = ranks.get(supply.name) else panic("every neighborhood is listed")
      (-supply.count(:too_little), -supply.short_by().liters, rank)
    })
}

fn supply_of(
  members: [History],
  counted: Census,
  found: Findings,
  queues: Set<(Text, Int)>,
) -> Supply {
  proved require every own in members { own.has_days(found.days) }
  claim result.name == members[0].tank.neighborhood
  claim is_supply_of(result, members, counted.counts_of(result.name), found)

  name = members[0].tank.neighborhood
  key = key_of(members[0])
  counts = counted.counts_of(name)
  days = List.filled_by(found.days.size, at => {
    people = census.people_on(found.days[at].date, counts)
    day_of(members, at, people, found.minimum, had_queue: queues.has((key, at)))
  })

  Supply { name, days }
}

// Each of the days is judged by the count that holds then.
spec fn is_supply_of(supply: Supply, members: [History], counts: [Count], found: Findings) -> Bool {
  supply.days.size == found.days.size and every at, day in supply.days {
    day.span == found.days[at].span
      and day.people == census.people_on(found.days[at].date, counts)
      and adds_up(day, members, at)
      and is_judged(day, found.minimum)
      and does_no_harm(day, members)
  }
}

// It's the tanks' sum, and is partly unknown just if one's share is, or one went unwatched.
spec fn adds_up(day: Day, members: [History], at: Int) -> Bool {
  (every own in members { 0 <= at < own.days.size })
    and day.drawn.liters == members.sum(own => own.days[at].drawn.liters)
    and (day.drawn.basis == :partial) == any own in members {
      own.days[at].drawn.basis == :partial or not own.has_watch_over(day.span)
    }
}

// The need is in tenths of a liter. What's lacking is the fewest whole liters that would meet it.
spec fn is_judged(day: Day, minimum: Minimum) -> Bool {
  people = day.people
    else return day.verdict == :unknown and day.short_by == Estimate { basis: :partial }
  need = minimum.units * people
  if 10 * day.drawn.liters >= need {
    day.verdict == :enough and day.short_by == Estimate { liters: 0, basis: :measured }
  } else if day.drawn.basis == :partial {
    day.verdict == :unknown and day.short_by == Estimate { basis: :partial }
  } else {
    day.verdict == :too_little
      and day.short_by.basis == day.drawn.basis
      and need <= 10 * (day.drawn.liters + day.short_by.liters) < need + 10
  }
}

// A silent sensor never makes a day too little, and a day that all the tanks spent dry never passes
// for enough, or for unknown if its people were counted.
spec fn does_no_harm(day: Day, members: [History]) -> Bool {
  (if day.verdict == :too_little {
    every own in members { own.has_watch_over(day.span) }
  })
    and if every own in members { own.has_spell_over(day.span) } {
      day.drawn == Estimate { liters: 0, basis: :measured }
        and day.verdict == if day.people is none { :unknown } else { :too_little }
    }
}

// Where and when a queue may have drawn an unexplained load, by the neighborhood's key and the
// position of the day on which the refill began.
fn queue_days(found: Findings) -> Set<(Text, Int)> {
  var queues = Set<(Text, Int)>()
  for load in 0..found.matching.plan.rounds.size {
    if not found.matching.is_unexplained(load) { continue }
    for refill in found.queues(load) {
      at = found.days.partition_point(day => day.span.to <= refill.rise.span.from)
      _ = queues.add((key_of(found.histories[refill.site.tank]), at))
    }
  }

  queues
}

// `at` is the day's position in each tank's history.
fn day_of(members: [History], at: Size, people: People?, minimum: Minimum, had_queue: Bool) -> Day {
  proved require every own in members {
    at < own.days.size and own.days[at].span == members[0].days[at].span
  }

  claim result.span == members[0].days[at].span and result.people == people
  claim adds_up(result, members, at)
    and is_judged(result, minimum)
    and does_no_harm(result, members)

  span = members[0].days[at].span
  seen = demand.total(members.map(own => own.days[at].drawn))
  drawn = if members.all(own => own.was_watched(span)) {
    seen
  } else {
    Estimate { ..seen, basis: :partial }
  }

  (verdict, short_by) = judge(drawn, people, minimum)
  dry = members.flat_map(own => own.dry_spans_in(span))
  Day {
    span,
    people,
    drawn,
    verdict,
    short_by,
    all_dry: spans.seconds_covered(dry, members.size),
    any_dry: spans.seconds_covered(dry, 1),
    may_have_drawn_more: had_queue and verdict == :too_little,
  }
}

// Returns the verdict and the liters that were lacking.
fn judge(drawn: Estimate, people: People?, minimum: Minimum) -> (Verdict, Estimate) {
  count = people else return (:unknown, Estimate { basis: :partial })
  lacking = (minimum.units * count).ceil_div(10) - drawn.liters
  if lacking <= 0 { return (:enough, Estimate {}) }
  if drawn.basis == :partial { return (:unknown, Estimate { basis: :partial }) }
  (:too_little, Estimate { liters: lacking, basis: drawn.basis })
}
