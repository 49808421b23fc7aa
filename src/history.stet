// Puts together all that one tank's readings say.
import ./assumptions { Assumptions }
import ./consumption
import ./demand { Demand, Estimate }
import ./draws
import ./leaks { Leak }
import ./local_time { LocalDay }
import ./outflow { Outflow }
import ./pours { Mark }
import ./readings { Sample }
import ./refills { Refill, Site, marks_each_reading }
import ./rises
import ./screening { Fault, Screened }
import ./spans { Instant, Span }
import ./spells { DrySpell }
import ./tanks { Tank }
import ./units { Time }

// `unmet` is what people would have drawn in the spell if there had been water.
pub data Shortage { spell: DrySpell, unmet: Estimate }

// `liters` is what leaked out while the tank was known to have water.
pub data Loss { leak: Leak, liters: Int }

// What people were seen to draw in a day. They may have drawn more while nobody watched.
pub data DayDrawn { span: Span, drawn: Estimate }

pub type History {
  pub readonly tank: Tank,
  pub readonly faults: List<Fault>,
  pub readonly logged: Span?,  // From the first trusted reading to the last.
  pub readonly silences: List<Span>,
  pub readonly seen_empty: List<Time>,  // When each trusted reading showed an empty tank.
  pub readonly shortages: List<Shortage>,
  pub readonly losses: List<Loss>,
  pub readonly refills: List<Refill>,
  pub readonly days: List<DayDrawn>,  // Just those that were asked for.
}
  where (every i in 1..shortages.size {
    shortages[i - 1].spell.span.to < shortages[i].spell.span.from
  }) and every i in 1..silences.size { silences[i - 1].to <= silences[i].from }
  // A tank that was seen empty is in a dry spell then.
  claim every time in @seen_empty {
    any shortage in @shortages { shortage.spell.span.from <= time <= shortage.spell.span.to }
  }

  // No time is both dry and unknown, though a spell may touch a silence.
  claim every shortage in @shortages {
    every silence in @silences {
      shortage.spell.span.to <= silence.from or silence.to <= shortage.spell.span.from
    }
  }

  claim every shortage in @shortages {
    @logged is some(logged) and logged.holds(shortage.spell.span)
  }

  // No day's draw is below 0, and nothing is drawn on a day that the tank spent dry.
  claim every day in @days {
    day.drawn.liters >= 0
      and if any shortage in @shortages { shortage.spell.span.holds(day.span) } {
        day.drawn == Estimate { liters: 0, basis: :measured }
      }
  }

// `position` is the tank's in the list of tanks.
pub fn rebuild(
  tank: Tank,
  samples: [Sample],
  period: Span,
  assumed: Assumptions,
  days: [LocalDay] = [],
  position: Size = 0,
) -> History {
  claim result.tank == tank and result.has_days(days) and result.has_refills_at(position, assumed)
  claim identical(
    result,
    History.of(screening.screen(tank, samples, assumed.sensor), period, assumed, days, position),
  )

  History.of(screening.screen(tank, samples, assumed.sensor), period, assumed, days, position)
}

fn History.of(
  screened: Screened,
  period: Span,
  assumed: Assumptions,
  days: [LocalDay],
  position: Size,
) -> History {
  claim result.tank == screened.gauge.tank and result.has_days(days)
  claim result.has_refills_at(position, assumed)
  claim result.logged == spans.around(screened.gauge.readings.map(reading => reading.time))

  // It has just the empty readings, spells, silences and rises that the trusted readings show.
  claim result.seen_empty
    == screened.gauge.readings
      .filter(reading => reading.level <= screened.gauge.tank.outlet + screened.gauge.sensor.noise)
      .map(reading => reading.time)
  claim result.shortages.map(shortage => shortage.spell) == spells.dry_spells(screened.gauge)
  claim result.silences == spells.silences(screened.gauge, period)
  claim result.refills.map(refill => refill.rise) == rises.find(screened.gauge)

  // It's silent at every moment of a silence, ends included, but never at a trusted reading.
  claim every instant: Instant {
    result.has_silence_at(instant) == spells.is_unread(screened.gauge, result.silences, instant)
  }

  // What went unmet in a spell is the demand that's learned from the falls seen with water.
  claim every shortage in result.shortages {
    falls = draws.find(screened.gauge, rises.find(screened.gauge))
    learned = Demand.learn(falls, leaks.find(falls, period, assumed), assumed.clock, assumed.night)
    shortage.unmet == learned.during([shortage.spell.span], assumed.clock)
  }

  // A refill's liters are followed from each of its trusted readings to the next.
  claim every refill in result.refills {
    refill.pour.marks[0] == Mark { time: refill.rise.span.from, poured: 0 }
      and refill.pour.marks[refill.pour.marks.size - 1].time == refill.rise.span.to
      and refill.pour.marks[refill.pour.marks.size - 1].poured
        == refill.rise.liters + refill.drawn.liters
      and marks_each_reading(refill.pour, screened.gauge, refill.rise.span)
  }

  // Nothing is added to a rise that nobody watched.
  claim every refill in result.refills {
    refill.rise.is_watched or refill.drawn == Estimate { liters: 0, basis: :partial }
  }

  gauge = screened.gauge
  silences = spells.silences(gauge, period)
  dry_spells = spells.dry_spells(gauge)
  dry = dry_spells.map(spell => spell.span)
  logged = gauge.logged()
  seen_empty = gauge.times_seen_empty()
  proof spells.logged_ends_are_readings(gauge, period, silences, logged)
  prove every time in seen_empty {
    any spell in dry_spells { spell.span.from <= time <= spell.span.to }
  }

  all_rises = rises.find(gauge)
  all_draws = draws.find(gauge, all_rises)
  outflow = Outflow.learn(all_draws, period, assumed)
  site = Site { tank: position, depot_drive: gauge.tank.depot_drive else assumed.haulage.drive }
  History {
    tank: gauge.tank,
    faults: screened.faults,
    logged,
    silences,
    seen_empty,
    shortages: dry_spells.map(spell => Shortage { spell, unmet: outflow.by_taps([spell.span]) }),
    losses: losses_of(outflow, dry + silences),
    refills: all_rises.map(rise => Refill.of(site, rise, gauge, all_draws, dry, outflow)),
    days: days.map(day => DayDrawn {
      span: day.span,
      drawn: consumption.during(day.span, gauge, all_rises, outflow),
    }),
  }
}

// A leak stops while the tank is dry, and nobody knows what it lost in a silence.
fn losses_of(outflow: Outflow, dry_or_silent: [Span]) -> List<Loss> {
  outflow.leaks.map(leak => {
    with_water = leak.span.without(dry_or_silent)
    Loss { leak, liters: units.whole(leaks.liters_during([leak], with_water)) }
  })
}

// Whether a refill at any time in the span would have shown in the readings.
pub fn History.was_watched(self, span: Span) -> Bool {
  claim result == @has_watch_over(span)

  next = @silences.partition_point(silence => silence.to <= span.from)
  if @silences.get(next) is some(silence) and silence.from < span.to { return false }
  @logged is some(logged) and logged.from <= span.from and span.to <= logged.to
}

// No part of the span is in a silence, before the first trusted reading or after the last.
pub spec fn History.has_watch_over(self, span: Span) -> Bool {
  @logged is some(logged)
    and logged.holds(span)
    and every silence in @silences { silence.to <= span.from or span.to <= silence.from }
}

pub spec fn History.has_spell_over(self, span: Span) -> Bool {
  any shortage in @shortages { shortage.spell.span.holds(span) }
}

pub spec fn History.has_days(self, days: [LocalDay]) -> Bool {
  @days.size == days.size and every at, day in days { @days[at].span == day.span }
}

pub spec fn History.has_refills_at(self, position: Int, assumed: Assumptions) -> Bool {
  every refill in @refills {
    refill.site.tank == position
      and refill.site.depot_drive == (@tank.depot_drive else assumed.haulage.drive)
  }
}

pub fn History.dry_spans(self) -> List<Span> { @shortages.map(shortage => shortage.spell.span) }

// The parts of its dry spells that are in the span.
pub fn History.dry_spans_in(self, span: Span) -> List<Span> {
  first = @shortages.partition_point(shortage => shortage.spell.span.to < span.from)
  end = @shortages.partition_point(shortage => shortage.spell.span.from <= span.to)
  @shortages[first..end].filter_map(shortage => shortage.spell.span.overlap(span))
}

pub spec fn History.has_spell_at(self, instant: Instant) -> Bool {
  any shortage in @shortages { shortage.spell.span.has(instant) }
}

pub spec fn History.has_silence_at(self, instant: Instant) -> Bool {
  spells.is_in_silence(@silences, @logged, instant)
}

// A spell's ends count, so even a spell of no length has one moment.
pub fn History.was_dry_at(self, instant: Instant) -> Bool {
  claim result == @has_spell_at(instant)

  at = @shortages.partition_point(shortage => shortage.spell.span.ends_before(instant))
  @shortages.get(at) is some(shortage) and shortage.spell.span.from <= instant.time
}

// A silence's ends count too, unless they're trusted readings, as all those in `logged` are.
pub fn History.was_silent_at(self, instant: Instant) -> Bool {
  claim result == @has_silence_at(instant)

  time = instant.time
  at = @silences.partition_point(silence => silence.ends_before(instant))
  silence = @silences.get(at) else return false
  is_at_end = not instant.is_just_after and (time == silence.from or time == silence.to)
  is_read = is_at_end and @logged is some(logged) and logged.from <= time <= logged.to
  silence.from <= time and not is_read
}

pub proof fn History.spells_rise(self) {
  claim every i in 0..@shortages.size {
    every j in i + 1..@shortages.size {
      @shortages[i].spell.span.to < @shortages[j].spell.span.from
    }
  }
}

// A silence may hide more.
pub fn History.unmet(self) -> Estimate {
  claim result.liters == @shortages.sum(shortage => shortage.unmet.liters)
  claim if not @silences.is_empty() { result.basis == :partial }

  seen = demand.total(@shortages.map(shortage => shortage.unmet))
  if @silences.is_empty() { seen } else { Estimate { ..seen, basis: :partial } }
}
