// Finds when a tank was dry, and when nothing is known about it.
import ./gauge { Gauge }
import ./spans { Instant, Span }
import ./units { Time }

pub data DrySpell {
  span: Span,               // The best estimate, which reaches halfway to the readings with water.
  seen: Span,               // From the first empty reading to the last.
  may_start_earlier: Bool,  // The sensor was silent just before.
  may_end_later: Bool,      // The sensor was silent just after.
}

// The readings from `first` to `last`, by their positions.
data Run { first: Size, last: Size }

pub fn dry_spells(gauge: Gauge) -> List<DrySpell> {
  // No part of a dry spell is in a silence, or outside the readings.
  claim every spell in result { is_watched(gauge, spell.span) }

  // A reading is in a dry spell if it shows an empty tank, and only then.
  claim every reading in gauge.readings {
    if reading.level <= gauge.tank.outlet + gauge.sensor.noise {
      any spell in result { spell.span.from <= reading.time <= spell.span.to }
    }
  }

  claim every spell in result { has_only_empty_readings(gauge, spell.span) }

  // No spell is made up between readings with water.
  claim every spell in result { was_seen(gauge, spell) }

  // No time that counts as having had water is in a spell.
  claim every spell in result { has_no_water(gauge, spell.span) }

  dry_runs(gauge).map(run => spell_of(gauge, run))
}

spec fn is_watched(gauge: Gauge, span: Span) -> Bool {
  readings = gauge.readings
  readings.size > 0
    and readings[0].time <= span.from
    and span.to <= readings[readings.size - 1].time
    and every i in 1..readings.size {
      if readings[i].time - readings[i - 1].time > gauge.sensor.max_gap {
        span.to <= readings[i - 1].time or readings[i].time <= span.from
      }
    }
}

spec fn has_only_empty_readings(gauge: Gauge, span: Span) -> Bool {
  every reading in gauge.readings {
    if span.from <= reading.time <= span.to {
      reading.level <= gauge.tank.outlet + gauge.sensor.noise
    }
  }
}

spec fn has_no_water(gauge: Gauge, span: Span) -> Bool {
  every at in 0..gauge.readings.size {
    if with_water_after(gauge, at) is some(wet) { wet.to <= span.from or span.to <= wet.from }
  }
}

spec fn was_seen(gauge: Gauge, spell: DrySpell) -> Bool {
  spell.span.from <= spell.seen.from
    and spell.seen.to <= spell.span.to
    and (any reading in gauge.readings { reading.time == spell.seen.from })
    and any reading in gauge.readings { reading.time == spell.seen.to }
}

spec fn is_dry_run(gauge: Gauge, run: Run) -> Bool {
  run.first <= run.last < gauge.readings.size
    and (every i in run.first..run.last + 1 { gauge.is_dry(i) })
    and every i in run.first..run.last { not gauge.is_silent_after(i) }
}

fn dry_runs(gauge: Gauge) -> List<Run> {
  claim every run in result { is_dry_run(gauge, run) }
  claim every i in 0..gauge.readings.size {
    if gauge.is_dry(i) {
      any run in result { run.first <= i <= run.last }
    }
  }

  var runs = List<Run>(), first = 0
  for at in 0..gauge.readings.size {
    invariant every i in first..at { gauge.is_dry(i) and not gauge.is_silent_after(i) }
    invariant every i in 0..first {
      if gauge.is_dry(i) {
        any run in runs { run.first <= i <= run.last }
      }
    }

    invariant first == at or gauge.is_dry(at)

    if gauge.is_dry(at) {
      if not gauge.is_silent_after(at) and gauge.is_dry(at + 1) { continue }
      runs.push(Run { first, last: at })
    }

    first = at + 1
  }

  runs
}

fn spell_of(gauge: Gauge, run: Run) -> DrySpell {
  proved require is_dry_run(gauge, run)
  claim is_watched(gauge, result.span) and has_only_empty_readings(gauge, result.span)
  claim was_seen(gauge, result) and has_no_water(gauge, result.span)
  claim every i in run.first..run.last + 1 {
    result.span.from <= gauge.readings[i].time <= result.span.to
  }

  proof gauge.times_rise()
  seen = gauge.span(run.first, run.last)
  may_start_earlier = run.first == 0 or gauge.is_silent_after(run.first - 1)
  may_end_later = gauge.is_silent_after(run.last)
  from = if may_start_earlier { seen.from } else { halfway(seen.from, gauge.time(run.first - 1)) }
  to = if may_end_later { seen.to } else { halfway(seen.to, gauge.time(run.last + 1)) }
  DrySpell { span: Span { from, to }, seen, may_start_earlier, may_end_later }
}

// The time from a reading to the next that's in no dry spell, or none if it's dry or silent.
pub fn with_water_after(gauge: Gauge, at: Size) -> Span? {
  if gauge.is_silent_after(at) { return none }

  gap = gauge.span(at, at + 1)
  match (gauge.is_dry(at), gauge.is_dry(at + 1)) {
    (false, false) => gap
    (true, false) => Span { from: halfway(gap.from, gap.to), to: gap.to }
    (false, true) => Span { from: gap.from, to: halfway(gap.to, gap.from) }
    (true, true) => none
  }
}

// Rounds toward `from`.
fn halfway(from: Time, toward: Time) -> Time { from + (toward - from) / 2 }

// The times in the report's period when the sensor was silent.
pub fn silences(gauge: Gauge, period: Span) -> List<Span> {
  claim if gauge.readings.is_empty() { result == [period] }
  claim every i in 1..gauge.readings.size {
    from = gauge.readings[i - 1].time
    to = gauge.readings[i].time
    if to - from > gauge.sensor.max_gap {
      any span in result { span.from == from and span.to == to }
    }
  }

  // So is a long wait for the first reading, or after the last.
  claim if gauge.readings.first() is some(first)
      and first.time - period.from > gauge.sensor.max_gap {
    any span in result { span.from == period.from and span.to == first.time }
  }

  claim if gauge.readings.last() is some(last) and period.to - last.time > gauge.sensor.max_gap {
    any span in result { span.from == last.time and span.to == period.to }
  }

  // Nothing else is a silence.
  claim every span in result { is_silence(gauge, period, span) }

  // No moment passes for known unless a trusted reading is near it.
  claim every time in period.from..period.to + 1 {
    spans.has_moment(result, time) or gauge.has_reading_near(time)
  }

  first = gauge.readings.first() else return [period]
  last = gauge.readings[gauge.readings.size - 1]
  var found = List<Span>()
  if first.time - period.from > gauge.sensor.max_gap {
    found.push(Span { from: period.from, to: first.time })
  }

  for i in 1..gauge.readings.size {
    invariant every time in period.from..gauge.readings[i - 1].time + 1 {
      spans.has_moment(found, time) or gauge.has_reading_near(time)
    }

    if gauge.is_silent_after(i - 1) { found.push(gauge.span(i - 1, i)) }
  }

  if period.to - last.time > gauge.sensor.max_gap {
    found.push(Span { from: last.time, to: period.to })
  }

  found
}

pub spec fn is_silence(gauge: Gauge, period: Span, span: Span) -> Bool {
  readings = gauge.readings
  if readings.size == 0 { return span == period }

  span.to - span.from > gauge.sensor.max_gap
    and ((span.from == period.from and span.to == readings[0].time)
      or (span.from == readings[readings.size - 1].time and span.to == period.to)
      or any i in 1..readings.size {
        span.from == readings[i - 1].time and span.to == readings[i].time
      })
}

// The moment is in one of the silences, ends included, and isn't that of a trusted reading.
pub spec fn is_unread(gauge: Gauge, silences: [Span], instant: Instant) -> Bool {
  (any silence in silences { silence.has(instant) })
    and (instant.is_just_after or every reading in gauge.readings { reading.time != instant.time })
}

// The same, given only the span from the first trusted reading to the last.
pub spec fn is_in_silence(silences: [Span], logged: Span?, instant: Instant) -> Bool {
  any silence in silences {
    silence.has(instant)
      and (instant.is_just_after
        or silence.from < instant.time < silence.to
        or not (logged is some(span) and span.has(instant)))
  }
}

// No trusted reading is inside a silence, and each end of one is a reading if it's in `logged`.
pub proof fn logged_ends_are_readings(gauge: Gauge, period: Span, silences: [Span], logged: Span?) {
  require every span in silences { is_silence(gauge, period, span) }
  require logged == spans.around(gauge.readings.map(reading => reading.time))
  claim every instant: Instant {
    is_in_silence(silences, logged, instant) == is_unread(gauge, silences, instant)
  }

  gauge.times_rise()
}
