// Puts together all that one tank's readings say.
import ./assumptions { Assumptions }
import ./demand { Demand, Estimate }
import ./draws
import ./leaks { Leak }
import ./readings { Sample }
import ./rises { Rise }
import ./screening { Fault }
import ./spans { Span }
import ./spells { DrySpell }
import ./tanks { Tank }
import ./units

// `unmet` is what people would have drawn in the spell if there had been water.
pub data Shortage { spell: DrySpell, unmet: Estimate }

// `liters` is what leaked out while the tank was known to have water.
pub data Loss { leak: Leak, liters: Int }

// `drawn` is what left the tank while its level was rising, by the taps or by a leak.
pub data Refill { rise: Rise, drawn: Estimate }

// What was poured in.
pub fn Refill.liters(self) -> Int { @rise.liters + @drawn.liters }

// How far `liters` may be off. A given hour's draw can differ a lot from the usual one.
pub fn Refill.margin(self) -> Int { @rise.noise + @drawn.liters / 2 }

pub data History {
  tank: Tank,
  faults: List<Fault>,
  logged: Span?,  // From the first trusted reading to the last.
  silences: List<Span>,
  shortages: List<Shortage>,
  losses: List<Loss>,
  refills: List<Refill>,
}

pub fn rebuild(tank: Tank, samples: [Sample], period: Span, assumed: Assumptions) -> History {
  screened = screening.screen(tank, samples, assumed.sensor)
  gauge = screened.gauge
  all_rises = rises.find(gauge)
  all_draws = draws.find(gauge, all_rises)
  all_leaks = leaks.find(all_draws, period, assumed)
  usual = Demand.learn(all_draws, all_leaks, assumed.clock, assumed.night)

  silences = spells.silences(gauge, period)
  dry_spells = spells.dry_spells(gauge)
  dry = dry_spells.map(spell => spell.span)
  dry_or_silent = dry + silences
  shortages = dry_spells.map(spell => {
    Shortage { spell, unmet: usual.during([spell.span], assumed.clock) }
  })

  losses = all_leaks.map(leak => {
    with_water = leak.span.without(dry_or_silent)
    Loss { leak, liters: units.whole(leaks.liters_during([leak], with_water)) }
  })

  refills = all_rises.map(rise => {
    // Nobody knows for how much of a silence there was water to draw.
    if not rise.is_watched { return Refill { rise, drawn: Estimate { basis: :partial } } }

    with_water = rise.span.without(dry)
    fetched = usual.during(with_water, assumed.clock)
    leaked = units.whole(leaks.liters_during(all_leaks, with_water))
    Refill { rise, drawn: Estimate { ..fetched, liters: fetched.liters + leaked } }
  })

  logged = spans.around(gauge.readings.map(reading => reading.time))
  History { tank, faults: screened.faults, logged, silences, shortages, losses, refills }
}

// Whether a refill at any time in the span would have shown in the readings.
pub fn History.was_watched(self, span: Span) -> Bool {
  @logged is some(logged)
    and logged.from <= span.from
    and span.to <= logged.to
    and @silences.all(silence => silence.overlap(span) is none)
}

pub fn History.dry_spans(self) -> List<Span> { @shortages.map(shortage => shortage.spell.span) }

pub fn History.unmet(self) -> Estimate { demand.total(@shortages.map(shortage => shortage.unmet)) }
