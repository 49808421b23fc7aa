// Puts together all that one tank's readings say.
import ./assumptions { Assumptions }
import ./demand { Demand, Estimate }
import ./draws
import ./readings { Sample }
import ./rises { Rise }
import ./screening { Fault }
import ./spans { Span }
import ./spells { DrySpell }
import ./tanks { Tank }

// `unmet` is what people would have drawn in the spell if there had been water.
pub data Shortage { spell: DrySpell, unmet: Estimate }

pub data History {
  tank: Tank,
  faults: List<Fault>,
  silences: List<Span>,
  shortages: List<Shortage>,
  rises: List<Rise>,
}

pub fn rebuild(tank: Tank, samples: [Sample], period: Span, assumed: Assumptions) -> History {
  screened = screening.screen(tank, samples, assumed.sensor)
  gauge = screened.gauge
  all_rises = rises.find(gauge)
  usual = Demand.learn(draws.find(gauge, all_rises), assumed.clock, assumed.night)
  shortages = spells.dry_spells(gauge)
    .map(spell => Shortage { spell, unmet: usual.during([spell.span], assumed.clock) })

  History {
    tank,
    faults: screened.faults,
    silences: spells.silences(gauge, period),
    shortages,
    rises: all_rises,
  }
}

pub fn History.dry_spans(self) -> List<Span> { @shortages.map(shortage => shortage.spell.span) }

pub fn History.unmet(self) -> Estimate { demand.total(@shortages.map(shortage => shortage.unmet)) }
