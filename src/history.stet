// Puts together all that one tank's readings say.
import ./gauge { Sensor }
import ./readings { Sample }
import ./rises { Rise }
import ./screening { Fault }
import ./spans { Span }
import ./spells { DrySpell }
import ./tanks { Tank }

pub data History {
  tank: Tank,
  faults: List<Fault>,
  silences: List<Span>,
  dry_spells: List<DrySpell>,
  rises: List<Rise>,
}

pub fn rebuild(tank: Tank, samples: [Sample], sensor: Sensor, period: Span) -> History {
  screened = screening.screen(tank, samples, sensor)
  History {
    tank,
    faults: screened.faults,
    silences: spells.silences(screened.gauge, period),
    dry_spells: spells.dry_spells(screened.gauge),
    rises: rises.find(screened.gauge),
  }
}

pub fn History.dry_spans(self) -> List<Span> { @dry_spells.map(spell => spell.span) }
