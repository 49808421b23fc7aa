// Works out all that the report shows.
import ./assumptions { Assumptions }
import ./history { History, Refill }
import ./loads { Logbook }
import ./matching { Matching, Sighting }
import ./readings { Sample }
import ./rounds { Target }
import ./spans { Span }
import ./tanks { Tank }

// `samples` has a list for each tank.
pub data Records { tanks: List<Tank>, samples: List<List<Sample>>, logbook: Logbook }

pub data Findings {
  period: Span,
  histories: List<History>,  // In the order of the tanks.
  refills: List<Refill>,     // Those of all tanks, as `matching` numbers them.
  matching: Matching,
}

pub fn work_out(records: Records, assumed: Assumptions) -> Findings {
  // The rounds, and so what's proved of them, are about the logbook that was read.
  claim result.matching.plan.logbook == records.logbook

  period = records.period()
  histories = List.filled_by(records.tanks.size, i => {
    history.rebuild(records.tanks[i], records.samples[i], period, assumed)
  })

  var refills = List<Refill>(), sightings = List<Sighting>()
  for tank, own in histories {
    depot_drive = own.tank.depot_drive else assumed.haulage.drive
    for refill in own.refills {
      sightings.push(Sighting {
        target: Target { refill: refills.size, tank, depot_drive, window: refill.rise.span },
        liters: refill.liters(),
        margin: refill.margin(),
        is_watched: refill.rise.is_watched,
      })

      refills.push(refill)
    }
  }

  Findings {
    period,
    histories,
    refills,
    matching: matching.assemble(records.logbook, sightings, assumed.haulage),
  }
}

fn Records.period(self) -> Span {
  var times = @samples.flat_map(own => own.map(sample => sample.time))
  for load in @logbook.loads { times.extend([load.trip.from, load.trip.to]) }
  spans.around(times) else panic("a log with no readings is refused")
}
