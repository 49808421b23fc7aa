// Works out all that the report shows.
import ./assumptions { Assumptions }
import ./history { History }
import ./loads { Logbook }
import ./readings { Sample }
import ./spans { Span }
import ./tanks { Tank }

// `samples` has a list for each tank.
pub data Records { tanks: List<Tank>, samples: List<List<Sample>>, logbook: Logbook }

// `histories` is in the order of the tanks.
pub data Findings { period: Span, histories: List<History> }

pub fn work_out(records: Records, assumptions: Assumptions) -> Findings {
  period = records.period()
  histories = List.filled_by(records.tanks.size, i => {
    history.rebuild(records.tanks[i], records.samples[i], period, assumptions)
  })

  Findings { period, histories }
}

fn Records.period(self) -> Span {
  var times = @samples.flat_map(own => own.map(sample => sample.time))
  for load in @logbook.loads { times.extend([load.trip.from, load.trip.to]) }
  spans.around(times) else panic("a log with no readings is refused")
}
