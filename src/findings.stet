// Works out all that the report shows.
import ./assumptions { Assumptions }
import ./census { Census }
import ./history { History }
import ./local_time { LocalDay }
import ./matching { Matching, Sighting }
import ./plan
import ./records { Records }
import ./refills { Refill }
import ./rounds { Target }
import ./spans { Instant, Span }
import ./units { Minimum }

pub type Findings {
  pub readonly period: Span,
  pub readonly histories: List<History>,  // In the order of the tanks.
  pub readonly refills: List<Refill>,     // Those of all tanks, as `matching` numbers them.
  pub readonly matching: Matching,
  pub readonly census: Census?,
  pub readonly minimum: Minimum,
  pub readonly days: List<LocalDay>,  // There are none without a census.
}
  claim every own in @histories { own.has_days(@days) }

pub fn work_out(records: Records, assumed: Assumptions) -> Findings {
  // Each tank's history comes from its own samples, and covers the time of all the records.
  claim result.period == records.period()
  claim result.histories.size == records.tanks.size
  claim every i, own in result.histories {
    identical(
      own,
      history.rebuild(records.tanks[i], records.samples[i], result.period, assumed, result.days),
    )
  }

  // The days are the period's, and none is worked out unless the people were counted.
  claim identical(result.census, records.census) and result.minimum == assumed.minimum
  claim if records.census is none {
    result.days.is_empty()
  } else {
    result.days == assumed.clock.days(result.period)
  }

  // The rounds, and so what's proved of them, are about the logbook that was read.
  claim result.matching.plan.logbook == records.logbook
  claim every round in result.matching.plan.rounds { round.haulage == assumed.haulage }

  // They're offered each refill just once, as the tank's that it was seen in.
  claim identical(result.refills, result.histories.flat_map(own => own.refills))
  claim are_sightings_of(result.matching.sightings, result.refills, result.histories, assumed)
  claim every i, own in result.histories {
    count_at(result.matching.sightings, i) == own.refills.size
  }

  // A truck is only ever put at a tank while that tank's own level rose, and for no more liters
  // than were poured then.
  claim result.stops_are_at_refills()

  period = records.period()
  days = if records.census is none { List<LocalDay>() } else { assumed.clock.days(period) }
  histories = List.filled_by(records.tanks.size, i => {
    history.rebuild(records.tanks[i], records.samples[i], period, assumed, days)
  })

  var refills = List<Refill>(), sightings = List<Sighting>()
  for tank, own in histories {
    depot_drive = own.tank.depot_drive else assumed.haulage.drive
    for at, refill in own.refills {
      invariant are_sightings_of(sightings, refills, histories, assumed)
      invariant every i, other in histories {
        count_at(sightings, i)
          == if i < tank { other.refills.size } else if i == tank { at } else { 0 }
      }

      sightings.push(Sighting {
        target: Target { refill: refills.size, tank, depot_drive, window: refill.rise.span },
        liters: refill.liters(),
        pour: refill.pour,
        margin: refill.margin(),
        is_watched: refill.rise.is_watched,
      })

      refills.push(refill)
    }
  }

  found = Findings {
    period,
    histories,
    refills,
    matching: matching.assemble(records.logbook, sightings, assumed.haulage),
    census: records.census,
    minimum: assumed.minimum,
    days,
  }

  proof found.stops_follow_sightings(assumed)
  found
}

// A load's refills that began from an empty reading, in the order of its stops. People who have
// queued there draw faster than the estimate allows for.
pub fn Findings.queues(self, load: Size) -> List<Target> {
  // A window begins at a trusted reading, which is in a dry spell just if it shows an empty tank.
  @matching.plan.rounds[load].stops
    .map(stop => stop.target)
    .filter(target => @histories[target.tank].was_dry_at(Instant { time: target.window.from }))
}

spec fn Findings.stops_are_at_refills(self) -> Bool {
  every round in @matching.plan.rounds {
    every at, stop in round.stops {
      stop.target.tank < @histories.size and any refill in @histories[stop.target.tank].refills {
        refill.rise.span.from <= round.times[at].from
          and round.times[at].to <= refill.rise.span.to
          and stop.liters <= refill.rise.liters + refill.drawn.liters
      }
    }
  }
}

proof fn Findings.stops_follow_sightings(self, assumed: Assumptions) {
  require are_sightings_of(@matching.sightings, @refills, @histories, assumed)
  claim @stops_are_at_refills()

  plan.never_more_than_poured(@matching.plan)
}

spec fn are_sightings_of(
  sightings: [Sighting],
  refills: [Refill],
  histories: [History],
  assumed: Assumptions,
) -> Bool {
  sightings.size == refills.size and every i, sighting in sightings {
    refill = refills[i]
    target = sighting.target
    target.refill == i
      and target.tank < histories.size
      and histories[target.tank].refills.has(refill)
      and target.depot_drive == (histories[target.tank].tank.depot_drive else assumed.haulage.drive)
      and target.window == refill.rise.span
      and sighting.liters == refill.rise.liters + refill.drawn.liters
      and sighting.pour == refill.pour
      and sighting.margin == refill.rise.noise + refill.drawn.liters / 2 + refill.hidden
      and sighting.is_watched == refill.rise.is_watched
  }
}

spec fn count_at(sightings: [Sighting], tank: Int) -> Int {
  sightings.count(sighting => sighting.target.tank == tank)
}
