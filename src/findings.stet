// Works out all that the report shows.
import ./assumptions { Assumptions }
import ./census { Census }
import ./history { History }
import ./local_time { LocalDay }
import ./matching { Matching }
import ./plan
import ./records { Records }
import ./refills { Refill }
import ./spans { Instant, Span }
import ./units { Minimum }

part proofs/findings

pub type Findings {
  pub readonly period: Span,
  pub readonly histories: List<History>,  // In the order of the tanks.
  pub readonly matching: Matching,
  pub readonly census: Census?,
  pub readonly minimum: Minimum,
  pub readonly days: List<LocalDay>,  // There are none without a census.
}
  claim every own in @histories { own.has_days(@days) }

pub fn work_out(records: Records, assumed: Assumptions) -> Findings {
  // Each tank's history comes from its own samples, and covers the time of all the records.
  claim result.period == records.period()
  claim result.histories.size == records.tanks.size
  claim every i, own in result.histories {
    identical(
      own,
      history.rebuild(records.tanks[i], records.samples[i], result.period, assumed, result.days, i),
    )
  }

  // The days are the period's, and none is worked out unless the people were counted.
  claim identical(result.census, records.census) and result.minimum == assumed.minimum
  claim if records.census is none {
    result.days.is_empty()
  } else {
    result.days == assumed.clock.days(result.period)
  }

  // The rounds, and so what's proved of them, are about the logbook that was read.
  claim result.matching.plan.logbook == records.logbook
  claim every round in result.matching.plan.rounds { round.haulage == assumed.haulage }

  // They're offered each refill just once, as the tank's that it was seen in.
  claim identical(result.matching.plan.refills, result.histories.flat_map(own => own.refills))
  claim every i, own in result.histories { own.has_refills_at(i, assumed) }
  claim every i, own in result.histories {
    count_at(result.matching.plan.refills, i) == own.refills.size
  }

  // A truck is only ever put at a tank while that tank's own level rose, and for no more liters
  // than were poured then.
  claim result.stops_are_at_refills()

  period = records.period()
  days = if records.census is none { List<LocalDay>() } else { assumed.clock.days(period) }
  histories = List.filled_by(records.tanks.size, i => {
    history.rebuild(records.tanks[i], records.samples[i], period, assumed, days, i)
  })

  refills = histories.flat_map(own => own.refills)
  proof each_tank_has_its_refills(histories)
  found = Findings {
    period,
    histories,
    matching: matching.assemble(records.logbook, refills, assumed.haulage),
    census: records.census,
    minimum: assumed.minimum,
    days,
  }

  proof found.stops_follow_the_plan()
  found
}

// A load's refills that began from an empty reading, in the order of its stops. People who have
// queued there draw faster than the estimate allows for.
pub fn Findings.queues(self, load: Size) -> List<read Refill> {
  var queued = List<read Refill>()
  for stop in @matching.plan.rounds[load].stops {
    refill = @matching.plan.refills[stop.refill]

    // A rise begins at a trusted reading, which is in a dry spell just if it shows an empty tank.
    if @histories[refill.site.tank].was_dry_at(Instant { time: refill.rise.span.from }) {
      queued.push(refill)
    }
  }

  queued
}

spec fn Findings.stops_are_at_refills(self) -> Bool {
  every round in @matching.plan.rounds {
    every at, stop in round.stops {
      tank = @matching.plan.refills[stop.refill].site.tank
      tank < @histories.size and any refill in @histories[tank].refills {
        refill.rise.span.from <= round.times[at].from
          and round.times[at].to <= refill.rise.span.to
          and stop.liters <= refill.rise.liters + refill.drawn.liters
      }
    }
  }
}

spec fn count_at(refills: [Refill], tank: Int) -> Int {
  refills.count(refill => refill.site.tank == tank)
}
