// Which load is credited with which refill. The search can only change a plan through this module,
// so whatever it tries, the rules below hold.
import ./loads { Logbook }
import ./pours { Part }
import ./refills { Refill }
import ./rounds { Haulage, Round, Stop }
import ./units { Liters }

// A load and a refill are each named by their position.
pub type Plan {
  pub readonly logbook: Logbook,
  pub readonly haulage: Haulage,
  pub readonly refills: List<Refill>,  // Those of all tanks.
  pub readonly rounds: List<Round>,    // For each load, its stops.
  pub readonly uncredited: List<Int>,  // For each refill, the liters that no stop accounts for.
}
  // Each load in the logbook has one round.
  claim @rounds.size == @logbook.loads.size
    and every i in 0..@rounds.size { @rounds[i].load == @logbook.loads[i] }

  claim every round in @rounds { round.haulage == @haulage }

  // Each stop is at the place and time of its refill, with time to drive and to pump.
  claim every round in @rounds { round.is_feasible(@refills) }

  // The same water is never credited twice.
  claim @uncredited.size == @refills.size and every at, refill in @refills {
    @uncredited[at] >= 0
      and @rounds.sum(round => round.credit(at)) + @uncredited[at]
        == refill.rise.liters + refill.drawn.liters
  }

  // No load is credited with more of a refill than was poured in its part.
  claim every round in @rounds {
    every at, refill in @refills {
      round.credit(at) <= max(refill.pour.poured_around(round.load.trip), 0)
    }
  }

pub fn Plan.new(take logbook: Logbook, take refills: List<Refill>, haulage: Haulage) -> Plan {
  Plan {
    rounds: logbook.loads.map(load => Round(load, haulage)),
    uncredited: refills.map(refill => refill.liters()),
    logbook,
    haulage,
    refills,
  }
}

pub fn Plan.part(self, load: Size, refill: Size) -> Part {
  @refills[refill].pour.part(@rounds[load].load.trip)
}

// Returns false, and changes nothing, if the stop doesn't fit.
pub fn Plan.add(edit self, load: Size, refill: Size, liters: Liters) -> Bool {
  claim result or identical(self, old self)

  if liters > @uncredited[refill] { return false }
  if @rounds[load].liters_at(refill) + liters > @part(load, refill).liters { return false }
  round = @rounds[load].with_stop(Stop { refill, liters }, @refills) else return false
  @rounds[load] = round
  @uncredited[refill] -= liters
  true
}

// Takes all of a load's stops away.
pub fn Plan.clear(edit self, load: Size) {
  round = replace(edit @rounds[load], Round(@logbook.loads[load], @haulage))
  give_back(edit @uncredited, round)
}

fn give_back(edit uncredited: List<Int>, round: Round) {
  claim uncredited.size == (old uncredited).size
  claim every refill in 0..uncredited.size {
    round.credit(refill) >= 0
      and uncredited[refill] == (old uncredited)[refill] + round.credit(refill)
  }

  for stop in round.stops { uncredited[stop.refill] += stop.liters }
}

// No two stops by one truck share a moment, on one trip or on two, unless they're at one tank.
pub proof fn never_in_two_places(plan: Plan, load_a: Size, a: Size, load_b: Size, b: Size) {
  require load_a < plan.rounds.size and a < plan.rounds[load_a].stops.size
  require load_b < plan.rounds.size and b < plan.rounds[load_b].stops.size
  require plan.logbook.loads[load_a].truck == plan.logbook.loads[load_b].truck
  require plan.refills[plan.rounds[load_a].stops[a].refill].site.tank
    != plan.refills[plan.rounds[load_b].stops[b].refill].site.tank
  claim plan.rounds[load_a].times[a].to < plan.rounds[load_b].times[b].from
    or plan.rounds[load_b].times[b].to < plan.rounds[load_a].times[a].from
}

// No trip's stops add up to more than the logbook says was loaded.
pub proof fn never_more_than_loaded(plan: Plan, load: Size) {
  require load < plan.logbook.loads.size
  claim plan.rounds[load].stops.sum(stop => stop.liters) <= plan.logbook.loads[load].liters
}

// No stop is larger than its refill.
pub proof fn never_more_than_poured(plan: Plan) {
  claim every round in plan.rounds {
    every stop in round.stops {
      refill = plan.refills[stop.refill]
      stop.liters <= refill.rise.liters + refill.drawn.liters
    }
  }
}
