// Which load is credited with which refill. The search can only change a plan through this module,
// so whatever it tries, the rules below hold.
import ./loads { Logbook }
import ./pours { Part, Pour }
import ./rounds { Haulage, Round, Stop, Target }
import ./units { Liters }

// `targets` has the place and time of each refill, `poured` and `uncredited` have its liters, and
// `pours` says when those were poured.
pub type Plan {
  pub readonly logbook: Logbook,
  pub readonly haulage: Haulage,
  pub readonly rounds: List<Round>,
  pub readonly targets: List<Target>,
  pub readonly poured: List<Size>,
  pub readonly pours: List<Pour>,
  pub readonly uncredited: List<Int>,
}
  // Each load in the logbook has one round.
  claim @rounds.size == @logbook.loads.size
    and every i in 0..@rounds.size { @rounds[i].load == @logbook.loads[i] }

  claim every round in @rounds { round.haulage == @haulage }

  // Each stop has the place and time of the refill that it's credited with.
  claim are_numbered(@targets) and @targets.size == @poured.size
  claim every round in @rounds {
    every stop in round.stops {
      stop.target.refill < @targets.size and stop.target == @targets[stop.target.refill]
    }
  }

  // The same water is never credited twice.
  claim @uncredited.size == @poured.size and every refill in 0..@poured.size {
    @uncredited[refill] >= 0
      and @rounds.sum(round => round.credit(refill)) + @uncredited[refill] == @poured[refill]
  }

  // No load is credited with more of a refill than was poured in its part.
  claim @pours.size == @poured.size and every round in @rounds {
    every refill, pour in @pours {
      round.credit(refill) <= max(pour.poured_around(round.load.trip), 0)
    }
  }

spec fn are_numbered(targets: [Target]) -> Bool {
  every refill, target in targets { target.refill == refill }
}

pub fn Plan.new(
  take logbook: Logbook,
  take targets: List<Target>,
  take poured: List<Size>,
  take pours: List<Pour>,
  haulage: Haulage,
) -> Plan {
  proved require are_numbered(targets) and targets.size == poured.size == pours.size

  Plan {
    rounds: logbook.loads.map(load => Round(load, haulage)),
    uncredited: poured.map(liters => Int(liters)),
    logbook,
    haulage,
    targets,
    poured,
    pours,
  }
}

pub fn Plan.part(self, load: Size, refill: Size) -> Part {
  @pours[refill].part(@rounds[load].load.trip)
}

// Returns false, and changes nothing, if the stop doesn't fit.
pub fn Plan.add(edit self, load: Size, refill: Size, liters: Liters) -> Bool {
  claim result or identical(self, old self)

  if liters > @uncredited[refill] { return false }
  if @rounds[load].liters_at(refill) + liters > @part(load, refill).liters { return false }
  round = @rounds[load].with_stop(Stop { target: @targets[refill], liters }) else return false
  @rounds[load] = round
  @uncredited[refill] -= liters
  true
}

// Takes all of a load's stops away.
pub fn Plan.clear(edit self, load: Size) {
  round = replace(edit @rounds[load], Round(@logbook.loads[load], @haulage))
  give_back(edit @uncredited, round)
}

fn give_back(edit uncredited: List<Int>, round: Round) {
  claim uncredited.size == (old uncredited).size
  claim every refill in 0..uncredited.size {
    round.credit(refill) >= 0
      and uncredited[refill] == (old uncredited)[refill] + round.credit(refill)
  }

  for stop in round.stops { uncredited[stop.target.refill] += stop.liters }
}

// No two stops by one truck share a moment, on one trip or on two, unless they're at one tank.
pub proof fn never_in_two_places(plan: Plan, load_a: Size, a: Size, load_b: Size, b: Size) {
  require load_a < plan.rounds.size and a < plan.rounds[load_a].stops.size
  require load_b < plan.rounds.size and b < plan.rounds[load_b].stops.size
  require plan.logbook.loads[load_a].truck == plan.logbook.loads[load_b].truck
  require plan.rounds[load_a].stops[a].target.tank != plan.rounds[load_b].stops[b].target.tank
  claim plan.rounds[load_a].times[a].to < plan.rounds[load_b].times[b].from
    or plan.rounds[load_b].times[b].to < plan.rounds[load_a].times[a].from
}

// No trip's stops add up to more than the logbook says was loaded.
pub proof fn never_more_than_loaded(plan: Plan, load: Size) {
  require load < plan.logbook.loads.size
  claim plan.rounds[load].stops.sum(stop => stop.liters) <= plan.logbook.loads[load].liters
}

// No stop is larger than its refill.
pub proof fn never_more_than_poured(plan: Plan) {
  claim every round in plan.rounds {
    every stop in round.stops { stop.liters <= plan.poured[stop.target.refill] }
  }
}
