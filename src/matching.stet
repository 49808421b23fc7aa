// Assembles refills into truck rounds that explain as much of the water as they can.
import ./loads { Load, Logbook }
import ./plan { Plan }
import ./rounds { Haulage, Round, Stop, Target }
import ./units

// A refill that needs a truck. `liters` may be off by `margin`.
pub data Sighting { target: Target, liters: Size, margin: Int, is_watched: Bool = true }

pub type Matching {
  pub readonly plan: Plan,
  pub readonly sightings: List<Sighting>,
  pub readonly loads_near: List<List<Size>>,  // For each refill, the loads that could be there.
  refills_near: List<List<Size>>,             // For each load, the refills that it could be at.
}

// Each sighting's `target.refill` is its position.
pub fn assemble(logbook: Logbook, take sightings: List<Sighting>, haulage: Haulage) -> Matching {
  claim result.plan.logbook == logbook

  loads_near = find_loads_near(logbook.loads, sightings)
  var refills_near = List.filled(logbook.loads.size, List<Size>())
  for refill, near in loads_near {
    for load in near { refills_near[load].push(refill) }
  }

  plan = Plan(logbook, sightings.map(sighting => sighting.liters), haulage)
  var matching = Matching { plan, sightings, loads_near, refills_near }
  for load in 0..logbook.loads.size { matching.fill([load], copy matching.refills_near[load]) }
  matching
}

// Sweeps through time, so that a long logbook isn't searched again for each refill.
fn find_loads_near(loads: [Load], sightings: [Sighting]) -> List<List<Size>> {
  var near = List.filled(sightings.size, List<Size>()), out = List<Size>(), next = 0
  for target in sightings.map(sighting => sighting.target).sorted_by(target => target.window.from) {
    while next < loads.size and loads[next].trip.from <= target.window.from {
      out.push(next)
      next += 1
    }

    out.retain(load => loads[load].trip.to > target.window.from)
    var found = copy out
    for load in next..loads.size {
      if loads[load].trip.from >= target.window.to { break }
      found.push(load)
    }

    near[target.refill] = found.filter(load => rounds.reach(loads[load], target) is not none)
  }

  near
}

// How many liters of a load may go unexplained through error alone. Besides each refill's margin,
// it allows 3% for hoses, spills and the loading meter.
pub fn Matching.margin(self, load: Size) -> Int {
  round = @plan.rounds[load]
  round.load.liters * 3 / 100 + round.stops.sum(stop => @sightings[stop.target.refill].margin)
}

pub fn Matching.is_unexplained(self, load: Size) -> Bool {
  round = @plan.rounds[load]
  round.stops.is_empty() or round.left() > @margin(load)
}

// Whether more of a refill is left without a truck than error can explain.
pub fn Matching.lacks_truck(self, refill: Size) -> Bool {
  left = @plan.uncredited[refill]
  left == @sightings[refill].liters or left > @sightings[refill].margin
}

// The other loads that were credited with a refill that this one could have made.
pub fn Matching.rivals(self, load: Size) -> List<Size> {
  var found = Set<Size>()
  for refill in @refills_near[load] {
    for other in @loads_near[refill] {
      if other != load and @stops_at(other, refill) { found.add(other) }
    }
  }

  found.keys()
}

fn Matching.stops_at(self, load: Size, refill: Size) -> Bool {
  @plan.rounds[load].stops.any(stop => stop.target.refill == refill)
}

// Gives each refill in turn to the load that can take the most of it, and what's left to the next.
// Ties go to the earlier of `loads`.
fn Matching.fill(edit self, loads: [Size], refills: [Size]) {
  claim @plan.logbook == old @plan.logbook

  for refill in refills {
    if not @lacks_truck(refill) { continue }
    for load in loads.sorted_by(load => -@share(load, refill)) {
      liters = @share(load, refill)
      if liters > 0 and @lacks_truck(refill) {
        _ = @plan.add(load, Stop { target: @sightings[refill].target, liters })
      }
    }
  }
}

// How much of a refill a load could be given now.
fn Matching.share(self, load: Size, refill: Size) -> Int {
  round = @plan.rounds[load]
  sighting = @sightings[refill]

  // A silence may span many trips, and a guess among them could hide a missing load.
  if not sighting.is_watched and @loads_near[refill].size > 1 { return 0 }
  if @stops_at(load, refill) { return 0 }

  open = rounds.reach(round.load, sighting.target) else return 0
  pumped = open.seconds() * round.haulage.pump_rate / units.minute
  liters = min(min(round.left(), @plan.uncredited[refill]), pumped)

  // A load's last few liters may only be error, and are no reason to think that it stopped here.
  if 2 * liters >= sighting.liters or liters > @margin(load) + sighting.margin { liters } else { 0 }
}
