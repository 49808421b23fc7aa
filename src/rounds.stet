// One load's stops, with a timetable that a truck could keep.
import ./defaults
import ./loads { Load }
import ./refills { Refill, Site }
import ./spans { Span }
import ./units { Drive, Liters }

pub type PumpRate = Liters where it > 0

// The best that any truck can do.
pub data Haulage {
  pump_rate: PumpRate = defaults.pump_rate,  // Liters a minute.
  drive: Drive = defaults.drive.seconds(),   // The shortest drive from one tank to another.
}

// `refill` is a position in the list of all refills, which the functions below take as `refills`.
pub data Stop { refill: Size, liters: Liters }

// If one tank is an hour from the depot and another ten minutes, they're at least 50 minutes apart.
pub fn Haulage.between(self, a: Site, b: Site) -> Int {
  // A round's claims measure its drives by this.
  claim a.tank == b.tank or result >= @drive
  claim a.depot_drive + result >= b.depot_drive and b.depot_drive + result >= a.depot_drive

  max(if a.tank == b.tank { 0 } else { @drive }, (a.depot_drive - b.depot_drive).abs())
}

// When a load could be at a refill if it stopped nowhere else.
pub fn reach(load: Load, refill: Refill) -> Span? {
  from = max(load.trip.from + refill.site.depot_drive, refill.rise.span.from)
  to = min(load.trip.to - refill.site.depot_drive, refill.rise.span.to)
  if from < to { Span { from, to } } else { none }
}

// `times` says when the truck is at each stop. Only `schedule` makes a Round that has stops.
pub type Round {
  pub readonly load: Load,
  pub readonly haulage: Haulage,
  pub readonly stops: List<Stop>,
  pub readonly times: List<Span>,
}
  // A truck is never credited with more liters than it loaded.
  claim @stops.sum(stop => stop.liters) <= @load.liters

pub spec fn Round.is_feasible(self, refills: [Refill]) -> Bool {
  is_timetable(@load, @haulage, @stops, @times, refills)
}

spec fn is_timetable(
  load: Load,
  haulage: Haulage,
  stops: [Stop],
  times: [Span],
  refills: [Refill],
) -> Bool {
  times.size == stops.size
    and (every i in 0..stops.size { is_time_for(load, haulage, stops[i], times[i], refills) })
    // The truck leaves each stop in time to drive to every later one.
    and every j in 0..stops.size {
      every i in 0..j {
        drive = haulage.between(refills[stops[i].refill].site, refills[stops[j].refill].site)
        times[i].to + drive <= times[j].from
      }
    }
}

// The stop is in the trip and in the refill, and it's long enough to pump its liters.
spec fn is_time_for(
  load: Load,
  haulage: Haulage,
  stop: Stop,
  time: Span,
  refills: [Refill],
) -> Bool {
  refill = refills.get(stop.refill) else return false
  load.trip.from + refill.site.depot_drive <= time.from
    and time.to + refill.site.depot_drive <= load.trip.to
    and refill.rise.span.from <= time.from
    and time.to <= refill.rise.span.to
    and stop.liters * 60 <= (time.to - time.from) * haulage.pump_rate
}

pub fn Round.new(load: Load, haulage: Haulage) -> Round {
  Round { load, haulage, stops: [], times: [] }
}

// Makes each stop as early as it can be, in the given order. Returns none if they don't fit in the
// load or in the trip.
pub fn schedule(load: Load, haulage: Haulage, take stops: List<Stop>, refills: [Refill]) -> Round? {
  claim if result is some(round) { round.is_feasible(refills) }
  claim if result is some(round) {
    round.load == load and round.haulage == haulage and round.stops == old stops
  }

  if stops.sum(stop => stop.liters) > load.liters { return none }

  var times = List<Span>()
  for at, stop in stops {
    invariant is_timetable(load, haulage, stops[..at], times, refills)

    refill = refills[stop.refill]
    open = try reach(load, refill)
    var from: Int = open.from
    if at > 0 {
      drive = haulage.between(refills[stops[at - 1].refill].site, refill.site)
      from = max(from, times[at - 1].to + drive)
    }

    to = from + (stop.liters * units.minute).ceil_div(haulage.pump_rate)
    if to > open.to { return none }
    times.push(Span { from, to })
  }

  Round { load, haulage, stops, times }
}

// Adds a stop as late in the order as it fits.
pub fn Round.with_stop(self, stop: Stop, refills: [Refill]) -> Round? {
  claim if result is some(round) { round.is_feasible(refills) }
  claim if result is some(round) {
    round.load == @load and every refill: Int {
      round.credit(refill) == @credit(refill) + if stop.refill == refill { stop.liters } else { 0 }
    }
  }

  claim if result is some(round) {
    round.haulage == @haulage and every other in round.stops { other == stop or @stops.has(other) }
  }

  for position in reverse 0..@stops.size + 1 {
    var stops = @stops
    stops.insert(position, stop)
    if schedule(@load, @haulage, stops, refills) is some(round) { return round }
  }

  none
}

// The liters that this round is credited with at one refill.
pub spec fn Round.credit(self, refill: Int) -> Int {
  @stops.sum(stop => if stop.refill == refill { stop.liters } else { 0 })
}

pub fn Round.liters_at(self, refill: Size) -> Int {
  claim result == @credit(refill)

  @stops.sum(stop => if stop.refill == refill { stop.liters } else { 0 })
}

// The liters that no stop accounts for.
pub fn Round.left(self) -> Liters { @load.liters - @stops.sum(stop => stop.liters) }
