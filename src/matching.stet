// Assembles refills into truck rounds that explain as much of the water as they can.
import random
import ./loads { Load, Logbook }
import ./plan { Plan }
import ./pours { Part, Share }
import ./refills { Refill }
import ./rounds { Haulage, Round }
import ./units

pub type Matching {
  pub readonly plan: Plan,
  pub readonly loads_near: List<List<Size>>,  // For each refill, the loads that could be there.
  refills_near: List<List<Size>>,             // For each load, the refills that it could be at.
}

pub fn assemble(logbook: Logbook, take refills: List<Refill>, haulage: Haulage) -> Matching {
  claim result.plan.logbook == logbook and result.plan.haulage == haulage
  claim result.plan.refills == old refills

  loads_near = find_loads_near(logbook.loads, refills)
  var refills_near = List.filled(logbook.loads.size, List<Size>())
  for refill, near in loads_near {
    for load in near { refills_near[load].push(refill) }
  }

  var matching = Matching { plan: Plan(logbook, refills, haulage), loads_near, refills_near }
  for load in 0..logbook.loads.size { matching.fill([load], copy matching.refills_near[load]) }
  matching.improve()
  matching
}

// Sweeps through time, so that a long logbook isn't searched again for each refill.
fn find_loads_near(loads: [Load], refills: [Refill]) -> List<List<Size>> {
  var near = List.filled(refills.size, List<Size>()), out = List<Size>(), next = 0
  for (_, at) in List.filled_by(refills.size, at => (refills[at].rise.span.from, at)).sorted() {
    window = refills[at].rise.span
    while next < loads.size and loads[next].trip.from <= window.from {
      out.push(next)
      next += 1
    }

    out.retain(load => loads[load].trip.to > window.from)
    var found = copy out
    for load in next..loads.size {
      if loads[load].trip.from >= window.to { break }
      found.push(load)
    }

    near[at] = found.filter(load => rounds.reach(loads[load], refills[at]) is not none)
  }

  near
}

// How many liters of a load may go unexplained through error alone. Besides each refill's margin,
// it allows 3% for hoses, spills and the loading meter.
pub fn Matching.margin(self, load: Size) -> Int {
  round = @plan.rounds[load]
  round.load.liters * 3 / 100 + round.stops.sum(stop => @plan.refills[stop.refill].margin())
}

pub fn Matching.is_unexplained(self, load: Size) -> Bool {
  // A load is listed just if it has no stop, or more is missing than 3% and its refills' margins.
  claim {
    stops = @plan.rounds[load].stops
    loaded = @plan.logbook.loads[load].liters
    allowed = loaded * 3 / 100 + stops.sum(stop => margin_of(@plan.refills[stop.refill]))
    result == (stops.size == 0 or loaded - stops.sum(stop => stop.liters) > allowed)
  }

  round = @plan.rounds[load]
  round.stops.is_empty() or round.left() > @margin(load)
}

// Whether more of a refill is left without a truck than error can explain.
pub fn Matching.lacks_truck(self, refill: Size) -> Bool {
  claim {
    credited = @plan.rounds.sum(round => round.credit(refill))
    own = @plan.refills[refill]
    result == (credited == 0 or own.rise.liters + own.drawn.liters - credited > margin_of(own))
  }

  left = @plan.uncredited[refill]
  left == @plan.refills[refill].liters() or left > @plan.refills[refill].margin()
}

spec fn margin_of(refill: Refill) -> Int {
  refill.rise.noise + refill.drawn.liters / 2 + refill.hidden
}

// The other loads that were credited with water that this one could have poured.
pub fn Matching.rivals(self, load: Size) -> List<Size> {
  var found = Set<Size>()
  for refill in @refills_near[load] { found.extend(@rivals_at(load, refill)) }
  found.keys()
}

// A part ends at readings, so another load's part overlaps it just if that load's trip does.
fn Matching.rivals_at(self, load: Size, refill: Size) -> List<Size> {
  part = @plan.refills[refill].pour.span(@plan.part(load, refill))
  @loads_near[refill].filter(other => {
    other != load
      and @plan.rounds[other].load.trip.overlap(part) is not none
      and @stops_at(other, refill)
  })
}

fn Matching.stops_at(self, load: Size, refill: Size) -> Bool {
  @plan.rounds[load].stops.any(stop => stop.refill == refill)
}

// A first-come assignment leaves honest loads unexplained, since an early load takes refills that a
// later one needed. So deal out the refills of a few overlapping loads again, many times over, and
// keep each deal that's no worse. The seed is fixed, so the same records give the same report.
fn Matching.improve(edit self) {
  claim @plan.logbook == old @plan.logbook and @plan.haulage == old @plan.haulage

  var rng = random.new(1)
  for pass in 0..passes {
    for load in 0..@plan.rounds.size {
      if pass < passes_over_all or @is_unsettled(load) {
        @redeal(@group_around(load, edit rng), edit rng)
      }
    }
  }
}

const passes = 300
const passes_over_all = 10

fn Matching.is_unsettled(self, load: Size) -> Bool {
  @is_unexplained(load) or @refills_near[load].any(refill => @lacks_truck(refill))
}

// The load, and up to three others that are linked to it by refills that two of them could make.
fn Matching.group_around(self, load: Size, edit rng: random.Rng) -> List<Size> {
  var group: List<Size> = [load]
  for _ in 0..rng.between(1, 3) {
    refill = rng.choice(@refills_near[group[rng.below(group.size)]]) else break
    group.push_unique(rng.choice(@loads_near[refill]) else panic("a member is near it"))
  }

  rng.shuffle(edit group)
  group
}

fn Matching.redeal(edit self, group: [Size], edit rng: random.Rng) {
  claim @plan.logbook == old @plan.logbook and @plan.haulage == old @plan.haulage

  stops_before = group.map(load => @plan.rounds[load].stops)
  var refills = List<Size>()
  for load in group {
    for refill in @refills_to_deal(load, edit rng) { refills.push_unique(refill) }
  }

  // Whole loads at the only refill can't be dealt any better, and a long refill is slow to deal.
  if refills.size == 1 and group.all(load => @plan.rounds[load].left() == 0) { return }

  cost_before = @cost(group, refills)
  for load in group { @plan.clear(load) }
  rng.shuffle(edit refills)
  @fill(group, refills)
  if @cost(group, refills) <= cost_before { return }

  for load in group { @plan.clear(load) }
  for at, load in group {
    for stop in stops_before[at] {
      if not @plan.add(load, stop.refill, stop.liters) {
        panic("the stops fitted before, in this order")
      }
    }
  }
}

// A load's own refills, and those near it that it may get a share of. A trip with a mistyped date
// can be near a whole season's refills, so it gets a different stretch of them each time.
fn Matching.refills_to_deal(self, load: Size, edit rng: random.Rng) -> List<Size> {
  near = @refills_near[load]
  if near.size <= most_to_deal {
    return near.filter(refill => @may_have_share(refill, load) or @stops_at(load, refill))
  }

  first = rng.below(near.size - most_to_deal + 1)
  own = @plan.rounds[load].stops.map(stop => stop.refill)
  own + near[first..first + most_to_deal].filter(refill => @may_have_share(refill, load))
}

const most_to_deal = 200

// A long refill's margin can be wider than a whole load, so even one that doesn't lack a truck may
// have a share left.
fn Matching.may_have_share(self, refill: Size, load: Size) -> Bool {
  left = @plan.uncredited[refill]
  @lacks_truck(refill)
    or (left > 0 and left >= half_of_smaller(@plan.rounds[load].load, @plan.part(load, refill)))
}

// A share of this many liters is large enough, however wide the margins are.
fn half_of_smaller(load: Load, part: Part) -> Int { min(load.liters, part.liters).ceil_div(2) }

// How poor an account this is, in liters. The extra costs favor the simplest story: few stops, and
// one load that's far short over several that are each a little short.
fn Matching.cost(self, loads: [Size], refills: [Size]) -> Int {
  left = loads.sum(load => @plan.rounds[load].left())
  stops = loads.sum(load => @plan.rounds[load].stops.size)
  puzzles =
    loads.count(load => @is_unexplained(load)) + refills.count(refill => @lacks_truck(refill))
  left + stop_cost * stops + puzzle_cost * puzzles
}

const stop_cost = 200
const puzzle_cost = 500

// Gives each refill in turn to the load that can take the most of it, and what's left to the next.
// Ties go to the earlier of `loads`.
fn Matching.fill(edit self, loads: [Size], refills: [Size]) {
  claim @plan.logbook == old @plan.logbook and @plan.haulage == old @plan.haulage

  for refill in refills {
    if @plan.uncredited[refill] == 0 { continue }
    var offers = loads.map(load => (load, @share(load, refill)))
    offers.sort_by(offer => -offer.1)
    for at, (load, offered) in offers {
      if offered == 0 { break }
      liters = if at == 0 { offered } else { @share(load, refill) }
      if liters > 0 { _ = @plan.add(load, refill, liters) }
    }
  }
}

// How much of a refill a load could be given now.
fn Matching.share(self, load: Size, at: Size) -> Int {
  round = @plan.rounds[load]
  refill = @plan.refills[at]

  // A silence may span many trips, and a guess among them could hide a missing load.
  if not refill.rise.is_watched and @loads_near[at].size > 1 { return 0 }
  if round.left() == 0 or @stops_at(load, at) { return 0 }

  open = rounds.reach(round.load, refill) else return 0
  pumped = open.seconds().mul_div(round.haulage.pump_rate, units.minute, :floor)
    else panic("the fastest pump's liters in all of time fit in an Int")
  part = @plan.part(load, at)
  most = min(min(round.left(), pumped), min(@plan.uncredited[at], part.liters))

  // A load's last few liters may only be error, and are no reason to think that it stopped here.
  least = max(min(half_of_smaller(round.load, part), @margin(load) + refill.margin() + 1), 1)
  if most < least { return 0 }

  liters = min(most, @room(load, at, part))
  if liters >= least { liters } else { 0 }
}

// How much of a load's part the other loads can spare. Pour.room goes through all of a refill's
// readings and shares, which is slow in a long one, so two plain cases are answered without it.
fn Matching.room(self, load: Size, at: Size, part: Part) -> Int {
  refill = @plan.refills[at]

  // If the part is the whole refill, every other share lies inside it, and just the rest is free.
  if refill.pour.span(part) == refill.rise.span { return @plan.uncredited[at] }

  // If no credited load's part overlaps it, none of its water is spoken for.
  if @rivals_at(load, at).is_empty() { return part.liters }

  others = @loads_near[at]
    .filter(other => @stops_at(other, at))
    .map(other => Share { part: @plan.part(other, at), liters: @plan.rounds[other].liters_at(at) })

  refill.pour.room(part, others)
}
