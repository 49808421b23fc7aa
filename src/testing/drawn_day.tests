// A random day's records, and what the rules say of them, worked out minute by minute. It shares no
// code with the program. Times are in minutes since midnight, and levels are in millimeters.
import random
import ./command { Inputs, loads_csv, readings_csv }

pub const liters_per_mm = 10

// Unless it's drawn out, the day leaves out the night, when a steady draw would pass for a leak.
const opens = 5 * 60

pub data Seen { time: Int, level: Int }

// A row from a sensor that isn't working.
pub data Junk { time: Int, cell: Text }

// People draw `fall` millimeters every ten minutes, for as long as there's water above the outlet.
pub data TankDay {
  name: Text,
  neighborhood: Text,
  outlet: Int,
  fall: Int,
  depot_drive: Int,
  seen: List<Seen> = [],
  junk: List<Junk> = [],
}

pub data Trip { truck: Text, time: Stretch, liters: Int, is_return_logged: Bool = true }

pub data Day {
  zone: Text,
  max_gap: Int,
  noise: Int,
  pump_rate: Int,
  drive: Int,
  lists_drives: Bool,  // If not, every tank is `drive` from the depot.
  usual_trip: Int = 180,
  tanks: List<TankDay> = [],
  trips: List<Trip> = [],
}

pub fn Day.draw(seed: u64, closes: Int = 23 * 60, may_lack_returns: Bool = true) -> Day {
  var rng = random.new(seed)
  var day = Day {
    zone: ["UTC", "Asia/Kabul"][rng.below(2)],
    max_gap: 10 * rng.between(2, 18),
    noise: rng.between(0, 20),
    pump_rate: 50 * rng.between(1, 12),
    drive: rng.between(1, 20),
    lists_drives: rng.chance(0.5),
  }

  for i in 0..rng.between(1, 12) { day.tanks.push(day.draw_tank("W{i + 1}", closes, edit rng)) }
  for truck in 0..rng.between(0, 3) {
    var from = opens + rng.below(240)
    while from < closes {
      time = Stretch { from, to: min(from + rng.between(20, 300), closes) }
      day.trips.push(Trip { truck: "T{truck + 1}", time, liters: rng.between(500, 12_000) })
      from = time.to + [0, 30, 200][rng.below(3)]
    }
  }

  rng.shuffle(edit day.trips)
  day.usual_trip = [1, 180, 1440, rng.between(20, 300)][rng.below(4)]
  if may_lack_returns and rng.chance(0.5) {
    day.trips = day.trips.map(trip => if rng.chance(0.5) { day.without_return(trip) } else { trip })
  }

  day
}

// The truck is taken to be out until the usual trip is over or it loads again.
fn Day.without_return(self, trip: Trip) -> Trip {
  var to = trip.time.from + 1
  while to < trip.time.from + @usual_trip
      and not @trips.any(other => other.truck == trip.truck and other.time.from == to) {
    to += 1
  }

  Trip { ..trip, time: Stretch { from: trip.time.from, to }, is_return_logged: false }
}

fn Day.draw_tank(self, name: Str, closes: Int, edit rng: random.Rng) -> TankDay {
  var tank = TankDay {
    name,
    neighborhood: ["Hill", "hill", "Market", "School", "Well"][rng.below(5)],
    outlet: 2 * @noise + rng.between(1, 60),
    fall: rng.between(1, 12),
    depot_drive: if @lists_drives { rng.between(1, 40) } else { @drive },
  }

  is_flaky = rng.chance(0.5)
  var time = opens + @draw_gap(is_flaky, edit rng) - 20
  var level = tank.outlet + max(rng.between(-100, 600), 0), follows_zero = true

  // Each tank has a row, even if its sensor never works.
  tank.junk.push(Junk { time: time - 5, cell: ["", "NA", "-1", "0"][rng.below(4)] })
  if rng.chance(0.05) { return tank }

  end = closes - if is_flaky { 10 * rng.below(24) } else { 0 }
  while time <= end {
    tank.seen.push(Seen { time, level })
    gap = @draw_gap(is_flaky, edit rng)

    // A lone reading between two zeros would rightly be set aside as a spike.
    is_dead = not follows_zero and rng.chance(0.2)
    follows_zero = is_dead
    if is_dead or rng.chance(0.1) {
      for later in 5..gap by 10 {
        tank.junk.push(Junk { time: time + later, cell: if is_dead { "0" } else { "NA" } })
      }
    }

    time += gap
    level = if level < 1000 and rng.chance(0.12) {
      level + 2 * @noise + rng.between(1, 500)
    } else {
      max(level - tank.fall * gap / 10, tank.outlet)
    }
  }

  tank
}

// Gaps are often at the limit, or just over it.
fn Day.draw_gap(self, is_flaky: Bool, edit rng: random.Rng) -> Int {
  if is_flaky and rng.chance(0.15) { return @max_gap + [10, 20, 200][rng.below(3)] }
  if rng.chance(0.1) { @max_gap } else { min(10 * rng.between(2, 5), @max_gap) }
}

pub fn stamp(minute: Int) -> Text {
  "2027-01-{(4 + minute / 1440).zero_pad(2)} {(minute / 60 % 24).zero_pad(2)}:{(minute % 60).zero_pad(2)}"
}

fn centimeters(level: Int) -> Text { "{level / 10}.{level % 10}" }

pub fn Day.inputs(self) -> Inputs {
  var tanks = "tank,neighborhood,shape,height_cm,length_cm,width_cm,outlet_cm,depot_minutes\n"
  var readings = readings_csv("")
  for tank in @tanks {
    drive = if @lists_drives { "{tank.depot_drive}" } else { "" }
    tanks.add(
      "{tank.name},{tank.neighborhood},box,200,500,200,{centimeters(tank.outlet)},{drive}\n"
    )
    for seen in tank.seen {
      readings.add("{tank.name},{stamp(seen.time)},{centimeters(seen.level)}\n")
    }

    for junk in tank.junk { readings.add("{tank.name},{stamp(junk.time)},{junk.cell}\n") }
  }

  var loads = loads_csv("")
  for trip in @trips {
    returned = if trip.is_return_logged { stamp(trip.time.to) } else { "" }
    loads.add("{trip.truck},{stamp(trip.time.from)},{returned},{trip.liters}\n")
  }

  options = "--zone {@zone} --max-gap {@max_gap}m --noise {@noise}"
    + " --pump-rate {@pump_rate} --drive {@drive}m --trip {@usual_trip}m"
  Inputs { tanks, readings, loads, options }
}

pub fn Day.report(self) -> Text { @inputs().report() }

pub data Stretch { from: Int, to: Int }

pub fn Stretch.minutes(self) -> Int { @to - @from }

pub fn Stretch.has_minute(self, minute: Int) -> Bool { @from <= minute < @to }

pub fn Stretch.touches(self, time: Int) -> Bool { @from <= time <= @to }

pub fn Stretch.overlaps(self, other: Stretch) -> Bool {
  max(@from, other.from) < min(@to, other.to)
}

// Takes a time in half minutes.
fn Stretch.touches_half(self, half: Int) -> Bool { 2 * @from <= half <= 2 * @to }

pub fn Day.period(self) -> Stretch {
  var times = @trips.map(trip => trip.time.from)
  times += @trips.filter(trip => trip.is_return_logged).map(trip => trip.time.to)
  for tank in @tanks {
    times += tank.seen.map(seen => seen.time) + tank.junk.map(junk => junk.time)
  }

  times.sort()
  Stretch { from: times[0], to: times[times.size - 1] }
}

pub fn Day.is_empty(self, tank: TankDay, seen: Seen) -> Bool { seen.level <= tank.outlet + @noise }

pub fn Day.silences(self, tank: TankDay) -> List<Stretch> {
  period = @period()
  if tank.seen.is_empty() { return [period] }

  times = [period.from] + tank.seen.map(seen => seen.time) + [period.to]
  List
    .filled_by(times.size - 1, i => Stretch { from: times[i], to: times[i + 1] })
    .filter(gap => gap.minutes() > @max_gap)
}

pub fn Day.was_watched(self, tank: TankDay, time: Stretch) -> Bool {
  tank.seen.any(seen => seen.time <= time.from)
    and tank.seen.any(seen => seen.time >= time.to)
    and minutes_with([[time], @silences(tank)], 2) == 0
}

// An empty reading speaks for the time nearest to it, unless that's in a silence.
pub fn Day.spells(self, tank: TankDay) -> List<Stretch> {
  var spells = List<Stretch>()
  for i, seen in tank.seen {
    if not @is_empty(tank, seen) { continue }

    [from, to] = [i - 1, i + 1].map(at => {
      if tank.seen.get(at) is some(other) and (other.time - seen.time).abs() <= @max_gap {
        (other.time + seen.time) / 2
      } else {
        seen.time
      }
    }) else panic("there are two sides")

    if edit spells.last() is some(spell) and spell.to == from {
      spell.to = to
    } else {
      spells.push(Stretch { from, to })
    }
  }

  spells
}

// The tank's true draw in so many minutes, or none if it was hardly seen to fall with water in it.
pub fn Day.demand(self, tank: TankDay, minutes: Int) -> Int? {
  var watched = 0
  for i in 1..tank.seen.size {
    before = tank.seen[i - 1]
    after = tank.seen[i]
    if after.level < before.level
        and not @is_empty(tank, after)
        and after.time - before.time <= @max_gap {
      watched += after.time - before.time
    }
  }

  if watched >= 30 or minutes == 0 { tank.fall * liters_per_mm * minutes / 10 } else { none }
}

pub fn Day.verdict(self, members: [TankDay]) -> Text {
  spells = members.map(tank => @spells(tank))
  is_seen_without = members.any(tank => tank.seen.any(seen => {
    @is_empty(tank, seen) and spells.all(own => own.any(spell => spell.touches(seen.time)))
  }))

  if is_seen_without or minutes_with(spells, members.size) > 0 { return "went without" }

  silences = members.map(tank => @silences(tank))
  for half in 2 * @period().from..=2 * @period().to {
    var dry = 0, silent = 0
    for i, tank in members {
      if spells[i].any(spell => spell.touches_half(half)) {
        dry += 1
      } else if silences[i].any(gap => gap.touches_half(half))
          and not tank.seen.any(seen => 2 * seen.time == half) {
        silent += 1
      }
    }

    if dry > 0 and silent > 0 and dry + silent == members.size { return "may have gone without" }
  }

  if spells.any(own => not own.is_empty()) { return "ran short" }
  if members.any(tank => not @silences(tank).is_empty()) { "unknown" } else { "had water" }
}

// Takes some stretches for each tank, and counts the minutes when at least `count` tanks are in
// one.
pub fn minutes_with(stretches: [List<Stretch>], count: Int) -> Int {
  end = stretches.flat_map(own => own.map(each => each.to)).max() else 0
  List
    .filled_by(end, minute => stretches.count(own => own.any(each => each.has_minute(minute))))
    .count(tanks => tanks >= count)
}

// `gained` is by how many liters the tank rose.
pub data Filling { tank: Text, time: Stretch, gained: Int, is_watched: Bool, drawn: Int = 0 }

pub fn Filling.liters(self) -> Int { @gained + @drawn }

// Steps up that follow each other are one refill, unless one is across a silence.
pub fn Day.fillings(self, tank: TankDay) -> List<Filling> {
  var fillings = List<Filling>()
  for i in 1..tank.seen.size {
    time = Stretch { from: tank.seen[i - 1].time, to: tank.seen[i].time }
    gained = (tank.seen[i].level - tank.seen[i - 1].level) * liters_per_mm
    is_watched = time.minutes() <= @max_gap
    if gained <= 0 { continue }

    if edit fillings.last() is some(last)
        and last.time.to == time.from
        and last.is_watched
        and is_watched {
      last.time.to = time.to
      last.gained += gained
    } else {
      fillings.push(Filling { tank: tank.name, time, gained, is_watched })
    }
  }

  for edit filling in fillings {
    with_water = filling.time.minutes() - minutes_with([[filling.time], @spells(tank)], 2)
    if filling.is_watched { filling.drawn = @demand(tank, with_water) else 0 }
  }

  fillings
}

// The part of `whole` from the last reading at or before the trip to the first at or after it.
pub fn TankDay.part(self, whole: Stretch, trip: Trip) -> Stretch {
  var part = whole
  for seen in @seen {
    if seen.time <= trip.time.from { part.from = max(part.from, seen.time) }
    if seen.time >= trip.time.to { part.to = min(part.to, seen.time) }
  }

  part
}

// What was poured between two of a filling's readings.
pub fn Day.poured(self, tank: TankDay, filling: Filling, time: Stretch) -> Int {
  if time == filling.time { return filling.liters() }

  seen = tank.seen.filter(seen => time.touches(seen.time))
  with_water = time.minutes() - minutes_with([[time], @spells(tank)], 2)
  (seen[seen.size - 1].level - seen[0].level) * liters_per_mm + (@demand(tank, with_water) else 0)
}

pub fn Day.tank(self, name: Str) -> TankDay {
  @tanks.first_where(tank => tank.name == name) else panic("that's a tank")
}

// Honest loads fill one tank in turn. The records are exact, with a reading between any two trips.
pub fn Day.draw_shuttle(seed: u64) -> Day {
  var rng = random.new(seed)
  var day = Day.draw_exact(edit rng)
  var tank = day.draw_first_hour(edit rng)
  turns = rng.between(1, 40)
  while day.trips.size < turns and tank.latest().time < 21 * 60 and tank.latest().level < 1500 {
    from = tank.latest().time + rng.below(2) * rng.below(10)
    time = Stretch { from, to: from + rng.between(15, 50) }
    end = time.to + rng.below(2) * rng.below(10)

    // The pump runs for 3 minutes, and the tank may be read just before and after.
    pumps_from = rng.between(time.from + day.drive, time.to - day.drive - 3)
    if rng.chance(0.1) { tank.read_at(pumps_from) }
    next = if rng.chance(0.1) { pumps_from + 3 } else { end }
    gain = 2 * day.noise + rng.between(1, [10, 60, 400][rng.below(3)])
    liters = (gain + tank.fall * (next - tank.latest().time) / 10) * liters_per_mm
    tank.read(next, tank.latest().level + gain)
    if next < end { tank.read_at(end) }

    day.trips.push(Trip { truck: "T{rng.between(1, 3)}", time, liters })
  }

  for _ in 0..2 { tank.read_at(tank.latest().time + 20) }
  day.tanks.push(tank)
  day
}

// Honest loads are poured whole into one refill, and the records are exact. Any number of them may
// come between two readings, and their trips overlap in any way.
pub fn Day.draw_convoy(seed: u64) -> Day {
  var rng = random.new(seed)
  var day = Day.draw_exact(edit rng)
  var tank = day.draw_first_hour(edit rng)
  steps = rng.between(1, 15)
  most_loads = rng.between(1, 8)
  most_slack = [0, 20, 120, 300][rng.below(4)]

  // `carried` is what the last truck had poured by the latest reading, if it was still pumping.
  var carried = 0
  for step in 0..steps {
    before = tank.latest()
    minutes = rng.between(4, 60)
    gain = 2 * day.noise + rng.between(1, [10, 70][rng.below(2)])
    tank.read(before.time + minutes, before.level + gain)

    var left = (gain + tank.fall * minutes / 10) * liters_per_mm
    for loads_left in reverse 1..rng.between(1, most_loads) + 1 {
      liters = if loads_left == 1 { left } else { rng.between(1, left / loads_left) }
      left -= liters
      if left == 0 and carried == 0 and step + 1 < steps and rng.chance(0.3) {
        carried = liters
        break
      }

      from = before.time + if carried > 0 { -1 } else { rng.below(minutes - 1) }
      day.send(carried + liters, Stretch { from, to: from + 2 }, most_slack, edit rng)
      carried = 0
    }
  }

  for _ in 0..2 { tank.read_at(tank.latest().time + 20) }
  day.tanks.push(tank)
  rng.shuffle(edit day.trips)
  day
}

// Adds a trip with time to drive to the tank and back, by the first truck that's free.
fn Day.send(edit self, liters: Int, pumping: Stretch, most_slack: Int, edit rng: random.Rng) {
  time = Stretch {
    from: pumping.from - @drive - rng.between(0, most_slack),
    to: pumping.to + @drive + rng.between(0, most_slack),
  }

  var truck = 1
  while @trips.any(trip => trip.truck == "T{truck}" and trip.time.overlaps(time)) { truck += 1 }
  @trips.push(Trip { truck: "T{truck}", time, liters })
}

fn Day.draw_exact(edit rng: random.Rng) -> Day {
  Day {
    zone: "UTC",
    max_gap: 120,
    noise: rng.between(0, 10),
    pump_rate: 5000,
    drive: 5,
    lists_drives: false,
  }
}

// A tank that has been watched for long enough to know its draw.
fn Day.draw_first_hour(self, edit rng: random.Rng) -> TankDay {
  var tank = TankDay {
    name: "W1",
    neighborhood: "Hill",
    outlet: 50,
    fall: 10 * rng.between(1, 4),
    depot_drive: @drive,
  }

  tank.read(opens, 600)
  for _ in 0..3 { tank.read_at(tank.latest().time + 20) }
  tank
}

// The same levels, but some loads were larger than what was poured, and up to three more trucks
// were out and brought nothing.
pub fn Day.with_thefts(take self, seed: u64) -> Day {
  var rng = random.new(seed)
  for edit trip in @trips {
    if rng.chance(0.3) { trip.liters += rng.between(1, 5000) }
  }

  for truck in 0..rng.between(0, 3) {
    from = @trips[rng.below(@trips.size)].time.from + rng.below(2) * rng.below(30)
    time = Stretch { from, to: from + rng.between(15, 70) }
    @trips.push(Trip { truck: "T{truck + 4}", time, liters: rng.between(500, 5000) })
  }

  rng.shuffle(edit @trips)
  self
}

fn TankDay.latest(self) -> Seen { @seen[@seen.size - 1] }

fn TankDay.read(edit self, time: Int, level: Int) { @seen.push(Seen { time, level }) }

// Nothing has been poured since the last reading.
fn TankDay.read_at(edit self, time: Int) {
  @read(time, @latest().level - @fall * (time - @latest().time) / 10)
}
