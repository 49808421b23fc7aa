// Random counts of people for a few days of records, and what the rules on days say of them, worked
// out minute by minute in exact fractions. It shares no code with the program.
import random
import ./command { Inputs, people_csv }
import ./drawn_day { Day, Stretch, TankDay, liters_per_mm }
import ./printed { hours }

// `from` counts the days since the first one, and is none for a count that holds from the start.
data Count { neighborhood: Text, people: Int, from: Int? }

// The minimum is in tenths of a liter.
pub data Survey { records: Day, minimum: Int, counts: List<Count> }

pub fn Survey.draw(seed: u64) -> Survey {
  var rng = random.new(seed)
  records = Day.draw(seed, closes: 1440 * rng.between(2, 4) + 60 * rng.below(3))
  var counts = List<Count>()
  for neighborhood in Set.of(records.tanks.map(tank => tank.neighborhood.upper_ascii())) {
    starts: List<Int?> = [none, -1, 1, 2, 9]
    for from in starts {
      if rng.chance(0.5) {
        counts.push(Count { neighborhood, people: rng.between(1, 1500), from })
      }
    }
  }

  rng.shuffle(edit counts)
  Survey { records, minimum: rng.between(1, 300), counts }
}

fn date(day: Int) -> Text { "2027-01-{(4 + day).zero_pad(2)}" }

fn tenths(count: Int) -> Text { "{(count / 10).with_commas()}.{count % 10}" }

pub fn Survey.inputs(self) -> Inputs {
  var people = people_csv("")
  for count in @counts {
    people.add("{count.neighborhood},{count.people},{count.from.map(day => date(day)) else ""}\n")
  }

  // The tanks are drawn on by night too, which mustn't pass for a leak.
  inputs = @records.inputs()
  options = "{inputs.options} --leak-rate 1000000 --minimum {tenths(@minimum)}"
  Inputs { ..inputs, people, options }
}

fn Survey.people(self, neighborhood: Str, day: Int) -> Int? {
  own = @counts.filter(count => count.neighborhood == neighborhood.upper_ascii())
  for earlier in reverse -1..day + 1 {
    if own.first_where(count => count.from == earlier) is some(count) { return count.people }
  }

  own.first_where(count => count.from is none)?.people
}

// `liters` is the part that's known.
data Sum { liters: Int = 0, is_rough: Bool = false, is_partial: Bool = false }

fn Sum.plus(self, other: Sum) -> Sum {
  Sum {
    liters: @liters + other.liters,
    is_rough: @is_rough or other.is_rough,
    is_partial: @is_partial or other.is_partial,
  }
}

fn Sum.word(self, figure: Str) -> Text {
  if @is_partial {
    return if @liters == 0 { "unknown" } else { "{figure} L + unknown" }
  }

  if @is_rough { "roughly {figure} L" } else { "{figure} L" }
}

fn Sum.cell(self) -> Text { @word(@liters.with_commas()) }

// For how many minutes the tank was seen to fall with water in it, in each hour of the day.
fn minutes_watched(records: Day, tank: TankDay) -> List<Int> {
  var watched = List.filled(24, 0)
  for i in 1..tank.seen.size {
    before = tank.seen[i - 1]
    after = tank.seen[i]
    if after.level < before.level
        and not records.is_empty(tank, after)
        and after.time - before.time <= records.max_gap {
      for minute in before.time..after.time { watched[minute / 60 % 24] += 1 }
    }
  }

  watched
}

fn drawn_from(records: Day, tank: TankDay, day: Stretch) -> Sum {
  spells = records.spells(tank)
  watched = minutes_watched(records, tank)
  var sum = Sum { is_partial: not records.was_watched(tank, day) }, above = 0, below = 1
  for i in 1..tank.seen.size {
    before = tank.seen[i - 1]
    after = tank.seen[i]
    if after.time - before.time > records.max_gap { continue }

    with_water = List
      .filled_by(after.time - before.time, past => before.time + past)
      .filter(minute => not spells.any(spell => spell.has_minute(minute)))
    today = with_water.filter(minute => day.has_minute(minute))
    if today.is_empty() { continue }

    // In these records every step up is part of a refill, and no level is below the outlet.
    var share = (before.level - after.level) * liters_per_mm * today.size
    if after.level > before.level {
      share = 0
      for hour in today.map(minute => minute / 60 % 24) {
        if (if hour < 4 { watched[..4] } else { watched[4..] }).sum() < 30 {
          sum.is_partial = true
        } else {
          sum.is_rough = sum.is_rough or watched[hour] < 30
          share += tank.fall * liters_per_mm / 10 * with_water.size
        }
      }
    }

    above = above * with_water.size + share * below
    below *= with_water.size
    common = above.gcd(below)
    above /= common
    below /= common
  }

  Sum { ..sum, liters: (2 * above + below) / (2 * below) }
}

// A neighborhood's row in DAYS SHORT OF WATER, and its rows in DAY BY DAY without their notes.
pub data Rows { summary: List<Text>, days: List<List<Text>>, too_little: Int, liters_short: Int }

pub fn Survey.rows_of(self, name: Str) -> Rows {
  members = @records.tanks.filter(tank => tank.neighborhood.equals_no_case_ascii(name))
  spells = members.map(tank => @records.spells(tank))
  period = @records.period()
  var days = List<List<Text>>(), total = Sum {}
  for number in period.from / 1440..period.to.ceil_div(1440) {
    day = Stretch { from: number * 1440, to: (number + 1) * 1440 }
    var drawn = Sum {}
    for tank in members { drawn = drawn.plus(drawn_from(@records, tank, day)) }

    people = @people(name, number)
    var verdict = "unknown", short_by = Sum { is_partial: true }
    if people is some(count) and 10 * drawn.liters >= @minimum * count {
      verdict = "enough"
      short_by = Sum {}
    } else if people is some(count) and not drawn.is_partial {
      verdict = "too little"
      short_by = Sum { ..drawn, liters: (@minimum * count - 10 * drawn.liters + 9) / 10 }
    }

    total = total.plus(short_by)
    dry_tanks = List.filled_by(1440, past => {
      spells.count(own => own.any(spell => spell.has_minute(day.from + past)))
    })

    days.push([
      name,
      date(number),
      verdict,
      people.map(count => count.with_commas()) else "unknown",
      drawn.cell(),
      people.map(count => drawn.word(tenths(10 * drawn.liters / count))) else "unknown",
      short_by.cell(),
      hours(dry_tanks.count(count => count == members.size)),
      hours(dry_tanks.count(count => count > 0)),
    ])
  }

  [too_little, unknown, enough] = ["too little", "unknown", "enough"].map(
    verdict => days.count(cells => cells[2] == verdict)
  ) else panic("there are three verdicts")
  in_a_row = days.split_where(cells => cells[2] != "too little").map(run => run.size).max() else 0
  summary: List<Text> = [name, "{too_little}", "{in_a_row}", "{unknown}", "{enough}", total.cell()]
  Rows { summary, days, too_little, liters_short: total.liters }
}
