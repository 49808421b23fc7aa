// These tests read the rules on loads and refills back from the report on a random day.
import server/scenarios
import ../testing/drawn_day { Day, Stretch, Trip, stamp }
import ../testing/printed { row }

with scenarios

test "no truck is printed with more liters than it loaded" (seed: u64) {
  day = Day.draw(seed)
  report = day.report()
  all_rounds = printed.rounds(report)
  expect all_rounds.size == day.trips.size
  for trip in day.trips {
    round = all_rounds.first_where(each => each.trip == trip) else panic("every load is listed")
    expect round.stops.sum(stop => stop.credited) == round.credited <= trip.liters

    // What's left of a load is either listed or within its margin, which is at least 3%.
    left = trip.liters - round.credited
    listed = printed.rows(report, "LOADS THE")
      .first_where(cells => cells[..2] == row([trip.truck, stamp(trip.time.from)]))
    if listed is some(cells) {
      expect printed.liters(cells[2]) == trip.liters and printed.liters(cells[3]) == left
      expect left > printed.liters(cells[4]) >= trip.liters * 3 / 100
    } else {
      expect not round.stops.is_empty()
    }
  }
}

test "a load with no return time has the stops that it would if the assumed time were logged" (
  seed: u64,
) {
  day = Day.draw(seed)
  filled_in = Day { ..day, trips: day.trips.map(trip => Trip { ..trip, is_return_logged: true }) }
  expect printed.rounds(day.report()).map(round => (round.trip.time, round.stops))
    == printed.rounds(filled_in.report()).map(round => (round.trip.time, round.stops))
}

test "--trip changes nothing if every return is logged, and never what's said of the tanks" (
  seed: u64,
) {
  day = Day.draw(seed)
  report = day.report()
  other = Day { ..day, usual_trip: 1441 - day.usual_trip }.report()
  expect report.cut_text("DELIVERIES").0 == other.cut_text("DELIVERIES").0
  if day.trips.all(trip => trip.is_return_logged) { expect report == other }
}

fn first_few(names: [Text]) -> Text {
  more = if names.size > 3 { " and {names.size - 3} more" } else { "" }
  "{names.first_items(3).join(", ")}{more}"
}

test "an unexplained load is printed with a missing return time, and the tanks that had no readings then" (
  seed: u64,
) {
  day = Day.draw(seed)
  for cells in printed.rows(day.report(), "LOADS THE") {
    trip = day.trips.first_where(each => cells[..2] == row([each.truck, stamp(each.time.from)]))
      else panic("it's in the logbook")
    unseen = day.tanks.filter(tank => not day.was_watched(tank, trip.time)).map(tank => tank.name)
    whole = cells.get(5) else ""
    expect (whole.cut(';').0 == "no return time was logged") == not trip.is_return_logged

    note = whole.trim_prefix("no return time was logged; ")
    if unseen.is_empty() {
      expect not note.contains("no readings")
    } else {
      expect note.cut(';').0 == "no readings then from {first_few(unseen)}"
    }
  }
}

test "an unexplained load is printed with the tanks that were empty when it came" (seed: u64) {
  day = Day.draw(seed)
  report = day.report()
  all_rounds = printed.rounds(report)
  for cells in printed.rows(report, "LOADS THE") {
    round = all_rounds.first_where(
      each => cells[..2] == row([each.trip.truck, stamp(each.trip.time.from)])
    ) else panic("every load is listed")
    var queues = List<Text>()
    for stop in round.stops {
      tank = day.tank(stop.tank)
      filling = day.fillings(tank).first_where(each => each.time.has_minute(stop.time.from))
        else panic("it's at a refill")
      if tank.seen.any(seen => seen.time == filling.time.from and day.is_empty(tank, seen)) {
        queues.push_unique(tank.name)
      }
    }

    note = cells.get(5) else ""
    if queues.is_empty() {
      expect not note.contains("queue")
    } else {
      expect note.split_text("; ").last() == "a queue may have drawn it at {first_few(queues)}"
    }
  }
}

test "no truck is printed in two places at once, or with no time to drive and pump" (seed: u64) {
  expect_timetables(Day.draw(seed))
}

// On this day, two tanks are 1 and 12 minutes from the depot, and --drive is 17 minutes.
test "a truck that reloads drives by the depot's minutes, even if --drive is longer" {
  expect_timetables(Day.draw(21_474_836_614, may_lack_returns: false))
}

fn expect_timetables(day: Day) {
  all_rounds = printed.rounds(day.report())
  for round in all_rounds {
    for stop in round.stops {
      drive = day.tank(stop.tank).depot_drive
      expect round.trip.time.from + drive <= stop.time.from
        and stop.time.to + drive <= round.trip.time.to

      // A printed time leaves out its seconds.
      expect stop.credited <= (stop.time.minutes() + 1) * day.pump_rate
    }
  }

  for _, own in all_rounds.group_by(round => round.trip.truck) {
    stops = own.flat_map(round => round.stops.map(stop => (round.trip.time, stop)))
    for i in 1..stops.size {
      (last_trip, last) = stops[i - 1]
      (trip, stop) = stops[i]
      back = day.tank(last.tank).depot_drive
      out = day.tank(stop.tank).depot_drive
      direct = if stop.tank == last.tank { 0 } else { max(day.drive, (back - out).abs()) }
      drive = if trip == last_trip { direct } else { back + out }
      expect last.time.to + drive <= stop.time.from
    }
  }
}

test "each printed stop is at a real refill of its tank, and no water is credited twice" (
  seed: u64,
) {
  day = Day.draw(seed)
  report = day.report()
  stops = printed.rounds(report).flat_map(round => round.stops)
  fillings = day.tanks.flat_map(tank => day.fillings(tank))
  var placed = 0
  for filling in fillings {
    shares =
      stops.filter(stop => stop.tank == filling.tank and filling.time.has_minute(stop.time.from))
    placed += shares.size
    for stop in shares {
      expect stop.time.to <= filling.time.to
        and stop.rise == filling.gained
        and stop.drawn == filling.drawn
    }

    left = filling.liters() - shares.sum(stop => stop.credited)
    expect left >= 0
    place = row([filling.tank, stamp(filling.time.from), stamp(filling.time.to)])
    if printed.rows(report, "REFILLS WITH").first_where(cells => cells[..3] == place)
        is some(cells) {
      expect printed.liters(cells[3]) == filling.liters() and printed.liters(cells[4]) == left
      expect cells.has("rose while the sensor was silent") == not filling.is_watched
    } else {
      expect not shares.is_empty()
    }
  }

  expect placed == stops.size
  expect printed.rows(report, "DELIVERIES").map(cells => (cells[1], printed.liters(cells[2]))) == [
    ("{day.trips.size}", day.trips.sum(trip => trip.liters)),
    ("{fillings.size}", fillings.sum(filling => filling.liters())),
    ("{stops.size}", stops.sum(stop => stop.credited)),
  ]
}

test "no load is credited with more than was poured between the readings on each side of its trip" (
  seed: u64,
) {
  day = each(Day.draw(seed), Day.draw_shuttle(seed).with_thefts(seed))
  for round in printed.rounds(day.report()) {
    for tank in day.tanks {
      for filling in day.fillings(tank) {
        credited = round.credit(filling)
        expect credited == 0
          or credited <= day.poured(tank, filling, tank.part(filling.time, round.trip))
      }
    }
  }
}

test "a shortfall may belong to just the loads that the readings can't tell from it" (seed: u64) {
  day = each(Day.draw(seed), Day.draw_shuttle(seed).with_thefts(seed))
  report = day.report()
  all_rounds = printed.rounds(report)
  for cells in printed.rows(report, "LOADS THE") {
    trip = day.trips.first_where(each => cells[..2] == row([each.truck, stamp(each.time.from)]))
      else panic("it's in the logbook")
    var rivals = List<Text>()
    for tank in day.tanks {
      open = Stretch {
        from: trip.time.from + tank.depot_drive,
        to: trip.time.to - tank.depot_drive,
      }

      for filling in day.fillings(tank).filter(each => each.time.overlaps(open)) {
        for other in all_rounds.filter(other => other.trip != trip and other.credit(filling) > 0) {
          if tank.part(filling.time, trip).overlaps(tank.part(filling.time, other.trip)) {
            rivals.push_unique("{other.trip.truck} at {stamp(other.trip.time.from).last_bytes(5)}")
          }
        }
      }
    }

    (_, after) = (cells.get(5) else "").cut_text("the shortfall may belong to ")
    note = (after else "").cut(';').0
    expect rivals.count(rival => note.contains(rival)) == min(rivals.size, 3)
    expect note.count(" at ") == min(rivals.size, 3)
  }
}

test "honest loads that fill one tank in turn are all credited in full" (seed: u64) {
  expect_credited_in_full(Day.draw_shuttle(seed))
}

test "loads that are poured whole into one refill are all credited in full, however they overlap" (
  seed: u64,
) {
  expect_credited_in_full(Day.draw_convoy(seed))
}

fn expect_credited_in_full(day: Day) {
  report = day.report()
  all_rounds = printed.rounds(report)
  expect all_rounds.size == day.trips.size
  for round in all_rounds { expect round.credited == round.trip.liters }
  expect report.contains("CAN'T EXPLAIN\nNone found.") and report.contains("NO TRUCK\nNone found.")
}

test "the loads between two readings are credited with no more than was poured between them" (
  seed: u64,
) {
  day = Day.draw_shuttle(seed).with_thefts(seed)
  tank = day.tanks[0]
  all_rounds = printed.rounds(day.report())
  for filling in day.fillings(tank) {
    shares = all_rounds
      .map(round => (tank.part(filling.time, round.trip), round.credit(filling)))
      .filter(((_, liters)) => liters > 0)
    for (first, _) in shares {
      for (last, _) in shares.filter(((part, _)) => part.to > first.from) {
        inside = shares.filter(((part, _)) => first.from <= part.from and part.to <= last.to)
        expect inside.sum(((_, liters)) => liters)
          <= day.poured(tank, filling, Stretch { from: first.from, to: last.to })
      }
    }
  }
}

test "a load that was out alone is credited with just what it poured, whatever the others stole" (
  seed: u64,
) {
  honest = Day.draw_shuttle(seed)
  day = honest.with_thefts(seed)
  tank = day.tanks[0]
  for round in printed.rounds(day.report()) {
    real = honest.trips.first_where(trip => trip.time == round.trip.time) else continue
    around = tank.part(day.period(), real)
    if day.trips.count(trip => trip.time.overlaps(around)) == 1 {
      expect round.credited == real.liters
    }
  }
}
