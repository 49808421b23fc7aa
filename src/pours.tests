import ./testing/fixtures { hours }

// Takes the liters that had been poured by each full hour, from 01:00.
fn hourly(poured: [Int]) -> Pour {
  Pour { marks: List.filled_by(poured.size, i => Mark { time: (i + 1) * 3600, poured: poured[i] }) }
}

test "a part runs between the readings on each side of the trip, or else to the refill's ends" {
  pour = hourly([0, 1000, 3000, 7000])
  expect pour.part(hours(2.0, 3.0)) == Part { first: 1, last: 2, liters: 2000 }
  expect pour.part(hours(2.1, 2.9)).liters == 2000 and pour.part(hours(1.9, 3.1)).liters == 7000
  expect pour.part(hours(0.0, 1.5)).liters == 1000 and pour.part(hours(3.5, 9.0)).liters == 4000
}

test "a load that could have poured at another time makes room" {
  pour = hourly([0, 1000, 3000, 7000])
  first_hour = pour.part(hours(1.0, 2.0))
  two_hours = pour.part(hours(1.0, 3.0))
  expect pour.room(first_hour, [Share { part: two_hours, liters: 2000 }]) == 1000
  expect pour.room(first_hour, [Share { part: two_hours, liters: 2600 }]) == 400

  // The third load's part doesn't touch the first hour, but it leaves the second less choice.
  later = Share { part: pour.part(hours(2.0, 4.0)), liters: 4500 }
  expect pour.room(first_hour, [later, Share { part: two_hours, liters: 2000 }]) == 500
}
