import ./defaults
import ./testing/command { loads_csv }
import ./testing/fixtures { hours }

fn read_file(text: Str) -> Logbook { parse(text, LocalClock.utc(), defaults.trip.seconds()) }

fn read(rows: Str) -> Logbook { read_file(loads_csv(rows.replace("@", "1970-01-01 "))) }

test "loads are put in order, and one trip may start as another ends" {
  logbook = read("T1,@08:00,@09:00,500.9\nT2,@07:00,@09:00,800\nT1,@06:00,@08:00,700")
  expect logbook.trucks == ["T1", "T2"]
  expect logbook.loads == [
    Load { truck: 0, trip: hours(6.0, 8.0), liters: 700, line: 4 },
    Load { truck: 1, trip: hours(7.0, 9.0), liters: 800, line: 3 },
    Load { truck: 0, trip: hours(8.0, 9.0), liters: 500, line: 2 },
  ]
}

test "a logbook may be empty" { expect read("").loads.is_empty() }

test "a truck on two trips at once is refused" {
  expect read("T1,@06:00,@08:00,500\nT1,@{each("06:00", "07:59")},@08:00,500") fails BadFile {
    message: "line 3: T1 loads before it's back from another trip",
  }
}

test "a truck is the same truck in capitals or not" {
  logbook = read("T1,@06:00,@08:00,500\nt1,@08:00,@09:00,500")
  expect logbook.trucks == ["T1"] and logbook.loads.all(load => load.truck == 0)
  expect read("T1,@06:00,@08:00,500\nt1,@07:00,@09:00,500") fails BadFile {
    message: "line 3: T1 loads before it's back from another trip",
  }
}

test "a truck is the same truck with spaces or hyphens, or without" {
  logbook = read("KBX 123A,@07:00,@08:00,2000\nkbx123a,@09:00,@10:00,2000")
  expect logbook.trucks == ["KBX 123A"] and logbook.loads.all(load => load.truck == 0)
  expect read("T1,@07:00,@08:00,2000\n{each("T 1", "T-1")},@07:10,@07:50,2000") fails BadFile {
    message: "line 3: T1 loads before it's back from another trip",
  }
}

test "other mistakes are refused" {
  expect read(",@06:00,@08:00,500") fails BadFile { message: "line 2: the truck needs a name" }
  expect read("T1,@06:00,@06:00,500") fails BadFile {
    message: "line 2: a truck must return after it loads",
  }

  expect read("T1,@06:00,@08:00,{each("0", "-5", "1e12")}") fails BadFile {
    message: "line 2: liters must be from 1 to a billion",
  }
}

test "a truck with no return time is taken to be back after 3 hours" {
  expect read("T1,@06:00,{each("", " ", "\"\"", "\u{a0}")},500").loads
    == [Load { truck: 0, trip: hours(6.0, 9.0), liters: 500, line: 2, is_return_logged: false }]
}

test "an assumed trip ends when that truck next loads, and not when another does" {
  logbook = read("t-1,@08:00,@08:30,500\nT1,@06:00,,500\nT2,@06:30,,500\nT1,@07:00,,500")
  expect logbook.loads.map(load => load.trip)
    == [hours(6.0, 7.0), hours(6.5, 9.5), hours(7.0, 8.0), hours(8.0, 8.5)]
}

test "a load that no return time would fit is still refused" {
  for rows in [
    "T1,@06:00,@08:00,500\nT1,@07:59,,500",
    "T1,@06:00,@08:00,500\nT1,@06:00,,500",
    "T1,@06:00,,500\nT1,@06:00,,500",
  ] {
    expect read(rows) fails BadFile {
      message: "line 3: T1 loads before it's back from another trip",
    }
  }
}

test "only the return may be blank, and its column must be there" {
  expect read("T1,,{each("", "@08:00")},500") fails BadFile {
    message: "line 2: expected a time such as 2027-01-04 06:30, but found \"\"",
  }

  expect read("T1,@06:00,later,500") fails BadFile {
    message: "line 2: expected a time such as 2027-01-04 06:30, but found \"later\"",
  }

  expect read_file("truck,loaded,liters\n") fails BadFile {
    message: "there's no column called returned",
  }
}
