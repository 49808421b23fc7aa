// These tests go from a few tanks' levels and their people to the words of the sections on days.
import server/scenarios
import ./testing/command { Inputs, loads_csv, people_csv }
import ./testing/fixtures { silent }
import ./testing/printed
import ./testing/tank_logs { TankLog }

with scenarios

// The levels are six hours apart.
fn counted(
  logs: [TankLog],
  people: Str,
  start: Str = "2027-02-01 00:00",
  options: Str = "",
) -> Inputs {
  Inputs {
    ..tank_logs.inputs(logs, start, hours_apart: 6),
    people: people_csv(people),
    options: "--max-gap 6h {options}",
  }
}

test "a day is enough if it just reaches the minimum, and a fraction short is a liter short" {
  log = TankLog { levels: [180, 175, 160, 145, 120, 115, 100, 85, 60] }
  report = counted([log], "Hill,30000,\nHill,30001,2027-02-02", options: "--minimum 0.1").report()
  expect printed.lines(report, "DAY BY DAY") == [
    "Hill 2027-02-01 enough 30,000 3,000 L 0.1 L 0 L 0.0 h 0.0 h",
    "Hill 2027-02-02 too little 30,001 3,000 L 0.0 L 1 L 0.0 h 0.0 h",
  ]
}

test "a day that wasn't all watched is enough or unknown, and Each is worded like Drawn" {
  log = TankLog { levels: [180, 160, 140, 120, 120, silent, 119, 119, 119, 119] }
  report = counted([log], "Hill,2,\nHill,2000,2027-02-02", start: "2027-02-01 06:00").report()
  expect printed.lines(report, "DAY BY DAY") == [
    "Hill 2027-02-01 enough 2 3,000 L + unknown 1,500.0 L + unknown 0 L 0.0 h 0.0 h",
    "Hill 2027-02-02 unknown 2,000 unknown unknown unknown 0.0 h 0.0 h",
    "Hill 2027-02-03 unknown 2,000 unknown unknown unknown 0.0 h 0.0 h",
  ]

  crowded = counted([log], "Hill,40000,", start: "2027-02-01 06:00").report()
  expect printed.lines(crowded, "DAY BY DAY")[0]
    == "Hill 2027-02-01 unknown 40,000 3,000 L + unknown 0.0 L + unknown unknown 0.0 h 0.0 h"
}

test "a day has its own dry hours, and nothing is drawn while all the tanks are dry" {
  logs = [
    TankLog { levels: [25, 15, 6, 5, 6, 4, 5, 6, 5] },
    TankLog { levels: [45, 35, 25, 15, 5, 5, 6, 5, 4], neighborhood: "hill" },
  ]

  expect printed.lines(counted(logs, "HILL,100,").report(), "DAY BY DAY") == [
    "Hill 2027-02-01 enough 100 2,950 L 29.5 L 0 L 3.0 h 15.0 h",
    "Hill 2027-02-02 too little 100 0 L 0.0 L 1,500 L 24.0 h 24.0 h",
  ]
}

// The tank starts full, and gives so many centimeters on each day.
fn giving(neighborhood: Str, days: [F64]) -> TankLog {
  var levels: List<F64> = [200], level = 200.0
  for fall in days {
    if fall == silent {
      levels.extend([silent, silent, silent, level])
    } else {
      level -= fall
      levels.extend([level + fall, level + fall / 2.0, level, level])
    }
  }

  TankLog { levels, neighborhood }
}

test "an unknown day ends a run of days with too little, as a day with enough does" {
  log = giving("Hill", [4, 4, each(silent, 30.0), 4, 4, 4, 30, 4])
  expect printed.lines(counted([log], "Hill,100,").report(), "DAYS SHORT")
    == if log.levels.has(silent) {
      ["Hill 6 3 1 1 7,800 L + unknown"]
    } else {
      ["Hill 6 3 0 2 7,800 L"]
    }
}

test "the most days with too little come first, then the most liters, and then as NEIGHBORHOODS" {
  logs = [
    giving("A", [30, 30]),
    giving("B", [30, silent]),
    giving("C", [30, 20]),
    giving("D", [30, 2]),
    giving("E", [28, 28]),
  ]

  report = counted(logs, "A,100,\nB,100,\nC,100,\nD,100,\nE,100,").report()
  expect printed.lines(report, "DAYS SHORT") == [
    "E 2 2 0 0 200 L",
    "D 1 1 0 1 1,400 L",
    "C 1 1 0 1 500 L",
    "B 0 0 1 1 unknown",
    "A 0 0 0 2 0 L",
  ]

  expect printed.rows(report, "DAY BY DAY").map(cells => cells[0]).join("") == "EEDDCCBBAA"
}

fn days_with_queues(inputs: Inputs) -> List<Text> {
  printed.lines(inputs.report(), "DAY BY DAY")
    .filter(row => row.ends_with(" h a queue may have drawn more"))
    .map(row => row.words().list()[..2].join(" "))
}

// Hill's second tank is empty a day after the start, and six hours later it holds 3,000 L more.
fn refilled_at_midnight(
  start: Str = "2027-02-01 00:00",
  start_level: F64 = 5.0,
  liters: Int = 9000,
) -> Inputs {
  logs = [
    giving("Market", [4, 4, 4]),
    giving("Hill", [4, 4, 4]),
    TankLog {
      levels: [13, 11, 9, 7, start_level, 65, 63, 61, 59, 57, 55, 53, 51],
      neighborhood: "hill",
    },
  ]

  loads = loads_csv("T1,2027-02-01 23:00,2027-02-02 03:00,{liters}")
  Inputs { ..counted(logs, "Hill,100,\nMarket,100,", start), loads }
}

test "a queue is noted on the day that the refill began, in its own neighborhood" {
  expect days_with_queues(refilled_at_midnight()) == ["Hill 2027-02-02"]
  expect days_with_queues(refilled_at_midnight(start: "2027-01-31 23:59")) == ["Hill 2027-02-01"]
}

test "it takes an empty reading, an unexplained load and a day with too little" {
  expect days_with_queues(refilled_at_midnight(start_level: 6.1)).is_empty()
  expect days_with_queues(refilled_at_midnight(liters: 3100)).is_empty()
  expect days_with_queues(Inputs { ..refilled_at_midnight(), loads: loads_csv("") }).is_empty()

  people = people_csv(each("Hill,10,", ""))
  expect days_with_queues(Inputs { ..refilled_at_midnight(), people }).is_empty()
}

test "a period that's just one midnight has no days" {
  expect counted([TankLog { levels: [50] }], "Hill,100,")
    .report()
    .ends_with("\n\nDAY BY DAY\nNone found.\n")
}
