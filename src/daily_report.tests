// These tests go from the four files to the words of the sections on days.
import ./assumptions { Assumptions }
import ./census
import ./findings { Records }
import ./gauge { Sensor }
import ./loads
import ./readings { Sample }
import ./report
import ./tanks { Tank }
import ./units { Minimum }

// A tank with 50 L in each centimeter and its outlet at 5 cm, and a level for every six hours.
data TankLog { neighborhood: Text, levels: List<F64> }

const silent = -1.0

// The first level is at `start`, which is a local time.
data Case {
  logs: List<TankLog>,
  people: Text,
  trips: Text = "",
  start: Text = "2027-02-01 00:00",
  minimum: Minimum = 15,
}

fn Case.report(self) -> Text {
  assumed = Assumptions { sensor: Sensor { max_gap: 6 * units.hour }, minimum: @minimum }
  start = assumed.clock.parse(@start)
  all_tanks = List.filled_by(@logs.size, i => Tank {
    name: "W{i + 1}",
    neighborhood: @logs[i].neighborhood,
    shape: :box(2500, 2000, 2000),
    outlet: 50,
  })

  samples = @logs.map(log => List.filled_by(log.levels.size, i => Sample {
    time: start + i * 6 * units.hour,
    level: units.from_centimeters(log.levels[i]),
  }))

  records = Records {
    tanks: all_tanks,
    samples,
    logbook: loads.parse("truck,loaded,returned,liters\n{@trips}", assumed.clock),
    census: census.parse("neighborhood,people,from\n{@people}", all_tanks),
  }

  report.text(findings.work_out(records, assumed), assumed.clock)
}

// A section's rows, with one space between words.
fn Case.rows(self, title: Str) -> List<Text> {
  text = @report()
  part = text.split_text("\n\n").first_where(part => part.starts_with(title))
    else panic("the report has every section")
  part.lines()[2..].map(line => line.words().list().join(" "))
}

fn log(neighborhood: Str, take levels: List<F64>) -> TankLog { TankLog { neighborhood, levels } }

test "a day is enough if it just reaches the minimum, and a fraction short is a liter short" {
  case = Case {
    logs: [log("Hill", [180, 175, 160, 145, 120, 115, 100, 85, 60])],
    people: "Hill,30000,\nHill,30001,2027-02-02",
    minimum: 0.1,
  }

  expect case.rows("DAY BY DAY") == [
    "Hill 2027-02-01 enough 30,000 3,000 L 0.1 L 0 L 0.0 h 0.0 h",
    "Hill 2027-02-02 too little 30,001 3,000 L 0.0 L 1 L 0.0 h 0.0 h",
  ]
}

test "a day that wasn't all watched is enough or unknown, and Each is worded like Drawn" {
  case = Case {
    logs: [log("Hill", [180, 160, 140, 120, 120, silent, 119, 119, 119, 119])],
    people: "Hill,2,\nHill,2000,2027-02-02",
    start: "2027-02-01 06:00",
  }

  expect case.rows("DAY BY DAY") == [
    "Hill 2027-02-01 enough 2 3,000 L + unknown 1,500.0 L + unknown 0 L 0.0 h 0.0 h",
    "Hill 2027-02-02 unknown 2,000 unknown unknown unknown 0.0 h 0.0 h",
    "Hill 2027-02-03 unknown 2,000 unknown unknown unknown 0.0 h 0.0 h",
  ]

  expect Case { ..case, people: "Hill,40000," }.rows("DAY BY DAY")[0]
    == "Hill 2027-02-01 unknown 40,000 3,000 L + unknown 0.0 L + unknown unknown 0.0 h 0.0 h"
}

test "a day has its own dry hours, and nothing is drawn while all the tanks are dry" {
  case = Case {
    logs: [
      log("Hill", [25, 15, 6, 5, 6, 4, 5, 6, 5]),
      log("hill", [45, 35, 25, 15, 5, 5, 6, 5, 4]),
    ],
    people: "HILL,100,",
  }

  expect case.rows("DAY BY DAY") == [
    "Hill 2027-02-01 enough 100 2,950 L 29.5 L 0 L 3.0 h 15.0 h",
    "Hill 2027-02-02 too little 100 0 L 0.0 L 1,500 L 24.0 h 24.0 h",
  ]
}

// The tank starts full, and gives so many centimeters on each day.
fn giving(neighborhood: Str, days: [F64]) -> TankLog {
  var levels: List<F64> = [200], level = 200.0
  for fall in days {
    if fall == silent {
      levels.extend([silent, silent, silent, level])
    } else {
      level -= fall
      levels.extend([level + fall, level + fall / 2.0, level, level])
    }
  }

  log(neighborhood, levels)
}

test "an unknown day ends a run of days with too little, as a day with enough does" {
  case = Case {
    logs: [giving("Hill", [4, 4, each(silent, 30.0), 4, 4, 4, 30, 4])],
    people: "Hill,100,",
  }

  expect case.rows("DAYS SHORT")
    == if case.logs[0].levels.has(silent) {
      ["Hill 6 3 1 1 7,800 L + unknown"]
    } else {
      ["Hill 6 3 0 2 7,800 L"]
    }
}

test "the most days with too little come first, then the most liters, and then as NEIGHBORHOODS" {
  case = Case {
    logs: [
      giving("A", [30, 30]),
      giving("B", [30, silent]),
      giving("C", [30, 20]),
      giving("D", [30, 2]),
      giving("E", [28, 28]),
    ],
    people: "A,100,\nB,100,\nC,100,\nD,100,\nE,100,",
  }

  expect case.rows("DAYS SHORT") == [
    "E 2 2 0 0 200 L",
    "D 1 1 0 1 1,400 L",
    "C 1 1 0 1 500 L",
    "B 0 0 1 1 unknown",
    "A 0 0 0 2 0 L",
  ]

  expect case.rows("DAY BY DAY").map(row => "{row.first_bytes(1)}").join("") == "EEDDCCBBAA"
}

fn Case.days_with_queues(self) -> List<Text> {
  @rows("DAY BY DAY")
    .filter(row => row.ends_with(" h a queue may have drawn more"))
    .map(row => row.words().list()[..2].join(" "))
}

// Hill's second tank is empty at the second midnight, and six hours later it holds 3,000 L more.
fn refilled_at_midnight(start_level: F64 = 5.0, liters: Int = 9000) -> Case {
  Case {
    logs: [
      giving("Market", [4, 4, 4]),
      giving("Hill", [4, 4, 4]),
      log("hill", [13, 11, 9, 7, start_level, 65, 63, 61, 59, 57, 55, 53, 51]),
    ],
    people: "Hill,100,\nMarket,100,",
    trips: "T1,2027-02-01 23:00,2027-02-02 03:00,{liters}",
  }
}

test "a queue is noted on the day that the refill began, in its own neighborhood" {
  case = refilled_at_midnight()
  expect case.days_with_queues() == ["Hill 2027-02-02"]
  expect Case { ..case, start: "2027-01-31 23:59" }.days_with_queues() == ["Hill 2027-02-01"]
}

test "it takes an empty reading, an unexplained load and a day with too little" {
  expect refilled_at_midnight(start_level: 6.1).days_with_queues().is_empty()
  expect refilled_at_midnight(liters: 3100).days_with_queues().is_empty()
  expect Case { ..refilled_at_midnight(), trips: "" }.days_with_queues().is_empty()
  expect Case { ..refilled_at_midnight(), people: each("Hill,10,", "") }.days_with_queues()
    .is_empty()
}

test "a period that's just one midnight has no days" {
  expect Case { logs: [log("Hill", [50])], people: "Hill,100," }.report()
    .ends_with("\n\nDAY BY DAY\nNone found.\n")
}
