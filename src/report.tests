// These tests go from a few tanks' levels to the words of the report.
import server/scenarios
import ./testing/command { Inputs, loads_csv }
import ./testing/fixtures { silent }
import ./testing/printed
import ./testing/tank_logs { TankLog }

with scenarios

// The levels are hourly from 06:00. In the logbook's rows, @ stands for the date.
fn report_on(logs: [TankLog], options: Str = "", trips: Str = "") -> Text {
  loads = loads_csv(trips.replace("@", "2027-02-01 "))
  Inputs { ..tank_logs.inputs(logs, "2027-02-01 06:00"), loads, options }.report()
}

test "a sensor that's dead from the start is unknown, unless zeros are trusted" {
  log = TankLog { levels: [0, 0, 0, 0, 0, 0, 120, 118, 116] }
  report = report_on([log])
  expect printed.lines(report, "NEIGHBORHOODS") == ["Hill unknown 1 0.0 h 0.0 h 6.0 h unknown"]
  expect printed.lines(report, "REFILLS WITH NO TRUCK").is_empty()
  expect printed.lines(report, "READINGS SET ASIDE") == ["A 6 readings at 0 from the start"]

  trusting = report_on([log], "--trust-zeros")
  expect printed.lines(trusting, "NEIGHBORHOODS")
    == ["Hill went without 1 5.5 h 5.5 h 0.0 h roughly 550 L"]
  expect printed.lines(trusting, "READINGS SET ASIDE").is_empty()
}

test "zeros from the start are listed after those that follow a sudden fall" {
  report = report_on([TankLog { levels: [0, 120, 118, 116, 114, 0, 0] }])
  expect printed.lines(report, "READINGS SET ASIDE")
    == ["A 2 readings at 0 after a sudden fall", "A 1 reading at 0 from the start"]
}

const full: List<F64> = [150, 148, 146, 144, 142, 140]

test "a dead sensor that flickers is unknown, like one that doesn't" {
  report = report_on([TankLog { levels: full + [0, 0, each(0.0, 0.1), 0, 0, 0, 130, 128] }])
  expect printed.lines(report, "NEIGHBORHOODS") == ["Hill unknown 1 0.0 h 0.0 h 7.0 h unknown"]
  expect printed.lines(report, "READINGS SET ASIDE") == ["A 6 readings at 0 after a sudden fall"]
}

test "a flicker from the start is set aside too, unless the outlet is low" {
  report = report_on([
    TankLog { levels: [0, 0.2, 0, 0.1, 0], outlet: 2.1 },
    TankLog { levels: [0, 0.2, 0, 0.1, 0], outlet: 2.0, neighborhood: "Market" },
    TankLog { levels: [5, 5.1, 4.9, 5, 5], neighborhood: "School" },
  ])

  expect printed.lines(report, "READINGS SET ASIDE") == ["A 5 readings at 0 from the start"]
  expect printed.lines(report, "NEIGHBORHOODS") == [
    "Market went without 1 4.0 h 4.0 h 0.0 h unknown",
    "School went without 1 4.0 h 4.0 h 0.0 h unknown",
    "Hill unknown 1 0.0 h 0.0 h 4.0 h unknown",
  ]
}

test "a zero is no higher than the noise, and is believed if the level sank to it" {
  report = report_on([
    TankLog { levels: full + [1.0, 0.4, 0, 0.9] },
    TankLog { levels: full + [1.1, 1.1, 1.1, 1.1], neighborhood: "Market" },
    TankLog { levels: [15, 13, 11, 9, 7, 5, 3.5, 2, 0.8, 0], neighborhood: "School" },
  ])

  expect printed.lines(report, "READINGS SET ASIDE") == ["A 4 readings at 0 after a sudden fall"]
  expect printed.lines(report, "NEIGHBORHOODS") == [
    "School went without 1 4.5 h 4.5 h 0.0 h roughly 450 L",
    "Market went without 1 3.5 h 3.5 h 0.0 h roughly 350 L",
    "Hill unknown 1 0.0 h 0.0 h 4.0 h unknown",
  ]
}

test "--trust-zeros believes a flicker too" {
  log = TankLog { levels: [0.1, 0] + full + [0, 0.1, 0] }
  expect printed.lines(report_on([log], "--trust-zeros"), "READINGS SET ASIDE").is_empty()
}

// Puts silent hours between the levels.
fn every_few_hours(hours: Int, levels: [F64]) -> List<F64> {
  levels.flat_map(level => [level] + List.filled(hours - 1, silent))
}

test "a neighborhood whose only tank is seen empty went without, however briefly" {
  report = report_on([TankLog { levels: every_few_hours(12, [100, 60, 5, 5]) }])
  expect printed.lines(report, "NEIGHBORHOODS")
    == ["Hill went without 1 0.0 h 0.0 h 36.0 h unknown"]
}

test "an empty reading in the other tanks' spells is going without, and spells that touch aren't" {
  report = report_on([
    TankLog { levels: [5, 5, 5, 60, 57, 54, 51] },
    TankLog { levels: [14, 11, 8, 5, 5, 5, 5] },
    TankLog { levels: [11, 8, 5, 5, 5, 5, 5], neighborhood: "Market" },
    TankLog { levels: every_few_hours(3, [20, 5, 40]), neighborhood: "Market" },
  ])

  expect printed.lines(report, "NEIGHBORHOODS") == [
    "Market went without 2 0.0 h 4.5 h 6.0 h 675 L + unknown",
    "Hill ran short 2 0.0 h 6.0 h 0.0 h roughly 900 L",
  ]
}

test "a spell's note says at which ends the tank may have been dry for longer" {
  report = report_on([TankLog { levels: [5, 20, 17, 14, 11, 8, 5] + every_few_hours(3, [5, 5]) }])
  expect printed.lines(report, "DRY SPELLS").map(row => row.cut_text(" L ").1 else "")
    == ["unknown before", "unknown after", "unknown before and after"]
}

test "of two neighborhoods that were dry for as long, the one that lacked more comes first" {
  report = report_on([
    TankLog { levels: [14, 11, 8, 5, 5] },
    TankLog { levels: [23, 17, 11, 5, 5], neighborhood: "Market" },
  ])

  expect printed.lines(report, "NEIGHBORHOODS") == [
    "Market went without 1 1.5 h 1.5 h 0.0 h roughly 450 L",
    "Hill went without 1 1.5 h 1.5 h 0.0 h roughly 225 L",
  ]
}

const unexplained = "LOADS THE READINGS CAN'T EXPLAIN"

test "a load that fell short at an empty tank may have gone to a queue" {
  logs = [
    TankLog { levels: [11, 9, 7, 5, 5, 45, 43, 41, 39, 37] },
    TankLog { levels: [60, 58, 56, 54, 52, 50, 48, 46, 84, 82], neighborhood: "Market" },
  ]

  report = report_on(logs, trips: "T1,@10:00,@11:00,4000\nT1,@13:00,@14:00,4000")
  expect printed.lines(report, unexplained) == [
    "T1 2027-02-01 10:00 4,000 L 1,950 L 245 L a queue may have drawn it at A",
    "T1 2027-02-01 13:00 4,000 L 2,000 L 270 L",
  ]
}

test "queues are named last, once each and in the order of the stops" {
  logs = [
    TankLog { levels: [5, 5, 5, 25, 25, 25] },
    TankLog { levels: [6, 15, 10, 5, 5, 25] },
    TankLog { levels: [6.1, 6.1, 25, 25, 25, 25] },
    TankLog { levels: [50] },
  ]

  [load] = printed.lines(report_on(logs, trips: "T1,@06:00,@11:00,9000"), unexplained)
    else panic("there's one load")
  expect load.ends_with(" L no readings then from D; a queue may have drawn it at B, A")
}

test "two loads aren't credited with the same water, at the cost of an honest one after them" {
  trips = "T1,@08:00,@08:55,3000\nT2,@08:00,@08:55,3000\nT3,@09:00,@09:55,3000"
  report = report_on([TankLog { levels: [62, 60, 58, 116, 174, 172, 170] }], trips: trips)
  [load] = printed.lines(report, unexplained) else panic("one load is missing")
  expect load.contains(" 08:00 3,000 L 3,000 L 90 L the shortfall may belong to T")
}

test "an assumed return is shown as about, with its date if that's a later one" {
  trips = "T1,@06:00,,2000\nT1,@07:30,@08:00,500\nT1,@22:00,,500"
  expect printed.lines(report_on([TankLog { levels: [50, 90, 90] }], trips: trips), "TRUCK ROUNDS")
    == [
      "T1 2027-02-01 06:00 about 07:30 2,000 L 2,000 L",
      "A 2027-02-01 06:05 06:07 2,000 L 2,000 L roughly 0 L",
      "T1 2027-02-01 07:30 08:00 500 L 0 L",
      "T1 2027-02-01 22:00 about 2027-02-02 01:00 500 L 0 L",
    ]
}

test "a missing return time is the first of an unexplained load's notes" {
  logs = [TankLog { levels: [5, 5, 25, 25, 25] }, TankLog { levels: [50] }]
  [load] = printed.lines(report_on(logs, trips: "T1,@06:00,,9000"), unexplained)
    else panic("there's one load")
  expect load.ends_with(
    " L no return time was logged; no readings then from B; a queue may have drawn it at A"
  )
}

test "a neighborhood with one tank dry and the other silent may have gone without" {
  report = report_on([
    TankLog { levels: [13, 11, 9, 7, 5, 5, 5, 5, 5], neighborhood: "Market" },
    TankLog { levels: [90, silent, silent, 84, 82, 80, 78, 76, 74], neighborhood: "Market" },
    TankLog { levels: [15, 13, 11, 9, 7, 5, 5, 5, 5] },
    TankLog { levels: [60, 58, 56, 54] },
    TankLog { levels: [19, 17, 15, 13, 11, 9, 7, 5, 5], neighborhood: "School" },
  ])

  expect printed.lines(report, "NEIGHBORHOODS") == [
    "School went without 1 1.5 h 1.5 h 0.0 h roughly 150 L",
    "Hill may have gone without 2 0.0 h 3.5 h 5.0 h 350 L + unknown",
    "Market ran short 2 0.0 h 4.5 h 3.0 h 450 L + unknown",
  ]
}

test "one moment is enough to doubt, but a tank isn't silent at its own reading" {
  report = report_on([
    TankLog { levels: every_few_hours(3, [11, 5]), neighborhood: "Market" },
    TankLog { levels: every_few_hours(3, [60, 54, 48]), neighborhood: "Market" },
    TankLog { levels: every_few_hours(3, [11, 5]) },
    TankLog { levels: every_few_hours(6, [60, 48]) },
  ])

  expect printed.lines(report, "NEIGHBORHOODS") == [
    "Hill may have gone without 2 0.0 h 0.0 h 6.0 h unknown",
    "Market ran short 2 0.0 h 0.0 h 6.0 h unknown",
  ]
}

test "a neighborhood is the same with spaces or hyphens, unless they part other digits" {
  report = report_on([
    TankLog { levels: [11, 9, 7, 5, 5, 5], neighborhood: "Block 4" },
    TankLog { levels: [50, 48, 86, 84, 122, 120], neighborhood: "block-4" },
    TankLog { levels: [90, 88, 86, 84, 82, 80], neighborhood: "Zone 1-12" },
    TankLog { levels: [70, 68, 66, 64, 62, 60], neighborhood: "Zone 11-2" },
    TankLog { levels: [30, 28, 26, 24, 22, 20], neighborhood: "zone 1 12" },
  ])

  expect printed.lines(report, "NEIGHBORHOODS") == [
    "Block 4 ran short 2 0.0 h 2.5 h 0.0 h roughly 250 L",
    "Zone 1-12 had water 2 0.0 h 0.0 h 0.0 h 0 L",
    "Zone 11-2 had water 1 0.0 h 0.0 h 0.0 h 0 L",
  ]

  expect printed.lines(report, "TANKS")[1] == "B block-4 10,000 L 0.0 h 0.0 h 0 L"
}

test "a steady sinking to 0 is believed, but not a faster last step or one from the outlet" {
  report = report_on([
    TankLog { levels: [16, 13, 10, 7, 4, 1, 0, 0, 0] },
    TankLog { levels: [12, 10, 8, 6, 4, 0, 0, 0, 0], neighborhood: "Market" },
    TankLog { levels: [21, 17, 13, 9, 5, 1, 0, 0, 0], neighborhood: "School" },
  ])

  expect printed.lines(report, "NEIGHBORHOODS") == [
    "Hill went without 1 4.5 h 4.5 h 0.0 h roughly 675 L",
    "Market went without 1 1.5 h 1.5 h 4.0 h 150 L + unknown",
    "School went without 1 0.5 h 0.5 h 4.0 h 100 L + unknown",
  ]

  expect printed.lines(report, "READINGS SET ASIDE")
    == ["B 4 readings at 0 after a sudden fall", "C 4 readings at 0 after a sudden fall"]
}
