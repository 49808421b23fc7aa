// The owner's worked examples of loads with no return time.
import server/scenarios
import ../testing/command { Inputs, loads_csv, readings_csv, tanks_csv }
import ../testing/printed { expect_sections }

with scenarios

const one_morning = readings_csv("""
  A,2027-02-01 06:00,60
  A,2027-02-01 07:00,56
  A,2027-02-01 08:00,52
  A,2027-02-01 09:00,148
  A,2027-02-01 10:00,144
  A,2027-02-01 11:00,140
  A,2027-02-01 12:00,136
  """)

// An assumed return neither stretches the period nor makes a sensor silent.
fn expect_watched_period(report: Str, period: Str) {
  expect report.starts_with("Water from {period}\n")
  expect report.contains("SILENT SENSORS\nNone found.")
}

test "a truck with no return time is back after three hours" {
  inputs = Inputs { readings: one_morning, loads: loads_csv("T1,2027-02-01 07:30,,5000") }

  report = inputs.report()
  expect_watched_period(report, "2027-02-01 06:00 to 2027-02-01 12:00 (UTC)")
  expect_sections(report, [
    """
      LOADS THE READINGS CAN'T EXPLAIN
      None found.
      """,
    """
      TRUCK ROUNDS (each stop is shown at the earliest time that fits)
      Truck, tank  From              To              Load  Credited     Rise  Drawn meanwhile  Also out
      T1           2027-02-01 07:30  about 10:30  5,000 L   5,000 L
        A          2027-02-01 08:00  08:05                  5,000 L  4,800 L    roughly 200 L
      """,
  ])
}

test "too short a --trip leaves the load unexplained" {
  inputs = Inputs {
    readings: one_morning,
    loads: loads_csv("T1,2027-02-01 07:30,,5000"),
    options: "--trip 20m",
  }

  report = inputs.report()
  expect_watched_period(report, "2027-02-01 06:00 to 2027-02-01 12:00 (UTC)")
  expect_sections(report, [
    """
      LOADS THE READINGS CAN'T EXPLAIN
      Truck  Loaded               Load  Unexplained  Margin  Note
      T1     2027-02-01 07:30  5,000 L      5,000 L   150 L  no return time was logged
      """,
    """
      TRUCK ROUNDS (each stop is shown at the earliest time that fits)
      Truck, tank  From              To              Load  Credited  Rise  Drawn meanwhile  Also out
      T1           2027-02-01 07:30  about 07:50  5,000 L       0 L
      """,
  ])
}

test "a truck may still be out when the readings end" {
  inputs = Inputs {
    readings: one_morning,
    loads: loads_csv("""
      T1,2027-02-01 07:30,2027-02-01 09:30,5000
      T1,2027-02-01 11:45,,6000
      """),
  }

  report = inputs.report()
  expect_watched_period(report, "2027-02-01 06:00 to 2027-02-01 12:00 (UTC)")
  expect_sections(report, [
    """
      LOADS THE READINGS CAN'T EXPLAIN
      Truck  Loaded               Load  Unexplained  Margin  Note
      T1     2027-02-01 11:45  6,000 L      6,000 L   180 L  no return time was logged; no readings then from A
      """,
    """
      TRUCK ROUNDS (each stop is shown at the earliest time that fits)
      Truck, tank  From              To              Load  Credited     Rise  Drawn meanwhile  Also out
      T1           2027-02-01 07:30  09:30        5,000 L   5,000 L
        A          2027-02-01 08:00  08:05                  5,000 L  4,800 L    roughly 200 L
      T1           2027-02-01 11:45  about 14:45  6,000 L       0 L
      """,
  ])
}

test "an assumed return may be on the next day" {
  inputs = Inputs {
    tanks: tanks_csv("""
      A,Hill,box,200,250,200,5
      B,Hill,box,200,250,200,5
      """),
    readings: readings_csv("""
      A,2027-02-01 17:00,60
      A,2027-02-01 18:00,56
      A,2027-02-01 19:00,112
      A,2027-02-01 20:00,108
      A,2027-02-01 21:00,104
      A,2027-02-01 22:00,100
      A,2027-02-01 23:00,156
      A,2027-02-02 00:00,152
      A,2027-02-02 01:00,148
      A,2027-02-02 02:00,144
      B,2027-02-01 17:00,80
      B,2027-02-01 18:00,76
      B,2027-02-01 19:00,72
      B,2027-02-01 20:00,68
      B,2027-02-01 21:00,64
      B,2027-02-01 22:00,60
      B,2027-02-01 23:00,56
      B,2027-02-02 00:00,92
      B,2027-02-02 01:00,88
      B,2027-02-02 02:00,84
      """),
    loads: loads_csv("""
      T1,2027-02-01 22:00,,5000
      T1,2027-02-01 17:30,2027-02-01 19:30,3000
      """),
  }

  report = inputs.report()
  expect_watched_period(report, "2027-02-01 17:00 to 2027-02-02 02:00 (UTC)")
  expect_sections(report, [
    """
      LOADS THE READINGS CAN'T EXPLAIN
      None found.
      """,
    """
      TRUCK ROUNDS (each stop is shown at the earliest time that fits)
      Truck, tank  From              To                         Load  Credited     Rise  Drawn meanwhile  Also out
      T1           2027-02-01 17:30  19:30                   3,000 L   3,000 L
        A          2027-02-01 18:00  18:03                             3,000 L  2,800 L    roughly 200 L
      T1           2027-02-01 22:00  about 2027-02-02 01:00  5,000 L   5,000 L
        A          2027-02-01 22:05  22:08                             3,000 L  2,800 L    roughly 200 L
        B          2027-02-01 23:00  23:02                             2,000 L  1,800 L    roughly 200 L
      """,
  ])
}

test "an assumed trip is in elapsed time, across a change of the clocks" {
  inputs = Inputs {
    readings: readings_csv("""
      A,2027-03-28 00:00,60
      A,2027-03-28 01:00,56
      A,2027-03-28 03:00,52
      A,2027-03-28 04:00,48
      A,2027-03-28 05:00,144
      A,2027-03-28 06:00,140
      A,2027-03-28 07:00,136
      """),
    loads: loads_csv("T1,2027-03-28 01:30,,5000"),
    options: "--zone Europe/Berlin",
  }

  report = inputs.report()
  expect_watched_period(report, "2027-03-28 00:00 to 2027-03-28 07:00 (Europe/Berlin)")
  expect_sections(report, [
    """
      LOADS THE READINGS CAN'T EXPLAIN
      None found.
      """,
    """
      TRUCK ROUNDS (each stop is shown at the earliest time that fits)
      Truck, tank  From              To              Load  Credited     Rise  Drawn meanwhile  Also out
      T1           2027-03-28 01:30  about 05:30  5,000 L   5,000 L
        A          2027-03-28 04:00  04:05                  5,000 L  4,800 L    roughly 200 L
      """,
  ])
}
