// The owner's worked examples of loads that share a long refill of a large tank.
import server/scenarios
import ../testing/command { Inputs, loads_csv, tanks_csv }
import ../testing/printed { expect_sections }
import ../testing/tank_logs { readings }

with scenarios

const large_tank = tanks_csv("A,Hill,box,500,500,400,5")

test "three trucks that come in each hour of a long refill are all credited" {
  inputs = Inputs {
    tanks: large_tank,
    readings: readings("2027-01-04 06:00", [[100, 90, 80, 145, 210, 275, 340, 405, 395, 385]]),
    loads: loads_csv("""
      T1,2027-01-04 08:00,2027-01-04 08:55,5000
      T2,2027-01-04 08:00,2027-01-04 08:55,5000
      T3,2027-01-04 08:00,2027-01-04 08:55,5000
      T1,2027-01-04 09:00,2027-01-04 09:55,5000
      T2,2027-01-04 09:00,2027-01-04 09:55,5000
      T3,2027-01-04 09:00,2027-01-04 09:55,5000
      T1,2027-01-04 10:00,2027-01-04 10:55,5000
      T2,2027-01-04 10:00,2027-01-04 10:55,5000
      T3,2027-01-04 10:00,2027-01-04 10:55,5000
      T1,2027-01-04 11:00,2027-01-04 11:55,5000
      T2,2027-01-04 11:00,2027-01-04 11:55,5000
      T3,2027-01-04 11:00,2027-01-04 11:55,5000
      T1,2027-01-04 12:00,2027-01-04 12:55,5000
      T2,2027-01-04 12:00,2027-01-04 12:55,5000
      T3,2027-01-04 12:00,2027-01-04 12:55,5000
      """),
  }

  expect_sections(inputs.report(), [
    """
      DELIVERIES
      Water                      Times    In all
      Loaded, by the logbook        15  75,000 L
      Poured, by the readings        1  75,000 L
      Credited to trucks' stops     15  75,000 L
      """,
    """
      LOADS THE READINGS CAN'T EXPLAIN
      None found.
      """,
    """
      REFILLS WITH NO TRUCK
      None found.
      """,
    """
      TRUCK ROUNDS (each stop is shown at the earliest time that fits)
      Truck, tank  From              To        Load  Credited      Rise   Drawn meanwhile  Also out
      T1           2027-01-04 08:00  08:55  5,000 L   5,000 L
        A          2027-01-04 08:05  08:10            5,000 L  65,000 L  roughly 10,000 L  T2, T3
      T2           2027-01-04 08:00  08:55  5,000 L   5,000 L
        A          2027-01-04 08:05  08:10            5,000 L  65,000 L  roughly 10,000 L  T1, T3
      T3           2027-01-04 08:00  08:55  5,000 L   5,000 L
        A          2027-01-04 08:05  08:10            5,000 L  65,000 L  roughly 10,000 L  T1, T2
      T1           2027-01-04 09:00  09:55  5,000 L   5,000 L
        A          2027-01-04 09:05  09:10            5,000 L  65,000 L  roughly 10,000 L  T2, T3
      T2           2027-01-04 09:00  09:55  5,000 L   5,000 L
        A          2027-01-04 09:05  09:10            5,000 L  65,000 L  roughly 10,000 L  T1, T3
      T3           2027-01-04 09:00  09:55  5,000 L   5,000 L
        A          2027-01-04 09:05  09:10            5,000 L  65,000 L  roughly 10,000 L  T1, T2
      T1           2027-01-04 10:00  10:55  5,000 L   5,000 L
        A          2027-01-04 10:05  10:10            5,000 L  65,000 L  roughly 10,000 L  T2, T3
      T2           2027-01-04 10:00  10:55  5,000 L   5,000 L
        A          2027-01-04 10:05  10:10            5,000 L  65,000 L  roughly 10,000 L  T1, T3
      T3           2027-01-04 10:00  10:55  5,000 L   5,000 L
        A          2027-01-04 10:05  10:10            5,000 L  65,000 L  roughly 10,000 L  T1, T2
      T1           2027-01-04 11:00  11:55  5,000 L   5,000 L
        A          2027-01-04 11:05  11:10            5,000 L  65,000 L  roughly 10,000 L  T2, T3
      T2           2027-01-04 11:00  11:55  5,000 L   5,000 L
        A          2027-01-04 11:05  11:10            5,000 L  65,000 L  roughly 10,000 L  T1, T3
      T3           2027-01-04 11:00  11:55  5,000 L   5,000 L
        A          2027-01-04 11:05  11:10            5,000 L  65,000 L  roughly 10,000 L  T1, T2
      T1           2027-01-04 12:00  12:55  5,000 L   5,000 L
        A          2027-01-04 12:05  12:10            5,000 L  65,000 L  roughly 10,000 L  T2, T3
      T2           2027-01-04 12:00  12:55  5,000 L   5,000 L
        A          2027-01-04 12:05  12:10            5,000 L  65,000 L  roughly 10,000 L  T1, T3
      T3           2027-01-04 12:00  12:55  5,000 L   5,000 L
        A          2027-01-04 12:05  12:10            5,000 L  65,000 L  roughly 10,000 L  T1, T2
      """,
  ])
}

test "one truck's three trips between two readings are all credited" {
  inputs = Inputs {
    tanks: large_tank,
    readings: readings("2027-01-04 06:00", [[120, 100, 140, 180, 220, 200]], hours_apart: 2),
    loads: loads_csv("""
      T1,2027-01-04 08:00,2027-01-04 08:35,4000
      T1,2027-01-04 08:40,2027-01-04 09:15,4000
      T1,2027-01-04 09:20,2027-01-04 09:55,4000
      T1,2027-01-04 10:00,2027-01-04 10:35,4000
      T1,2027-01-04 10:40,2027-01-04 11:15,4000
      T1,2027-01-04 11:20,2027-01-04 11:55,4000
      T1,2027-01-04 12:00,2027-01-04 12:35,4000
      T1,2027-01-04 12:40,2027-01-04 13:15,4000
      T1,2027-01-04 13:20,2027-01-04 13:55,4000
      """),
  }

  expect_sections(inputs.report(), [
    """
      DELIVERIES
      Water                      Times    In all
      Loaded, by the logbook         9  36,000 L
      Poured, by the readings        1  36,000 L
      Credited to trucks' stops      9  36,000 L
      """,
    """
      LOADS THE READINGS CAN'T EXPLAIN
      None found.
      """,
    """
      REFILLS WITH NO TRUCK
      None found.
      """,
    """
      TRUCK ROUNDS (each stop is shown at the earliest time that fits)
      Truck, tank  From              To        Load  Credited      Rise   Drawn meanwhile  Also out
      T1           2027-01-04 08:00  08:35  4,000 L   4,000 L
        A          2027-01-04 08:05  08:09            4,000 L  24,000 L  roughly 12,000 L
      T1           2027-01-04 08:40  09:15  4,000 L   4,000 L
        A          2027-01-04 08:45  08:49            4,000 L  24,000 L  roughly 12,000 L
      T1           2027-01-04 09:20  09:55  4,000 L   4,000 L
        A          2027-01-04 09:25  09:29            4,000 L  24,000 L  roughly 12,000 L
      T1           2027-01-04 10:00  10:35  4,000 L   4,000 L
        A          2027-01-04 10:05  10:09            4,000 L  24,000 L  roughly 12,000 L
      T1           2027-01-04 10:40  11:15  4,000 L   4,000 L
        A          2027-01-04 10:45  10:49            4,000 L  24,000 L  roughly 12,000 L
      T1           2027-01-04 11:20  11:55  4,000 L   4,000 L
        A          2027-01-04 11:25  11:29            4,000 L  24,000 L  roughly 12,000 L
      T1           2027-01-04 12:00  12:35  4,000 L   4,000 L
        A          2027-01-04 12:05  12:09            4,000 L  24,000 L  roughly 12,000 L
      T1           2027-01-04 12:40  13:15  4,000 L   4,000 L
        A          2027-01-04 12:45  12:49            4,000 L  24,000 L  roughly 12,000 L
      T1           2027-01-04 13:20  13:55  4,000 L   4,000 L
        A          2027-01-04 13:25  13:29            4,000 L  24,000 L  roughly 12,000 L
      """,
  ])
}

test "staggered trips in a long refill are all credited" {
  inputs = Inputs {
    tanks: large_tank,
    readings: readings("2027-01-04 06:00", [[100, 90, 80, 115, 150, 185, 220, 255, 245, 235]]),
    loads: loads_csv("""
      T1,2027-01-04 07:45,2027-01-04 08:40,4000
      T2,2027-01-04 08:20,2027-01-04 09:15,5000
      T1,2027-01-04 08:45,2027-01-04 09:40,4000
      T2,2027-01-04 09:20,2027-01-04 10:15,5000
      T1,2027-01-04 09:45,2027-01-04 10:40,4000
      T2,2027-01-04 10:20,2027-01-04 11:15,5000
      T1,2027-01-04 10:45,2027-01-04 11:40,4000
      T2,2027-01-04 11:20,2027-01-04 12:15,5000
      T1,2027-01-04 11:45,2027-01-04 12:40,4000
      T2,2027-01-04 12:20,2027-01-04 13:15,5000
      """),
  }

  expect_sections(inputs.report(), [
    """
      DELIVERIES
      Water                      Times    In all
      Loaded, by the logbook        10  45,000 L
      Poured, by the readings        1  45,000 L
      Credited to trucks' stops     10  45,000 L
      """,
    """
      LOADS THE READINGS CAN'T EXPLAIN
      None found.
      """,
    """
      REFILLS WITH NO TRUCK
      None found.
      """,
    """
      TRUCK ROUNDS (each stop is shown at the earliest time that fits)
      Truck, tank  From              To        Load  Credited      Rise   Drawn meanwhile  Also out
      T1           2027-01-04 07:45  08:40  4,000 L   4,000 L
        A          2027-01-04 08:00  08:04            4,000 L  35,000 L  roughly 10,000 L  T2
      T2           2027-01-04 08:20  09:15  5,000 L   5,000 L
        A          2027-01-04 08:25  08:30            5,000 L  35,000 L  roughly 10,000 L  T1
      T1           2027-01-04 08:45  09:40  4,000 L   4,000 L
        A          2027-01-04 08:50  08:54            4,000 L  35,000 L  roughly 10,000 L  T2
      T2           2027-01-04 09:20  10:15  5,000 L   5,000 L
        A          2027-01-04 09:25  09:30            5,000 L  35,000 L  roughly 10,000 L  T1
      T1           2027-01-04 09:45  10:40  4,000 L   4,000 L
        A          2027-01-04 09:50  09:54            4,000 L  35,000 L  roughly 10,000 L  T2
      T2           2027-01-04 10:20  11:15  5,000 L   5,000 L
        A          2027-01-04 10:25  10:30            5,000 L  35,000 L  roughly 10,000 L  T1
      T1           2027-01-04 10:45  11:40  4,000 L   4,000 L
        A          2027-01-04 10:50  10:54            4,000 L  35,000 L  roughly 10,000 L  T2
      T2           2027-01-04 11:20  12:15  5,000 L   5,000 L
        A          2027-01-04 11:25  11:30            5,000 L  35,000 L  roughly 10,000 L  T1
      T1           2027-01-04 11:45  12:40  4,000 L   4,000 L
        A          2027-01-04 11:50  11:54            4,000 L  35,000 L  roughly 10,000 L  T2
      T2           2027-01-04 12:20  13:15  5,000 L   5,000 L
        A          2027-01-04 12:25  12:30            5,000 L  35,000 L  roughly 10,000 L  T1
      """,
  ])
}

test "a divided load is credited with its share of a long refill" {
  inputs = Inputs {
    tanks: tanks_csv("""
      A,Hill,box,500,500,400,5
      B,Market,box,200,250,200,5
      """),
    readings: readings("2027-01-04 06:00", [
      [100, 90, 80, 145, 210, 275, 340, 405, 395, 385],
      [60, 58, 116, 114, 112, 110, 108, 106, 104, 102],
    ]),
    loads: loads_csv("""
      T1,2027-01-04 08:00,2027-01-04 08:55,5000
      T2,2027-01-04 08:00,2027-01-04 08:55,5000
      T3,2027-01-04 07:00,2027-01-04 08:55,8000
      T1,2027-01-04 09:00,2027-01-04 09:55,5000
      T2,2027-01-04 09:00,2027-01-04 09:55,5000
      T3,2027-01-04 09:00,2027-01-04 09:55,5000
      T1,2027-01-04 10:00,2027-01-04 10:55,5000
      T2,2027-01-04 10:00,2027-01-04 10:55,5000
      T3,2027-01-04 10:00,2027-01-04 10:55,5000
      T1,2027-01-04 11:00,2027-01-04 11:55,5000
      T2,2027-01-04 11:00,2027-01-04 11:55,5000
      T3,2027-01-04 11:00,2027-01-04 11:55,5000
      T1,2027-01-04 12:00,2027-01-04 12:55,5000
      T2,2027-01-04 12:00,2027-01-04 12:55,5000
      T3,2027-01-04 12:00,2027-01-04 12:55,5000
      """),
  }

  expect_sections(inputs.report(), [
    """
      DELIVERIES
      Water                      Times    In all
      Loaded, by the logbook        15  78,000 L
      Poured, by the readings        2  78,000 L
      Credited to trucks' stops     16  78,000 L
      """,
    """
      LOADS THE READINGS CAN'T EXPLAIN
      None found.
      """,
    """
      REFILLS WITH NO TRUCK
      None found.
      """,
    """
      TRUCK ROUNDS (each stop is shown at the earliest time that fits)
      Truck, tank  From              To        Load  Credited      Rise   Drawn meanwhile  Also out
      T3           2027-01-04 07:00  08:55  8,000 L   8,000 L
        B          2027-01-04 07:05  07:08            3,000 L   2,900 L     roughly 100 L
        A          2027-01-04 08:00  08:05            5,000 L  65,000 L  roughly 10,000 L  T1, T2
      T1           2027-01-04 08:00  08:55  5,000 L   5,000 L
        A          2027-01-04 08:05  08:10            5,000 L  65,000 L  roughly 10,000 L  T3, T2
      T2           2027-01-04 08:00  08:55  5,000 L   5,000 L
        A          2027-01-04 08:05  08:10            5,000 L  65,000 L  roughly 10,000 L  T3, T1
      T1           2027-01-04 09:00  09:55  5,000 L   5,000 L
        A          2027-01-04 09:05  09:10            5,000 L  65,000 L  roughly 10,000 L  T3, T2
      T2           2027-01-04 09:00  09:55  5,000 L   5,000 L
        A          2027-01-04 09:05  09:10            5,000 L  65,000 L  roughly 10,000 L  T3, T1
      T3           2027-01-04 09:00  09:55  5,000 L   5,000 L
        A          2027-01-04 09:05  09:10            5,000 L  65,000 L  roughly 10,000 L  T1, T2
      T1           2027-01-04 10:00  10:55  5,000 L   5,000 L
        A          2027-01-04 10:05  10:10            5,000 L  65,000 L  roughly 10,000 L  T3, T2
      T2           2027-01-04 10:00  10:55  5,000 L   5,000 L
        A          2027-01-04 10:05  10:10            5,000 L  65,000 L  roughly 10,000 L  T3, T1
      T3           2027-01-04 10:00  10:55  5,000 L   5,000 L
        A          2027-01-04 10:05  10:10            5,000 L  65,000 L  roughly 10,000 L  T1, T2
      T1           2027-01-04 11:00  11:55  5,000 L   5,000 L
        A          2027-01-04 11:05  11:10            5,000 L  65,000 L  roughly 10,000 L  T3, T2
      T2           2027-01-04 11:00  11:55  5,000 L   5,000 L
        A          2027-01-04 11:05  11:10            5,000 L  65,000 L  roughly 10,000 L  T3, T1
      T3           2027-01-04 11:00  11:55  5,000 L   5,000 L
        A          2027-01-04 11:05  11:10            5,000 L  65,000 L  roughly 10,000 L  T1, T2
      T1           2027-01-04 12:00  12:55  5,000 L   5,000 L
        A          2027-01-04 12:05  12:10            5,000 L  65,000 L  roughly 10,000 L  T3, T2
      T2           2027-01-04 12:00  12:55  5,000 L   5,000 L
        A          2027-01-04 12:05  12:10            5,000 L  65,000 L  roughly 10,000 L  T3, T1
      T3           2027-01-04 12:00  12:55  5,000 L   5,000 L
        A          2027-01-04 12:05  12:10            5,000 L  65,000 L  roughly 10,000 L  T1, T2
      """,
  ])
}

test "2,500 L is a large enough share of a 5,000 L load, but not of 5,001 L" {
  inputs = Inputs {
    tanks: large_tank,
    readings: readings("2027-01-04 06:00", [[100, 90, 80, 145, 210, 275, 340, 405, 395, 385]]),
    loads: loads_csv("""
      T1,2027-01-04 09:00,2027-01-04 09:35,5000
      T2,2027-01-04 11:00,2027-01-04 11:35,5001
      """),
    options: "--pump-rate 100",
  }

  expect_sections(inputs.report(), [
    """
      DELIVERIES
      Water                      Times    In all
      Loaded, by the logbook         2  10,001 L
      Poured, by the readings        1  75,000 L
      Credited to trucks' stops      1   2,500 L
      """,
    """
      LOADS THE READINGS CAN'T EXPLAIN
      Truck  Loaded               Load  Unexplained  Margin  Note
      T2     2027-01-04 11:00  5,001 L      5,001 L   150 L
      """,
    """
      REFILLS WITH NO TRUCK
      Tank  After             Before              Poured  Uncredited  Note
      A     2027-01-04 08:00  2027-01-04 13:00  75,000 L    72,500 L
      """,
    """
      TRUCK ROUNDS (each stop is shown at the earliest time that fits)
      Truck, tank  From              To        Load  Credited      Rise   Drawn meanwhile  Also out
      T1           2027-01-04 09:00  09:35  5,000 L   2,500 L
        A          2027-01-04 09:05  09:30            2,500 L  65,000 L  roughly 10,000 L  T2
      T2           2027-01-04 11:00  11:35  5,001 L       0 L
      """,
  ])
}
