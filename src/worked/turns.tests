// The owner's worked examples of loads that fill one tank in turn.
import server/scenarios
import ../testing/command { Inputs, loads_csv, tanks_csv }
import ../testing/printed { expect_sections }
import ../testing/tank_logs { readings }

with scenarios

test "of two trucks that fill a tank in turn, the one that fell short is listed" {
  inputs = Inputs {
    readings: readings("2027-01-04 06:00", [[62, 60, 58, 76, 174, 172, 170]]),
    loads: loads_csv("""
      T1,2027-01-04 08:00,2027-01-04 08:55,5000
      T2,2027-01-04 09:00,2027-01-04 09:55,5000
      """),
  }

  expect_sections(inputs.report(), [
    """
      DELIVERIES
      Water                      Times    In all
      Loaded, by the logbook         2  10,000 L
      Poured, by the readings        1   6,000 L
      Credited to trucks' stops      2   6,000 L
      """,
    """
      LOADS THE READINGS CAN'T EXPLAIN
      Truck  Loaded               Load  Unexplained  Margin  Note
      T1     2027-01-04 08:00  5,000 L      4,000 L   350 L
      """,
    """
      REFILLS WITH NO TRUCK
      None found.
      """,
    """
      TRUCK ROUNDS (each stop is shown at the earliest time that fits)
      Truck, tank  From              To        Load  Credited     Rise  Drawn meanwhile  Also out
      T1           2027-01-04 08:00  08:55  5,000 L   1,000 L
        A          2027-01-04 08:05  08:06            1,000 L  5,800 L    roughly 200 L  T2
      T2           2027-01-04 09:00  09:55  5,000 L   5,000 L
        A          2027-01-04 09:05  09:10            5,000 L  5,800 L    roughly 200 L  T1
      """,
  ])
}

test "five loads in a row are all credited" {
  inputs = Inputs {
    tanks: tanks_csv("A,Hill,box,250,500,400,5"),
    readings: readings("2027-01-04 06:00", [[100, 90, 80, 95, 110, 125, 140, 155, 145, 135]]),
    loads: loads_csv("""
      T1,2027-01-04 08:00,2027-01-04 08:55,5000
      T1,2027-01-04 09:00,2027-01-04 09:55,5000
      T1,2027-01-04 10:00,2027-01-04 10:55,5000
      T1,2027-01-04 11:00,2027-01-04 11:55,5000
      T1,2027-01-04 12:00,2027-01-04 12:55,5000
      """),
  }

  expect_sections(inputs.report(), [
    """
      DELIVERIES
      Water                      Times    In all
      Loaded, by the logbook         5  25,000 L
      Poured, by the readings        1  25,000 L
      Credited to trucks' stops      5  25,000 L
      """,
    """
      LOADS THE READINGS CAN'T EXPLAIN
      None found.
      """,
    """
      REFILLS WITH NO TRUCK
      None found.
      """,
    """
      TRUCK ROUNDS (each stop is shown at the earliest time that fits)
      Truck, tank  From              To        Load  Credited      Rise   Drawn meanwhile  Also out
      T1           2027-01-04 08:00  08:55  5,000 L   5,000 L
        A          2027-01-04 08:05  08:10            5,000 L  15,000 L  roughly 10,000 L
      T1           2027-01-04 09:00  09:55  5,000 L   5,000 L
        A          2027-01-04 09:05  09:10            5,000 L  15,000 L  roughly 10,000 L
      T1           2027-01-04 10:00  10:55  5,000 L   5,000 L
        A          2027-01-04 10:05  10:10            5,000 L  15,000 L  roughly 10,000 L
      T1           2027-01-04 11:00  11:55  5,000 L   5,000 L
        A          2027-01-04 11:05  11:10            5,000 L  15,000 L  roughly 10,000 L
      T1           2027-01-04 12:00  12:55  5,000 L   5,000 L
        A          2027-01-04 12:05  12:10            5,000 L  15,000 L  roughly 10,000 L
      """,
  ])
}

test "a small load after two large ones is credited" {
  inputs = Inputs {
    tanks: """
      tank,neighborhood,shape,height_cm,length_cm,width_cm,outlet_cm,depot_minutes
      A,Hill,box,250,500,400,5,5
      B,Vale,box,200,250,200,5,60
      """,
    readings: readings("2027-01-04 06:00", [
      [100, 90, 80, 145, 195, 200, 190, 180],
      [62, 60, 58, 56, 154, 152, 150, 148],
    ]),
    loads: loads_csv("""
      T9,2027-01-04 07:00,2027-01-04 12:00,5000
      T1,2027-01-04 08:00,2027-01-04 08:55,15000
      T1,2027-01-04 09:00,2027-01-04 09:55,12000
      T2,2027-01-04 10:00,2027-01-04 10:55,3000
      """),
  }

  expect_sections(inputs.report(), [
    """
      DELIVERIES
      Water                      Times    In all
      Loaded, by the logbook         4  35,000 L
      Poured, by the readings        2  35,000 L
      Credited to trucks' stops      4  35,000 L
      """,
    """
      LOADS THE READINGS CAN'T EXPLAIN
      None found.
      """,
    """
      REFILLS WITH NO TRUCK
      None found.
      """,
    """
      TRUCK ROUNDS (each stop is shown at the earliest time that fits)
      Truck, tank  From              To         Load  Credited      Rise  Drawn meanwhile  Also out
      T9           2027-01-04 07:00  12:00   5,000 L   5,000 L
        B          2027-01-04 09:00  09:05             5,000 L   4,900 L    roughly 100 L
      T1           2027-01-04 08:00  08:55  15,000 L  15,000 L
        A          2027-01-04 08:05  08:20            15,000 L  24,000 L  roughly 6,000 L  T9, T2
      T1           2027-01-04 09:00  09:55  12,000 L  12,000 L
        A          2027-01-04 09:05  09:17            12,000 L  24,000 L  roughly 6,000 L  T9, T2
      T2           2027-01-04 10:00  10:55   3,000 L   3,000 L
        A          2027-01-04 10:05  10:08             3,000 L  24,000 L  roughly 6,000 L  T9, T1
      """,
  ])
}
