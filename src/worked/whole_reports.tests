// The owner's worked examples that give the whole report, or a refusal.
import server/scenarios
import ../testing/command { Inputs, loads_csv, readings_csv, tanks_csv }
import ../testing/fixtures { silent }
import ../testing/tank_logs { readings }

with scenarios

const two_tanks = tanks_csv("A,Hill,box,200,250,200,5\nB,Market,box,200,250,200,5")

test "one load is divided among tanks of three shapes" {
  inputs = Inputs {
    tanks: """
      tank,neighborhood,shape,diameter_cm,top_diameter_cm,height_cm,length_cm,outlet_cm
      U,Hill,upright,200,,200,,5
      L,Hill,lying,200,,,300,5
      P,Market,tapered,150,200,200,,5
      """,
    readings: readings_csv("""
      U,2027-01-04 06:00,50
      U,2027-01-04 07:00,50
      U,2027-01-04 08:00,150
      U,2027-01-04 09:00,150
      U,2027-01-04 10:00,150
      U,2027-01-04 11:00,150
      L,2027-01-04 06:00,50
      L,2027-01-04 07:00,50
      L,2027-01-04 08:00,50
      L,2027-01-04 09:00,100
      L,2027-01-04 10:00,100
      L,2027-01-04 11:00,100
      P,2027-01-04 06:00,40
      P,2027-01-04 07:00,40
      P,2027-01-04 08:00,40
      P,2027-01-04 09:00,40
      P,2027-01-04 10:00,160
      P,2027-01-04 11:00,160
      """),
    loads: loads_csv("T1,2027-01-04 07:44,2027-01-04 09:30,9000"),
    options: "--drive 10m",
  }

  expect inputs.report() == """
    Water from 2027-01-04 06:00 to 2027-01-04 11:00 (UTC)

    NEIGHBORHOODS
    Name    Verdict    Tanks  All dry  Any dry  Any unknown  Unmet
    Hill    had water      2    0.0 h    0.0 h        0.0 h    0 L
    Market  had water      1    0.0 h    0.0 h        0.0 h    0 L

    TANKS
    Tank  Neighborhood    Holds    Dry  Unknown  Unmet
    U     Hill          6,283 L  0.0 h    0.0 h    0 L
    L     Hill          9,425 L  0.0 h    0.0 h    0 L
    P     Market        4,843 L  0.0 h    0.0 h    0 L

    DRY SPELLS
    None found.

    UNKNOWN: SILENT SENSORS
    None found.

    PROBABLE LEAKS
    None found.

    DELIVERIES
    Water                      Times   In all
    Loaded, by the logbook         1  9,000 L
    Poured, by the readings        3  8,903 L
    Credited to trucks' stops      3  8,903 L

    LOADS THE READINGS CAN'T EXPLAIN
    None found.

    REFILLS WITH NO TRUCK
    None found.

    TRUCK ROUNDS (each stop is shown at the earliest time that fits)
    Truck, tank  From              To        Load  Credited     Rise  Drawn meanwhile  Also out
    T1           2027-01-04 07:44  09:30  9,000 L   8,903 L
      U          2027-01-04 07:54  07:57            3,141 L  3,141 L      roughly 0 L
      L          2027-01-04 08:07  08:10            2,869 L  2,869 L      roughly 0 L
      P          2027-01-04 09:00  09:02            2,893 L  2,893 L      roughly 0 L

    READINGS SET ASIDE
    None found.

    """
}

test "a night across midnight has a leak, and a slower loss is none" {
  inputs = Inputs {
    tanks: two_tanks,
    readings: readings("2027-01-04 20:00", [
      [
        190, 189, 188, 187, 186, 185, 184, 180, 176, 175, 174, 173,
        172, 171, 170, 169, 168, 167, 166, 165, 164, 163, 162, 161,
        160, 159, 158, 157, 156, 155, 154, 150, 146,
      ],
      [
        190, 189.4, 188.8, 188.2, 187.6, 187, 186.4, 185.8, 185.2, 184.6, 184, 183.4,
        182.8, 182.2, 181.6, 181, 180.4, 179.8, 179.2, 178.6, 178, 177.4, 176.8, 176.2,
        175.6, 175, 174.4, 173.8, 173.2, 172.6, 172, 171.4, 170.8,
      ],
    ]),
    options: "--night-starts 22 --night-ends 2 --leak-rate 40",
  }

  expect inputs.report() == """
    Water from 2027-01-04 20:00 to 2027-01-06 04:00 (UTC)

    NEIGHBORHOODS
    Name    Verdict    Tanks  All dry  Any dry  Any unknown  Unmet
    Hill    had water      1    0.0 h    0.0 h        0.0 h    0 L
    Market  had water      1    0.0 h    0.0 h        0.0 h    0 L

    TANKS
    Tank  Neighborhood     Holds    Dry  Unknown  Unmet
    A     Hill          10,000 L  0.0 h    0.0 h    0 L
    B     Market        10,000 L  0.0 h    0.0 h    0 L

    DRY SPELLS
    None found.

    UNKNOWN: SILENT SENSORS
    None found.

    PROBABLE LEAKS
    Tank  First seen        Last seen         Nights    Rate     Lost
    A     2027-01-04 22:00  2027-01-06 02:00       2  50 L/h  1,600 L

    DELIVERIES
    Water                      Times  In all
    Loaded, by the logbook         0     0 L
    Poured, by the readings        0     0 L
    Credited to trucks' stops      0     0 L

    LOADS THE READINGS CAN'T EXPLAIN
    None found.

    REFILLS WITH NO TRUCK
    None found.

    TRUCK ROUNDS (each stop is shown at the earliest time that fits)
    None found.

    READINGS SET ASIDE
    None found.

    """
}

test "a leak counts in what each of two loads poured" {
  inputs = Inputs {
    readings: readings("2027-01-04 00:00", [
      [
        150, 149, 148, 147, 146, 145, 144, 141, 138, 135, 132, 129,
        126, 123, 120, 117, 114, 111, 108, 107, 106, 105, 104, 103,
        102, 101, 100, 99, 98, 97, 96, 93, 90, 87, 84, 141,
        158, 155, 152,
      ],
    ]),
    loads: loads_csv("""
      T1,2027-01-05 10:00,2027-01-05 10:55,3000
      T2,2027-01-05 11:00,2027-01-05 11:55,3000
      """),
  }

  expect inputs.report() == """
    Water from 2027-01-04 00:00 to 2027-01-05 14:00 (UTC)

    NEIGHBORHOODS
    Name  Verdict    Tanks  All dry  Any dry  Any unknown  Unmet
    Hill  had water      1    0.0 h    0.0 h        0.0 h    0 L

    TANKS
    Tank  Neighborhood     Holds    Dry  Unknown  Unmet
    A     Hill          10,000 L  0.0 h    0.0 h    0 L

    DRY SPELLS
    None found.

    UNKNOWN: SILENT SENSORS
    None found.

    PROBABLE LEAKS
    Tank  First seen        Last seen         Nights    Rate     Lost
    A     2027-01-04 00:00  2027-01-05 04:00       2  50 L/h  1,900 L

    DELIVERIES
    Water                      Times   In all
    Loaded, by the logbook         2  6,000 L
    Poured, by the readings        1  4,000 L
    Credited to trucks' stops      2  4,000 L

    LOADS THE READINGS CAN'T EXPLAIN
    Truck  Loaded               Load  Unexplained  Margin  Note
    T2     2027-01-05 11:00  3,000 L      2,000 L   340 L

    REFILLS WITH NO TRUCK
    None found.

    TRUCK ROUNDS (each stop is shown at the earliest time that fits)
    Truck, tank  From              To        Load  Credited     Rise  Drawn meanwhile  Also out
    T1           2027-01-05 10:00  10:55  3,000 L   3,000 L
      A          2027-01-05 10:05  10:08            3,000 L  3,700 L            300 L  T2
    T2           2027-01-05 11:00  11:55  3,000 L   1,000 L
      A          2027-01-05 11:05  11:06            1,000 L  3,700 L            300 L  T1

    READINGS SET ASIDE
    None found.

    """
}

test "of two loads that refill a dry tank, the first may have gone to a queue" {
  inputs = Inputs {
    readings: readings("2027-01-04 06:00", [[21, 17, 13, 9, 5, 5, 45, 85, 81, 77]]),
    loads: loads_csv("""
      T1,2027-01-04 11:00,2027-01-04 11:55,3000
      T2,2027-01-04 12:00,2027-01-04 12:55,2200
      """),
  }

  expect inputs.report() == """
    Water from 2027-01-04 06:00 to 2027-01-04 15:00 (UTC)

    NEIGHBORHOODS
    Name  Verdict       Tanks  All dry  Any dry  Any unknown          Unmet
    Hill  went without      1    2.0 h    2.0 h        0.0 h  roughly 400 L

    TANKS
    Tank  Neighborhood     Holds    Dry  Unknown          Unmet
    A     Hill          10,000 L  2.0 h    0.0 h  roughly 400 L

    DRY SPELLS
    Tank  From              To                About  At least          Unmet  Note
    A     2027-01-04 09:30  2027-01-04 11:30  2.0 h     1.0 h  roughly 400 L

    UNKNOWN: SILENT SENSORS
    None found.

    PROBABLE LEAKS
    None found.

    DELIVERIES
    Water                      Times   In all
    Loaded, by the logbook         2  5,200 L
    Poured, by the readings        1  4,300 L
    Credited to trucks' stops      2  4,300 L

    LOADS THE READINGS CAN'T EXPLAIN
    Truck  Loaded               Load  Unexplained  Margin  Note
    T1     2027-01-04 11:00  3,000 L        900 L   340 L  a queue may have drawn it at A

    REFILLS WITH NO TRUCK
    None found.

    TRUCK ROUNDS (each stop is shown at the earliest time that fits)
    Truck, tank  From              To        Load  Credited     Rise  Drawn meanwhile  Also out
    T1           2027-01-04 11:00  11:55  3,000 L   2,100 L
      A          2027-01-04 11:05  11:07            2,100 L  4,000 L    roughly 300 L  T2
    T2           2027-01-04 12:00  12:55  2,200 L   2,200 L
      A          2027-01-04 12:05  12:07            2,200 L  4,000 L    roughly 300 L  T1

    READINGS SET ASIDE
    None found.

    """
}

test "a rise in a silence is credited only if one load was out" {
  inputs = Inputs {
    tanks: two_tanks,
    readings: readings("2027-01-04 06:00", [
      [60, 58, 56, silent, silent, 156, 154, 152, 150, 148, 146, 144],
      [70, 68, 66, 64, 62, 60, 58, silent, silent, 158, 156, 154],
    ]),
    loads: loads_csv("""
      T1,2027-01-04 08:30,2027-01-04 09:30,5000
      T1,2027-01-04 12:30,2027-01-04 13:30,5000
      T2,2027-01-04 13:45,2027-01-04 14:45,5000
      """),
  }

  expect inputs.report() == """
    Water from 2027-01-04 06:00 to 2027-01-04 17:00 (UTC)

    NEIGHBORHOODS
    Name    Verdict  Tanks  All dry  Any dry  Any unknown    Unmet
    Hill    unknown      1    0.0 h    0.0 h        3.0 h  unknown
    Market  unknown      1    0.0 h    0.0 h        3.0 h  unknown

    TANKS
    Tank  Neighborhood     Holds    Dry  Unknown    Unmet
    A     Hill          10,000 L  0.0 h    3.0 h  unknown
    B     Market        10,000 L  0.0 h    3.0 h  unknown

    DRY SPELLS
    None found.

    UNKNOWN: SILENT SENSORS
    Tank  From              To                  For
    A     2027-01-04 08:00  2027-01-04 11:00  3.0 h
    B     2027-01-04 12:00  2027-01-04 15:00  3.0 h

    PROBABLE LEAKS
    None found.

    DELIVERIES
    Water                      Times    In all
    Loaded, by the logbook         3  15,000 L
    Poured, by the readings        2  10,000 L
    Credited to trucks' stops      1   5,000 L

    LOADS THE READINGS CAN'T EXPLAIN
    Truck  Loaded               Load  Unexplained  Margin  Note
    T1     2027-01-04 12:30  5,000 L      5,000 L   150 L  no readings then from B
    T2     2027-01-04 13:45  5,000 L      5,000 L   150 L  no readings then from B

    REFILLS WITH NO TRUCK
    Tank  After             Before             Poured  Uncredited  Note
    B     2027-01-04 12:00  2027-01-04 15:00  5,000 L     5,000 L  rose while the sensor was silent

    TRUCK ROUNDS (each stop is shown at the earliest time that fits)
    Truck, tank  From              To        Load  Credited     Rise  Drawn meanwhile  Also out
    T1           2027-01-04 08:30  09:30  5,000 L   5,000 L
      A          2027-01-04 08:35  08:40            5,000 L  5,000 L          unknown
    T1           2027-01-04 12:30  13:30  5,000 L       0 L
    T2           2027-01-04 13:45  14:45  5,000 L       0 L

    READINGS SET ASIDE
    None found.

    """
}

test "readings with four kinds of fault are set aside" {
  inputs = Inputs {
    tanks: two_tanks,
    readings: readings_csv("""
      A,2027-01-04 06:00,100
      A,2027-01-04 07:00,98
      A,2027-01-04 08:00,
      A,2027-01-04 09:00,94
      A,2027-01-04 10:00,NA
      A,2027-01-04 11:00,90
      A,2027-01-04 12:00,-1
      A,2027-01-04 13:00,86
      A,2027-01-04 14:00,200.6
      A,2027-01-04 15:00,82
      A,2027-01-04 16:00,80
      A,2027-01-04 17:00,78
      A,2027-01-04 18:00,20
      A,2027-01-04 19:00,74
      A,2027-01-04 20:00,72
      A,2027-01-04 21:00,70
      A,2027-01-04 22:00,68
      A,2027-01-04 16:00,80
      A,2027-01-04 21:00,60
      B,2027-01-03 20:00,120
      B,2027-01-03 22:00,120
      B,2027-01-04 00:00,120
      B,2027-01-04 02:00,120
      B,2027-01-04 04:00,120
      B,2027-01-04 06:00,120
      B,2027-01-04 08:00,120
      B,2027-01-04 10:00,120
      B,2027-01-04 12:00,120
      B,2027-01-04 14:00,120
      B,2027-01-04 16:00,120
      B,2027-01-04 18:00,120
      B,2027-01-04 20:00,120
      B,2027-01-04 22:00,120
      """),
    options: "--noise 5",
  }

  expect inputs.report() == """
    Water from 2027-01-03 20:00 to 2027-01-04 22:00 (UTC)

    NEIGHBORHOODS
    Name    Verdict  Tanks  All dry  Any dry  Any unknown    Unmet
    Hill    unknown      1    0.0 h    0.0 h       10.0 h  unknown
    Market  unknown      1    0.0 h    0.0 h       26.0 h  unknown

    TANKS
    Tank  Neighborhood     Holds    Dry  Unknown    Unmet
    A     Hill          10,000 L  0.0 h   10.0 h  unknown
    B     Market        10,000 L  0.0 h   26.0 h  unknown

    DRY SPELLS
    None found.

    UNKNOWN: SILENT SENSORS
    Tank  From              To                   For
    A     2027-01-03 20:00  2027-01-04 06:00  10.0 h
    B     2027-01-03 20:00  2027-01-04 22:00  26.0 h

    PROBABLE LEAKS
    None found.

    DELIVERIES
    Water                      Times  In all
    Loaded, by the logbook         0     0 L
    Poured, by the readings        0     0 L
    Credited to trucks' stops      0     0 L

    LOADS THE READINGS CAN'T EXPLAIN
    None found.

    REFILLS WITH NO TRUCK
    None found.

    TRUCK ROUNDS (each stop is shown at the earliest time that fits)
    None found.

    READINGS SET ASIDE
    Tank  Fault
    A     4 readings with no possible level
    A     2 readings that disagree at one time
    A     1 reading in a lone spike
    B     13 readings stuck at one level

    """
}

fn expect_refusal(rows: Str, part_of_message: Str) {
  outcome = Inputs { readings: readings_csv(rows) }.run()
  expect outcome.exit_code == 2 and outcome.stdout.is_empty()
  expect outcome.stderr.contains(part_of_message)
}

test "times with an offset are refused without --zone" {
  expect_refusal("A,2027-01-04T06:00:00+03:00,60\nA,2027-01-04T07:00:00+03:00,58\n", "--zone")
}

test "a reading is refused unless its tank's name is exact" {
  expect_refusal("A,2027-01-04 06:00,60\na,2027-01-04 07:00,58\n", "line 3")
}
