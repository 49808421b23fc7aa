// The owner's worked examples of loads with no return time. Every tank holds 50 L in each
// centimeter.

// The files have no headers. The rest is what the report has of its first line and two sections.
pub data Worked {
  options: Str = "",
  tanks: Str = "A,Hill,box,200,250,200,5",
  readings: Str = one_morning,
  loads: Str,
  period: Str,
  unexplained: Str = "None found.",
  rounds: Str,
}

const one_morning = """
  A,2027-02-01 06:00,60
  A,2027-02-01 07:00,56
  A,2027-02-01 08:00,52
  A,2027-02-01 09:00,148
  A,2027-02-01 10:00,144
  A,2027-02-01 11:00,140
  A,2027-02-01 12:00,136
  """

const back_after_three_hours = Worked {
  loads: "T1,2027-02-01 07:30,,5000",
  period: "Water from 2027-02-01 06:00 to 2027-02-01 12:00 (UTC)",
  rounds: """
    Truck, tank  From              To              Load  Credited     Rise  Drawn meanwhile  Also out
    T1           2027-02-01 07:30  about 10:30  5,000 L   5,000 L
      A          2027-02-01 08:00  08:05                  5,000 L  4,800 L    roughly 200 L
    """,
}

const too_short_a_trip = Worked {
  options: "--trip 20m",
  loads: "T1,2027-02-01 07:30,,5000",
  period: "Water from 2027-02-01 06:00 to 2027-02-01 12:00 (UTC)",
  unexplained: """
    Truck  Loaded               Load  Unexplained  Margin  Note
    T1     2027-02-01 07:30  5,000 L      5,000 L   150 L  no return time was logged
    """,
  rounds: """
    Truck, tank  From              To              Load  Credited  Rise  Drawn meanwhile  Also out
    T1           2027-02-01 07:30  about 07:50  5,000 L       0 L
    """,
}

const still_out = Worked {
  loads: """
    T1,2027-02-01 07:30,2027-02-01 09:30,5000
    T1,2027-02-01 11:45,,6000
    """,
  period: "Water from 2027-02-01 06:00 to 2027-02-01 12:00 (UTC)",
  unexplained: """
    Truck  Loaded               Load  Unexplained  Margin  Note
    T1     2027-02-01 11:45  6,000 L      6,000 L   180 L  no return time was logged; no readings then from A
    """,
  rounds: """
    Truck, tank  From              To              Load  Credited     Rise  Drawn meanwhile  Also out
    T1           2027-02-01 07:30  09:30        5,000 L   5,000 L
      A          2027-02-01 08:00  08:05                  5,000 L  4,800 L    roughly 200 L
    T1           2027-02-01 11:45  about 14:45  6,000 L       0 L
    """,
}

const back_the_next_day = Worked {
  tanks: """
    A,Hill,box,200,250,200,5
    B,Hill,box,200,250,200,5
    """,
  readings: """
    A,2027-02-01 17:00,60
    A,2027-02-01 18:00,56
    A,2027-02-01 19:00,112
    A,2027-02-01 20:00,108
    A,2027-02-01 21:00,104
    A,2027-02-01 22:00,100
    A,2027-02-01 23:00,156
    A,2027-02-02 00:00,152
    A,2027-02-02 01:00,148
    A,2027-02-02 02:00,144
    B,2027-02-01 17:00,80
    B,2027-02-01 18:00,76
    B,2027-02-01 19:00,72
    B,2027-02-01 20:00,68
    B,2027-02-01 21:00,64
    B,2027-02-01 22:00,60
    B,2027-02-01 23:00,56
    B,2027-02-02 00:00,92
    B,2027-02-02 01:00,88
    B,2027-02-02 02:00,84
    """,
  loads: """
    T1,2027-02-01 22:00,,5000
    T1,2027-02-01 17:30,2027-02-01 19:30,3000
    """,
  period: "Water from 2027-02-01 17:00 to 2027-02-02 02:00 (UTC)",
  rounds: """
    Truck, tank  From              To                         Load  Credited     Rise  Drawn meanwhile  Also out
    T1           2027-02-01 17:30  19:30                   3,000 L   3,000 L
      A          2027-02-01 18:00  18:03                             3,000 L  2,800 L    roughly 200 L
    T1           2027-02-01 22:00  about 2027-02-02 01:00  5,000 L   5,000 L
      A          2027-02-01 22:05  22:08                             3,000 L  2,800 L    roughly 200 L
      B          2027-02-01 23:00  23:02                             2,000 L  1,800 L    roughly 200 L
    """,
}

const across_a_clock_change = Worked {
  options: "--zone Europe/Berlin",
  readings: """
    A,2027-03-28 00:00,60
    A,2027-03-28 01:00,56
    A,2027-03-28 03:00,52
    A,2027-03-28 04:00,48
    A,2027-03-28 05:00,144
    A,2027-03-28 06:00,140
    A,2027-03-28 07:00,136
    """,
  loads: "T1,2027-03-28 01:30,,5000",
  period: "Water from 2027-03-28 00:00 to 2027-03-28 07:00 (Europe/Berlin)",
  rounds: """
    Truck, tank  From              To              Load  Credited     Rise  Drawn meanwhile  Also out
    T1           2027-03-28 01:30  about 05:30  5,000 L   5,000 L
      A          2027-03-28 04:00  04:05                  5,000 L  4,800 L    roughly 200 L
    """,
}

pub const all = [
  back_after_three_hours,
  too_short_a_trip,
  still_out,
  back_the_next_day,
  across_a_clock_change,
]
