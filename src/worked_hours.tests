// The owner's worked examples with hourly levels, which begin on 2027-01-04.
import ./drawn_day { stamp }

// `levels` has the centimeters in tank A and then in B, and `sections` are part of the report.
pub data Worked {
  tanks: Str = """
    tank,neighborhood,shape,height_cm,length_cm,width_cm,outlet_cm
    A,Hill,box,200,250,200,5
    """,
  first_hour: Int,
  levels: List<Text>,
  loads: Str = "",
  sections: List<Text>,
}

pub fn Worked.files(self) -> List<(Text, Text)> {
  var readings = "tank,time,level_cm\n"
  for tank, own in @levels {
    for at, level in own.words().list() {
      readings.add("{["A", "B"][tank]},{stamp(60 * (@first_hour + at))},{level}\n")
    }
  }

  [("tanks", @tanks), ("readings", readings), ("loads", "truck,loaded,returned,liters\n{@loads}")]
}

pub const short_then_honest = Worked {
  first_hour: 6,
  levels: ["62 60 58 76 174 172 170"],
  loads: """
    T1,2027-01-04 08:00,2027-01-04 08:55,5000
    T2,2027-01-04 09:00,2027-01-04 09:55,5000
    """,
  sections: [
    """
      DELIVERIES
      Water                      Times    In all
      Loaded, by the logbook         2  10,000 L
      Poured, by the readings        1   6,000 L
      Credited to trucks' stops      2   6,000 L
      """,
    """
      LOADS THE READINGS CAN'T EXPLAIN
      Truck  Loaded               Load  Unexplained  Margin  Note
      T1     2027-01-04 08:00  5,000 L      4,000 L   350 L
      """,
    """
      REFILLS WITH NO TRUCK
      None found.
      """,
    """
      TRUCK ROUNDS (each stop is shown at the earliest time that fits)
      Truck, tank  From              To        Load  Credited     Rise  Drawn meanwhile  Also out
      T1           2027-01-04 08:00  08:55  5,000 L   1,000 L
        A          2027-01-04 08:05  08:06            1,000 L  5,800 L    roughly 200 L  T2
      T2           2027-01-04 09:00  09:55  5,000 L   5,000 L
        A          2027-01-04 09:05  09:10            5,000 L  5,800 L    roughly 200 L  T1
      """,
  ],
}

pub const five_in_a_row = Worked {
  tanks: """
    tank,neighborhood,shape,height_cm,length_cm,width_cm,outlet_cm
    A,Hill,box,250,500,400,5
    """,
  first_hour: 6,
  levels: ["100 90 80 95 110 125 140 155 145 135"],
  loads: """
    T1,2027-01-04 08:00,2027-01-04 08:55,5000
    T1,2027-01-04 09:00,2027-01-04 09:55,5000
    T1,2027-01-04 10:00,2027-01-04 10:55,5000
    T1,2027-01-04 11:00,2027-01-04 11:55,5000
    T1,2027-01-04 12:00,2027-01-04 12:55,5000
    """,
  sections: [
    """
      DELIVERIES
      Water                      Times    In all
      Loaded, by the logbook         5  25,000 L
      Poured, by the readings        1  25,000 L
      Credited to trucks' stops      5  25,000 L
      """,
    """
      LOADS THE READINGS CAN'T EXPLAIN
      None found.
      """,
    """
      REFILLS WITH NO TRUCK
      None found.
      """,
    """
      TRUCK ROUNDS (each stop is shown at the earliest time that fits)
      Truck, tank  From              To        Load  Credited      Rise   Drawn meanwhile  Also out
      T1           2027-01-04 08:00  08:55  5,000 L   5,000 L
        A          2027-01-04 08:05  08:10            5,000 L  15,000 L  roughly 10,000 L
      T1           2027-01-04 09:00  09:55  5,000 L   5,000 L
        A          2027-01-04 09:05  09:10            5,000 L  15,000 L  roughly 10,000 L
      T1           2027-01-04 10:00  10:55  5,000 L   5,000 L
        A          2027-01-04 10:05  10:10            5,000 L  15,000 L  roughly 10,000 L
      T1           2027-01-04 11:00  11:55  5,000 L   5,000 L
        A          2027-01-04 11:05  11:10            5,000 L  15,000 L  roughly 10,000 L
      T1           2027-01-04 12:00  12:55  5,000 L   5,000 L
        A          2027-01-04 12:05  12:10            5,000 L  15,000 L  roughly 10,000 L
      """,
  ],
}

pub const small_after_two_large = Worked {
  tanks: """
    tank,neighborhood,shape,height_cm,length_cm,width_cm,outlet_cm,depot_minutes
    A,Hill,box,250,500,400,5,5
    B,Vale,box,200,250,200,5,60
    """,
  first_hour: 6,
  levels: ["100 90 80 145 195 200 190 180", "62 60 58 56 154 152 150 148"],
  loads: """
    T9,2027-01-04 07:00,2027-01-04 12:00,5000
    T1,2027-01-04 08:00,2027-01-04 08:55,15000
    T1,2027-01-04 09:00,2027-01-04 09:55,12000
    T2,2027-01-04 10:00,2027-01-04 10:55,3000
    """,
  sections: [
    """
      DELIVERIES
      Water                      Times    In all
      Loaded, by the logbook         4  35,000 L
      Poured, by the readings        2  35,000 L
      Credited to trucks' stops      4  35,000 L
      """,
    """
      LOADS THE READINGS CAN'T EXPLAIN
      None found.
      """,
    """
      REFILLS WITH NO TRUCK
      None found.
      """,
    """
      TRUCK ROUNDS (each stop is shown at the earliest time that fits)
      Truck, tank  From              To         Load  Credited      Rise  Drawn meanwhile  Also out
      T9           2027-01-04 07:00  12:00   5,000 L   5,000 L
        B          2027-01-04 09:00  09:05             5,000 L   4,900 L    roughly 100 L
      T1           2027-01-04 08:00  08:55  15,000 L  15,000 L
        A          2027-01-04 08:05  08:20            15,000 L  24,000 L  roughly 6,000 L  T9, T2
      T1           2027-01-04 09:00  09:55  12,000 L  12,000 L
        A          2027-01-04 09:05  09:17            12,000 L  24,000 L  roughly 6,000 L  T9, T2
      T2           2027-01-04 10:00  10:55   3,000 L   3,000 L
        A          2027-01-04 10:05  10:08             3,000 L  24,000 L  roughly 6,000 L  T9, T1
      """,
  ],
}
