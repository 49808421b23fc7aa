// The owner's worked examples with hourly levels, which begin on 2027-01-04.
import ./drawn_day { stamp }

// `levels` has the centimeters in tank A and then in B, and `sections` are part of the report.
pub data Worked {
  tanks: Str = """
    tank,neighborhood,shape,height_cm,length_cm,width_cm,outlet_cm
    A,Hill,box,200,250,200,5
    """,
  first_hour: Int,
  levels: List<Text>,
  loads: Str = "",
  sections: List<Text>,
}

pub fn Worked.files(self) -> List<(Text, Text)> {
  var readings = "tank,time,level_cm\n"
  for tank, own in @levels {
    for at, level in own.words().list() {
      readings.add("{["A", "B"][tank]},{stamp(60 * (@first_hour + at))},{level}\n")
    }
  }

  [("tanks", @tanks), ("readings", readings), ("loads", "truck,loaded,returned,liters\n{@loads}")]
}

pub const short_then_honest = Worked {
  first_hour: 6,
  levels: ["62 60 58 76 174 172 170"],
  loads: """
    T1,2027-01-04 08:00,2027-01-04 08:55,5000
    T2,2027-01-04 09:00,2027-01-04 09:55,5000
    """,
  sections: [
    """
      DELIVERIES
      Water                      Times    In all
      Loaded, by the logbook         2  10,000 L
      Poured, by the readings        1   6,000 L
      Credited to trucks' stops      2   6,000 L
      """,
    """
      LOADS THE READINGS CAN'T EXPLAIN
      Truck  Loaded               Load  Unexplained  Margin  Note
      T1     2027-01-04 08:00  5,000 L      4,000 L   350 L
      """,
    """
      REFILLS WITH NO TRUCK
      None found.
      """,
    """
      TRUCK ROUNDS (each stop is shown at the earliest time that fits)
      Truck, tank  From              To        Load  Credited     Rise  Drawn meanwhile  Also out
      T1           2027-01-04 08:00  08:55  5,000 L   1,000 L
        A          2027-01-04 08:05  08:06            1,000 L  5,800 L    roughly 200 L  T2
      T2           2027-01-04 09:00  09:55  5,000 L   5,000 L
        A          2027-01-04 09:05  09:10            5,000 L  5,800 L    roughly 200 L  T1
      """,
  ],
}
