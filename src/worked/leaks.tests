// The owner's worked examples of leaks that change, or that meet a visit at night.
import server/scenarios
import ../testing/command { Inputs, tanks_csv }
import ../testing/printed { expect_sections }
import ../testing/tank_logs { readings }

with scenarios

test "a leak that grows has a row for each rate" {
  inputs = Inputs {
    readings: readings("2027-01-04 00:00", [
      [
        190, 189.4, 188.8, 188.2, 187.6, 187, 186.4, 184.8, 183.2, 181.6, 180, 178.4,
        176.8, 175.2, 173.6, 172, 170.4, 168.8, 167.2, 166.6, 166, 165.4, 164.8, 164.2,
        163.6, 159.6, 155.6, 151.6, 147.6, 143.6, 139.6, 134.6, 129.6, 124.6, 119.6, 114.6,
        109.6, 104.6, 99.6, 94.6, 89.6, 84.6, 79.6, 75.6, 71.6, 67.6, 63.6, 59.6,
        55.6,
      ],
    ]),
    people: "neighborhood,people\nHill,100\n",
  }

  expect_sections(inputs.report(), [
    """
      DAYS SHORT OF WATER (under 15.0 L a person)
      Name  Too little  In a row  Unknown  Enough  Short by
      Hill           2         2        0       0   1,800 L
      """,
    """
      PROBABLE LEAKS
      Tank  First seen        Last seen         Nights     Rate     Lost
      A     2027-01-04 00:00  2027-01-04 04:00       1   30 L/h    720 L
      A     2027-01-05 00:00  2027-01-05 04:00       1  200 L/h  4,800 L
      """,
    """
      DAY BY DAY
      Name  Day         Verdict     People  Drawn   Each  Short by  All dry  Any dry  Note
      Hill  2027-01-04  too little     100  600 L  6.0 L     900 L    0.0 h    0.0 h
      Hill  2027-01-05  too little     100  600 L  6.0 L     900 L    0.0 h    0.0 h
      """,
  ])
}

test "a leak that is partly mended has a row for each rate" {
  inputs = Inputs {
    tanks: tanks_csv("A,Hill,box,300,250,200,5"),
    readings: readings("2027-01-04 00:00", [
      [
        300, 297.5, 295, 292.5, 290, 287.5, 285, 281.5, 278, 274.5, 271, 267.5,
        264, 260.5, 257, 253.5, 250, 246.5, 243, 240.5, 238, 235.5, 233, 230.5,
        228, 223.5, 219, 214.5, 210, 207.5, 205, 201.5, 198, 194.5, 191, 187.5,
        184, 180.5, 177, 173.5, 170, 166.5, 163, 160.5, 158, 155.5, 153, 150.5,
        148, 145.5, 143, 140.5, 138, 135.5, 133, 129.5, 126, 122.5, 119, 115.5,
        112, 108.5, 105, 101.5, 98, 94.5, 91, 88.5, 86, 83.5, 81, 78.5,
        76, 75.4, 74.8, 74.2, 73.6, 73, 72.4, 70.8, 69.2, 67.6, 66, 64.4,
        62.8, 61.2, 59.6, 58, 56.4, 54.8, 53.2, 52.6, 52, 51.4, 50.8, 50.2,
        49.6,
      ],
    ]),
    people: "neighborhood,people\nHill,40\n",
  }

  expect_sections(inputs.report(), [
    """
      DAYS SHORT OF WATER (under 15.0 L a person)
      Name  Too little  In a row  Unknown  Enough  Short by
      Hill           0         0        0       4       0 L
      """,
    """
      PROBABLE LEAKS
      Tank  First seen        Last seen         Nights     Rate     Lost
      A     2027-01-04 00:00  2027-01-06 04:00       3  125 L/h  9,000 L
      A     2027-01-07 00:00  2027-01-07 04:00       1   30 L/h    720 L
      """,
    """
      DAY BY DAY
      Name  Day         Verdict  People    Drawn    Each  Short by  All dry  Any dry  Note
      Hill  2027-01-04  enough       40    600 L  15.0 L       0 L    0.0 h    0.0 h
      Hill  2027-01-05  enough       40  1,000 L  25.0 L       0 L    0.0 h    0.0 h
      Hill  2027-01-06  enough       40    600 L  15.0 L       0 L    0.0 h    0.0 h
      Hill  2027-01-07  enough       40    600 L  15.0 L       0 L    0.0 h    0.0 h
      """,
  ])
}

test "a visit at night doesn't inflate a leak" {
  inputs = Inputs {
    readings: readings("2027-01-04 00:00", [
      [
        190, 189, 188, 187, 182, 181, 180, 178, 176, 174, 172, 170,
        168, 166, 164, 162, 160, 158, 156, 155, 154, 153, 152, 151,
        150, 149, 148, 147, 142, 141, 140, 138, 136, 134, 132, 130,
        128, 126, 124, 122, 120, 118, 116, 115, 114, 113, 112, 111,
        110,
      ],
    ]),
    people: "neighborhood,people\nHill,50\n",
  }

  expect_sections(inputs.report(), [
    """
      DAYS SHORT OF WATER (under 15.0 L a person)
      Name  Too little  In a row  Unknown  Enough  Short by
      Hill           0         0        0       2       0 L
      """,
    """
      PROBABLE LEAKS
      Tank  First seen        Last seen         Nights    Rate     Lost
      A     2027-01-04 00:00  2027-01-05 04:00       2  50 L/h  2,400 L
      """,
    """
      DAY BY DAY
      Name  Day         Verdict  People  Drawn    Each  Short by  All dry  Any dry  Note
      Hill  2027-01-04  enough       50  800 L  16.0 L       0 L    0.0 h    0.0 h
      Hill  2027-01-05  enough       50  800 L  16.0 L       0 L    0.0 h    0.0 h
      """,
  ])
}

test "a visit at night doesn't invent a leak" {
  inputs = Inputs {
    readings: readings("2027-01-04 00:00", [
      [
        190, 187, 187, 187, 187, 187, 187, 186, 185, 184, 183, 182,
        181, 180, 179, 178, 177, 176, 175, 175, 175, 175, 175, 175,
        175, 172, 172, 172, 172, 172, 172, 171, 170, 169, 168, 167,
        166, 165, 164, 163, 162, 161, 160, 160, 160, 160, 160, 160,
        160,
      ],
    ]),
    people: "neighborhood,people\nHill,50\n",
  }

  expect_sections(inputs.report(), [
    """
      DAYS SHORT OF WATER (under 15.0 L a person)
      Name  Too little  In a row  Unknown  Enough  Short by
      Hill           0         0        0       2       0 L
      """,
    """
      PROBABLE LEAKS
      None found.
      """,
    """
      DAY BY DAY
      Name  Day         Verdict  People  Drawn    Each  Short by  All dry  Any dry  Note
      Hill  2027-01-04  enough       50  750 L  15.0 L       0 L    0.0 h    0.0 h
      Hill  2027-01-05  enough       50  750 L  15.0 L       0 L    0.0 h    0.0 h
      """,
  ])
}

test "a visit at night doesn't hide a leak" {
  inputs = Inputs {
    readings: readings("2027-01-04 00:00", [
      [
        190, 189, 188, 187, 176, 175, 174, 172, 170, 168, 166, 164,
        162, 160, 158, 156, 154, 152, 150, 149, 148, 147, 146, 145,
        144, 143, 142, 141, 130, 129, 128, 126, 124, 122, 120, 118,
        116, 114, 112, 110, 108, 106, 104, 103, 102, 101, 100, 99,
        98,
      ],
    ]),
    people: "neighborhood,people\nHill,100\n",
  }

  expect_sections(inputs.report(), [
    """
      DAYS SHORT OF WATER (under 15.0 L a person)
      Name  Too little  In a row  Unknown  Enough  Short by
      Hill           2         2        0       0     800 L
      """,
    """
      PROBABLE LEAKS
      Tank  First seen        Last seen         Nights    Rate     Lost
      A     2027-01-04 00:00  2027-01-05 04:00       2  50 L/h  2,400 L
      """,
    """
      DAY BY DAY
      Name  Day         Verdict     People    Drawn    Each  Short by  All dry  Any dry  Note
      Hill  2027-01-04  too little     100  1,100 L  11.0 L     400 L    0.0 h    0.0 h
      Hill  2027-01-05  too little     100  1,100 L  11.0 L     400 L    0.0 h    0.0 h
      """,
  ])
}
