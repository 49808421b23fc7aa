// The owner's worked examples of liters per person.
import server/scenarios
import ../testing/command { Inputs, loads_csv, readings_csv, tanks_csv }

with scenarios

// --people adds these two sections, each in its place, and changes no other.
fn expect_added_sections(inputs: Inputs, sections: [Str; 2]) {
  [short, days] = sections

  // --minimum would be refused without --people.
  without = Inputs { ..inputs, people: none, options: inputs.options.cut_text("--minimum").0 }
  expect inputs.report()
    == without.report().replace("\nTANKS\n", "\n{short}\n\nTANKS\n") + "\n{days}\n"
}

test "each day is judged by the count that holds then" {
  inputs = Inputs {
    tanks: tanks_csv("""
      A,Hill,box,200,250,200,5
      B,Block 4,box,200,250,200,5
      C,Block 4,box,200,250,200,5
      """),
    readings: readings_csv("""
      A,2027-02-01 00:00,180
      A,2027-02-01 06:00,175
      A,2027-02-01 12:00,160
      A,2027-02-01 18:00,145
      A,2027-02-02 00:00,120
      A,2027-02-02 06:00,115
      A,2027-02-02 12:00,100
      A,2027-02-02 18:00,85
      A,2027-02-03 00:00,60
      B,2027-02-01 00:00,150
      B,2027-02-01 06:00,148
      B,2027-02-01 12:00,140
      B,2027-02-01 18:00,132
      B,2027-02-02 00:00,126
      B,2027-02-02 06:00,124
      B,2027-02-02 12:00,118
      B,2027-02-02 18:00,110
      B,2027-02-03 00:00,102
      C,2027-02-01 00:00,100
      C,2027-02-01 06:00,101
      C,2027-02-01 12:00,95
      C,2027-02-01 18:00,90
      C,2027-02-02 00:00,86
      C,2027-02-02 06:00,85
      C,2027-02-02 12:00,80
      C,2027-02-02 18:00,75
      C,2027-02-03 00:00,70
      """),
    people: "neighborhood,people,from\nHill,201,2027-02-02\nblock-4,150,\nHill,200,",
    options: "--max-gap 6h",
  }

  expect_added_sections(inputs, [
    """
      DAYS SHORT OF WATER (under 15.0 L a person)
      Name     Too little  In a row  Unknown  Enough  Short by
      Block 4           2         2        0       0     600 L
      Hill              1         1        0       1      15 L
      """,
    """
      DAY BY DAY
      Name     Day         Verdict     People    Drawn    Each  Short by  All dry  Any dry  Note
      Block 4  2027-02-01  too little     150  1,900 L  12.6 L     350 L    0.0 h    0.0 h
      Block 4  2027-02-02  too little     150  2,000 L  13.3 L     250 L    0.0 h    0.0 h
      Hill     2027-02-01  enough         200  3,000 L  15.0 L       0 L    0.0 h    0.0 h
      Hill     2027-02-02  too little     201  3,000 L  14.9 L      15 L    0.0 h    0.0 h
      """,
  ])
}

test "a dry day has nothing drawn, and a queue may follow it" {
  inputs = Inputs {
    readings: readings_csv("""
      A,2027-02-01 00:00,65
      A,2027-02-01 06:00,55
      A,2027-02-01 12:00,35
      A,2027-02-01 18:00,15
      A,2027-02-02 00:00,3
      A,2027-02-02 06:00,3
      A,2027-02-02 12:00,3
      A,2027-02-02 18:00,3
      A,2027-02-03 00:00,3
      A,2027-02-03 06:00,3
      A,2027-02-03 12:00,63
      A,2027-02-03 18:00,43
      A,2027-02-04 00:00,23
      """),
    loads: loads_csv("T1,2027-02-03 08:00,2027-02-03 11:00,6000"),
    people: "neighborhood,people\nHill,200",
    options: "--max-gap 6h",
  }

  expect_added_sections(inputs, [
    """
      DAYS SHORT OF WATER (under 15.0 L a person)
      Name  Too little  In a row  Unknown  Enough  Short by
      Hill           2         2        0       1   3,500 L
      """,
    """
      DAY BY DAY
      Name  Day         Verdict     People    Drawn    Each  Short by  All dry  Any dry  Note
      Hill  2027-02-01  enough         200  3,000 L  15.0 L       0 L    3.0 h    3.0 h
      Hill  2027-02-02  too little     200      0 L   0.0 L   3,000 L   24.0 h   24.0 h
      Hill  2027-02-03  too little     200  2,500 L  12.5 L     500 L    9.0 h    9.0 h  a queue may have drawn more
      """,
  ])
}

test "a day that wasn't all watched is never too little" {
  inputs = Inputs {
    tanks: tanks_csv("""
      A,Hill,box,200,250,200,5
      B,Hill,box,200,250,200,5
      M,Market,box,200,250,200,5
      S,School,box,200,250,200,5
      """),
    readings: readings_csv("""
      A,2027-02-01 06:00,190
      A,2027-02-01 12:00,170
      A,2027-02-01 18:00,150
      A,2027-02-02 00:00,140
      A,2027-02-02 06:00,138
      A,2027-02-02 12:00,130
      A,2027-02-02 18:00,122
      A,2027-02-03 00:00,118
      A,2027-02-03 06:00,116
      A,2027-02-03 12:00,108
      A,2027-02-03 18:00,100
      A,2027-02-04 00:00,96
      B,2027-02-01 06:00,100
      B,2027-02-01 12:00,96
      B,2027-02-01 18:00,92
      B,2027-02-02 00:00,90
      B,2027-02-02 06:00,89
      B,2027-02-02 12:00,85
      B,2027-02-02 18:00,81
      B,2027-02-03 00:00,79
      B,2027-02-03 06:00,78
      B,2027-02-03 12:00,0
      B,2027-02-03 18:00,0
      B,2027-02-04 00:00,0
      M,2027-02-01 06:00,150
      M,2027-02-01 12:00,145
      M,2027-02-01 18:00,140
      M,2027-02-02 00:00,136
      M,2027-02-02 06:00,135
      M,2027-02-02 12:00,130
      M,2027-02-02 18:00,125
      M,2027-02-03 00:00,121
      M,2027-02-03 06:00,120
      M,2027-02-03 12:00,115
      M,2027-02-03 18:00,110
      M,2027-02-04 00:00,106
      S,2027-02-01 06:00,0
      S,2027-02-01 12:00,0
      S,2027-02-01 18:00,0
      S,2027-02-02 00:00,0
      S,2027-02-02 06:00,0
      S,2027-02-02 12:00,0
      S,2027-02-02 18:00,0
      S,2027-02-03 00:00,0
      S,2027-02-03 06:00,0
      S,2027-02-03 12:00,0
      S,2027-02-03 18:00,0
      S,2027-02-04 00:00,0
      """),
    people: """
      neighborhood,people,from
      Hill,200,
      Market,40,2027-02-03
      School,1200,2027-01-15
      """,
    options: "--max-gap 6h",
  }

  expect_added_sections(inputs, [
    """
      DAYS SHORT OF WATER (under 15.0 L a person)
      Name    Too little  In a row  Unknown  Enough           Short by
      Hill             1         1        1       1  1,350 L + unknown
      School           0         0        3       0            unknown
      Market           0         0        2       1            unknown
      """,
    """
      DAY BY DAY
      Name    Day         Verdict      People              Drawn              Each  Short by  All dry  Any dry  Note
      Hill    2027-02-01  enough          200  3,000 L + unknown  15.0 L + unknown       0 L    0.0 h    0.0 h
      Hill    2027-02-02  too little      200            1,650 L             8.2 L   1,350 L    0.0 h    0.0 h
      Hill    2027-02-03  unknown         200  1,150 L + unknown   5.7 L + unknown   unknown    0.0 h    0.0 h
      School  2027-02-01  unknown       1,200            unknown           unknown   unknown    0.0 h    0.0 h
      School  2027-02-02  unknown       1,200            unknown           unknown   unknown    0.0 h    0.0 h
      School  2027-02-03  unknown       1,200            unknown           unknown   unknown    0.0 h    0.0 h
      Market  2027-02-01  unknown     unknown    700 L + unknown           unknown   unknown    0.0 h    0.0 h
      Market  2027-02-02  unknown     unknown              750 L           unknown   unknown    0.0 h    0.0 h
      Market  2027-02-03  enough           40              750 L            18.7 L       0 L    0.0 h    0.0 h
      """,
  ])
}

test "what leaks out isn't drawn" {
  inputs = Inputs {
    readings: readings_csv("""
      A,2027-02-01 00:00,190
      A,2027-02-01 02:00,188
      A,2027-02-01 04:00,186
      A,2027-02-01 12:00,166
      A,2027-02-01 18:00,150
      A,2027-02-02 00:00,142
      A,2027-02-02 02:00,140
      A,2027-02-02 04:00,138
      A,2027-02-02 12:00,114
      A,2027-02-02 18:00,94
      A,2027-02-03 00:00,86
      """),
    people: "neighborhood,people\nHill,100",
    options: "--max-gap 8h",
  }

  expect_added_sections(inputs, [
    """
      DAYS SHORT OF WATER (under 15.0 L a person)
      Name  Too little  In a row  Unknown  Enough  Short by
      Hill           1         1        0       1     300 L
      """,
    """
      DAY BY DAY
      Name  Day         Verdict     People    Drawn    Each  Short by  All dry  Any dry  Note
      Hill  2027-02-01  too little     100  1,200 L  12.0 L     300 L    0.0 h    0.0 h
      Hill  2027-02-02  enough         100  1,600 L  16.0 L       0 L    0.0 h    0.0 h
      """,
  ])
}

test "a day is a local date, across a change of the clocks" {
  inputs = Inputs {
    readings: readings_csv("""
      A,2027-03-27 22:00,100
      A,2027-03-28 03:00,92
      A,2027-03-28 09:00,80
      A,2027-03-28 11:00,156
      A,2027-03-28 17:00,144
      A,2027-03-28 22:00,134
      A,2027-03-29 02:00,126
      """),
    loads: loads_csv("T1,2027-03-28 09:00,2027-03-28 11:00,4000"),
    people: "neighborhood,people\nHill,333",
    options: "--max-gap 6h --zone Asia/Beirut --minimum 7.5",
  }

  expect_added_sections(inputs, [
    """
      DAYS SHORT OF WATER (under 7.5 L a person)
      Name  Too little  In a row  Unknown  Enough         Short by
      Hill           1         1        2       0  198 L + unknown
      """,
    """
      DAY BY DAY
      Name  Day         Verdict     People            Drawn             Each       Short by  All dry  Any dry  Note
      Hill  2027-03-27  unknown        333  200 L + unknown  0.6 L + unknown        unknown    0.0 h    0.0 h
      Hill  2027-03-28  too little     333  roughly 2,300 L    roughly 6.9 L  roughly 198 L    0.0 h    0.0 h
      Hill  2027-03-29  unknown        333  200 L + unknown  0.6 L + unknown        unknown    0.0 h    0.0 h
      """,
  ])
}
