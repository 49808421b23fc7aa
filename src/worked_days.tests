// The owner's worked examples of liters per person. Every tank holds 50 L in each centimeter.

// Only `people` has its header. `short` and `days` are the sections that --people adds.
pub data Worked {
  options: Str,
  minimum: Str = "",
  tanks: Str,
  readings: Str,
  loads: Str = "",
  people: Str,
  short: Str,
  days: Str,
}

const counts_that_change = Worked {
  options: "--max-gap 6h",
  tanks: """
    A,Hill,box,200,250,200,5
    B,Block 4,box,200,250,200,5
    C,Block 4,box,200,250,200,5
    """,
  readings: """
    A,2027-02-01 00:00,180
    A,2027-02-01 06:00,175
    A,2027-02-01 12:00,160
    A,2027-02-01 18:00,145
    A,2027-02-02 00:00,120
    A,2027-02-02 06:00,115
    A,2027-02-02 12:00,100
    A,2027-02-02 18:00,85
    A,2027-02-03 00:00,60
    B,2027-02-01 00:00,150
    B,2027-02-01 06:00,148
    B,2027-02-01 12:00,140
    B,2027-02-01 18:00,132
    B,2027-02-02 00:00,126
    B,2027-02-02 06:00,124
    B,2027-02-02 12:00,118
    B,2027-02-02 18:00,110
    B,2027-02-03 00:00,102
    C,2027-02-01 00:00,100
    C,2027-02-01 06:00,101
    C,2027-02-01 12:00,95
    C,2027-02-01 18:00,90
    C,2027-02-02 00:00,86
    C,2027-02-02 06:00,85
    C,2027-02-02 12:00,80
    C,2027-02-02 18:00,75
    C,2027-02-03 00:00,70
    """,
  people: "neighborhood,people,from\nHill,201,2027-02-02\nblock-4,150,\nHill,200,",
  short: """
    DAYS SHORT OF WATER (under 15.0 L a person)
    Name     Too little  In a row  Unknown  Enough  Short by
    Block 4           2         2        0       0     600 L
    Hill              1         1        0       1      15 L
    """,
  days: """
    DAY BY DAY
    Name     Day         Verdict     People    Drawn    Each  Short by  All dry  Any dry  Note
    Block 4  2027-02-01  too little     150  1,900 L  12.6 L     350 L    0.0 h    0.0 h
    Block 4  2027-02-02  too little     150  2,000 L  13.3 L     250 L    0.0 h    0.0 h
    Hill     2027-02-01  enough         200  3,000 L  15.0 L       0 L    0.0 h    0.0 h
    Hill     2027-02-02  too little     201  3,000 L  14.9 L      15 L    0.0 h    0.0 h
    """,
}

const dry_day_and_queue = Worked {
  options: "--max-gap 6h",
  tanks: "A,Hill,box,200,250,200,5",
  readings: """
    A,2027-02-01 00:00,65
    A,2027-02-01 06:00,55
    A,2027-02-01 12:00,35
    A,2027-02-01 18:00,15
    A,2027-02-02 00:00,3
    A,2027-02-02 06:00,3
    A,2027-02-02 12:00,3
    A,2027-02-02 18:00,3
    A,2027-02-03 00:00,3
    A,2027-02-03 06:00,3
    A,2027-02-03 12:00,63
    A,2027-02-03 18:00,43
    A,2027-02-04 00:00,23
    """,
  loads: "T1,2027-02-03 08:00,2027-02-03 11:00,6000",
  people: "neighborhood,people\nHill,200",
  short: """
    DAYS SHORT OF WATER (under 15.0 L a person)
    Name  Too little  In a row  Unknown  Enough  Short by
    Hill           2         2        0       1   3,500 L
    """,
  days: """
    DAY BY DAY
    Name  Day         Verdict     People    Drawn    Each  Short by  All dry  Any dry  Note
    Hill  2027-02-01  enough         200  3,000 L  15.0 L       0 L    3.0 h    3.0 h
    Hill  2027-02-02  too little     200      0 L   0.0 L   3,000 L   24.0 h   24.0 h
    Hill  2027-02-03  too little     200  2,500 L  12.5 L     500 L    9.0 h    9.0 h  a queue may have drawn more
    """,
}

const silent_sensors = Worked {
  options: "--max-gap 6h",
  tanks: """
    A,Hill,box,200,250,200,5
    B,Hill,box,200,250,200,5
    M,Market,box,200,250,200,5
    S,School,box,200,250,200,5
    """,
  readings: """
    A,2027-02-01 06:00,190
    A,2027-02-01 12:00,170
    A,2027-02-01 18:00,150
    A,2027-02-02 00:00,140
    A,2027-02-02 06:00,138
    A,2027-02-02 12:00,130
    A,2027-02-02 18:00,122
    A,2027-02-03 00:00,118
    A,2027-02-03 06:00,116
    A,2027-02-03 12:00,108
    A,2027-02-03 18:00,100
    A,2027-02-04 00:00,96
    B,2027-02-01 06:00,100
    B,2027-02-01 12:00,96
    B,2027-02-01 18:00,92
    B,2027-02-02 00:00,90
    B,2027-02-02 06:00,89
    B,2027-02-02 12:00,85
    B,2027-02-02 18:00,81
    B,2027-02-03 00:00,79
    B,2027-02-03 06:00,78
    B,2027-02-03 12:00,0
    B,2027-02-03 18:00,0
    B,2027-02-04 00:00,0
    M,2027-02-01 06:00,150
    M,2027-02-01 12:00,145
    M,2027-02-01 18:00,140
    M,2027-02-02 00:00,136
    M,2027-02-02 06:00,135
    M,2027-02-02 12:00,130
    M,2027-02-02 18:00,125
    M,2027-02-03 00:00,121
    M,2027-02-03 06:00,120
    M,2027-02-03 12:00,115
    M,2027-02-03 18:00,110
    M,2027-02-04 00:00,106
    S,2027-02-01 06:00,0
    S,2027-02-01 12:00,0
    S,2027-02-01 18:00,0
    S,2027-02-02 00:00,0
    S,2027-02-02 06:00,0
    S,2027-02-02 12:00,0
    S,2027-02-02 18:00,0
    S,2027-02-03 00:00,0
    S,2027-02-03 06:00,0
    S,2027-02-03 12:00,0
    S,2027-02-03 18:00,0
    S,2027-02-04 00:00,0
    """,
  people: """
    neighborhood,people,from
    Hill,200,
    Market,40,2027-02-03
    School,1200,2027-01-15
    """,
  short: """
    DAYS SHORT OF WATER (under 15.0 L a person)
    Name    Too little  In a row  Unknown  Enough           Short by
    Hill             1         1        1       1  1,350 L + unknown
    School           0         0        3       0            unknown
    Market           0         0        2       1            unknown
    """,
  days: """
    DAY BY DAY
    Name    Day         Verdict      People              Drawn              Each  Short by  All dry  Any dry  Note
    Hill    2027-02-01  enough          200  3,000 L + unknown  15.0 L + unknown       0 L    0.0 h    0.0 h
    Hill    2027-02-02  too little      200            1,650 L             8.2 L   1,350 L    0.0 h    0.0 h
    Hill    2027-02-03  unknown         200  1,150 L + unknown   5.7 L + unknown   unknown    0.0 h    0.0 h
    School  2027-02-01  unknown       1,200            unknown           unknown   unknown    0.0 h    0.0 h
    School  2027-02-02  unknown       1,200            unknown           unknown   unknown    0.0 h    0.0 h
    School  2027-02-03  unknown       1,200            unknown           unknown   unknown    0.0 h    0.0 h
    Market  2027-02-01  unknown     unknown    700 L + unknown           unknown   unknown    0.0 h    0.0 h
    Market  2027-02-02  unknown     unknown              750 L           unknown   unknown    0.0 h    0.0 h
    Market  2027-02-03  enough           40              750 L            18.7 L       0 L    0.0 h    0.0 h
    """,
}

const leak = Worked {
  options: "--max-gap 8h",
  tanks: "A,Hill,box,200,250,200,5",
  readings: """
    A,2027-02-01 00:00,190
    A,2027-02-01 02:00,188
    A,2027-02-01 04:00,186
    A,2027-02-01 12:00,166
    A,2027-02-01 18:00,150
    A,2027-02-02 00:00,142
    A,2027-02-02 02:00,140
    A,2027-02-02 04:00,138
    A,2027-02-02 12:00,114
    A,2027-02-02 18:00,94
    A,2027-02-03 00:00,86
    """,
  people: "neighborhood,people\nHill,100",
  short: """
    DAYS SHORT OF WATER (under 15.0 L a person)
    Name  Too little  In a row  Unknown  Enough  Short by
    Hill           1         1        0       1     300 L
    """,
  days: """
    DAY BY DAY
    Name  Day         Verdict     People    Drawn    Each  Short by  All dry  Any dry  Note
    Hill  2027-02-01  too little     100  1,200 L  12.0 L     300 L    0.0 h    0.0 h
    Hill  2027-02-02  enough         100  1,600 L  16.0 L       0 L    0.0 h    0.0 h
    """,
}

const clock_change = Worked {
  options: "--max-gap 6h --zone Asia/Beirut",
  minimum: "--minimum 7.5",
  tanks: "A,Hill,box,200,250,200,5",
  readings: """
    A,2027-03-27 22:00,100
    A,2027-03-28 03:00,92
    A,2027-03-28 09:00,80
    A,2027-03-28 11:00,156
    A,2027-03-28 17:00,144
    A,2027-03-28 22:00,134
    A,2027-03-29 02:00,126
    """,
  loads: "T1,2027-03-28 09:00,2027-03-28 11:00,4000",
  people: "neighborhood,people\nHill,333",
  short: """
    DAYS SHORT OF WATER (under 7.5 L a person)
    Name  Too little  In a row  Unknown  Enough         Short by
    Hill           1         1        2       0  198 L + unknown
    """,
  days: """
    DAY BY DAY
    Name  Day         Verdict     People            Drawn             Each       Short by  All dry  Any dry  Note
    Hill  2027-03-27  unknown        333  200 L + unknown  0.6 L + unknown        unknown    0.0 h    0.0 h
    Hill  2027-03-28  too little     333  roughly 2,300 L    roughly 6.9 L  roughly 198 L    0.0 h    0.0 h
    Hill  2027-03-29  unknown        333  200 L + unknown  0.6 L + unknown        unknown    0.0 h    0.0 h
    """,
}

pub const all = [counts_that_change, dry_day_and_queue, silent_sensors, leak, clock_change]
