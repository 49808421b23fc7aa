fn read(rows: Str) -> List<List<Sample>> {
  tanks = ["A", "B"].map(name => Tank { name, neighborhood: "Hill", shape: :upright(2000, 2000) })
  parse("tank,time,level_cm\n{rows}", tanks, LocalClock.utc())
}

test "each tank gets its own samples" {
  expect read("B,1970-01-01 00:01,12.5\nB,1970-01-01 00:00,0")
    == [[], [Sample { time: 60, level: 125 }, Sample { time: 0, level: 0 }]]
}

test "a sensor's error is no level, and not an empty tank" {
  cell = each("", "NA", "NaN", "inf", "-1", "-0.01", "99999")
  expect read("A,1970-01-01 00:00,{cell}")[0] == [Sample { time: 0, level: none }]
}

test "a mistake is refused" {
  expect read("") fails BadFile { message: "no readings are listed" }
  expect read("C,2027-01-04 06:00,5") fails BadFile {
    message: "line 2: tank C isn't in the list of tanks",
  }

  expect read("A,6 am,5") fails BadFile {
    message: "line 2: expected a time such as 2027-01-04 06:30, but found \"6 am\"",
  }
}
