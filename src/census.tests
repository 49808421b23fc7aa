import ./testing/fixtures { box_tank }

const header = "neighborhood,people,from\n"

fn census_of(text: Str) -> Census {
  parse(text, ["Hill", "Block 4", "hill"].map(neighborhood => Tank { ..box_tank(), neighborhood }))
}

fn problem(text: Str) -> Text {
  _ = census_of(text) catch e { return e.message }
  "no problem"
}

// On each day from 1969-12-31 to 1970-01-04.
fn people_in(neighborhood: Str, text: Str) -> List<People?> {
  counts = census_of(text).counts_of(neighborhood)
  List.filled_by(5, i => people_on(i - 1, counts))
}

test "a count holds from its date until the next, whatever the order of the rows" {
  text =
    header + "HILL,30,1970-01-04\nblock-4,10000000,1970-01-03\nHill,1,\n hill , 20 , 1970-01-02\n"
  expect people_in("Hill", text) == [1, 1, 20, 20, 30]
  expect people_in("Block 4", text) == [none, none, none, 10_000_000, 10_000_000]
}

test "the dates may be left out, and so may a neighborhood" {
  text = "People,Neighborhood,source\n200,Hill,survey\n"
  expect people_in("Hill", text).all(people => people == 200)
  expect people_in("Block 4", each(text, header)).all(people => people is none)
}

test "a mistake is refused, with its line" {
  expect problem("neighborhood,from\n") == "there's no column called people"
  expect problem(header + "Hill,5,\nBlock 5,5,")
    == "line 3: no tank is in a neighborhood called \"Block 5\""
  expect problem(header + "Hill,5,\n\nhill,5,") == "line 4: hill already has a count from the start"
  expect problem(header + "Block 4,5,2027-02-01\nHill,5,2027-02-01\nblock-4,6,2027-02-01")
    == "line 4: block-4 already has a count from 2027-02-01"
}

test "so are bad people and bad dates" {
  expect problem(header + "Hill,{each("0", "-1", "10000001", "2.5", "many", "")},")
    .ends_with("on line 2")
  expect problem(header + "Hill,5,{each("2027-02-30", "2027-02-01 06:00", "1/2/2027")}")
    .ends_with("on line 2")
}
