const header = "tank,neighborhood,shape,height_cm,diameter_cm,outlet_cm\n"

fn problem(text: Str) -> Text {
  _ = parse(text) catch e { return e.message }
  "no problem"
}

test "each shape takes its own columns" {
  tanks = parse("""
    Tank, Neighborhood, shape,height_cm,diameter_cm,top_diameter_cm,length_cm,width_cm,outlet_cm,note
    A, Hill, upright, 200, 250.5,,,,0,new
    B,Hill,lying,,160,,400,,5,
    ,,,,,,,,,
    C,Market,box,100,,,300,200,5,
    D,Market,tapered,150,180,200,,,5,
    """)

  expect tanks[0] == Tank { name: "A", neighborhood: "Hill", shape: :upright(2505, 2000) }
  expect tanks[1..].map(tank => tank.shape)
    == [:lying(1600, 4000), :box(3000, 2000, 1000), :tapered(1800, 2000, 1500)]
}

test "a mistake is refused, with its line" {
  expect problem(header) == "no tanks are listed"
  expect problem("tank,shape\n") == "there's no column called neighborhood"
  expect problem("tank,neighborhood,shape\n") == "there's no column called outlet_cm"
  expect problem(header + "A,,upright,200,200,0")
    == "line 2: a tank needs a name and a neighborhood"
  expect problem(header + "A,Hill,box,200,200,0") == "line 2: this shape needs length_cm"
  expect problem(header + "A,Hill,upright,0,200,0")
    == "line 2: height_cm must be from 0.1 to 10,000"
  expect problem(header + "A,Hill,upright,200,200,200")
    == "line 2: outlet_cm must be at least 0, and below the top of the tank"
  expect problem(header + "A,Hill,upright,200,200,0\nA,Hill,upright,200,200,0")
    == "line 3: tank A is listed twice"
  expect problem(header + "A,Hill,round,200,200,0")
    == "shape: must be one of the allowed values (upright, lying, box, tapered), on line 2"
}

test "the drive from the depot is given for all tanks or for none" {
  text = "tank,neighborhood,shape,height_cm,diameter_cm,outlet_cm,depot_minutes\nA,Hill,upright,200,200,0,25\n"
  expect parse(text)[0].depot_drive == 1500
  expect problem(text + "B,Hill,upright,200,200,0,")
    == "give depot_minutes for every tank, or for none"
}
