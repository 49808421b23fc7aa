import server/scenarios
import ./testing/command { Inputs, dry_morning }
import ./testing/printed

// Each of a name's characters can be written in two ways.
table Symbol | small: Str | capital: Str | is_digit: Bool {
  b          | "b"        | "B"          | false
  e_acute    | "é"        | "É"          | false
  one        | "1"        | "1"          | true
  two        | "2"        | "2"          | true
  arabic_two | "٢"        | "٢"          | true
}

table Filler      | text: Str {
  nothing         | ""
  space           | " "
  hyphen          | "-"
  several         | " -- "
  no_break_space  | "\u{a0}"
  unicode_hyphens | "\u{2010}\u{2011}"
}

// One character of a name, and what each of two writers puts before it.
data Written { symbol: Symbol, first: Filler, second: Filler }

test "two spellings are one truck and one neighborhood, unless they part digits differently" (
  name: List<Written>,
  ending: Filler,
) with scenarios {
  first = "t" + name.map(each => "{each.first.text}{each.symbol.small}").join("")
  second = "{ending.text}T{name.map(each => "{each.second.text}{each.symbol.capital}").join("")}{ending.text}"
  var are_one = true
  for i in 1..name.size {
    if name[i - 1].symbol.is_digit and name[i].symbol.is_digit {
      are_one = are_one and (name[i].first == :nothing) == (name[i].second == :nothing)
    }
  }

  two_tanks = dry_morning.tanks.replace("Hill", first) + "B,{second},box,100,500,200,0\n"
  report = Inputs { ..dry_morning, tanks: two_tanks }.report()
  expect printed.rows(report, "NEIGHBORHOODS").size == if are_one { 1 } else { 2 }

  two_loads =
    dry_morning.loads.replace("T1", first) + "{second},2027-01-04 12:10,2027-01-04 13:00,6000\n"
  outcome = Inputs { ..dry_morning, loads: two_loads }.run()
  expect outcome.exit_code == if are_one { 2 } else { 0 }
  expect outcome.stderr.contains("another trip") == are_one
}
