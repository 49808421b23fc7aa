// The report's sections on liters per person.
import ./daily { Supply }
import ./layout { estimate, hours, liters_each, section, worded_like }
import ./local_time { LocalClock }
import ./units { Minimum }

pub fn shortfall_section(supplies: [Supply], minimum: Minimum) -> Text {
  rows: List<List<Text>> = supplies.map(supply => [
    supply.name,
    "{supply.count(:too_little)}",
    "{supply.longest_run()}",
    "{supply.count(:unknown)}",
    "{supply.count(:enough)}",
    estimate(supply.short_by()),
  ])

  headings = ["Name", ">Too little", ">In a row", ">Unknown", ">Enough", ">Short by"]
  section("DAYS SHORT OF WATER (under {liters_each(minimum)} a person)", headings, rows)
}

pub fn days_section(supplies: [Supply], clock: LocalClock) -> Text {
  var rows = List<List<Text>>()
  for supply in supplies {
    for day in supply.days {
      rows.push([
        supply.name,
        clock.show_date(day.span.from),
        day.verdict.text,
        day.people.map(people => people.with_commas()) else "unknown",
        estimate(day.drawn),
        day.each().map(each => worded_like(day.drawn, liters_each(each))) else "unknown",
        estimate(day.short_by),
        hours(day.all_dry),
        hours(day.any_dry),
        if day.may_have_drawn_more { "a queue may have drawn more" } else { "" },
      ])
    }
  }

  headings = [
    "Name", "Day", "Verdict", ">People", ">Drawn", ">Each", ">Short by", ">All dry", ">Any dry",
    "Note",
  ]
  section("DAY BY DAY", headings, rows)
}
