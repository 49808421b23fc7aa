// These tests read the rules on tanks, neighborhoods and days back from the report on random
// records.
import server/scenarios
import ../testing/drawn_day { Day, TankDay, minutes_with, stamp }
import ../testing/drawn_people { Survey }
import ../testing/printed { Amount, hours, row }

with scenarios

test "a silent or dead sensor is printed as unknown, and an empty tank as dry" (seed: u64) {
  day = Day.draw(seed)
  report = day.report()
  expect report.starts_with(
    "Water from {stamp(day.period().from)} to {stamp(day.period().to)} ({day.zone})"
  )
  expect printed.rows(report, "UNKNOWN") == day.tanks.flat_map(tank => {
    day.silences(tank)
      .map(gap => row([tank.name, stamp(gap.from), stamp(gap.to), hours(gap.minutes())]))
  })

  expect printed.rows(report, "DRY SPELLS").map(cells => row(cells[..5]))
    == day.tanks.flat_map(tank => {
      day.spells(tank).map(spell => {
        seen = tank.seen.filter(each => spell.touches(each.time))
        at_least = seen[seen.size - 1].time - seen[0].time
        row([
          tank.name,
          stamp(spell.from),
          stamp(spell.to),
          hours(spell.minutes()),
          hours(at_least),
        ])
      })
    })

  expect printed.rows(report, "TANKS").map(cells => row(cells[..5])) == day.tanks.map(tank => {
    dry = day.spells(tank).sum(spell => spell.minutes())
    unknown = day.silences(tank).sum(gap => gap.minutes())
    row([tank.name, tank.neighborhood, "20,000 L", hours(dry), hours(unknown)])
  })
}

// What these tanks' users would have drawn in their dry spells.
fn Day.unmet(self, members: [TankDay]) -> Amount {
  parts = members.flat_map(tank => @spells(tank).map(spell => @demand(tank, spell.minutes())))
  Amount {
    liters: parts.sum(part => part else 0),
    is_whole: parts.all(part => part is not none)
      and members.all(tank => @silences(tank).is_empty()),
  }
}

test "the unmet demand that's printed is the true draw or unknown, however long a tank stood empty" (
  seed: u64,
) {
  day = Day.draw(seed)
  report = day.report()
  expect printed.rows(report, "DRY SPELLS").map(cells => printed.amount(cells[5]))
    == day.tanks.flat_map(tank => {
      day.spells(tank).map(spell => {
        truth = day.demand(tank, spell.minutes())
        Amount { liters: truth else 0, is_whole: truth is not none }
      })
    })

  expect printed.rows(report, "TANKS").map(cells => printed.amount(cells[5]))
    == day.tanks.map(tank => day.unmet([tank]))
}

test "each neighborhood is printed with what all its tanks showed, worst first" (seed: u64) {
  day = Day.draw(seed)
  listed = printed.rows(day.report(), "NEIGHBORHOODS")
  groups = day.tanks.group_by(tank => tank.neighborhood.lower_ascii()).values()
  expect listed.size == groups.size
  for members in groups {
    spells = members.map(tank => day.spells(tank))
    cells = listed.first_where(each => each[0] == members[0].neighborhood) else panic("it's listed")
    expect cells[1..6] == row([
      day.verdict(members),
      "{members.size}",
      hours(minutes_with(spells, members.size)),
      hours(minutes_with(spells, 1)),
      hours(minutes_with(members.map(tank => day.silences(tank)), 1)),
    ])

    expect printed.amount(cells[6]) == day.unmet(members)
  }

  worst_first = row(["went without", "may have gone without", "ran short", "unknown", "had water"])
  expect listed.map(cells => worst_first.find(cells[1]) else panic("that's a verdict")).is_sorted()
}

test "each neighborhood's days are printed as the rules say, worst first" (seed: u64) {
  survey = Survey.draw(seed)
  report = survey.inputs().report()
  expected = printed.rows(report, "NEIGHBORHOODS")
    .map(cells => survey.rows_of(cells[0]))
    .sorted_by(rows => (-rows.too_little, -rows.liters_short))
  expect printed.rows(report, "DAYS SHORT") == expected.map(rows => rows.summary)
  expect printed.rows(report, "DAY BY DAY").map(cells => row(cells[..9]))
    == expected.flat_map(rows => rows.days)
}
