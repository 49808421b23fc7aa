// Words the findings for the agency's staff.
import ./daily
import ./daily_report
import ./findings { Findings }
import ./history { History }
import ./layout { estimate, hours, liters, section }
import ./local_time { LocalClock }
import ./neighborhoods { Neighborhood }
import ./screening { Fault }
import ./spans
import ./spells { DrySpell }
import ./truck_report
import ./units

pub fn text(found: Findings, clock: LocalClock) -> Text {
  period = "{clock.show(found.period.from)} to {clock.show(found.period.to)}"
  listed = neighborhoods.summarize(found.histories)
  var sections: List<Text> = [
    "Water from {period} ({clock.zone_name()})\n",
    neighborhoods_section(listed),
    tanks_section(found.histories),
    dry_section(found.histories, clock),
    silences_section(found.histories, clock),
    leaks_section(found.histories, clock),
    truck_report.totals_section(found),
    truck_report.unexplained_section(found, clock),
    truck_report.truckless_section(found, clock),
    truck_report.rounds_section(found, clock),
    faults_section(found.histories),
  ]

  if found.census is some(counted) {
    supplies = daily.summarize(found, counted, listed)

    // After NEIGHBORHOODS.
    sections.insert(2, daily_report.shortfall_section(supplies, found.minimum))
    sections.push(daily_report.days_section(supplies, clock))
  }

  sections.join("\n")
}

fn neighborhoods_section(listed: [Neighborhood]) -> Text {
  rows: List<List<Text>> = listed.map(each => [
    each.name,
    each.verdict.text,
    "{each.tank_count}",
    hours(each.all_dry),
    hours(each.any_dry),
    hours(each.any_unknown),
    estimate(each.unmet),
  ])

  headings = ["Name", "Verdict", ">Tanks", ">All dry", ">Any dry", ">Any unknown", ">Unmet"]
  section("NEIGHBORHOODS", headings, rows)
}

fn tanks_section(histories: [History]) -> Text {
  rows: List<List<Text>> = histories.map(history => [
    history.tank.name,
    history.tank.neighborhood,
    liters(history.tank.shape.liters_at(history.tank.shape.height())),
    hours(spans.total_seconds(history.dry_spans())),
    hours(spans.total_seconds(history.silences)),
    estimate(history.unmet()),
  ])

  section("TANKS", ["Tank", "Neighborhood", ">Holds", ">Dry", ">Unknown", ">Unmet"], rows)
}

fn dry_section(histories: [History], clock: LocalClock) -> Text {
  var rows = List<List<Text>>()
  for history in histories {
    for shortage in history.shortages {
      spell = shortage.spell
      rows.push([
        history.tank.name,
        clock.show(spell.span.from),
        clock.show(spell.span.to),
        hours(spell.span.seconds()),
        hours(spell.seen.seconds()),
        estimate(shortage.unmet),
        open_ends(spell),
      ])
    }
  }

  section("DRY SPELLS", ["Tank", "From", "To", ">About", ">At least", ">Unmet", "Note"], rows)
}

fn open_ends(spell: DrySpell) -> Text {
  match (spell.may_start_earlier, spell.may_end_later) {
    (false, false) => ""
    (true, false) => "unknown before"
    (false, true) => "unknown after"
    (true, true) => "unknown before and after"
  }
}

fn silences_section(histories: [History], clock: LocalClock) -> Text {
  var rows = List<List<Text>>()
  for history in histories {
    for span in history.silences {
      rows.push([
        history.tank.name,
        clock.show(span.from),
        clock.show(span.to),
        hours(span.seconds()),
      ])
    }
  }

  section("UNKNOWN: SILENT SENSORS", ["Tank", "From", "To", ">For"], rows)
}

fn leaks_section(histories: [History], clock: LocalClock) -> Text {
  var rows = List<List<Text>>()
  for history in histories {
    for loss in history.losses {
      nights = loss.leak.nights
      rows.push([
        history.tank.name,
        clock.show(nights[0].from),
        clock.show(nights[nights.size - 1].to),
        "{nights.size}",
        "{liters(units.whole(loss.leak.liters_per_second * F64(units.hour)))}/h",
        liters(loss.liters),
      ])
    }
  }

  section("PROBABLE LEAKS", ["Tank", "First seen", "Last seen", ">Nights", ">Rate", ">Lost"], rows)
}

fn faults_section(histories: [History]) -> Text {
  var rows = List<List<Text>>()
  for history in histories {
    for fault in Fault.all {
      count = history.faults.count(found => found == fault)
      if count > 0 {
        rows.push([history.tank.name, "{count.with_noun("reading")} {fault.description}"])
      }
    }
  }

  section("READINGS SET ASIDE", ["Tank", "Fault"], rows)
}
