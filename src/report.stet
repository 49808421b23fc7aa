// Lays out the report as plain text.
import unicode { Align }
import ./screening { Fault, Screened }

pub fn text(tanks: [Screened]) -> Text { [tanks_section(tanks), faults_section(tanks)].join("\n") }

fn tanks_section(tanks: [Screened]) -> Text {
  var rows = List<List<Text>>()
  for screened in tanks {
    tank = screened.gauge.tank
    rows.push([tank.name, tank.neighborhood, liters(tank.shape.liters_at(tank.shape.height()))])
  }

  section("TANKS", ["Tank", "Neighborhood", ">Holds"], rows)
}

fn faults_section(tanks: [Screened]) -> Text {
  var rows = List<List<Text>>()
  for screened in tanks {
    for fault in Fault.all {
      count = screened.faults.count(found => found == fault)
      if count > 0 {
        rows.push([screened.gauge.tank.name, "{count.with_noun("reading")} {fault.description}"])
      }
    }
  }

  section("READINGS SET ASIDE", ["Tank", "Fault"], rows)
}

// A column whose heading starts with > is aligned to the right.
fn section(title: Str, headings: [Str], rows: [List<Text>]) -> Text {
  if rows.is_empty() { return "{title}\nNone found.\n" }

  var lines: List<List<Text>> = [headings.map(heading => "{heading.trim_prefix(">")}")]
  lines.extend(rows)
  alignments = headings.map(heading => if heading.starts_with(">") { Align.right } else { :left })
  "{title}\n{unicode.format_table(lines, alignments)}"
}

fn liters(amount: Int) -> Text { "{amount.with_commas()} L" }
