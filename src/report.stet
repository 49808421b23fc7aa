// Lays out the report as plain text.
import unicode
import ./readings { Sample }
import ./tanks { Tank }

pub fn text(tanks: [Tank], samples: [List<Sample>]) -> Text {
  var rows: List<List<Text>> = [["Tank", "Neighborhood", "Holds", "Readings"]]
  for position, tank in tanks {
    capacity = tank.shape.liters_at(tank.shape.height())
    rows.push([
      tank.name,
      tank.neighborhood,
      "{capacity.with_commas()} L",
      "{samples[position].size}",
    ])
  }

  unicode.format_table(rows, [:left, :left, :right, :right])
}
