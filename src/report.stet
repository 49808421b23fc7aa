// Lays out the report as plain text.
import unicode
import ./tanks { Tank }

pub fn text(tanks: [Tank]) -> Text {
  var rows: List<List<Text>> = [["Tank", "Neighborhood", "Holds"]]
  for tank in tanks {
    capacity = tank.shape.liters_at(tank.shape.height())
    rows.push([tank.name, tank.neighborhood, "{capacity.with_commas()} L"])
  }

  unicode.format_table(rows, [:left, :left, :right])
}
