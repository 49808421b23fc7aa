// Reads the list of tanks.
import csv
import ./rows { BadFile, BadRow }
import ./shapes { Length, Shape }
import ./units { Drive, Millimeters }

pub data Tank {
  name: Text,
  neighborhood: Text,
  shape: Shape,
  outlet: Millimeters = 0,     // The taps give nothing at or below this level.
  depot_drive: Drive? = none,  // The shortest drive from where the trucks load.
} where outlet < shape.height()

type ShapeName = upright | lying | box | tapered

type Minutes = Int where 1 <= it <= 1440

data Row {
  tank: Text,
  neighborhood: Text,
  shape: ShapeName,
  height_cm: F64?,
  diameter_cm: F64?,
  top_diameter_cm: F64?,
  length_cm: F64?,
  width_cm: F64?,
  // It has no default, since an empty tank with too low an outlet would look unused.
  outlet_cm: F64,
  depot_minutes: Minutes?,
}

Row is csv.Csv

const optional_columns: [Str] = [
  "height_cm", "diameter_cm", "top_diameter_cm", "length_cm", "width_cm", "depot_minutes",
]

pub fn parse(text: Str) -> List<Tank> {
  var tanks = List<Tank>(), names = Set<Text>()
  rows.each_row<Row>(text, optional_columns, (row, _) => {
    if not names.add(row.tank) { fail BadRow { message: "tank {row.tank} is listed twice" } }
    tanks.push(row.to_tank())
  })

  if tanks.is_empty() { fail BadFile { message: "no tanks are listed" } }

  // A tank with no drive would seem to be next to the depot, and so far from all the others.
  if 0 < tanks.count(tank => tank.depot_drive is none) < tanks.size {
    fail BadFile { message: "give depot_minutes for every tank, or for none" }
  }

  tanks
}

fn Row.to_tank(self) -> Tank {
  if @tank.is_empty() or @neighborhood.is_empty() {
    fail BadRow { message: "a tank needs a name and a neighborhood" }
  }

  shape = @to_shape()
  depot_drive = @depot_minutes.map(minutes => minutes * units.minute)
  if units.from_centimeters(@outlet_cm) is some(outlet) and outlet < shape.height() {
    return Tank { name: @tank, neighborhood: @neighborhood, shape, outlet, depot_drive }
  }

  fail BadRow { message: "outlet_cm must be at least 0, and below the top of the tank" }
}

fn Row.to_shape(self) -> Shape {
  match @shape {
    :upright => :upright(length(@diameter_cm, "diameter_cm"), length(@height_cm, "height_cm"))
    :lying => :lying(length(@diameter_cm, "diameter_cm"), length(@length_cm, "length_cm"))
    :box => :box(
      length(@length_cm, "length_cm"),
      length(@width_cm, "width_cm"),
      length(@height_cm, "height_cm"),
    )
    :tapered => :tapered(
      length(@diameter_cm, "diameter_cm"),
      length(@top_diameter_cm, "top_diameter_cm"),
      length(@height_cm, "height_cm"),
    )
  }
}

fn length(cell: F64?, column: Str) -> Length {
  centimeters = cell else fail BadRow { message: "this shape needs {column}" }
  if units.from_centimeters(centimeters) is some(size) and size > 0 { return size }
  fail BadRow { message: "{column} must be from 0.1 to 10,000" }
}
