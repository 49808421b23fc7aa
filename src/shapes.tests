expect Shape.upright(2000, 2000).liters_at(1000) == 3142
expect Shape.box(2000, 1500, 1000).liters_at(500) == 1500
expect Shape.tapered(1000, 2000, 1000).liters_at(1000) == 1833
expect Shape.tapered(2000, 1000, 1000).liters_at(500) == 1211

test "a lying cylinder holds little near its bottom" {
  tank = Shape.lying(2000, 4000)
  expect [0, 500, 1000, 2000].map(level => tank.liters_at(level)) == [0, 2457, 6283, 12_566]
}

test "a higher level never holds less" (shape: Shape, level: Millimeters) {
  lower = level % shape.height()
  expect shape.liters_at(0) == 0
  expect shape.liters_at(lower) <= shape.liters_at(lower + 1) <= shape.liters_at(shape.height())
}
