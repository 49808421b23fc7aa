import ./testing/fixtures { hourly, hours, silent }
import ./rises

test "running out, standing empty, refilling and silence are no draws" {
  gauge = hourly([9, 4, 0, 0, 50, 80, 73, 74, silent, silent, 40, 38])
  expect find(gauge, rises.find(gauge)) == [
    Draw { span: hours(0.0, 1.0), liters: 500, noise: 200 },
    Draw { span: hours(5.0, 6.0), liters: 700, noise: 200 },
    Draw { span: hours(6.0, 7.0), liters: -100, noise: 200 },
    Draw { span: hours(10.0, 11.0), liters: 200, noise: 200 },
  ]
}
