import ./testing/fixtures { hourly, hours, silent }

fn dry_hours(levels: [F64]) -> List<Span> { dry_spells(hourly(levels)).map(spell => spell.span) }

test "a dry spell reaches halfway to the readings with water" {
  expect dry_spells(hourly([9, 4, 0, 1, 0, 80])) == [
    DrySpell {
      span: hours(1.5, 4.5),
      seen: hours(2.0, 4.0),
      may_start_earlier: false,
      may_end_later: false,
    },
  ]
}

test "a tank is dry at its outlet, though it still holds water" {
  gauge = Gauge { ..hourly([20, 12, 11, 10, 50]), tank: fixtures.box_tank(outlet: 100) }
  expect dry_spells(gauge).map(spell => spell.span) == [hours(1.5, 3.5)]
}

test "a silence is unknown, even between two empty readings" {
  levels = [0, 0, silent, silent, 0, 0]
  expect dry_hours(levels) == [hours(0.0, 1.0), hours(4.0, 5.0)]
  expect dry_spells(hourly(levels)).all(spell => spell.may_start_earlier and spell.may_end_later)
  expect silences(hourly(levels), hours(0.0, 5.0)) == [hours(1.0, 4.0)]
}

test "a gap that's no longer than the limit isn't a silence" {
  expect dry_hours([0, silent, 0]) == [hours(0.0, 2.0)]
  expect silences(hourly([0, silent, 0]), hours(-2.0, 4.0)).is_empty()
}

test "a sensor that starts late, stops early or never speaks is silent" {
  period = hours(-3.0, 9.0)
  expect silences(hourly([5, 0]), period) == [hours(-3.0, 0.0), hours(1.0, 9.0)]
  expect silences(hourly([]), period) == [period]
  expect dry_hours([]).is_empty()
}

test "one second over the limit is a silence, at either end" {
  period = Span { from: -7201, to: 3600 + 7201 }
  expect silences(hourly([5, 0]), period)
    == [Span { from: period.from, to: 0 }, Span { from: 3600, to: period.to }]
}
