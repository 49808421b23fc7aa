import ./assumptions { Assumptions }
import ./testing/fixtures { box_tank, hourly_samples, hours, silent }
import ./gauge { Sensor }
import ./readings { Sample }
import ./tanks { Tank }

// Takes a level in centimeters for each of six hours.
fn tank_in(neighborhood: Str, levels: [F64; 6]) -> History {
  tank = Tank { ..box_tank(), neighborhood }
  history.rebuild(tank, hourly_samples(levels), hours(0.0, 5.0), Assumptions {})
}

const wet: [F64; 6] = [50, 45, 40, 35, 30, 25]
const dry_early: [F64; 6] = [0, 0, 0, 50, 45, 40]
const dry_late: [F64; 6] = [10, 5, 0, 0, 0, 0]
const mute = [silent; 6]

test "a neighborhood goes without while all its tanks are dry, however it's spelled" {
  [hill] = summarize([tank_in("Hill", dry_early), tank_in("hill", dry_late)]) else panic("it's one")
  expect hill.verdict == :went_without and hill.all_dry == 3600 and hill.any_dry == 5 * 3600
}

test "a silent tank counts as neither dry nor wet" {
  [hill] = summarize([tank_in("Hill", dry_late), tank_in("Hill", mute)]) else panic("it's one")
  expect hill.verdict == :may_have_gone_without
  expect hill.all_dry == 0 and hill.any_unknown == 5 * 3600
}

test "spells that touch are going without if a third tank is seen empty just then" {
  until_two = tank_in("Hill", [0, 0, silent, 50, 45, 40])
  from_two = tank_in("Hill", [20, 10, silent, 0, 0, 0])
  expect summarize([until_two, from_two, tank_in("Hill", [0; 6])])[0].verdict == :went_without

  unread_at_two = tank_in("Hill", [0, 0, silent, 0, 0, 0])
  expect summarize([until_two, from_two, unread_at_two])[0].verdict == :ran_short
}

test "spells that only touch leave a doubt if the third tank is silent" {
  until_two = tank_in("Hill", [0, 0, silent, 50, 45, 40])
  from_two = tank_in("Hill", [20, 10, silent, 0, 0, 0])
  expect summarize([until_two, from_two, tank_in("Hill", mute)])[0].verdict
    == :may_have_gone_without
}

// Takes a level in millimeters at each of some seconds. A gap of over two seconds is a silence.
fn tank_read(rows: [(Int, Int)]) -> History {
  samples = rows.map(((time, level)) => Sample { time, level })
  assumed = Assumptions { sensor: Sensor { max_gap: 2 } }
  history.rebuild(box_tank(), samples, Span { from: 0, to: 6 }, assumed)
}

test "a silence holds the period's first and last moments, unless there's a reading then" {
  empty = tank_read([(each(0, 6), 0)])
  expect summarize([empty, tank_read([(3, 500)])])[0].verdict == :may_have_gone_without
  expect summarize([empty, tank_read([(0, 500), (6, 500)])])[0].verdict == :ran_short
}

test "two silences are at once if they share a second, and not if they only touch" {
  empty = tank_read([(0, 0), (2, 0), (4, 0), (6, 0)])
  from_three = tank_read([(1, 500), (3, 500)])
  until_three = tank_read([(3, 500), (5, 500)])
  until_four = tank_read([(4, 500), (5, 500)])
  expect summarize([empty, from_three, until_three])[0].verdict == :ran_short
  expect summarize([empty, from_three, until_four])[0].verdict == :may_have_gone_without
}

test "the worst off come first" {
  tanks = [tank_in("A", wet), tank_in("B", mute), tank_in("C", dry_early), tank_in("D", dry_late)]
  expect summarize(tanks).map(each => "{each.name} {each.verdict.text}")
    == ["D went without", "C went without", "B unknown", "A had water"]
}

type Showing = water | empty | nothing
type Logs = List<[Showing; 6]> where 1 <= it.size <= 4

type HalfHours = Int where 1 <= it <= 4

test "the verdict follows what the tanks showed, however seldom they're read" (
  logs: Logs,
  half_hours: HalfHours,
) {
  assumed = Assumptions { sensor: Sensor { max_gap: half_hours * 1800 } }
  members = logs.map(log => {
    samples = List.filled_by(6, i => Sample {
      time: i * 3600,
      level: match log[i] {
        :water => 15
        :empty => 0
        :nothing => none
      },
    })

    history.rebuild(box_tank(), samples, hours(0.0, 5.0), assumed)
  })

  [hill] = summarize(members) else panic("it's one")
  for i in 0..6 {
    if logs.all(log => log[i] == :empty) { expect hill.verdict == :went_without }
  }

  if logs.any(log => not log.has(:empty)) { expect hill.verdict != :went_without }
  if logs.size == 1 { expect hill.verdict != :ran_short }
}
