fn clock_in(name: Str) -> LocalClock { LocalClock.in_zone(name) else panic("that's a zone") }

test "a time without an offset is local" {
  nairobi = clock_in("Africa/Nairobi")
  expect nairobi.parse("1970-01-01 04:00") == 3600
  expect nairobi.parse("1970-01-01T04:00:00Z") == 4 * 3600
  expect nairobi.show(0) == "1970-01-01 03:00"
}

test "a time that could mean two things is refused" {
  expect LocalClock.utc().parse(each("", "2027-01-04", "noon", "2027-02-30 10:00")) fails _
  expect LocalClock.utc().parse("2027-01-04T06:00+03:00") fails _
  expect clock_in("Europe/Kyiv").parse(each("2026-10-25 03:30", "2026-03-29 03:30")) fails _
}

test "the first and last years are in range" {
  clock = clock_in("Africa/Nairobi")
  expect clock.parse("0000-01-01T00:00+23:59") < clock.parse("9999-12-31T23:59-23:59")
}

expect LocalClock.in_zone("Atlantis") is none

test "a span is cut at the local hours" {
  var pieces = List<(Int, Int)>()
  clock_in("Asia/Kabul")
    .each_hour(Span { from: 0, to: 6000 }, (hour, seconds) => pieces.push((hour, seconds)))
  expect pieces == [(4, 1800), (5, 3600), (6, 600)]
}

test "a span's end has its date if that's another local day" {
  span = Span { from: 20 * 3600, to: 22 * 3600 }
  expect LocalClock.utc().show_end(span) == "22:00"
  expect clock_in("Africa/Nairobi").show_end(span) == "1970-01-02 01:00"
}

test "a night may run across midnight" {
  night = Night { starts: 23, ends: 2 }
  expect [22, 23, 0, 1, 2].map(hour => night.has(hour)) == [false, true, true, true, false]
  clock = LocalClock.utc()
  expect clock.night_around(Span { from: 23 * 3600, to: 26 * 3600 }, night) == 0
  expect clock.night_around(Span { from: 23 * 3600 - 1, to: 24 * 3600 }, night) is none
  expect clock.night_around(Span { from: 25 * 3600, to: 26 * 3600 + 1 }, night) is none
}

// Each day's date, and how many hours it has.
fn days_in(name: Str, from: Str, to: Str) -> List<Text> {
  clock = clock_in(name)
  clock.days(Span { from: clock.parse(from), to: clock.parse(to) })
    .map(day => "{clock.show_date(day.span.from)} {day.span.seconds() / 3600}")
}

test "the days are whole, and leave out one that begins as the period ends" {
  expect days_in("Asia/Kabul", "2027-02-01 23:00", "2027-02-02 00:00") == ["2027-02-01 24"]
  expect days_in("Asia/Kabul", "2027-02-01 00:00", "2027-02-02 00:00:01")
    == ["2027-02-01 24", "2027-02-02 24"]
  expect days_in("UTC", "1969-12-31 06:00", "1969-12-31 06:00") == ["1969-12-31 24"]
  expect days_in("UTC", "2027-02-01 00:00", "2027-02-01 00:00").is_empty()
}

test "the clocks may skip a midnight, repeat one or skip a whole date" {
  expect days_in("Asia/Beirut", "2027-03-27 22:00", "2027-03-28 01:00") == ["2027-03-27 24"]
  expect days_in("Asia/Beirut", "2027-03-27 22:00", "2027-03-28 02:00")
    == ["2027-03-27 24", "2027-03-28 23"]
  expect days_in("America/Havana", "2025-11-01 12:00", "2025-11-02 12:00")
    == ["2025-11-01 24", "2025-11-02 25"]
  expect days_in("Pacific/Apia", "2011-12-29 12:00", "2011-12-31 12:00")
    == ["2011-12-29 24", "2011-12-31 24"]
}

test "the calendar's first and last times are in a whole day" {
  clock = clock_in(each("UTC", "Pacific/Kiritimati", "America/Anchorage"))
  moment = clock.parse(
    each("0000-01-01T00:01+23:59", "0000-01-01 00:01", "9999-12-31 23:59", "9999-12-31T23:58-23:59")
  )

  [day] = clock.days(Span { from: moment, to: moment }) else panic("a moment is in one day")
  expect day.span.from < moment < day.span.to and day.span.seconds() == 24 * 3600
}
