// Reads and shows times by the clocks where the tanks are.
import time { Date, DayNumber }
import tzdata
import zone
import ./defaults
import ./rows { BadRow }
import ./spans { Span }
import ./units { Time }

// Without a name, the zone is UTC.
pub type LocalClock { zone: zone.Zone = zone.Zone.new_utc(), name: Text? = none }

pub fn LocalClock.utc() -> LocalClock { LocalClock {} }

pub fn LocalClock.in_zone(name: Str) -> LocalClock? {
  LocalClock { zone: try tzdata.load(name), name }
}

pub fn LocalClock.parse(self, text: Str) -> Time {
  // A date alone would pass for midnight.
  if text.size <= "2027-01-04".size { fail not_a_time(text) }
  parsed = zone.parse_iso8601(text) else fail not_a_time(text)

  // Taking such times to be in UTC would look for overnight leaks at the wrong hours.
  if @name is none and parsed.offset is some(offset) and offset != 0 {
    fail BadRow { message: "{text} isn't in UTC, so name the local time zone with --zone" }
  }

  if parsed.moment() is some(moment) { return moment.seconds() }
  :unique(moment) = parsed.moment_in(@zone)
    else fail BadRow { message: "the clocks changed at {text}, so add its offset from UTC" }

  moment.seconds()
}

fn not_a_time(text: Str) -> BadRow {
  BadRow { message: "expected a time such as 2027-01-04 06:30, but found \"{text}\"" }
}

pub fn LocalClock.zone_name(self) -> Text { @name else "UTC" }

pub fn LocalClock.show(self, time: Time) -> Text {
  @zone.format("%Y-%m-%d %H:%M", Moment.from_seconds(time))
}

pub fn LocalClock.show_time(self, time: Time) -> Text {
  @zone.format("%H:%M", Moment.from_seconds(time))
}

pub fn LocalClock.show_date(self, time: Time) -> Text {
  @zone.format("%Y-%m-%d", Moment.from_seconds(time))
}

// Shows when a span ends, without the date if it starts on the same day.
pub fn LocalClock.show_end(self, span: Span) -> Text {
  if @wall_time(span.from).floor_div(units.day) != @wall_time(span.to).floor_div(units.day) {
    return @show(span.to)
  }

  @show_time(span.to)
}

// What the clocks show, as seconds since they showed the start of 1970.
fn LocalClock.wall_time(self, time: Time) -> Int {
  time + @zone.offset_at(Moment.from_seconds(time)).seconds
}

// Cuts a span at each full hour, and passes on each piece's hour of the day and its seconds.
pub fn LocalClock.each_hour(self, span: Span, handle: fn(Hour, Int)) {
  var at: Int = span.from
  while at < span.to {
    since_midnight = @wall_time(at).floor_mod(units.day)
    seconds = min(units.hour - since_midnight % units.hour, span.to - at)
    handle(since_midnight / units.hour, seconds)
    at += seconds
  }
}

// `date` counts the days since 1970. A clock change can make `span` more or less than 24 hours.
pub data LocalDay { date: Int, span: Span }

// The whole days that the period is in, without one that begins just as the period ends.
pub fn LocalClock.days(self, period: Span) -> List<LocalDay> {
  // Each day begins where the last one ended, so no second is in two of them.
  claim every i in 1..result.size { result[i - 1].span.to == result[i].span.from }
  claim every j in 0..result.size {
    every i in 0..j {
      result[i].span.to <= result[j].span.from and result[i].date < result[j].date
    }
  }

  // They go on to the end of the period, and no further.
  claim every day in result { day.span.from < min(day.span.to, period.to) }
  claim if result.last() is some(last) { period.to <= last.span.to }

  var days = List<LocalDay>()
  var date = @wall_time(period.from).floor_div(units.day)
  var from = @start_of(date)
  while from < period.to {
    to = @start_of(date + 1)

    // A place that moves across the date line may skip a date.
    if from < to {
      days.push(LocalDay { date, span: Span { from, to } })
      from = to
    }

    date += 1
  }

  days
}

fn LocalClock.start_of(self, date: Int) -> Time {
  if DayNumber.of(date) is some(number) {
    return @zone.start_of_day(Date.from_day_number(number)).seconds()
  }

  // The calendar ends with the year 9999, but its last day needs an end too.
  midnight = date * units.day
  midnight - @zone.offset_at(Moment.from_seconds(midnight)).seconds
}

pub type Hour = Int where 0 <= it <= 23

// The hours when hardly anyone fetches water. They may run across midnight.
pub data Night { starts: Hour = defaults.night_starts, ends: Hour = defaults.night_ends }

pub fn Night.hours(self) -> Int { (@ends - @starts).floor_mod(24) }

pub fn Night.has(self, hour: Hour) -> Bool { (hour - @starts).floor_mod(24) < @hours() }

// If the whole span is in one night, returns the number of the day on which that night starts.
pub fn LocalClock.night_around(self, span: Span, night: Night) -> Int? {
  date = (@wall_time(span.from) - night.starts * units.hour).floor_div(units.day)
  ends = date * units.day + (night.starts + night.hours()) * units.hour
  if max(@wall_time(span.from), @wall_time(span.to)) <= ends { date } else { none }
}

// Whether a span that's in one night begins before its middle and ends after it.
pub fn LocalClock.crosses_middle(self, span: Span, night: Night) -> Bool {
  from = (@wall_time(span.from) - night.starts * units.hour).floor_mod(units.day)
  to = (@wall_time(span.to) - night.starts * units.hour).floor_mod(units.day)
  from < night.hours() * units.hour / 2 < to
}
