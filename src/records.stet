// All that the input files hold, and the time that it covers.
import ./census { Census }
import ./loads { Logbook }
import ./readings { Sample }
import ./spans { Span }
import ./tanks { Tank }
import ./units { Time }

// `samples` has a list for each tank.
pub data Records {
  tanks: List<Tank>,
  samples: List<List<Sample>>,
  logbook: Logbook,
  census: Census? = none,
}

pub fn Records.period(self) -> Span {
  // It runs from the earliest row in the readings or loads to the latest.
  claim every own in @samples {
    every sample in own { result.from <= sample.time <= result.to }
  }

  claim every load in @logbook.loads {
    result.from <= load.trip.from <= result.to
      and if load.is_return_logged { load.trip.to <= result.to }
  }

  claim @has_row_at(result.from) and @has_row_at(result.to)

  spans.around(@times()) else panic("a log with no readings is refused")
}

// Those of all rows, with a usable level or not. An assumed return is no record.
fn Records.times(self) -> List<Time> {
  claim every time in result { @has_row_at(time) }
  claim every time: Int {
    if @has_row_at(time) { result.has(time) }
  }

  var times = @samples.flat_map(own => own.map(sample => sample.time))
  times.extend(@logbook.loads.map(load => load.trip.from))
  times.extend(@logbook.loads.filter(load => load.is_return_logged).map(load => load.trip.to))
  times
}

// A longer time with no row at all is taken for a wrong date.
pub const most_days_apart = 180

pub fn Records.first_long_gap(self) -> Span? {
  claim if result is none { @are_close_together() }

  // A gap that's given is a real one, and no earlier one is too long.
  claim if result is some(gap) {
    @are_consecutive(gap.from, gap.to) and gap.to - gap.from > 180 * 86_400
  }

  claim if result is some(gap) {
    every earlier: Int, later: Int {
      if later <= gap.from and @are_consecutive(earlier, later) { later - earlier <= 180 * 86_400 }
    }
  }

  var times = @times()
  times.sort_by_int(time => time)
  for i in 1..times.size {
    gap = Span { from: times[i - 1], to: times[i] }
    if gap.seconds() > most_days_apart * units.day { return gap }
  }

  none
}

// No row is more than 180 days before the next one.
pub spec fn Records.are_close_together(self) -> Bool {
  every earlier: Int, later: Int {
    if @are_consecutive(earlier, later) { later - earlier <= 180 * 86_400 }
  }
}

spec fn Records.are_consecutive(self, earlier: Int, later: Int) -> Bool {
  earlier < later
    and @has_row_at(earlier)
    and @has_row_at(later)
    and every time in earlier + 1..later { not @has_row_at(time) }
}

spec fn Records.has_row_at(self, time: Int) -> Bool {
  (any own in @samples {
    any sample in own { sample.time == time }
  })
    or any load in @logbook.loads {
      load.trip.from == time or (load.is_return_logged and load.trip.to == time)
    }
}
