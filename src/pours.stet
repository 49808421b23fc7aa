// How a refill went on from one reading to the next, and so what each trip could have poured.
import ./spans { Span }
import ./units { Time }

// How many liters had been poured by one of a refill's readings. Noise can make it dip.
pub data Mark { time: Time, poured: Int }

// It has a mark for each reading, from the refill's first to its last.
pub data Pour { marks: List<Mark> }
  where marks.size >= 2 and every i in 1..marks.size { marks[i - 1].time < marks[i].time }

// A trip's part of a refill runs between two of its marks, which are given by their positions.
pub data Part { first: Size, last: Size, liters: Int }

pub fn Pour.part(self, trip: Span) -> Part {
  claim @starts_part(result.first, trip) and @ends_part(result.last, trip)
  claim result.liters == @marks[result.last].poured - @marks[result.first].poured

  first = max(@marks.partition_point(mark => mark.time <= trip.from) - 1, 0)
  last = min(@marks.partition_point(mark => mark.time < trip.to), @marks.size - 1)
  Part { first, last, liters: @marks[last].poured - @marks[first].poured }
}

// It's the last reading at or before the loading, or the refill's first if there's none.
spec fn Pour.starts_part(self, at: Int, trip: Span) -> Bool {
  0 <= at < @marks.size
    and (at == 0 or @marks[at].time <= trip.from)
    and (at == @marks.size - 1 or trip.from < @marks[at + 1].time)
}

// It's the first reading at or after the return, or the refill's last if there's none.
spec fn Pour.ends_part(self, at: Int, trip: Span) -> Bool {
  0 <= at < @marks.size
    and (at == @marks.size - 1 or trip.to <= @marks[at].time)
    and (at == 0 or @marks[at - 1].time < trip.to)
}

// Parts that only meet at a reading don't overlap.
pub fn Part.overlaps(self, other: Part) -> Bool {
  max(@first, other.first) < min(@last, other.last)
}
