// How a refill went on from one reading to the next, and so what each trip could have poured.
import ./spans { Span }
import ./units { Time }

// How many liters had been poured by one of a refill's readings. Noise can make it dip.
pub data Mark { time: Time, poured: Int }

// It has a mark for each reading, from the refill's first to its last.
pub data Pour { marks: List<Mark> }
  where marks.size >= 2 and every i in 1..marks.size { marks[i - 1].time < marks[i].time }

// A trip's part of a refill runs between two of its marks, which are given by their positions.
pub data Part { first: Size, last: Size, liters: Int }

// What a load is credited with in its part.
pub data Share { part: Part, liters: Int }

pub fn Pour.part(self, trip: Span) -> Part {
  claim @starts_part(result.first, trip) and @ends_part(result.last, trip)
  claim result.liters == @marks[result.last].poured - @marks[result.first].poured

  first = max(@marks.partition_point(mark => mark.time <= trip.from) - 1, 0)
  last = min(@marks.partition_point(mark => mark.time < trip.to), @marks.size - 1)
  Part { first, last, liters: @marks[last].poured - @marks[first].poured }
}

// It's the last reading at or before the loading, or the refill's first if there's none.
spec fn Pour.starts_part(self, at: Int, trip: Span) -> Bool {
  0 <= at < @marks.size
    and (at == 0 or @marks[at].time <= trip.from)
    and (at == @marks.size - 1 or trip.from < @marks[at + 1].time)
}

// It's the first reading at or after the return, or the refill's last if there's none.
spec fn Pour.ends_part(self, at: Int, trip: Span) -> Bool {
  0 <= at < @marks.size
    and (at == @marks.size - 1 or trip.to <= @marks[at].time)
    and (at == 0 or @marks[at - 1].time < trip.to)
}

pub fn Pour.span(self, part: Part) -> Span {
  Span { from: @marks[part.first].time, to: @marks[part.last].time }
}

// How much of a part is free, if the other loads pour their shares at whatever times leave the
// most.
pub fn Pour.room(self, part: Part, others: [Share]) -> Int {
  var steps = List.filled_by(@marks.size - 1, at => @marks[at + 1].poured - @marks[at].poured)
  var placed = 0

  // The most water is placed if the part that ends first goes first, and takes the earliest.
  for share in (others + [Share { part, liters: part.liters }]).sorted_by(each => each.part.last) {
    var wanted = share.liters
    for edit step in steps[share.part.first..share.part.last] {
      taken = max(min(wanted, step), 0)
      step -= taken
      wanted -= taken
    }

    placed += share.liters - wanted
  }

  placed - others.sum(share => share.liters)
}
