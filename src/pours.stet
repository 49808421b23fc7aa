// How a refill went on from one reading to the next, and so what each trip could have poured.
import ./spans { Span }
import ./units { Time }

// How many liters had been poured by one of a refill's readings. Noise can make it dip.
pub data Mark { time: Time, poured: Int }

// It has a mark for each reading, from the refill's first to its last.
pub data Pour { marks: List<Mark> }
  where marks.size >= 2 and every i in 1..marks.size { marks[i - 1].time < marks[i].time }

// A trip's part of a refill runs between two of its marks, which are given by their positions.
pub data Part { first: Size, last: Size, liters: Int }

// What a load is credited with in its part.
pub data Share { part: Part, liters: Int }

pub fn Pour.part(self, trip: Span) -> Part {
  claim result.liters == @poured_around(trip)

  first = max(@marks.partition_point(mark => mark.time <= trip.from) - 1, 0)
  last = min(@marks.partition_point(mark => mark.time < trip.to), @marks.size - 1)
  Part { first, last, liters: @marks[last].poured - @marks[first].poured }
}

// From the last reading at or before the loading to the first at or after the return. Lacking
// either, it goes to the refill's own end.
pub spec fn Pour.poured_around(self, trip: Span) -> Int {
  first = @marks.find_last_where(mark => mark.time <= trip.from) else 0
  last = @marks.find_where(mark => mark.time >= trip.to) else @marks.size - 1
  @marks[last].poured - @marks[first].poured
}

pub fn Pour.span(self, part: Part) -> Span {
  Span { from: @marks[part.first].time, to: @marks[part.last].time }
}

// How much of a part is free, if the other loads pour their shares at whatever times leave the
// most.
pub fn Pour.room(self, part: Part, others: [Share]) -> Int {
  var steps = List.filled_by(@marks.size - 1, at => @marks[at + 1].poured - @marks[at].poured)
  var placed = 0

  // The most water is placed if the part that ends first goes first, and takes the earliest.
  for share in (others + [Share { part, liters: part.liters }]).sorted_by(each => each.part.last) {
    var wanted = share.liters
    for edit step in steps[share.part.first..share.part.last] {
      taken = max(min(wanted, step), 0)
      step -= taken
      wanted -= taken
    }

    placed += share.liters - wanted
  }

  placed - others.sum(share => share.liters)
}
