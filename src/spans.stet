// Stretches of time.
import ./units { Time }

part proofs/spans

pub data Span { from: Time, to: Time } where from <= to

pub fn Span.seconds(self) -> Int { @to - @from }

// Returns none if they share no more than an instant.
pub fn Span.overlap(self, other: Span) -> Span? {
  from = max(@from, other.from)
  to = min(@to, other.to)
  if from < to { Span { from, to } } else { none }
}

pub spec fn Span.holds(self, other: Span) -> Bool { @from <= other.from and other.to <= @to }

// A span's ends count as moments of it.
pub spec fn has_moment(spans: [Span], time: Int) -> Bool {
  any span in spans { span.from <= time <= span.to }
}

// A whole second, or the moments between it and the next, in which no span starts or ends.
pub data Instant { time: Time, is_just_after: Bool = false }

pub spec fn Span.has(self, instant: Instant) -> Bool {
  @from <= instant.time
    and if instant.is_just_after { instant.time < @to } else { instant.time <= @to }
}

pub fn Span.ends_before(self, instant: Instant) -> Bool {
  @to < instant.time or (@to == instant.time and instant.is_just_after)
}

// The parts of this span that no hole covers.
pub fn Span.without(self, holes: [Span]) -> List<Span> {
  var parts = List<Span>(), from = @from
  for hole in holes.filter_map(hole => @overlap(hole)).sorted_by(hole => hole.from) {
    if from < hole.from { parts.push(Span { from, to: hole.from }) }
    from = max(from, hole.to)
  }

  if from < @to { parts.push(Span { from, to: @to }) }
  parts
}

// The shortest span that holds all of the times.
pub fn around(times: [Time]) -> Span? { Span { from: try times.min(), to: try times.max() } }

pub fn total_seconds(spans: [Span]) -> Int { spans.sum(span => span.seconds()) }

// For how long at least `depth` of the spans overlap.
pub fn seconds_covered(spans: [Span], depth: Int) -> Int {
  require depth >= 1
  claim result == seconds_before(units.end_of_time, spans, depth)

  edges = spans.flat_map(span => [(span.from, 1), (span.to, -1)]).sorted()
  proof edges_give_depth(spans, edges)
  var seconds = 0, open = 0
  for i, (time, change) in edges {
    invariant open == edges[..i].sum(edge => edge.1)
    invariant seconds == seconds_before(swept_to(edges, i), spans, depth)

    proof level_stretch(spans, depth, edges, i, swept_to(edges, i), time)
    if open >= depth { seconds += time - edges[i - 1].0 }
    open += change
  }

  proof level_stretch(
    spans,
    depth,
    edges,
    edges.size,
    swept_to(edges, edges.size),
    units.end_of_time,
  )
  seconds
}

// How many of the spans cover the second that starts at `time`.
pub spec fn depth_at(spans: [Span], time: Int) -> Int {
  spans.count(span => span.from <= time < span.to)
}

pub spec fn seconds_before(end: Int, spans: [Span], depth: Int) -> Int {
  range_list(units.start_of_time, end).count(time => depth_at(spans, time) >= depth)
}

expect Span { from: 0, to: 5 }.overlap(Span { from: 3, to: 9 }) == Span { from: 3, to: 5 }
expect Span { from: 0, to: 5 }.overlap(Span { from: 5, to: 9 }) is none
expect around([4, 9, 2]) == Span { from: 2, to: 9 }

type Small = Int where 0 <= it <= 12

test "without keeps just the seconds that no hole covers" (ends: List<(Small, Small)>) {
  holes = ends.map(((a, b)) => Span { from: min(a, b), to: max(a, b) })
  parts = Span { from: 2, to: 10 }.without(holes)
  for second in 0..12 {
    is_kept = 2 <= second < 10 and not holes.any(hole => hole.from <= second < hole.to)
    expect parts.count(part => part.from <= second < part.to) == if is_kept { 1 } else { 0 }
  }
}

test "seconds_covered agrees with counting each second" (ends: List<(Small, Small)>, extra: Small) {
  all = ends.map(((a, b)) => Span { from: min(a, b), to: max(a, b) })
  depths = List.filled_by(12, second => all.count(span => span.from <= second < span.to))
  expect seconds_covered(all, extra + 1) == depths.count(depth => depth > extra)
}
