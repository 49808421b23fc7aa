// Why a sweep over the spans' edges counts each second. An edge is a time and a change in depth.
part of spans

spec fn swept_to(edges: [(Time, Int)], passed: Int) -> Time {
  if 0 < passed <= edges.size { edges[passed - 1].0 } else { units.start_of_time }
}

spec fn change_until(edges: [(Time, Int)], time: Int) -> Int {
  edges.sum(edge => if edge.0 <= time { edge.1 } else { 0 })
}

spec fn edges_of(spans: [Span]) -> [(Time, Int)] {
  spans.flat_map(span => [(span.from, 1), (span.to, -1)])
}

proof fn unsorted_edges_give_depth(spans: [Span], time: Int) {
  claim change_until(edges_of(spans), time) == depth_at(spans, time)
  claim edges_of(spans).sum(edge => edge.1) == 0

  if spans.last() is some(last) { unsorted_edges_give_depth(spans[..spans.size - 1], time) }
}

proof fn edges_give_depth(spans: [Span], edges: [(Time, Int)]) {
  require is_permutation(edges, edges_of(spans))
  claim every time: Time { change_until(edges, time) == depth_at(spans, time) } by {
    unsorted_edges_give_depth(spans, time)
  }

  claim edges.sum(edge => edge.1) == 0
}

// The depth stays the same from one edge to the next.
proof fn level_stretch(
  spans: [Span],
  depth: Int,
  edges: [(Time, Int)],
  passed: Int,
  from: Time,
  to: Time,
) {
  require every time: Time { change_until(edges, time) == depth_at(spans, time) }
  require 0 <= passed <= edges.size, from <= to
  require every i in 0..passed { edges[i].0 <= from }
  require every i in passed..edges.size { to <= edges[i].0 }
  decreases to - from
  claim seconds_before(to, spans, depth)
    == seconds_before(from, spans, depth)
      + if edges[..passed].sum(edge => edge.1) >= depth { to - from } else { 0 }

  if from < to {
    level_stretch(spans, depth, edges, passed, from, to - 1)
    prove change_until(edges[..passed], to - 1) == edges[..passed].sum(edge => edge.1)
    prove change_until(edges[passed..], to - 1) == 0
  }
}
