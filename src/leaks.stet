// Finds tanks that lose water steadily, night after night.
import ./assumptions { Assumptions }
import ./draws { Draw }
import ./nights { JudgedNight, LeakRate, judge_all }
import ./spans { Span }

// A leak that changes is one of these for each of its rates.
pub data Leak {
  nights: List<Span>,  // When it was seen.
  span: Span,          // When it's taken to have run at this rate.
  liters_per_second: F64,
}

data LeakingNight { span: Span, rate: LeakRate }

// A leak takes two nights, and runs halfway to the nearest nights without it.
pub fn find(draws: [Draw], period: Span, assumed: Assumptions) -> List<Leak> {
  nights = judge_all(draws, assumed)
  var leaks = List<Leak>(), first = 0
  for run in nights.chunks_by(night => night.verdict is :tight) {
    end = first + run.size
    leaking = run.filter_map(night => {
      if night.verdict is :leaking(rate) { LeakingNight { span: night.span, rate } } else { none }
    })

    if leaking.size >= 2 {
      from = if first == 0 { period.from } else { halfway(nights[first - 1], nights[first]) }
      to = if end == nights.size { period.to } else { halfway(nights[end - 1], nights[end]) }
      leaks.append(split_at_changes(leaking, Span { from, to }))
    }

    first = end
  }

  leaks
}

fn split_at_changes(nights: [LeakingNight], whole: Span) -> List<Leak> {
  var leaks = List<Leak>(), first = 0, from = whole.from
  for end in 1..=nights.size {
    // One odd night is no change, unless it's the last.
    if not nights[end..].first_items(2).all(next => is_change(nights[first].rate, next.rate)) {
      continue
    }

    to = if end == nights.size { whole.to } else { nights[end].span.from }
    rates = nights[first..end].map(night => night.rate.liters_per_second)
    leaks.push(Leak {
      nights: nights[first..end].map(night => night.span),
      span: Span { from, to },
      // Anyone who fetches water at night adds to the loss, so take the lower median.
      liters_per_second: rates.sorted_by(rate => rate)[(rates.size - 1) / 2],
    })

    first = end
    from = to
  }

  leaks
}

// Floats can make a difference that the noise just explains a little too large, so this much more
// is allowed, as a fraction of the noise.
const error_slack = 1e-9

// Whether the two nights' noise can't explain the difference.
fn is_change(from: LeakRate, to: LeakRate) -> Bool {
  difference = (to.liters_per_second - from.liters_per_second).abs()
  difference > (to.error + from.error) * (1.0 + error_slack)
}

fn halfway(earlier: JudgedNight, later: JudgedNight) -> Int {
  (earlier.span.to + later.span.from) / 2
}

// How much leaks out in these spans, from a tank with water in it. The leaks are in order of time.
pub fn liters_during(leaks: [Leak], spans: [Span]) -> F64 {
  var liters = 0.0
  for span in spans {
    for leak in leaks[leaks.partition_point(each => each.span.to <= span.from)..] {
      if leak.span.from >= span.to { break }
      if leak.span.overlap(span) is some(shared) {
        liters += leak.liters_per_second * F64(shared.seconds())
      }
    }
  }

  liters
}
