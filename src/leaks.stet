// Finds tanks that lose water steadily, night after night.
import ./assumptions { Assumptions }
import ./draws { Draw }
import ./spans { Span }
import ./units

// A leak that changes is one of these for each of its rates.
pub data Leak {
  nights: List<Span>,  // When it was seen.
  span: Span,          // When it's taken to have run at this rate.
  liters_per_second: F64,
}

// Noise may have put it off by `error`, which is in liters a second too.
data Rate { liters_per_second: F64, error: F64 }

type Verdict = leaking(Rate) | tight

data JudgedNight { span: Span, verdict: Verdict }

data LeakingNight { span: Span, rate: Rate }

// A leak takes two nights, and runs halfway to the nearest nights without it.
pub fn find(draws: [Draw], period: Span, assumed: Assumptions) -> List<Leak> {
  nights = by_night(draws, assumed).filter_map(own => judge(own, assumed))
  var leaks = List<Leak>(), first = 0
  for run in nights.chunks_by(night => night.verdict is :tight) {
    end = first + run.size
    leaking = run.filter_map(night => {
      if night.verdict is :leaking(rate) { LeakingNight { span: night.span, rate } } else { none }
    })

    if leaking.size >= 2 {
      from = if first == 0 { period.from } else { between(nights[first - 1], nights[first]) }
      to = if end == nights.size { period.to } else { between(nights[end - 1], nights[end]) }
      leaks.append(split_at_changes(leaking, Span { from, to }))
    }

    first = end
  }

  leaks
}

fn split_at_changes(nights: [LeakingNight], whole: Span) -> List<Leak> {
  var leaks = List<Leak>(), first = 0, from = whole.from
  for end in 1..=nights.size {
    // One odd night is no change, unless it's the last.
    if not nights[end..].first_items(2).all(next => next.rate.differs_from(nights[first].rate)) {
      continue
    }

    to = if end == nights.size { whole.to } else { nights[end].span.from }
    rates = nights[first..end].map(night => night.rate.liters_per_second)
    leaks.push(Leak {
      nights: nights[first..end].map(night => night.span),
      span: Span { from, to },
      // Anyone who fetches water at night adds to the loss, so take the lower median.
      liters_per_second: rates.sorted_by(rate => rate)[(rates.size - 1) / 2],
    })

    first = end
    from = to
  }

  leaks
}

// Floats can leave a difference that the noise just explains a hair too large.
const hair = 1e-9

fn Rate.differs_from(self, other: Rate) -> Bool {
  (@liters_per_second - other.liters_per_second).abs() > (@error + other.error) * (1.0 + hair)
}

fn between(earlier: JudgedNight, later: JudgedNight) -> Int {
  (earlier.span.to + later.span.from) / 2
}

// Groups the draws that lie wholly in a night.
fn by_night(draws: [Draw], assumed: Assumptions) -> List<List<Draw>> {
  var nights = Map<Int, List<Draw>>()
  for draw in draws {
    if assumed.clock.night_around(draw.span, assumed.night) is some(date) {
      nights.get_or_insert(date, []).push(draw)
    }
  }

  nights.values()
}

// Returns none if the night says nothing either way.
fn judge(draws: [Draw], assumed: Assumptions) -> JudgedNight? {
  whole = Loss.of(draws)
  if whole.seconds * 2 < assumed.night.hours() * units.hour { return none }

  span = Span { from: draws[0].span.from, to: draws[draws.size - 1].span.to }

  // People come and go, but a leak runs in both halves of the night.
  middle = middle_of(draws, whole.seconds)
  halves = [Loss.of(draws[..middle]), Loss.of(draws[middle..])]
  slower = halves.first_where(half => half.is_slower_than(whole))
  steady = slower else whole

  lost = F64(steady.liters * whole.seconds) / F64(steady.seconds)
  enough = max(F64(whole.noise), F64(assumed.leak_rate * whole.seconds) / F64(units.hour))
  if lost <= enough / 2.0 { return JudgedNight { span, verdict: :tight } }
  if lost <= enough or steady.liters < steady.noise or may_be_one_visit(draws, assumed) {
    return none
  }

  rate = Rate {
    liters_per_second: F64(steady.liters) / F64(steady.seconds),
    error: F64(whole.noise) / F64(whole.seconds),
  }

  JudgedNight { span, verdict: :leaking(rate) }
}

// Whether all of the loss came between two readings on one side of the night's middle. The halves
// don't show that if one of them is very short, or has no readings.
fn may_be_one_visit(draws: [Draw], assumed: Assumptions) -> Bool {
  draws.filter(draw => draw.liters != 0) is [only]
    and not assumed.clock.crosses_middle(only.span, assumed.night)
}

// Where to cut draws that last `seconds` in all, so that the two parts are nearest in length.
fn middle_of(draws: [Draw], seconds: Int) -> Size {
  var before = 0
  for i, draw in draws {
    after = seconds - before - draw.span.seconds()
    if before >= after { return i }
    before += draw.span.seconds()
  }

  panic("nothing comes after the last draw")
}

// `noise` is that of two readings, so it's twice --noise in liters.
data Loss { liters: Int = 0, seconds: Int = 0, noise: Int = 0 }

fn Loss.of(draws: [Draw]) -> Loss {
  var loss = Loss {}
  for i, draw in draws {
    loss.liters += draw.liters
    loss.seconds += draw.span.seconds()

    // A reading that two draws share adds no error to their sum.
    if i == 0 or draws[i - 1].span.to != draw.span.from { loss.noise += draw.noise }
  }

  loss
}

// Whether it's less than its share of the whole, by time, by more than one reading's noise.
fn Loss.is_slower_than(self, whole: Loss) -> Bool {
  2 * (whole.liters * @seconds - @liters * whole.seconds) > @noise * whole.seconds
}

// How much leaks out in these spans, from a tank with water in it. The leaks are in order of time.
pub fn liters_during(leaks: [Leak], spans: [Span]) -> F64 {
  var liters = 0.0
  for span in spans {
    for leak in leaks[leaks.partition_point(each => each.span.to <= span.from)..] {
      if leak.span.from >= span.to { break }
      if leak.span.overlap(span) is some(shared) {
        liters += leak.liters_per_second * F64(shared.seconds())
      }
    }
  }

  liters
}
