// Says of each night whether a tank leaked, and tells a leak from somebody's visit to the taps.
import ./assumptions { Assumptions }
import ./draws { Draw }
import ./spans { Span }
import ./units

// How fast a tank leaked on one night. Noise may have put it off by `error`, in the same unit.
pub data LeakRate { liters_per_second: F64, error: F64 }

pub type Verdict = leaking(LeakRate) | tight

pub data JudgedNight { span: Span, verdict: Verdict }

// Leaves out the nights that say nothing either way.
pub fn judge_all(draws: [Draw], assumed: Assumptions) -> List<JudgedNight> {
  by_night(draws, assumed).filter_map(own => judge(own, assumed))
}

// Groups the draws that lie wholly in a night.
fn by_night(draws: [Draw], assumed: Assumptions) -> List<List<Draw>> {
  var nights = Map<Int, List<Draw>>()
  for draw in draws {
    if assumed.clock.night_around(draw.span, assumed.night) is some(date) {
      nights.get_or_insert(date, []).push(draw)
    }
  }

  nights.values()
}

fn judge(draws: [Draw], assumed: Assumptions) -> JudgedNight? {
  whole = DrawSum.of(draws)
  is_half_seen = whole.seconds * 2 >= assumed.night.hours() * units.hour
  if not is_half_seen { return none }

  steady = slower_half(draws, whole) else whole
  verdict = try verdict_at_rate_of(steady, whole, assumed)
  if verdict is :leaking(_) and (steady.may_be_noise() or may_be_one_visit(draws, assumed)) {
    return none
  }

  JudgedNight {
    span: Span { from: draws[0].span.from, to: draws[draws.size - 1].span.to },
    verdict,
  }
}

// Judges the whole night as if it had all lost water as fast as `steady` did. A loss that's neither
// a leak nor well under one says nothing.
fn verdict_at_rate_of(steady: DrawSum, whole: DrawSum, assumed: Assumptions) -> Verdict? {
  lost = F64(steady.liters * whole.seconds) / F64(steady.seconds)
  allowed = max(F64(whole.noise), F64(assumed.leak_rate * whole.seconds) / F64(units.hour))
  if lost <= allowed / 2.0 { return :tight }
  if lost <= allowed { return none }

  :leaking(LeakRate {
    liters_per_second: F64(steady.liters) / F64(steady.seconds),
    error: F64(whole.noise) / F64(whole.seconds),
  })
}

// People come and go, but a leak runs in both halves of the night. So if one half lost clearly less
// than its share, somebody fetched water in the other, and only this one shows the leak's rate.
fn slower_half(draws: [Draw], whole: DrawSum) -> DrawSum? {
  middle = middle_of(draws, whole.seconds)
  halves = [DrawSum.of(draws[..middle]), DrawSum.of(draws[middle..])]
  halves.first_where(half => half.is_slower_than(whole))
}

// Scaling a half's loss up to the whole night scales up its error too. So noise alone could pass
// for a leak, unless the half itself lost as much as its readings may be off.
fn DrawSum.may_be_noise(self) -> Bool { @liters < @noise }

// Whether all of the loss came between two readings on one side of the night's middle. The halves
// don't show that if one of them is very short, or has no readings.
fn may_be_one_visit(draws: [Draw], assumed: Assumptions) -> Bool {
  draws.filter(draw => draw.liters != 0) is [only]
    and not assumed.clock.crosses_middle(only.span, assumed.night)
}

// Where to cut draws that last `seconds` in all, so that the two parts are nearest in length.
fn middle_of(draws: [Draw], seconds: Int) -> Size {
  var before = 0
  for i, draw in draws {
    after = seconds - before - draw.span.seconds()
    if before >= after { return i }
    before += draw.span.seconds()
  }

  panic("nothing comes after the last draw")
}

// Some of a night's draws, added up. `noise` is twice --noise in liters, once for each unbroken
// stretch of them.
data DrawSum { liters: Int = 0, seconds: Int = 0, noise: Int = 0 }

fn DrawSum.of(draws: [Draw]) -> DrawSum {
  var sum = DrawSum {}
  for i, draw in draws {
    sum.liters += draw.liters
    sum.seconds += draw.span.seconds()

    // A reading that two draws share adds no error to their sum.
    if i == 0 or draws[i - 1].span.to != draw.span.from { sum.noise += draw.noise }
  }

  sum
}

// Whether it's less than its share of the whole, by time, by more than one reading's noise.
fn DrawSum.is_slower_than(self, whole: DrawSum) -> Bool {
  2 * (whole.liters * @seconds - @liters * whole.seconds) > @noise * whole.seconds
}
