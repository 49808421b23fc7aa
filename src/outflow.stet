// Estimates what leaves a tank while it has water, for the times when its level can't show that.
import ./assumptions { Assumptions }
import ./demand { Demand, Estimate, Tally }
import ./draws { Draw }
import ./leaks { Leak }
import ./local_time { LocalClock }
import ./spans { Span }
import ./units

// Water leaves by the taps, as is usual at each hour of `clock`, and by the leaks.
pub data Outflow { usual: Demand, leaks: List<Leak>, clock: LocalClock }

pub fn Outflow.learn(draws: [Draw], period: Span, assumed: Assumptions) -> Outflow {
  found = leaks.find(draws, period, assumed)
  usual = Demand.learn(draws, found, assumed.clock, assumed.night)
  Outflow { usual, leaks: found, clock: assumed.clock }
}

pub fn Outflow.by_taps(self, spans: [Span]) -> Estimate { @usual.during(spans, @clock) }

pub fn Outflow.by_leaks(self, spans: [Span]) -> F64 { leaks.liters_during(@leaks, spans) }

// The taps' liters and the leaks' are each rounded, and then added up.
pub fn Outflow.total(self, spans: [Span]) -> Estimate {
  fetched = @by_taps(spans)
  Estimate { ..fetched, liters: fetched.liters + units.whole(@by_leaks(spans)) }
}

// Adds the same water to a running total. That's rounded as one sum, so it can be a liter away from
// `total`, and the report would change if either took the other's place.
pub fn Outflow.add_to(self, edit so_far: Tally, span: Span) {
  so_far.add_demand(@usual, span, @clock)
  so_far.liters += @by_leaks([span])
}
