// Stretches of time.
import ./units { Time }

pub data Span { from: Time, to: Time } where from <= to

pub fn Span.seconds(self) -> Int { @to - @from }

// Returns none if they share no more than an instant.
pub fn Span.overlap(self, other: Span) -> Span? {
  from = max(@from, other.from)
  to = min(@to, other.to)
  if from < to { Span { from, to } } else { none }
}

// The shortest span that holds all of the times.
pub fn around(times: [Time]) -> Span? { Span { from: try times.min(), to: try times.max() } }

pub fn total_seconds(spans: [Span]) -> Int { spans.sum(span => span.seconds()) }

expect Span { from: 0, to: 5 }.overlap(Span { from: 3, to: 9 }) == Span { from: 3, to: 5 }
expect Span { from: 0, to: 5 }.overlap(Span { from: 5, to: 9 }) is none
expect around([4, 9, 2]) == Span { from: 2, to: 9 }
