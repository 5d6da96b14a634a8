// A period of time, in seconds after the release.
pub data Span { from: Int, to: Int }

pub fn Span.seconds(self) -> Int { @to - @from }

pub fn Span.has(self, time: Int) -> Bool { @from <= time <= @to }

// Like `has`, but without the two ends.
pub fn Span.surrounds(self, time: Int) -> Bool { @from < time < @to }

// Returns the number of seconds that are in both spans.
pub fn Span.overlap(self, other: Span) -> Int {
  max(0, min(@to, other.to) - max(@from, other.from))
}

expect Span { from: 0, to: 60 }.overlap(Span { from: 45, to: 90 }) == 15
expect Span { from: 0, to: 60 }.overlap(Span { from: 70, to: 90 }) == 0
