// A period of time, in seconds after the release.
pub data Span { from: Int, to: Int }

pub fn Span.seconds(self) -> Int { @to - @from }

pub fn Span.has(self, time: Int) -> Bool { @from <= time <= @to }

// Like `has`, but without the two ends.
pub fn Span.surrounds(self, time: Int) -> Bool { @from < time < @to }

// Returns the number of seconds that are in both spans.
pub fn Span.overlap(self, other: Span) -> Int {
  max(0, min(@to, other.to) - max(@from, other.from))
}

// The spans are in order, and no second is in two of them.
pub spec fn are_apart(spans: [Span]) -> Bool {
  every later in 0..spans.size {
    spans[later].from <= spans[later].to
      and every earlier in 0..later { spans[earlier].to <= spans[later].from }
  }
}

expect Span { from: 0, to: 60 }.overlap(Span { from: 45, to: 90 }) == 15
expect Span { from: 0, to: 60 }.overlap(Span { from: 70, to: 90 }) == 0
