// A period of time, in seconds after the release.
pub data Span { from: Int, to: Int }

pub fn Span.seconds(self) -> Int { @to - @from }

pub fn Span.has(self, time: Int) -> Bool { @from <= time <= @to }

// Like `has`, but without the two ends.
pub fn Span.surrounds(self, time: Int) -> Bool { @from < time < @to }

// Returns the number of seconds that are in both spans.
pub fn Span.overlap(self, other: Span) -> Int {
  claim result == seconds_within(self, other.from, other.to)

  max(0, min(@to, other.to) - max(@from, other.from))
}

// Returns the number of seconds of `within` that are in one of the spans.
pub fn seconds_covered(spans: [Span], within: Span) -> Int {
  proved require are_apart(spans)
  claim result == count_covered(spans, within.from, within.to)

  proof overlaps_count_once(spans, within.from, within.to)
  spans.sum(span => span.overlap(within))
}

// Whether all of `part` is in one of the spans.
pub fn encloses(spans: [Span], part: Span) -> Bool {
  proved require are_apart(spans)
  claim result == any span in spans { span.from <= part.from and part.to <= span.to }

  next = spans.partition_point(span => span.to < part.to)
  next < spans.size and spans[next].from <= part.from
}

// The second that begins at `time` is in one of the spans.
pub spec fn covers(spans: [Span], time: Int) -> Bool {
  any span in spans { span.from <= time < span.to }
}

pub spec fn count_covered(spans: [Span], from: Int, to: Int) -> Int {
  range_list(from, to).count(time => covers(spans, time))
}

spec fn seconds_within(span: Span, from: Int, to: Int) -> Int {
  max(0, min(span.to, to) - max(span.from, from))
}

proof fn overlaps_count_once(spans: [Span], from: Int, to: Int) {
  require are_apart(spans)
  decreases to - from
  claim spans.sum(span => seconds_within(span, from, to)) == count_covered(spans, from, to)

  if from < to {
    overlaps_count_once(spans, from, to - 1)
    last_second_counts_once(spans, from, to)
  }
}

proof fn last_second_counts_once(spans: [Span], from: Int, to: Int) {
  require are_apart(spans) and from < to
  claim spans.sum(span => seconds_within(span, from, to))
    == spans.sum(span => seconds_within(span, from, to - 1))
      + (if covers(spans, to - 1) { 1 } else { 0 })

  if spans.size > 0 { last_second_counts_once(spans[..spans.size - 1], from, to) }
}

// The spans are in order, and no second is in two of them.
pub spec fn are_apart(spans: [Span]) -> Bool {
  every later in 0..spans.size {
    spans[later].from <= spans[later].to
      and every earlier in 0..later { spans[earlier].to <= spans[later].from }
  }
}

expect Span { from: 0, to: 60 }.overlap(Span { from: 45, to: 90 }) == 15
expect Span { from: 0, to: 60 }.overlap(Span { from: 70, to: 90 }) == 0
