// Parts of a recording, counted in steps.

// The steps from `start` up to but not including `end`.
pub data Span { start: Size, end: Int }

// The items whose steps lie in the span. They have to be in order of their steps.
pub fn Span.among<T>(self, items: [T], step_of: fn(T) -> Int) -> [T] {
  rest = items[items.partition_point(item => step_of(item) < @start)..]
  rest[..rest.partition_point(item => step_of(item) < @end)]
}

pub fn Span.within(self, steps: [Size]) -> [Size] { @among(steps, step => step) }

// Cuts the span before each of these steps, which are in order.
pub fn Span.divided(self, cuts: [Size]) -> List<Span> {
  var parts = List<Span>(), start = @start
  for cut in @within(cuts) {
    if cut > start { parts.push(Span { start, end: cut }) }
    start = cut
  }

  parts.push(Span { start, end: @end })
  parts
}

// Returns the spans in order, with those that overlap made into one.
pub fn merged(spans: [Span]) -> List<Span> {
  var joined = List<Span>()
  for span in spans.sorted_by(span => span.start) {
    if edit joined.last() is some(before) and span.start < before.end {
      before.end = max(before.end, span.end)
    } else {
      joined.push(span)
    }
  }

  joined
}

// Whether a step is in one of these spans, which are in order and don't overlap.
pub fn cover(spans: [Span], step: Size) -> Bool {
  spans.get(spans.partition_point(span => span.end <= step)) is some(span) and span.start <= step
}
