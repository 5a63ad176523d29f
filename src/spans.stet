// Stretches of time, and sets of them.

// A span includes its start but not its end, so one can begin as another ends.
pub data Span { start: Moment, end: Moment } where start < end

pub fn Span.overlaps(self, other: Span) -> Bool { @start < other.end and other.start < @end }

pub fn Span.contains(self, other: Span) -> Bool { @start <= other.start and other.end <= @end }

// The smallest span that contains both.
pub fn Span.joined(self, other: Span) -> Span {
  Span { start: min(@start, other.start), end: max(@end, other.end) }
}

// A set of times. `add` joins spans that touch, so a visit can run from one shift into the next.
pub data Hours { spans: List<Span> = [] }

pub fn Hours.contains(self, span: Span) -> Bool { @spans.any(each => each.contains(span)) }

pub fn Hours.overlaps(self, span: Span) -> Bool { @spans.any(each => each.overlaps(span)) }

// Keeps just the spans that overlap `span`.
pub fn Hours.during(self, span: Span) -> Hours {
  Hours { spans: @spans.filter(each => each.overlaps(span)) }
}

pub fn Hours.add(edit self, span: Span) {
  var joined = span, apart = List<Span>()
  for each in @spans {
    if each.end < span.start or span.end < each.start {
      apart.push(each)
    } else {
      joined = joined.joined(each)
    }
  }

  apart.push(joined)
  @spans = apart
}

pub fn Hours.remove(edit self, span: Span) {
  var left = List<Span>()
  for each in @spans {
    if each.start < span.start {
      left.push(Span { start: each.start, end: min(each.end, span.start) })
    }

    if span.end < each.end {
      left.push(Span { start: max(each.start, span.end), end: each.end })
    }
  }

  @spans = left
}
