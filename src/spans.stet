// Stretches of time, and sets of them.

// A span includes its start but not its end, so one can begin as another ends.
pub data Span { start: Moment, end: Moment } where start < end

pub spec fn Span.has(self, moment: Moment) -> Bool { @start <= moment < @end }

pub fn Span.length(self) -> Duration { @end - @start }

pub fn Span.starting_at(self, start: Moment) -> Span {
  require start + @length() - start == @length()  // Moments stop at about the year 20,000.

  Span { start, end: start + @length() }
}

pub fn Span.overlaps(self, other: Span) -> Bool { @start < other.end and other.start < @end }

pub fn Span.contains(self, other: Span) -> Bool { @start <= other.start and other.end <= @end }

// The time between the two, which is negative if they overlap.
pub fn Span.distance(self, other: Span) -> Duration { max(other.start - @end, @start - other.end) }

// The smallest span that contains both.
pub fn Span.joined(self, other: Span) -> Span {
  Span { start: min(@start, other.start), end: max(@end, other.end) }
}

// A set of times. `add` joins spans that touch, so a visit can run from one shift into the next.
pub data Hours { spans: List<Span> = [] }

pub spec fn Hours.has(self, moment: Moment) -> Bool {
  any each in @spans { each.has(moment) }
}

// No two of the spans overlap or touch.
pub spec fn Hours.is_joined_up(self) -> Bool {
  every a in @spans {
    every b in @spans { a == b or a.end < b.start or b.end < a.start }
  }
}

pub fn Hours.contains(self, span: Span) -> Bool {
  spec has_all = every moment: Moment {
    if span.has(moment) { @has(moment) }
  }

  claim if result { has_all }
  claim if has_all and @is_joined_up() { result }

  @spans.any(each => each.contains(span))
}

pub fn Hours.overlaps(self, span: Span) -> Bool {
  claim result == any moment: Moment { span.has(moment) and @has(moment) }

  @spans.any(each => each.overlaps(span))
}

// Keeps just the spans that overlap `span`.
pub fn Hours.during(self, span: Span) -> Hours {
  Hours { spans: @spans.filter(each => each.overlaps(span)) }
}

pub fn Hours.add(edit self, span: Span) {
  claim every moment: Moment { @has(moment) == ((old self).has(moment) or span.has(moment)) }
  claim if (old self).is_joined_up() { @is_joined_up() }
  claim every was in (old self).spans { @spans.any(each => each.contains(was)) }

  var joined = span, apart = List<Span>()
  for each in @spans {
    invariant joined.contains(span)

    invariant every kept in apart {
      @spans.has(kept) and (kept.end < span.start or span.end < kept.start)
    }

    invariant if @is_joined_up() {
      every other in @spans {
        if other.end < span.start or span.end < other.start {
          other.end < joined.start or joined.end < other.start
        }
      }
    }

    if each.end < span.start or span.end < each.start {
      apart.push(each)
    } else {
      joined = joined.joined(each)
    }
  }

  apart.push(joined)
  @spans = apart
}

pub fn Hours.remove(edit self, span: Span) {
  claim every moment: Moment {
    @has(moment) == ((old self).has(moment) and not span.has(moment))
  }

  claim if (old self).is_joined_up() { @is_joined_up() }

  var left = List<Span>()
  for each in @spans {
    invariant every kept in left {
      any whole in @spans {
        (kept.start == whole.start and kept.end == min(whole.end, span.start))
          or (kept.start == max(whole.start, span.end) and kept.end == whole.end)
      }
    }

    if each.start < span.start {
      left.push(Span { start: each.start, end: min(each.end, span.start) })
    }

    if span.end < each.end {
      left.push(Span { start: max(each.start, span.end), end: each.end })
    }
  }

  @spans = left
}
