// A visit that needs a worker, and the starts at which it can be offered.
import ./spans { Span }
import ./visits { Visit }
import ./windows { Window }

// A client needs this long to be told of a new start.
const min_notice = 15m

pub data Opening { visit: Visit, window: Window? }

// It's the present start and still to come, or a whole minute in the window that's far enough away.
pub spec fn Opening.is_open_at(self, start: Moment, now: Moment) -> Bool {
  (start == @visit.span.start and now < start)
    or (@window is some(window)
      and window.earliest <= start <= window.latest
      and is_whole_minute(start)
      and now + 15m <= start)
}

spec fn is_whole_minute(moment: Moment) -> Bool { moment.round_up(1m) == moment }

// It's this visit, at a start that its client accepts.
pub spec fn Opening.includes(self, visit: Visit) -> Bool {
  visit.is_same_job(@visit)
    and (visit.span.start == @visit.span.start
      or (@window is some(window) and window.earliest <= visit.span.start <= window.latest))
}

// Whether every start that its client accepts has come.
pub fn Opening.has_lapsed(self, now: Moment) -> Bool {
  @visit.has_begun(now) and (@window?.latest else now) <= now
}

// All the time that the visit could take up, wherever in its window it starts.
pub fn Opening.reach(self) -> Span {
  claim every visit: Visit {
    if @includes(visit) { result.contains(visit.span) }
  }

  span = @visit.span
  window = @window else return span
  Span {
    start: min(span.start, window.earliest),
    end: max(span.end, window.latest + span.length()),
  }
}

pub fn Opening.starts(self, now: Moment) -> Starts {
  claim result.present == @visit.span.start
  claim every start: Moment { result.has(start) == @is_open_at(start, now) }

  present = @visit.span.start
  window = @window else Window { earliest: present, latest: present }
  first = max(window.earliest, now + min_notice).round_up(1m)
  Starts {
    present,
    has_present: now < present,
    first,
    earlier: min(present, window.latest).round_down(1m),
    later: max(present.round_up(1m), first),
    last: window.latest,
  }
}

// The starts between these two, but neither of them.
pub data Between { after: Moment, before: Moment }

pub spec fn Between.has(self, start: Moment) -> Bool { @after < start < @before }

pub fn Between.shared_with(self, other: Between) -> Between {
  Between { after: max(@after, other.after), before: min(@before, other.before) }
}

// The open starts that are left to try, working outward from the present one. Apart from that,
// they're the whole minutes from `first` to `earlier`, and from `later` to `last`.
pub type Starts {
  pub readonly present: Moment,
  has_present: Bool,
  first: Moment,
  earlier: Moment,
  later: Moment,
  last: Moment,
}
  claim @earlier <= @present <= @later
  claim is_whole_minute(@first) and is_whole_minute(@later)
  claim @earlier < @first or is_whole_minute(@earlier)

pub spec fn Starts.has(self, start: Moment) -> Bool {
  (@has_present and start == @present)
    or (is_whole_minute(start) and (@first <= start <= @earlier or @later <= start <= @last))
}

// Whether `a` is nearer the present start than `b`, or as near and no later.
pub spec fn is_as_near(a: Moment, b: Moment, present: Moment) -> Bool {
  to_a = (a - present).abs()
  to_b = (b - present).abs()
  to_a < to_b or (to_a == to_b and a <= b)
}

pub fn Starts.nearest(self) -> Moment? {
  claim if result is some(start) { @has(start) }
  claim every other: Moment {
    if @has(other) { result is some(start) and is_as_near(start, other, @present) }
  }

  if @has_present { return @present }
  if @later > @last {
    return if @earlier < @first { none } else { @earlier }
  }

  if @earlier < @first or @later - @present < @present - @earlier { @later } else { @earlier }
}

// If the nearest start is in `blocked`, so that it doesn't work, this moves on past all that are.
pub fn Starts.skip(edit self, blocked: Between) {
  claim @present == old @present
  claim every start: Moment {
    if @has(start) { (old self).has(start) }
  }

  claim every start: Moment {
    if (old self).has(start) { @has(start) or blocked.has(start) }
  }

  if blocked.after < @present < blocked.before { @has_present = false }
  if blocked.after < @earlier < blocked.before { @earlier = blocked.after.round_down(1m) }
  if blocked.after < @later < blocked.before { @later = blocked.before.round_up(1m) }
}
