// Travel times, and the rule that says whether one person can make two visits.
import server/store
import ./names { Place }
import ./rejection { Rejection }
import ./visits { Clash, ClashKind, Visit }

const max_routes = 1_000_000
const max_minutes = 240

// No journey takes longer, so visits that are this far apart never clash.
pub const max_travel: Duration = 1m * max_minutes

pub type Minutes = Int where 0 <= it <= max_minutes

pub type Routes {
  // Without `max_history`, the table wouldn't count its edits, which `version` needs.
  minutes: store.Table<(Place, Place), Minutes> = store.Table(max_rows: max_routes, max_history: 1),
}

pub Routes is store.Tables

pub fn Routes.new() -> Routes { Routes {} }

// Differs after each change to a travel time, so that a call notices one during its search.
pub fn Routes.version(self) -> Int { @minutes.watch_position() }

// A route takes as long in either direction, so it has one row.
fn key(a: Place, b: Place) -> (Place, Place) {
  if a <= b { (a, b) } else { (b, a) }
}

pub fn Routes.set(edit self, a: Place, b: Place, minutes: Minutes) {
  claim if succeeds { @time(a, b) == 1m * minutes and @time(b, a) == 1m * minutes }

  if not @minutes.has(key(a, b)) and @minutes.size() >= max_routes { fail Rejection.full }
  @minutes.put(key(a, b), minutes)
}

// Staying in one place takes no time, unless it has been given one, as a whole district might be.
fn Routes.known_time(self, from: Place, to: Place) -> Duration? {
  if @minutes.get(key(from, to)) is some(minutes) { return 1m * minutes }
  if from == to { 0s } else { none }
}

// The time to allow for a journey. One that isn't known could be as long as any.
pub fn Routes.time(self, from: Place, to: Place) -> Duration {
  spec is_given = @minutes.row((from, to)) is not none or @minutes.row((to, from)) is not none
  claim if from != to and not is_given { result == 4h }

  @known_time(from, to) else max_travel
}

// Whether someone who makes the visit `first` can be at `second` when it starts.
spec fn Routes.reaches(self, first: Visit, second: Visit) -> Bool {
  second.span.start - first.span.end >= @time(first.place, second.place)
}

pub spec fn Routes.allows_both(self, a: Visit, b: Visit) -> Bool {
  @reaches(a, b) or @reaches(b, a)
}

pub fn Routes.clash(self, a: Visit, b: Visit) -> ClashKind? {
  claim (result is none) == @allows_both(a, b)

  // Whatever the travel times are, nobody is expected in two places at once.
  claim if result is none { a.span.end <= b.span.start or b.span.end <= a.span.start }

  if a.span.overlaps(b.span) { return :overlap }
  if a.span.start < b.span.start { @travel_clash(a, b) } else { @travel_clash(b, a) }
}

fn Routes.travel_clash(self, first: Visit, second: Visit) -> ClashKind? {
  free = second.span.start - first.span.end
  if free >= max_travel { return none }
  needed = @known_time(first.place, second.place) else return :no_route
  if free < needed { :travel } else { none }
}

// Returns the visits in a worker's round that are in the way of `visit`. It looks at all of them,
// and not just the two next to it, so that a round still works when any of its visits is taken out.
pub fn Routes.clashes(self, visit: Visit, round: [Visit]) -> List<Clash> {
  claim result.is_empty()
    == every other in round { other.id == visit.id or @allows_both(visit, other) }

  claim every clash in result {
    round.has(clash.visit) and clash.visit.id != visit.id and not @allows_both(visit, clash.visit)
  }

  claim every other in round {
    other.id == visit.id or @allows_both(visit, other) or result.any(clash => clash.visit == other)
  }

  var found = List<Clash>()
  for other in round {
    if other.id != visit.id and @clash(visit, other) is some(kind) {
      found.push(Clash { visit: other, kind })
    }
  }

  found
}
