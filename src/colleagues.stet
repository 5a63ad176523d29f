// What one colleague could be offered, and at which start.
import ./chains { Handover }
import ./journeys { Journeys, PlaceNumber }
import ./names { Place, VisitId, WorkerId }
import ./openings { Between, Opening }
import ./routes { Routes }
import ./spans { Span }
import ./visits { Visit }
import ./windows { max_window_length }
import ./workers { Hire, Worker }

// When and where a visit is. A long search reads little else, so it's kept small and apart.
pub data Stop { span: Span, place: PlaceNumber }

// As much of a worker's row and round as one step of a search looks at.
pub data Colleague {
  name: WorkerId,
  worker: Worker,
  round: List<Visit>,
  stops: List<Stop>,       // one for each of those visits
  agreed: List<Handover>,  // what they've said yes to in this call, and could still do
}

// The stops match the round, if places are numbered as in this list.
pub spec fn Colleague.is_numbered_by(self, places: [Place]) -> Bool {
  @stops.size == @round.size and every i in 0..@round.size {
    @stops[i].span == @round[i].span
      and @stops[i].place < places.size
      and places[@stops[i].place] == @round[i].place
  }
}

// They suit the visit, and all that's in its way is the one that they pass on, which hasn't begun.
pub spec fn Colleague.could_make(self, handover: Handover, routes: Routes, now: Moment) -> Bool {
  Handover { hire, takes, passes } = handover
  has_room = every own in @round { routes.allows_both(takes, own) or passes == own }
  has_to_pass = if passes is some(own) {
    @round.has(own) and now < own.span.start and not routes.allows_both(takes, own)
  }

  hire == Hire { name: @name, number: @worker.hire_number }
    and @worker.suits(takes)
    and has_room
    and has_to_pass
}

// What a colleague may pass on, to make room for the visit that they take.
pub type Passing = nothing | any_but(read Set<VisitId>)

pub fn Passing.allows(self, passes: Visit?) -> Bool {
  match self {
    :nothing => passes is none
    :any_but(ids) => passes is some(visit) and not ids.has(visit.id)
  }
}

// What a search asks of each colleague in turn.
pub data Need { opening: read Opening, place: PlaceNumber, passing: Passing, now: Moment }

pub fn Need.new(opening: Opening, passing: Passing, edit journeys: Journeys, now: Moment) -> Need {
  claim result.is_numbered_by(journeys.places)
  claim result.opening == opening and identical(result.passing, passing) and result.now == now
  claim identical(journeys.routes, old journeys.routes)
  claim (old journeys.places).is_prefix_of(journeys.places)

  Need { opening, place: journeys.number(opening.visit.place), passing, now }
}

pub spec fn Need.is_numbered_by(self, places: [Place]) -> Bool {
  @place < places.size and places[@place] == @opening.visit.place
}

// The handover meets the need at an open start.
pub spec fn Colleague.meets(self, need: Need, handover: Handover, routes: Routes) -> Bool {
  handover.takes.is_same_job(need.opening.visit)
    and need.opening.is_open_at(handover.takes.span.start, need.now)
    and need.passing.allows(handover.passes)
    and @could_make(handover, routes, need.now)
}

// The handover meets the need at a start that they've agreed to.
pub spec fn Colleague.keeps(self, need: Need, handover: Handover) -> Bool {
  @agreed.has(handover)
    and handover.takes.id == need.opening.visit.id
    and need.passing.allows(handover.passes)
}

// Returns each part that the colleague could play in meeting the need. It's at the start that
// they've agreed to, or else at the nearest open one that works.
pub fn Colleague.offers(self, need: Need, edit journeys: Journeys) -> List<Handover> {
  spec routes = old journeys.routes
  spec is_ready = @is_numbered_by(old journeys.places) and need.is_numbered_by(old journeys.places)
  claim identical(journeys.routes, routes) and journeys.places == old journeys.places
  claim if is_ready {
    every offer in result { @meets(need, offer, routes) or @keeps(need, offer) }
  }

  claim if is_ready {
    every other: Handover {
      if @meets(need, other, routes) or @keeps(need, other) {
        any offer in result { offer.passes == other.passes }
      }
    }
  }

  fresh = @offers_at_open_starts(need, edit journeys)
  if @agreed.is_empty() { return fresh }
  kept =
    @agreed.filter(it => it.takes.id == need.opening.visit.id and need.passing.allows(it.passes))
  kept + fresh.filter(offer => not kept.any(it => it.passes == offer.passes))
}

// Whatever rules out one start rules out a stretch of them, so this takes about one step for each
// of the colleague's own visits, however wide the window is.
fn Colleague.offers_at_open_starts(self, need: Need, edit journeys: Journeys) -> List<Handover> {
  spec routes = old journeys.routes
  spec is_ready = @is_numbered_by(old journeys.places) and need.is_numbered_by(old journeys.places)
  claim identical(journeys.routes, routes) and journeys.places == old journeys.places
  claim if is_ready {
    every offer in result { @meets(need, offer, routes) }
  }

  claim if is_ready {
    every other: Handover {
      if @meets(need, other, routes) {
        any offer in result { offer.passes == other.passes }
      }
    }
  }

  Need { opening, place, passing, now } = need
  visit = opening.visit
  if not visit.skills.all(skill => @worker.skills.has(skill)) { return [] }
  var left = opening.starts(now), found = List<Handover>()
  while left.nearest() is some(start) {
    invariant every other: Moment {
      if left.has(other) { opening.is_open_at(other, now) }
    }

    invariant if is_ready {
      every offer in found { @meets(need, offer, routes) }
    }

    invariant if is_ready {
      every other: Handover {
        if @meets(need, other, routes) {
          left.has(other.takes.span.start) or any offer in found { offer.passes == other.passes }
        }
      }
    }

    stop = Stop { span: visit.span.starting_at(start), place }
    if @absence(stop.span) is some(blocked) {
      left.skip(blocked)
      continue
    }

    clash = @clash(stop, except: none, edit journeys) else {
      if passing is :nothing { return [@taking(visit, start, passes: none)] }
      left.skip(Between { after: start - 1us, before: start + 1us })
      continue
    }

    own = @round[clash.index]
    if passing is :any_but(ids) and not own.has_begun(now) and not ids.has(own.id) {
      if @clash(stop, except: own, edit journeys) is some(other) {
        left.skip(clash.blocked.shared_with(other.blocked))
        continue
      }

      found.push(@taking(visit, start, passes: own))
    }

    left.skip(clash.blocked)
  }

  found
}

fn Colleague.taking(self, visit: Visit, start: Moment, passes: Visit?) -> Handover {
  Handover { hire: @worker.hire(@name), takes: visit.starting_at(start), passes }
}

// If the colleague is sick or off during `span`, returns the starts around it that are no better.
fn Colleague.absence(self, span: Span) -> Between? {
  claim if result is none { @worker.shifts.spans.any(it => it.contains(span)) }
  claim if result is none { not @worker.sick.spans.any(it => it.overlaps(span)) }
  claim if result is some(blocked) {
    every visit: Visit {
      if visit.span.length() == span.length() and blocked.has(visit.span.start) {
        not @worker.suits(visit)
      }
    }
  }

  if @worker.sick.spans.first_where(it => it.overlaps(span)) is some(spell) {
    return Between { after: spell.start - span.length(), before: spell.end }
  }

  if @worker.shifts.contains(span) { return none }
  var after = span.start - max_window_length, before = span.start + max_window_length
  for shift in @worker.shifts.spans {
    if shift.start <= span.start {
      after = max(after, shift.end - span.length())
    } else {
      before = min(before, shift.start)
    }
  }

  Between { after, before }
}

// One of the colleague's own visits, by its place in their round, and the starts that it rules out.
data Blocker { index: Int, blocked: Between }

// The visit is at this stop's place, and lasts as long.
spec fn Stop.fits(self, visit: Visit, places: [Place]) -> Bool {
  @place < places.size and places[@place] == visit.place and visit.span.length() == @span.length()
}

// Finds a visit of their own, other than `except`, that would be in the way of this stop. It's
// nearly always one of the two on either side, so those are tried first.
fn Colleague.clash(self, stop: Stop, except: read Visit?, edit journeys: Journeys) -> Blocker? {
  spec routes = old journeys.routes
  spec places = old journeys.places
  claim identical(journeys.routes, routes) and journeys.places == places
  claim if result is some(found) { found.index < @round.size and except != @round[found.index] }
  claim if @is_numbered_by(places) and result is some(found) {
    every visit: Visit {
      if stop.fits(visit, places)
          and (visit.span == stop.span or found.blocked.has(visit.span.start)) {
        not routes.allows_both(visit, @round[found.index])
      }
    }
  }

  claim if @is_numbered_by(places) and result is none {
    every visit: Visit {
      every own in @round {
        if stop.fits(visit, places) and visit.span == stop.span {
          routes.allows_both(visit, own) or except == own
        }
      }
    }
  }

  prove every a: Visit {
    every b: Visit {
      routes.allows_both(a, b) == (a.span.distance(b.span) >= routes.time(a.place, b.place))
    }
  }

  previous = max(@stops.partition_point(own => own.span.start < stop.span.start) - 1, 0)
  for step in 0..@stops.size {
    invariant if @is_numbered_by(places) and stop.place < places.size {
      every i in 0..@round.size {
        is_done = if i >= previous { i < previous + step } else { i >= @round.size - step }
        if is_done {
          except == @round[i]
            or stop.span.distance(@round[i].span)
              >= routes.time(places[stop.place], @round[i].place)
        }
      }
    }

    index = if previous + step < @stops.size { previous + step } else { @stops.size - 1 - step }
    own = @stops[index]
    journey = journeys.time(stop.place, own.place)
    if stop.span.distance(own.span) < journey and except != @round[index] {
      after = own.span.start - journey - stop.span.length()
      return Blocker { index, blocked: Between { after, before: own.span.end + journey } }
    }
  }

  none
}
