// What one colleague could be offered, and at which start.
import ./chains { Handover }
import ./names { VisitId, WorkerId }
import ./openings { Between, Opening }
import ./routes { Routes }
import ./spans { Span }
import ./visits { Visit }
import ./windows { max_window_length }
import ./workers { Worker }

// As much of a worker's row and round as one step of a search looks at.
pub data Colleague {
  name: WorkerId,
  worker: Worker,
  round: List<Visit>,
  agreed: List<Handover>,  // what they've said yes to in this call, and could still do
}

// What a colleague may pass on, to make room for the visit that they take.
pub type Passing = nothing | any_but(read Set<VisitId>)

pub fn Passing.allows(self, passes: Visit?) -> Bool {
  match self {
    :nothing => passes is none
    :any_but(ids) => passes is some(visit) and not ids.has(visit.id)
  }
}

// Returns each part that the colleague could play in filling the opening. It's at the start that
// they've agreed to, or else at the nearest open one that works.
pub fn Colleague.offers(
  self,
  opening: Opening,
  passing: Passing,
  routes: Routes,
  now: Moment,
) -> List<Handover> {
  if not opening.visit.skills.all(skill => @worker.skills.has(skill)) { return [] }
  fresh = @offers_at_open_starts(opening, passing, routes, now)
  if @agreed.is_empty() { return fresh }
  kept = @agreed.filter(it => it.takes.id == opening.visit.id and passing.allows(it.passes))
  kept + fresh.filter(offer => not kept.any(it => it.passes == offer.passes))
}

// Whatever rules out one start rules out a stretch of them, so this takes about one step for each
// of the colleague's own visits, however wide the window is.
fn Colleague.offers_at_open_starts(
  self,
  opening: Opening,
  passing: Passing,
  routes: Routes,
  now: Moment,
) -> List<Handover> {
  visit = opening.visit
  var left = opening.starts(now), found = List<Handover>()
  while left.nearest() is some(start) {
    span = visit.span.starting_at(start)
    if @absence(span) is some(blocked) {
      left.skip(blocked)
      continue
    }

    clash = @clash(visit, span, except: none, routes) else {
      if passing is :nothing { return [@taking(visit, start, passes: none)] }
      left.skip(Between { after: start - 1m, before: start + 1m })
      continue
    }

    own = @round[clash.index]
    if passing is :any_but(ids) and not own.has_begun(now) and not ids.has(own.id) {
      if @clash(visit, span, except: own, routes) is some(other) {
        left.skip(clash.blocked.shared_with(other.blocked))
        continue
      }

      found.push(@taking(visit, start, passes: own))
    }

    left.skip(clash.blocked)
  }

  found
}

fn Colleague.taking(self, visit: Visit, start: Moment, passes: Visit?) -> Handover {
  Handover { worker: @name, takes: visit.starting_at(start), passes }
}

// If the colleague is sick or off during `span`, returns the starts around it that are no better.
fn Colleague.absence(self, span: Span) -> Between? {
  if @worker.sick.spans.first_where(it => it.overlaps(span)) is some(spell) {
    return Between { after: spell.start - span.length(), before: spell.end }
  }

  if @worker.shifts.contains(span) { return none }
  var after = span.start - max_window_length, before = span.start + max_window_length
  for shift in @worker.shifts.spans {
    if shift.start <= span.start {
      after = max(after, shift.end - span.length())
    } else {
      before = min(before, shift.start)
    }
  }

  Between { after, before }
}

// One of the colleague's own visits, by its place in their round, and the starts that it rules out.
data Blocker { index: Int, blocked: Between }

// Finds a visit of their own, other than `except`, that would be in the way of making `visit`
// during `span`. It's nearly always one of the two on either side, so those are tried first.
fn Colleague.clash(
  self,
  visit: Visit,
  span: Span,
  except: read Visit?,
  routes: Routes,
) -> Blocker? {
  previous = max(@round.partition_point(own => own.span.start < span.start) - 1, 0)
  for step in 0..@round.size {
    index = if previous + step < @round.size { previous + step } else { @round.size - 1 - step }
    own = @round[index]
    journey = routes.time(visit.place, own.place)
    if span.distance(own.span) < journey and except != own {
      after = own.span.start - journey - span.length()
      return Blocker { index, blocked: Between { after, before: own.span.end + journey } }
    }
  }

  none
}
