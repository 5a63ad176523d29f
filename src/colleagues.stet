// What one colleague could be offered, and at which start.
import ./chains { Handover }
import ./journeys { Journeys, PlaceNumber }
import ./names { VisitId, WorkerId }
import ./openings { Between, Opening }
import ./spans { Span }
import ./visits { Visit }
import ./windows { max_window_length }
import ./workers { Worker }

// When and where a visit is. A long search reads little else, so it's kept small and apart.
pub data Stop { span: Span, place: PlaceNumber }

// As much of a worker's row and round as one step of a search looks at.
pub data Colleague {
  name: WorkerId,
  worker: Worker,
  round: List<Visit>,
  stops: List<Stop>,       // one for each of those visits
  agreed: List<Handover>,  // what they've said yes to in this call, and could still do
}

// What a colleague may pass on, to make room for the visit that they take.
pub type Passing = nothing | any_but(read Set<VisitId>)

pub fn Passing.allows(self, passes: Visit?) -> Bool {
  match self {
    :nothing => passes is none
    :any_but(ids) => passes is some(visit) and not ids.has(visit.id)
  }
}

// What a search asks of each colleague in turn.
pub data Need { opening: read Opening, place: PlaceNumber, passing: Passing, now: Moment }

pub fn Need.new(opening: Opening, passing: Passing, edit journeys: Journeys, now: Moment) -> Need {
  Need { opening, place: journeys.number(opening.visit.place), passing, now }
}

// Returns each part that the colleague could play in meeting the need. It's at the start that
// they've agreed to, or else at the nearest open one that works.
pub fn Colleague.offers(self, need: Need, edit journeys: Journeys) -> List<Handover> {
  visit = need.opening.visit
  if not visit.skills.all(skill => @worker.skills.has(skill)) { return [] }
  fresh = @offers_at_open_starts(need, edit journeys)
  if @agreed.is_empty() { return fresh }
  kept = @agreed.filter(it => it.takes.id == visit.id and need.passing.allows(it.passes))
  kept + fresh.filter(offer => not kept.any(it => it.passes == offer.passes))
}

// Whatever rules out one start rules out a stretch of them, so this takes about one step for each
// of the colleague's own visits, however wide the window is.
fn Colleague.offers_at_open_starts(self, need: Need, edit journeys: Journeys) -> List<Handover> {
  Need { opening, place, passing, now } = need
  visit = opening.visit
  var left = opening.starts(now), found = List<Handover>()
  while left.nearest() is some(start) {
    stop = Stop { span: visit.span.starting_at(start), place }
    if @absence(stop.span) is some(blocked) {
      left.skip(blocked)
      continue
    }

    clash = @clash(stop, except: none, edit journeys) else {
      if passing is :nothing { return [@taking(visit, start, passes: none)] }
      left.skip(Between { after: start - 1m, before: start + 1m })
      continue
    }

    own = @round[clash.index]
    if passing is :any_but(ids) and not own.has_begun(now) and not ids.has(own.id) {
      if @clash(stop, except: own, edit journeys) is some(other) {
        left.skip(clash.blocked.shared_with(other.blocked))
        continue
      }

      found.push(@taking(visit, start, passes: own))
    }

    left.skip(clash.blocked)
  }

  found
}

fn Colleague.taking(self, visit: Visit, start: Moment, passes: Visit?) -> Handover {
  Handover { worker: @name, takes: visit.starting_at(start), passes }
}

// If the colleague is sick or off during `span`, returns the starts around it that are no better.
fn Colleague.absence(self, span: Span) -> Between? {
  if @worker.sick.spans.first_where(it => it.overlaps(span)) is some(spell) {
    return Between { after: spell.start - span.length(), before: spell.end }
  }

  if @worker.shifts.contains(span) { return none }
  var after = span.start - max_window_length, before = span.start + max_window_length
  for shift in @worker.shifts.spans {
    if shift.start <= span.start {
      after = max(after, shift.end - span.length())
    } else {
      before = min(before, shift.start)
    }
  }

  Between { after, before }
}

// One of the colleague's own visits, by its place in their round, and the starts that it rules out.
data Blocker { index: Int, blocked: Between }

// Finds a visit of their own, other than `except`, that would be in the way of this stop. It's
// nearly always one of the two on either side, so those are tried first.
fn Colleague.clash(self, stop: Stop, except: read Visit?, edit journeys: Journeys) -> Blocker? {
  previous = max(@stops.partition_point(own => own.span.start < stop.span.start) - 1, 0)
  for step in 0..@stops.size {
    index = if previous + step < @stops.size { previous + step } else { @stops.size - 1 - step }
    own = @stops[index]
    journey = journeys.time(stop.place, own.place)
    if stop.span.distance(own.span) < journey and except != @round[index] {
      after = own.span.start - journey - stop.span.length()
      return Blocker { index, blocked: Between { after, before: own.span.end + journey } }
    }
  }

  none
}
