// Changing a travel time, which mustn't spoil anyone's round.
part of rota

// Fails if that would leave someone too little time to reach or leave a visit that isn't over.
pub fn Rota.set_travel(edit self, a: Place, b: Place, minutes: Minutes, now: Moment) {
  claim if succeeds and (old self).is_workable(now) { @is_workable(now) }

  // It's refused only if the table is full, or for a journey that there was time for until now.
  claim if fails {
    (fails :full) or (fails :unfit(name, id, _) and @spoils_journey((old self).routes, name, id))
  }

  old_time = @routes.time(a, b)
  @routes.set(a, b, minutes)
  if 1m * minutes > old_time {
    @check_journeys(a, b, old_time, now)
    if b != a { @check_journeys(b, a, old_time, now) }
  }
}

// The worker has another visit that fitted with this one by the old times, and no longer does.
spec fn Rota.spoils_journey(self, before: Routes, name: WorkerId, id: VisitId) -> Bool {
  @cover_of(id) == :by(name) and @visit_of(id) is some(visit) and any other_id: VisitId {
    @cover_of(other_id) == :by(name)
      and @visit_of(other_id) is some(other)
      and before.allows_both(visit, other)
      and not @routes.allows_both(visit, other)
  }
}

// Fails if a visit at `here` that isn't over now clashes with one at `there`, unless they were too
// close for `old_time` as well.
fn Rota.check_journeys(self, here: Place, there: Place, old_time: Duration, now: Moment) {
  claim if succeeds {
    every id: VisitId {
      every other_id: VisitId {
        if @visit_of(id)?.span.end is some(end) and end > now {
          not @lacks_time(id, other_id, here, there, old_time)
        }
      }
    }
  }

  claim if fails {
    fails :unfit(name, id, _)
      and @cover_of(id) == :by(name)
      and any other_id: VisitId { @lacks_time(id, other_id, here, there, old_time) }
  }

  for id in @unfinished_at(here, now) {
    some(:by(name)) = @bookings.get(id)?.cover else panic("the index has only covered visits")
    visit = @listed(id)
    fitted = @round_near(name, visit.span)
      .filter(other => other.place == there and visit.span.distance(other.span) >= old_time)
    clashes = @routes.clashes(visit, fitted)
    if not clashes.is_empty() { fail Rejection.unfit(name, id, :clashes(clashes)) }
  }
}

// One worker has both visits, at these places, and they clash though they're `old_time` apart.
spec fn Rota.lacks_time(
  self,
  id: VisitId,
  other_id: VisitId,
  here: Place,
  there: Place,
  old_time: Duration,
) -> Bool {
  id != other_id
    and @worker_of(id) is some(name)
    and @worker_of(other_id) == name
    and @visit_of(id) is some(visit)
    and @visit_of(other_id) is some(other)
    and visit.place == here
    and other.place == there
    and visit.span.distance(other.span) >= old_time
    and not @routes.allows_both(visit, other)
}

// Returns the covered visits at a place that end after `now`.
fn Rota.unfinished_at(self, place: Place, now: Moment) -> List<VisitId> {
  claim every id: VisitId {
    if @bookings.row(id) is some(booking)
        and booking.cover is :by(_)
        and booking.place == place
        and booking.span.end > now {
      result.has(id)
    }
  }

  claim every id in result { @visit_of(id)?.place == place }

  @bookings.all_by(it => it.place).under(place).after((place, now)).keys()
}
