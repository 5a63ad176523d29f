// The rules on who keeps a visit and when, which state.stet has every change prove. Each compares
// the rota with how it was before the change, so it holds whichever request or call made that.
part of rota

// A visit keeps its place, length and skills for as long as it's in the rota.
pub spec fn Rota.alters_no_visit(self, before: Rota) -> Bool {
  every id: VisitId {
    if before.visit_of(id) is some(was) and @visit_of(id) is some(visit) { visit.is_same_job(was) }
  }
}

// A visit moves only within the window that it had, to a start that's still to come, and not once
// its worker has begun it. It moves by hand, or as a chain gives it to someone.
pub spec fn Rota.moves_no_visit_without_cause(self, before: Rota, now: Moment) -> Bool {
  every id: VisitId {
    if before.visit_of(id) is some(was) and @visit_of(id) is some(visit) and visit != was {
      before.window_of(id) is some(window)
        and window.earliest <= visit.span.start <= window.latest
        and now < visit.span.start
        and (before.worker_of(id) is none or now < was.span.start)
        and (@only_moves(before, id) or @changes_hands_in_chain(before, id))
    }
  }
}

// The change does nothing but move this visit.
spec fn Rota.only_moves(self, before: Rota, id: VisitId) -> Bool {
  @cover_of(id) == before.cover_of(id)
    and @window_of(id) == before.window_of(id)
    and @changes_only(before, id)
}

// The visit gets a new worker, as a visit that had a call is covered.
spec fn Rota.changes_hands_in_chain(self, before: Rota, id: VisitId) -> Bool {
  @worker_of(id) is some(name) and before.worker_of(id) != name and any gap: VisitId {
    before.cover_of(gap) is some(:sought(_)) and @worker_of(gap) is not none
  }
}

// Whoever is given a visit, or has one moved, can make it, even if it's over.
pub spec fn Rota.gives_only_what_fits(self, before: Rota) -> Bool {
  every id: VisitId {
    if @visit_of(id) is some(visit)
        and @worker_of(id) is some(name)
        and (before.worker_of(id) != name or before.visit_of(id) != visit) {
      @can_make(name, visit)
    }
  }
}

// A change that gives anyone a visit leaves every covered visit covered.
pub spec fn Rota.covers_without_uncovering(self, before: Rota) -> Bool {
  gives = any id: VisitId {
    @worker_of(id) is some(name) and before.worker_of(id) != name
  }

  if gives {
    every id: VisitId {
      if before.worker_of(id) is not none { @worker_of(id) is not none }
    }
  }
}

// There are just three ways for a worker to lose a visit.
pub spec fn Rota.takes_no_visit_without_cause(self, before: Rota, now: Moment) -> Bool {
  every id: VisitId {
    if before.visit_of(id) is some(visit)
        and before.worker_of(id) is some(name)
        and @worker_of(id) != name {
      @only_removes(before, id)
        or @is_taken_by_sickness(name, visit, now)
        or @is_passed_on(before, visit, now)
    }
  }
}

// The change releases or drops this visit, and does nothing else.
spec fn Rota.only_removes(self, before: Rota, id: VisitId) -> Bool {
  @worker_of(id) is none and @changes_only(before, id)
}

spec fn Rota.changes_only(self, before: Rota, id: VisitId) -> Bool {
  identical(self, Rota { ..before, bookings: @bookings }) and every other: VisitId {
    other == id or @bookings.row(other) == before.bookings.row(other)
  }
}

// The visit is left uncovered before it's over, and its worker is sick during it.
spec fn Rota.is_taken_by_sickness(self, name: WorkerId, visit: Visit, now: Moment) -> Bool {
  @cover_of(visit.id) == :uncovered
    and now < visit.span.end
    and any moment: Moment { visit.span.has(moment) and @is_sick(name, moment) }
}

// The visit goes to a colleague before it begins, as a visit that had a call is covered.
spec fn Rota.is_passed_on(self, before: Rota, visit: Visit, now: Moment) -> Bool {
  now < visit.span.start and @changes_hands_in_chain(before, visit.id)
}
