// Sickness, which takes visits from a worker, and recovery, which gives them back. In between, a
// visit is said to be taken from that worker.
part of rota

// The worker whose sickness took the visit, unless it has had a worker since or they've left. A
// booking's field of this name isn't cleared when they leave.
pub spec fn Rota.taken_from(self, id: VisitId) -> WorkerId? {
  hire = try (try @bookings.row(id)).taken_from
  if @hire_of(hire.name) == hire { hire.name } else { none }
}

// Only an uncovered visit has a `taken_from`, and the next hire's number is unused.
pub spec fn Rota.has_valid_taken_from(self) -> Bool {
  are_counted = every name: WorkerId {
    if @workers.row(name) is some(worker) { worker.hire_number <= @workers_hired }
  }

  are_counted and every id: VisitId {
    if @bookings.row(id) is some(booking) and booking.taken_from is some(hire) {
      booking.cover is not :by(_) and hire.number <= @workers_hired
    }
  }
}

// A visit only comes to be taken from a worker as their sickness uncovers it. It then stays so
// for exactly as long as it's uncovered and they're both in the rota.
pub spec fn Rota.tracks_taken_from(self, before: Rota, now: Moment) -> Bool {
  every id: VisitId {
    if before.taken_from(id) is some(name) {
      is_kept =
        @visit_of(id) is not none and @worker_of(id) is none and @workers.row(name) is not none
      @taken_from(id) == if is_kept { some(name) } else { none }
    } else if @taken_from(id) is some(name) {
      before.worker_of(id) == name
        and before.visit_of(id) is some(visit)
        and @is_taken_by_sickness(name, visit, now)
    }
  }
}

// ## Falling sick

// Takes from the worker each visit that overlaps `span` and isn't over, and returns those.
pub fn Rota.report_sick(edit self, name: WorkerId, span: Span, now: Moment) -> List<Visit> {
  claim if succeeds and (old self).is_workable(now) { @is_workable(now) }
  claim @revives_no_call(old self)
  claim never fails :unfit(_, _, _)

  // It uncovers that worker's visits during the sickness that aren't over, marks them as taken
  // from the worker, lists just those, and changes no other.
  spec taken_from = (old self).hire_of(name)
  claim if succeeds {
    every id: VisitId {
      if (old self).bookings.row(id) is some(was)
          and was.cover == :by(name)
          and was.span.start < span.end
          and span.start < was.span.end
          and now < was.span.end {
        @bookings.row(id) == Booking { ..was, cover: :uncovered, taken_from }
          and result.has(was.visit(id))
      } else {
        @bookings.row(id) == (old self).bookings.row(id) and not result.any(visit => visit.id == id)
      }
    }
  }

  claim if succeeds {
    every visit in result { @is_taken_by_sickness(name, visit, now) }
  }

  var worker = @worker(name)
  spec before = worker
  worker.sick.add(span)
  prove every visit: Visit {
    if before.suits(visit) and not visit.span.overlaps(span) { worker.suits(visit) }
  }

  hire = worker.hire(name)
  missed = @round(name, span).filter(visit => now < visit.span.end)
  for done, visit in missed {
    invariant every id: VisitId {
      if (any i in 0..done { missed[i].id == id }) and (old self).bookings.row(id) is some(was) {
        @bookings.row(id) == Booking { ..was, cover: :uncovered, taken_from }
      } else {
        @bookings.row(id) == (old self).bookings.row(id)
      }
    }

    @bookings.put(visit.id, Booking { ..@booking(visit.id), cover: :uncovered, taken_from: hire })
  }

  // Any visit that they keep during the sickness is over, so it can't be a reason to refuse.
  prove every id: VisitId {
    if @cover_of(id) == :by(name) and @visit_of(id) is some(kept) and kept.span.overlaps(span) {
      kept.span.end <= now
    }
  }

  @put_worker(name, worker, now)
  prove every visit in missed {
    first = max(visit.span.start, span.start)
    visit.span.has(first) and span.has(first) and worker.sick.has(first) and @is_sick(name, first)
  }

  missed
}

// ## Getting well

// Takes the sickness off, and returns the visits that go back to the worker. It fails if there are
// more than `max_count` of those.
pub fn Rota.report_well(
  edit self,
  name: WorkerId,
  span: Span,
  now: Moment,
  max_count: Int,
) -> List<Visit> {
  claim never fails :unfit(_, _, _)

  var worker = @worker(name)
  worker.sick.remove(span)
  @put_worker(name, worker, now)
  @give_back(name, span, now, max_count)
}

// The visit was taken from this worker, overlaps `span` and hasn't begun.
pub spec fn Rota.is_due_back(self, id: VisitId, name: WorkerId, span: Span, now: Moment) -> Bool {
  @taken_from(id) == name
    and @visit_of(id) is some(visit)
    and visit.span.start < span.end
    and span.start < visit.span.end
    and now < visit.span.start
}

// Gives the worker each visit that sickness took from them, if it overlaps `span`, hasn't begun and
// is one that they can make. Returns those in order, and fails as soon as there are too many.
fn Rota.give_back(
  edit self,
  name: WorkerId,
  span: Span,
  now: Moment,
  max_count: Int,
) -> List<Visit> {
  claim if succeeds { @is_as_workable_as(old self) }
  claim never fails :unfit(_, _, _)

  // It changes just the visits that it returns, and those only by giving them to the worker.
  claim if succeeds { @only_gives(old self, name, result) }
  claim if succeeds {
    every visit in result {
      (old self).is_due_back(visit.id, name, span, now) and @can_make(name, visit)
    }
  }

  // Any that's left behind is one that they can't make.
  claim if succeeds {
    every id: VisitId {
      if (old self).is_due_back(id, name, span, now) and @visit_of(id) is some(visit) {
        result.has(visit) or not @can_make(name, visit)
      }
    }
  }

  var returned = List<Visit>()
  taken = @visits_taken_from(name, span)
  for done, visit in taken {
    invariant @is_as_workable_as(old self)
    invariant @only_gives(old self, name, returned)
    invariant every given in returned {
      (old self).is_due_back(given.id, name, span, now) and @can_make(name, given)
    }

    invariant every i in 0..done {
      taken[i].span.start <= now or returned.has(taken[i]) or not @can_make(name, taken[i])
    }

    if visit.has_begun(now) or @obstacle(name, visit) is not none { continue }
    if returned.size >= max_count { fail Rejection.too_many }
    @assign(visit.id, name)
    returned.push(visit)
  }

  returned
}

// These visits were uncovered and are now the worker's, and nothing else has changed.
spec fn Rota.only_gives(self, before: Rota, name: WorkerId, given: [Visit]) -> Bool {
  were_uncovered = every visit in given {
    before.visit_of(visit.id) == visit and before.worker_of(visit.id) is none
  }

  were_uncovered and identical(self, Rota { ..before, bookings: @bookings }) and every id: VisitId {
    if before.bookings.row(id) is some(was) and given.has(was.visit(id)) {
      @bookings.row(id) == Booking { ..was, cover: :by(name), taken_from: none }
    } else {
      @bookings.row(id) == before.bookings.row(id)
    }
  }
}

// Returns the visits that overlap `span` and that sickness took from this worker, in the order that
// they start.
fn Rota.visits_taken_from(self, name: WorkerId, span: Span) -> List<Visit> {
  claim if succeeds {
    every id: VisitId {
      if @taken_from(id) == name and @visit_of(id) is some(visit) and visit.span.overlaps(span) {
        result.has(visit)
      }
    }
  }

  claim if succeeds {
    every visit in result {
      @taken_from(visit.id) == name and @visit_of(visit.id) == visit and visit.span.overlaps(span)
    }
  }

  hire = @worker(name).hire(name)
  ids = @ids_taken_from(name, span.start, span.end + max_visit_length)
  own = ids.filter(id => @bookings.get(id)?.taken_from == hire)
  found = own.map(id => @listed(id)).filter(visit => visit.span.overlaps(span))
  found.sorted_by(visit => visit.span.start)
}

// Some of these may have been taken from an earlier worker who had the same name.
fn Rota.ids_taken_from(self, name: WorkerId, first: Moment, last: Moment) -> List<VisitId> {
  claim every id: VisitId {
    if @bookings.row(id) is some(booking)
        and booking.taken_from is some(hire)
        and hire.name == name
        and first <= booking.span.end <= last {
      result.has(id)
    }
  }

  @bookings.all_by(it => it.taken_from).from((name, first)).through((name, last)).keys()
}
