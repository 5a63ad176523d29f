// The terms in which each step of the search is described, to prove that the whole is right.
part of search

// ## Colleagues

// The copy gives the same answers as the rota would about any visit during `span`.
spec fn Search.is_true_copy(self, colleague: Colleague, span: Span) -> Bool {
  Colleague { name, round, .. } = colleague
  has_only_own = every own in round {
    @rota.cover_of(own.id) == :by(name) and @rota.visit_of(own.id) == own
  }

  has_each_near = every id: VisitId {
    if @rota.cover_of(id) == :by(name)
        and @rota.visit_of(id) is some(own)
        and span.distance(own.span) < max_travel {
      round.has(own)
    }
  }

  has_agreed = every handover: Handover {
    colleague.agreed.has(handover)
      == (@wishes.agreed.has(handover)
        and handover.hire.name == name
        and @rota.allows(handover, @now))
  }

  @rota.workers.row(name) is some(worker)
    and colleague.worker.hire_number == worker.hire_number
    and has_only_own
    and has_each_near
    and has_agreed
    and every visit: Visit {
      if span.contains(visit.span) { colleague.worker.suits(visit) == worker.suits(visit) }
    }
}

// Someone has a shift during `span`.
spec fn Search.is_at_work(self, name: WorkerId, span: Span) -> Bool {
  @rota.workers.row(name) is some(worker)
    and any shift in worker.shifts.spans { shift.overlaps(span) }
}

// The copies are true, and leave out nobody who is at work during `span`.
spec fn Search.stand_for_all(self, colleagues: [Colleague], span: Span, places: [Place]) -> Bool {
  are_true = every colleague in colleagues {
    @is_true_copy(colleague, span) and colleague.is_numbered_by(places)
  }

  are_true and every name: WorkerId {
    if @is_at_work(name, span) {
      any colleague in colleagues { colleague.name == name }
    }
  }
}

// The opening is as the rota has it.
spec fn Search.has(self, opening: Opening) -> Bool {
  @rota.visit_of(opening.visit.id) == opening.visit
    and @rota.window_of(opening.visit.id) == opening.window
}

// The handover fills the opening, and could be asked for unless it has been refused.
spec fn Search.could_ask(self, handover: Handover, opening: Opening, passing: Passing) -> Bool {
  handover.takes.id == opening.visit.id
    and passing.allows(handover.passes)
    and @rota.allows(handover, @now)
    and (opening.is_open_at(handover.takes.span.start, @now) or @wishes.agreed.has(handover))
}

// A true copy can offer just what the rota would allow.
proof fn a_copy_answers_for_the_rota(search: Search, colleague: Colleague, need: Need, span: Span) {
  (rota, now) = (search.rota, search.now)
  claim if search.is_true_copy(colleague, span)
      and search.has(need.opening)
      and span.contains(need.opening.reach())
      and need.now == now
      and rota.worker_of(need.opening.visit.id) != colleague.name {
    every handover: Handover {
      (colleague.meets(need, handover, rota.routes) or colleague.keeps(need, handover))
        == (handover.hire.name == colleague.name
          and search.could_ask(handover, need.opening, need.passing))
    }
  }
}

// ## Leads

spec fn Search.allows(self, handover: Handover) -> Bool { @wishes.allows(handover, @rota, @now) }

// Whether this handover could come next in the lead.
spec fn Lead.may_add(self, next: Handover, search: Search) -> Bool {
  next.takes.id == @open.visit.id and search.allows(next) and not @has(next.hire.name)
}

// The open visit is as the rota has it, and it's nobody's but the last colleague's.
spec fn Lead.is_open(self, search: Search) -> Bool {
  search.has(@open) and search.rota.worker_of(@open.visit.id) == @handovers.last()?.hire.name
}

// It's the first `size` handovers of a chain for `gap`, and each of them could be asked for.
spec fn Lead.starts(self, gap: Visit, size: Int, search: Search) -> Bool {
  @handovers.size == size
    and @is_open(search)
    and (if size == 0 {
      @open.visit == gap
    } else {
      @handovers[0].takes.id == gap.id and @handovers[size - 1].passes == @open.visit
    })
    and (every i in 1..size { @handovers[i - 1].passes?.id == @handovers[i].takes.id })
    and every handover in @handovers { search.allows(handover) }
}

// The copies and the travel times are all that it needs to find what could come next.
spec fn Lead.is_ready(self, colleagues: [Colleague], search: Search, journeys: Journeys) -> Bool {
  @is_open(search)
    and identical(journeys.routes, search.rota.routes)
    and search.stand_for_all(colleagues, @open.reach(), journeys.places)
}

// It's `lead` with one more handover, which passes on its open visit.
spec fn Lead.follows(self, lead: Lead, search: Search) -> Bool {
  @handovers.last() is some(last)
    and last.passes == @open.visit
    and @is_open(search)
    and lead.may_add(last, search)
    and @handovers == lead.handovers + [last]
}

spec fn Lead.follows_any(self, leads: [Lead], search: Search) -> Bool {
  any lead in leads { @follows(lead, search) }
}

// The handover could be the next but one after a lead of this size, as far as the rota can tell.
spec fn Search.could_follow(self, later: Handover, size: Int) -> Bool {
  @allows(later)
    and @rota.worker_of(later.takes.id) != later.hire.name
    and (size == 0 or later.passes is none)
}

spec fn any_may_add(leads: [Lead], next: Handover, search: Search) -> Bool {
  any lead in leads { lead.may_add(next, search) }
}

// Whatever could follow `next` in this lead could also come next in one of `longer`.
spec fn Lead.is_followed_through(self, next: Handover, longer: [Lead], search: Search) -> Bool {
  every later: Handover {
    if next.passes?.id == later.takes.id
        and search.could_follow(later, @handovers.size)
        and not @has(later.hire.name) {
      any_may_add(longer, later, search)
    }
  }
}

// Whoever could take one of these visits could do so in one of `longer`.
spec fn are_settled(ids: Set<VisitId>, size: Int, longer: [Lead], search: Search) -> Bool {
  every later: Handover {
    if ids.has(later.takes.id) and search.could_follow(later, size) {
      any_may_add(longer, later, search)
    }
  }
}
