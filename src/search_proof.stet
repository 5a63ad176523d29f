// The terms in which each step of the search is described, to prove that the whole is right.
part of search

// ## Colleagues

// The copy gives the same answers as the rota would about the colleague taking `visit`.
spec fn Colleague.is_true_for(self, rota: Rota, visit: Visit) -> Bool {
  has_only_own = every own in @round {
    rota.cover_of(own.id) == :by(@name) and rota.visit_of(own.id) == own
  }

  has_each_clash = every id: VisitId {
    if rota.cover_of(id) == :by(@name) and rota.visit_of(id) is some(own) {
      rota.routes.allows_both(visit, own) or @round.has(own)
    }
  }

  rota.workers.row(@name) is some(worker)
    and @worker.suits(visit) == worker.suits(visit)
    and has_only_own
    and has_each_clash
}

// The copies are true, and leave out nobody who suits `visit`.
spec fn stand_for_all(colleagues: [Colleague], rota: Rota, visit: Visit) -> Bool {
  are_true = every colleague in colleagues { colleague.is_true_for(rota, visit) }
  are_true and every name: WorkerId {
    if rota.workers.row(name) is some(worker) and worker.suits(visit) {
      any colleague in colleagues { colleague.name == name }
    }
  }
}

// ## Leads

spec fn Search.allows(self, handover: Handover) -> Bool { @wishes.allows(handover, @rota, @now) }

// Whether this handover could come next in the lead.
spec fn Lead.may_add(self, next: Handover, search: Search) -> Bool {
  next.takes == @open
    and search.allows(next)
    and every earlier in @handovers { earlier.worker != next.worker }
}

// The open visit is in the rota and hasn't begun, and it's nobody's but the last colleague's.
spec fn Lead.is_open(self, search: Search) -> Bool {
  search.rota.visit_of(@open.id) == @open
    and search.now < @open.span.start
    and search.rota.worker_of(@open.id) == @handovers.last()?.worker
}

// It's the first `size` handovers of a chain for `gap`, and each of them could be asked for.
spec fn Lead.starts(self, gap: Visit, size: Int, search: Search) -> Bool {
  @handovers.size == size
    and @is_open(search)
    and (if size == 0 {
      @open == gap
    } else {
      @handovers[0].takes == gap and @handovers[size - 1].passes == @open
    })
    and (every i in 1..size { @handovers[i - 1].passes == @handovers[i].takes })
    and every handover in @handovers { search.allows(handover) }
}

// It's one of `leads`, with one more handover, which passes on its open visit.
spec fn Lead.follows_any(self, leads: [Lead], search: Search) -> Bool {
  @handovers.last() is some(last)
    and last.passes == @open
    and search.now < @open.span.start
    and any lead in leads {
      lead.may_add(last, search) and @handovers == lead.handovers + [last]
    }
}

// Each of `longer` follows one of `leads`, and there's one for each visit in `passed`.
spec fn are_grown_from(
  longer: [Lead],
  leads: [Lead],
  passed: Set<VisitId>,
  search: Search,
) -> Bool {
  (every grown in longer { grown.follows_any(leads, search) }) and every id in passed {
    any grown in longer { grown.open.id == id }
  }
}

// Whatever this worker could pass on, as the next in the lead, is among `passed`.
spec fn Lead.is_followed_through(
  self,
  name: WorkerId,
  passed: Set<VisitId>,
  search: Search,
) -> Bool {
  every next: Handover {
    if next.worker == name
        and @may_add(next, search)
        and next.passes is some(visit)
        and search.now < visit.span.start {
      passed.has(visit.id)
    }
  }
}

// The same, for every worker and each of the first `count` leads.
spec fn are_followed_through(
  leads: [Lead],
  count: Int,
  passed: Set<VisitId>,
  search: Search,
) -> Bool {
  every i, lead in leads {
    every name: WorkerId {
      if i < count { lead.is_followed_through(name, passed, search) }
    }
  }
}
