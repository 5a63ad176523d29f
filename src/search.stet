// Looks for a shortest chain that covers a visit. It only proposes one, and the rota checks a chain
// again as it takes effect.
part search_proof

import ./chains { Chain, Handover }
import ./names { VisitId, WorkerId }
import ./rota { Rota }
import ./routes { Routes }
import ./spans { Span }
import ./visits { Visit }
import ./workers { Worker }

const max_chain_size = 3

// Who mustn't be asked for what, and whom to ask first.
pub data Wishes {
  refused: Set<(WorkerId, VisitId)> = Set(),
  willing: Set<WorkerId> = Set(),  // They have agreed to something for this gap already.
  busy: Set<WorkerId> = Set(),     // They're being asked about another gap.
}

// The rota allows this handover, and its worker hasn't refused that visit.
pub spec fn Wishes.allows(self, handover: Handover, rota: Rota, now: Moment) -> Bool {
  rota.allows(handover, now) and not @refused.has((handover.worker, handover.takes.id))
}

// The chain is as short as NOTES.md says, covers `gap`, and could take effect if all in it agreed.
pub spec fn is_worth_trying(
  chain: Chain,
  rota: Rota,
  gap: Visit,
  wishes: Wishes,
  now: Moment,
) -> Bool {
  chain.handovers.size <= 3
    and chain.handovers[0].takes == gap
    and every handover in chain.handovers { wishes.allows(handover, rota, now) }
}

// What stays the same throughout one search.
data Search { rota: read Rota, wishes: read Wishes, now: Moment }

// The start of a chain, which still needs someone to take `open`.
data Lead { handovers: List<Handover>, open: Visit }

// As much of a worker's row and round as one step of the search looks at.
data Colleague { name: WorkerId, worker: Worker, round: List<Visit> }

pub fn find_chain(rota: Rota, gap: Visit, wishes: Wishes, now: Moment) -> Chain? {
  spec is_gap = rota.visit_of(gap.id) == gap and rota.worker_of(gap.id) is none
  claim if is_gap and result is some(found) { is_worth_trying(found, rota, gap, wishes, now) }

  // If any chain is worth trying, it finds one that's no longer.
  claim every chain: Chain {
    if is_gap and is_worth_trying(chain, rota, gap, wishes, now) {
      result is some(found) and found.handovers.size <= chain.handovers.size
    }
  }

  if gap.has_begun(now) { return none }
  search = Search { rota, wishes, now }
  var leads: List<Lead> = [Lead { handovers: [], open: gap }]
  for size in 1..=max_chain_size {
    invariant if is_gap {
      every lead in leads { lead.starts(gap, size - 1, search) }
    }

    invariant every chain: Chain {
      if is_gap and is_worth_trying(chain, rota, gap, wishes, now) {
        chain.handovers.size >= size
          and any lead in leads { lead.open == chain.handovers[size - 1].takes }
      }
    }

    if leads.is_empty() { break }
    colleagues = colleagues_during(rota, span_of(leads), wishes)
    prove every lead in leads { stand_for_all(colleagues, rota, lead.open) }
    prove every chain: Chain {
      every lead in leads {
        if is_gap
            and is_worth_trying(chain, rota, gap, wishes, now)
            and lead.open == chain.handovers[size - 1].takes {
          lead.may_add(chain.handovers[size - 1], search)
        }
      }
    }

    if finish_any(leads, colleagues, search) is some(chain) { return chain }
    if size < max_chain_size { leads = extend_all(leads, colleagues, search) }
  }

  none
}

fn span_of(leads: [Lead]) -> Span {
  claim every lead in leads { result.contains(lead.open.span) }

  var span: Span = leads[0].open.span
  for lead in leads { span = span.joined(lead.open.span) }
  span
}

// Returns those who have a shift during `span`, in the order that they're to be asked.
fn colleagues_during(rota: Rota, span: Span, wishes: Wishes) -> List<Colleague> {
  claim every visit: Visit {
    if span.contains(visit.span) { stand_for_all(result, rota, visit) }
  }

  var found = List<Colleague>()
  for row in rota.workers.all() {
    invariant every visit: Visit {
      every colleague in found {
        if span.contains(visit.span) { colleague.is_true_for(rota, visit) }
      }
    }

    invariant every who: WorkerId {
      if rota.workers.row(who) is some(saved)
          and saved.shifts.spans.any(shift => shift.overlaps(span)) {
        found.any(it => it.name == who) or _rest.rows_left().has(who)
      }
    }

    name = row.key()
    worker = row.value().during(span)
    if worker.shifts.overlaps(span) {
      found.push(Colleague { name, worker, round: rota.round_near(name, span) })
    }
  }

  // The sort is stable, so ties go by name.
  found.sort_by(it => (not wishes.willing.has(it.name), wishes.busy.has(it.name), it.round.size))
  found
}

// Looks for someone who can take a lead's visit and keep all of their own.
fn finish_any(leads: [Lead], colleagues: [Colleague], search: Search) -> Chain? {
  spec is_ready = every lead in leads {
    lead.is_open(search) and stand_for_all(colleagues, search.rota, lead.open)
  }

  claim if is_ready and result is some(chain) {
    last = chain.handovers[chain.handovers.size - 1]
    any lead in leads {
      lead.may_add(last, search) and chain.handovers == lead.handovers + [last]
    }
  }

  claim if is_ready and result is none {
    every lead in leads {
      every next: Handover {
        if next.passes is none { not lead.may_add(next, search) }
      }
    }
  }

  for lead in leads {
    for colleague in colleagues {
      if colleague.clash_beside(lead.open, search.rota.routes) is not none { continue }
      if lead.may_ask(colleague, search.wishes)
          and search.rota.routes.clashes(lead.open, colleague.round).is_empty() {
        return Chain { handovers: lead.followed_by(colleague.name, passes: none) }
      }
    }
  }

  none
}

// Follows each lead with each colleague who could take its visit by passing on one of their own.
//
// It keeps one lead for each visit that's passed on. With chains of three that loses nothing, since
// neither colleague in a lead is free for that visit: one has it, and the other has a visit that
// clashes with it. Longer chains would need more.
fn extend_all(leads: [Lead], colleagues: [Colleague], search: Search) -> List<Lead> {
  spec is_ready = every lead in leads {
    lead.is_open(search) and stand_for_all(colleagues, search.rota, lead.open)
  }

  claim if is_ready {
    every grown in result { grown.follows_any(leads, search) }
  }

  claim if is_ready {
    every lead in leads {
      every next: Handover {
        if lead.may_add(next, search)
            and next.passes is some(visit)
            and search.now < visit.span.start {
          any grown in result { grown.open == visit }
        }
      }
    }
  }

  var longer = List<Lead>(), passed = Set<VisitId>()
  for leads_done, lead in leads {
    invariant if is_ready { are_grown_from(longer, leads, passed, search) }
    invariant if is_ready { are_followed_through(leads, leads_done, passed, search) }

    for done, colleague in colleagues {
      invariant if is_ready { are_grown_from(longer, leads, passed, search) }
      invariant if is_ready { are_followed_through(leads, leads_done, passed, search) }
      invariant if is_ready {
        every i in 0..done { lead.is_followed_through(colleagues[i].name, passed, search) }
      }

      visit = lead.new_visit_from(colleague, passed, search) else continue
      passed.add(visit.id)
      longer.push(Lead { handovers: lead.followed_by(colleague.name, passes: visit), open: visit })
    }
  }

  longer
}

// Returns the visit that a colleague would pass on to take the lead's, unless it's among `passed`.
fn Lead.new_visit_from(self, colleague: Colleague, passed: Set<VisitId>, search: Search) -> Visit? {
  spec is_ready = @is_open(search) and colleague.is_true_for(search.rota, @open)
  claim if is_ready and result is some(visit) {
    @may_add(Handover { worker: colleague.name, takes: @open, passes: visit }, search)
      and search.now < visit.span.start
  }

  claim if is_ready {
    every next: Handover {
      if next.worker == colleague.name
          and @may_add(next, search)
          and next.passes is some(visit)
          and search.now < visit.span.start {
        passed.has(visit.id) or result == visit
      }
    }
  }

  if colleague.offers_nothing_new(@open, passed, search.rota.routes) { return none }
  if not @may_ask(colleague, search.wishes) { return none }

  clashes = search.rota.routes.clashes(@open, colleague.round)
  visit = (try clashes.first()).visit
  if clashes.any(other => other.visit.id != visit.id) { return none }
  if visit.has_begun(search.now) or passed.has(visit.id) { none } else { visit }
}

// Whether the visits beside `visit` are enough to show that taking it can't lead anywhere new.
fn Colleague.offers_nothing_new(self, visit: Visit, passed: Set<VisitId>, routes: Routes) -> Bool {
  first = @clash_beside(visit, routes) else return false
  passed.has(first.id)
    or @beside(visit).any(own => own.id != first.id and routes.clash(visit, own) is not none)
}

// Returns a visit that's next to `visit` in the round and clashes with it. Looking up travel times
// is most of a long search's work, and this rules out most colleagues by one lookup or none.
fn Colleague.clash_beside(self, visit: Visit, routes: Routes) -> read Visit? {
  claim if result is some(own) { @round.has(own) and not routes.allows_both(visit, own) }

  near = @beside(visit)
  tightest = try near.min_by(own => own.span.distance(visit.span))
  if routes.clash(visit, tightest) is not none { return tightest }
  near.first_where(own => own.id != tightest.id and routes.clash(visit, own) is not none)
}

// Returns the last visit in the round that starts before `visit`, and the first that doesn't.
fn Colleague.beside(self, visit: Visit) -> [Visit] {
  claim every own in result { @round.has(own) }

  next = @round.partition_point(own => own.span.start < visit.span.start)
  @round[max(next - 1, 0)..min(next + 1, @round.size)]
}

fn Lead.may_ask(self, colleague: Colleague, wishes: Wishes) -> Bool {
  colleague.worker.obstacle(@open) is none
    and not @handovers.any(handover => handover.worker == colleague.name)
    and not wishes.refused.has((colleague.name, @open.id))
}

fn Lead.followed_by(self, worker: WorkerId, passes: Visit?) -> List<Handover> {
  @handovers + [Handover { worker, takes: @open, passes }]
}
