// Looks for a shortest chain that covers a visit. It only proposes one, and the rota checks a chain
// again as it takes effect.
import ./chains { Chain, Handover }
import ./names { VisitId, WorkerId }
import ./rota { Rota }
import ./routes { Routes }
import ./spans { Span }
import ./visits { Visit }
import ./workers { Worker }

const max_chain_size = 3

// Who mustn't be asked for what, and whom to ask first.
pub data Wishes {
  refused: Set<(WorkerId, VisitId)> = Set(),
  willing: Set<WorkerId> = Set(),  // They have agreed to something for this gap already.
  busy: Set<WorkerId> = Set(),     // They're being asked about another gap.
}

// The start of a chain, which still needs someone to take `open`.
data Lead { handovers: List<Handover>, open: Visit }

// As much of a worker's row and round as one step of the search looks at.
data Colleague { name: WorkerId, worker: Worker, round: List<Visit> }

pub fn find_chain(rota: Rota, gap: Visit, wishes: Wishes, now: Moment) -> Chain? {
  if gap.has_begun(now) { return none }
  var leads: List<Lead> = [Lead { handovers: [], open: gap }]
  for size in 1..=max_chain_size {
    if leads.is_empty() { break }
    colleagues = colleagues_during(rota, span_of(leads), wishes)
    if finish_any(leads, colleagues, rota.routes, wishes) is some(chain) { return chain }
    if size < max_chain_size {
      leads = extend_all(leads, colleagues, rota.routes, wishes, now)
    }
  }

  none
}

fn span_of(leads: [Lead]) -> Span {
  var span: Span = leads[0].open.span
  for lead in leads { span = span.joined(lead.open.span) }
  span
}

// Returns those who have a shift during `span`, in the order that they're to be asked.
fn colleagues_during(rota: Rota, span: Span, wishes: Wishes) -> List<Colleague> {
  var found = List<Colleague>()
  for row in rota.workers.all() {
    name = row.key()
    worker = row.value().during(span)
    if worker.shifts.overlaps(span) {
      found.push(Colleague { name, worker, round: rota.round_near(name, span) })
    }
  }

  // The sort is stable, so ties go by name.
  found.sort_by(it => (not wishes.willing.has(it.name), wishes.busy.has(it.name), it.round.size))
  found
}

// Looks for someone who can take a lead's visit and keep all of their own.
fn finish_any(leads: [Lead], colleagues: [Colleague], routes: Routes, wishes: Wishes) -> Chain? {
  for lead in leads {
    for colleague in colleagues {
      // Most are ruled out by an overlap, which is much the cheapest test.
      if colleague.round.any(visit => visit.span.overlaps(lead.open.span)) { continue }
      if lead.may_ask(colleague, wishes) and routes.clashes(lead.open, colleague.round).is_empty() {
        return Chain { handovers: lead.followed_by(colleague.name, passes: none) }
      }
    }
  }

  none
}

// Follows each lead with each colleague who could take its visit by passing on one of their own.
//
// It keeps one lead for each visit that's passed on. With chains of three that loses nothing, since
// neither colleague in a lead is free for that visit: one has it, and the other has a visit that
// clashes with it. Longer chains would need more.
fn extend_all(
  leads: [Lead],
  colleagues: [Colleague],
  routes: Routes,
  wishes: Wishes,
  now: Moment,
) -> List<Lead> {
  var longer = List<Lead>(), passed = Set<VisitId>()
  for lead in leads {
    for colleague in colleagues {
      if colleague.offers_nothing_new(lead.open, passed) { continue }
      if not lead.may_ask(colleague, wishes) { continue }
      [clash] = routes.clashes(lead.open, colleague.round) else continue
      if clash.visit.has_begun(now) or not passed.add(clash.visit.id) { continue }
      handovers = lead.followed_by(colleague.name, passes: clash.visit)
      longer.push(Lead { handovers, open: clash.visit })
    }
  }

  longer
}

// Whether overlaps alone show that taking `visit` can't lead anywhere new. This saves looking up
// travel times, which would otherwise be most of a long search's work.
fn Colleague.offers_nothing_new(self, visit: Visit, passed: Set<VisitId>) -> Bool {
  @round.count(own => own.span.overlaps(visit.span)) > 1
    or @round.any(own => own.span.overlaps(visit.span) and passed.has(own.id))
}

fn Lead.may_ask(self, colleague: Colleague, wishes: Wishes) -> Bool {
  colleague.worker.obstacle(@open) is none
    and not @handovers.any(handover => handover.worker == colleague.name)
    and not wishes.refused.has((colleague.name, @open.id))
}

fn Lead.followed_by(self, worker: WorkerId, passes: Visit?) -> List<Handover> {
  @handovers + [Handover { worker, takes: @open, passes }]
}
