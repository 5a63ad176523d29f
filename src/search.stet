// Looks for a shortest chain that covers a visit. It only proposes one, and the rota checks a chain
// again as it takes effect.
import ./chains { Chain, Handover }
import ./colleagues { Colleague, Need, Passing, Stop }
import ./journeys { Journeys }
import ./names { VisitId, WorkerId }
import ./openings { Opening }
import ./rota { Rota }
import ./routes { max_travel }
import ./spans { Span }
import ./visits { Visit }

const max_chain_size = 3

// Who mustn't be asked for what, and whom to ask first.
pub data Wishes {
  refused: Set<(WorkerId, VisitId)> = Set(),
  willing: Set<WorkerId> = Set(),  // They have agreed to something for this gap already.
  busy: Set<WorkerId> = Set(),     // They're being asked about another gap.
  agreed: List<Handover> = [],     // These keep their starts, even those that are no longer open.
}

// The rota allows this handover, its start is open or has been agreed to, and its worker hasn't
// refused that visit.
pub spec fn Wishes.allows(self, handover: Handover, rota: Rota, now: Moment) -> Bool {
  rota.allows(handover, now)
    and (rota.is_open_at(handover.takes.id, handover.takes.span.start, now)
      or @agreed.has(handover))
    and not @refused.has((handover.worker, handover.takes.id))
}

// The chain is as short as NOTES.md says, covers `gap`, and could take effect if all in it agreed.
pub spec fn is_worth_trying(
  chain: Chain,
  rota: Rota,
  gap: Visit,
  wishes: Wishes,
  now: Moment,
) -> Bool {
  chain.handovers.size <= 3
    and chain.handovers[0].takes.id == gap.id
    and every handover in chain.handovers { wishes.allows(handover, rota, now) }
}

// What stays the same throughout one search.
data Search { rota: read Rota, wishes: read Wishes, now: Moment }

// The start of a chain, which still needs someone to take `open`.
data Lead { handovers: List<Handover>, open: Opening }

pub fn find_chain(rota: Rota, gap: Visit, wishes: Wishes, now: Moment) -> Chain? {
  spec is_gap = rota.visit_of(gap.id) == gap and rota.worker_of(gap.id) is none
  claim if is_gap and result is some(found) { is_worth_trying(found, rota, gap, wishes, now) }

  // If any chain is worth trying, it finds one that's no longer.
  claim every chain: Chain {
    if is_gap and is_worth_trying(chain, rota, gap, wishes, now) {
      result is some(found) and found.handovers.size <= chain.handovers.size
    }
  }

  opening = rota.opening(gap)
  if opening.has_lapsed(now) { return none }
  search = Search { rota, wishes, now }
  var journeys = Journeys(rota.routes)
  var leads: List<Lead> = [Lead { handovers: [], open: opening }]
  for size in 1..=max_chain_size {
    if leads.is_empty() { break }
    colleagues = search.colleagues_for(leads, edit journeys)
    if finish_any(leads, colleagues, search, edit journeys) is some(chain) { return chain }
    if size < max_chain_size { leads = extend_all(leads, colleagues, search, edit journeys) }
  }

  none
}

// Whether a search would give the colleague just this start for this part.
pub fn would_offer(rota: Rota, handover: Handover, wishes: Wishes, now: Moment) -> Bool {
  booking = rota.bookings.get(handover.takes.id) else return false
  opening = rota.opening(booking.visit(handover.takes.id))
  none_passed = Set<VisitId>()
  passing: Passing = if handover.passes is none { :nothing } else { :any_but(none_passed) }
  Search { rota, wishes, now }.offers_to(handover.worker, opening, passing).has(handover)
}

// Returns those who could have a shift during a lead's visit. Where they'd move it equally far,
// they're in the order that they're to be asked.
fn Search.colleagues_for(self, leads: [Lead], edit journeys: Journeys) -> List<Colleague> {
  var present: Span = leads[0].open.visit.span, reach = leads[0].open.reach()
  for lead in leads {
    present = present.joined(lead.open.visit.span)
    reach = reach.joined(lead.open.reach())
  }

  var found = @colleagues_during(reach, edit journeys)
  near = Span { start: present.start - max_travel, end: present.end + max_travel }

  // The sort is stable, so ties go by name.
  found.sort_by(it => it.round.count(own => own.span.overlaps(near)))
  found
}

fn Search.colleagues_during(self, span: Span, edit journeys: Journeys) -> List<Colleague> {
  var found = List<Colleague>()
  for name in @rota.workers.all().keys() {
    if @colleague(name, span, edit journeys) is some(colleague) { found.push(colleague) }
  }

  found
}

// Returns none for someone who has no shift during `span`.
fn Search.colleague(self, name: WorkerId, span: Span, edit journeys: Journeys) -> Colleague? {
  worker = (try @rota.workers.get(name)).during(span)
  if not worker.shifts.overlaps(span) { return none }
  agreed = @wishes.agreed.filter(it => it.worker == name and @rota.permits_handover(it, @now))
  round = @rota.round_near(name, span)
  var stops = List<Stop>()
  for visit in round {
    stops.push(Stop { span: visit.span, place: journeys.number(visit.place) })
  }

  Colleague { name, worker, round, stops, agreed }
}

fn Search.offers_to(self, name: WorkerId, opening: Opening, passing: Passing) -> List<Handover> {
  var journeys = Journeys(@rota.routes)
  colleague = @colleague(name, opening.reach(), edit journeys) else return []
  need = Need(opening, passing, edit journeys, @now)
  colleague.offers(need, edit journeys)
}

// Looks for someone who can take a lead's visit and keep all of their own.
fn finish_any(
  leads: [Lead],
  colleagues: [Colleague],
  search: Search,
  edit journeys: Journeys,
) -> Chain? {
  for lead in leads {
    if lead.next_handovers(colleagues, :nothing, search, edit journeys).first() is some(last) {
      return Chain { handovers: lead.handovers + [last] }
    }
  }

  none
}

// Follows each lead with each colleague who could take its visit by passing on one of their own.
//
// One lead is nearly always enough for each visit that's passed on. But a lead's first colleague
// may be the only one who's free for that visit, and can't appear twice, so then it's kept along
// with a lead that starts with someone else. Chains of more than three would need more.
fn extend_all(
  leads: [Lead],
  colleagues: [Colleague],
  search: Search,
  edit journeys: Journeys,
) -> List<Lead> {
  var longer = List<Lead>(), settled = Set<VisitId>()
  for lead in leads {
    for next in lead.next_handovers(colleagues, :any_but(settled), search, edit journeys) {
      passed = next.passes else panic("each of these passes a visit on")
      grown = Lead { handovers: lead.handovers + [next], open: search.rota.opening(passed) }
      if not grown.needs_another(longer, search) { settled.add(passed.id) }
      longer.push(grown)
    }
  }

  longer
}

// Whether its first colleague is free for its visit, and is in every other lead to that visit too.
fn Lead.needs_another(self, others: [Lead], search: Search) -> Bool {
  [first, _] = @handovers[..] else return false
  not search.offers_to(first.worker, @open, :nothing).is_empty()
    and not others.any(it => it.open.visit.id == @open.visit.id and not it.has(first.worker))
}

// Returns the handovers that could come next in the lead, in the order that they're to be tried.
fn Lead.next_handovers(
  self,
  colleagues: [Colleague],
  passing: Passing,
  search: Search,
  edit journeys: Journeys,
) -> List<Handover> {
  wishes = search.wishes
  need = Need(@open, passing, edit journeys, search.now)
  var found = List<Handover>()
  for colleague in colleagues { found.append(colleague.offers(need, edit journeys)) }

  found.retain(it => not @has(it.worker) and not wishes.refused.has((it.worker, it.takes.id)))
  found.sort_by(it => {
    move = (it.takes.span.start - @open.visit.span.start).abs()
    (not wishes.willing.has(it.worker), wishes.busy.has(it.worker), move)
  })

  found
}

fn Lead.has(self, name: WorkerId) -> Bool { @handovers.any(handover => handover.worker == name) }
