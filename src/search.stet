// Looks for a shortest chain that covers a visit. It only proposes one, and the rota checks a chain
// again as it takes effect.
part search_proof

import ./chains { Chain, Handover }
import ./colleagues { Colleague, Need, Passing, Stop }
import ./journeys { Journeys }
import ./names { Place, VisitId, WorkerId }
import ./openings { Opening }
import ./rota { Rota }
import ./routes { max_travel }
import ./spans { Span }
import ./visits { Visit }

const max_chain_size = 3

// Who mustn't be asked for what, and whom to ask first.
pub data Wishes {
  refused: Set<(WorkerId, VisitId)> = Set(),
  silent: Set<WorkerId> = Set(),   // They mustn't be asked for anything.
  willing: Set<WorkerId> = Set(),  // They have agreed to something for this gap already.
  busy: Set<WorkerId> = Set(),     // They're being asked about another gap.
  agreed: List<Handover> = [],     // These keep their starts, even those that are no longer open.
}

// The rota allows this handover, its start is open or has been agreed to, and its worker hasn't
// refused that visit or been silent.
pub spec fn Wishes.allows(self, handover: Handover, rota: Rota, now: Moment) -> Bool {
  rota.allows(handover, now)
    and (rota.is_open_at(handover.takes.id, handover.takes.span.start, now)
      or @agreed.has(handover))
    and not @refused.has((handover.hire.name, handover.takes.id))
    and not @silent.has(handover.hire.name)
}

// The chain is as short as README.md says, covers `gap`, and could take effect if all in it agreed.
pub spec fn is_worth_trying(
  chain: Chain,
  rota: Rota,
  gap: Visit,
  wishes: Wishes,
  now: Moment,
) -> Bool {
  chain.handovers.size <= 3
    and chain.handovers[0].takes.id == gap.id
    and every handover in chain.handovers { wishes.allows(handover, rota, now) }
}

// What stays the same throughout one search.
data Search { rota: read Rota, wishes: read Wishes, now: Moment }

// The start of a chain, which still needs someone to take `open`.
data Lead { handovers: List<Handover>, open: Opening }

pub fn find_chain(rota: Rota, gap: Visit, wishes: Wishes, now: Moment) -> Chain? {
  spec is_gap = rota.visit_of(gap.id) == gap and rota.worker_of(gap.id) is none
  claim if is_gap and result is some(found) { is_worth_trying(found, rota, gap, wishes, now) }

  // If any chain is worth trying, it finds one that's no longer.
  claim every chain: Chain {
    if is_gap and is_worth_trying(chain, rota, gap, wishes, now) {
      result is some(found) and found.handovers.size <= chain.handovers.size
    }
  }

  opening = rota.opening(gap)
  if opening.has_lapsed(now) { return none }
  search = Search { rota, wishes, now }
  var journeys = Journeys(rota.routes)
  var leads: List<Lead> = [Lead { handovers: [], open: opening }]
  for size in 1..=max_chain_size {
    invariant if is_gap {
      every lead in leads { lead.starts(gap, size - 1, search) }
    }

    invariant every chain: Chain {
      if is_gap and is_worth_trying(chain, rota, gap, wishes, now) {
        chain.handovers.size >= size and any_may_add(leads, chain.handovers[size - 1], search)
      }
    }

    if leads.is_empty() { break }
    (present, reach) = spans_of(leads)
    colleagues = search.colleagues_during(reach, present, edit journeys)
    prove if is_gap {
      every lead in leads { lead.is_ready(colleagues, search, journeys) }
    }

    if finish_any(leads, colleagues, search, edit journeys) is some(chain) { return chain }
    prove if is_gap {
      every lead in leads { lead.is_ready(colleagues, search, journeys) }
    }

    if size < max_chain_size { leads = extend_all(leads, colleagues, search, edit journeys) }
  }

  none
}

// Looks only for someone who can take the visit without passing one on, which is always quick.
pub fn find_outright(rota: Rota, gap: Visit, wishes: Wishes, now: Moment) -> Chain? {
  spec is_gap = rota.visit_of(gap.id) == gap and rota.worker_of(gap.id) is none
  claim if is_gap and result is some(found) {
    found.handovers.size == 1 and is_worth_trying(found, rota, gap, wishes, now)
  }

  claim every chain: Chain {
    if is_gap and chain.handovers.size == 1 and is_worth_trying(chain, rota, gap, wishes, now) {
      result is not none
    }
  }

  lead = Lead { handovers: [], open: rota.opening(gap) }
  if lead.open.has_lapsed(now) { return none }
  search = Search { rota, wishes, now }
  var journeys = Journeys(rota.routes)
  colleagues = search.colleagues_during(lead.open.reach(), gap.span, edit journeys)
  finish_any([lead], colleagues, search, edit journeys)
}

// Whether a search would give the colleague just this start for this part.
pub fn would_offer(rota: Rota, handover: Handover, wishes: Wishes, now: Moment) -> Bool {
  booking = rota.bookings.get(handover.takes.id) else return false
  opening = rota.opening(booking.visit(handover.takes.id))
  none_passed = Set<VisitId>()
  passing: Passing = if handover.passes is none { :nothing } else { :any_but(none_passed) }
  Search { rota, wishes, now }.offers_to(handover.hire.name, opening, passing).has(handover)
}

// Returns all the time that the leads' visits take up as they stand, and all that they could.
fn spans_of(leads: [Lead]) -> (Span, Span) {
  claim every lead in leads { result.1.contains(lead.open.reach()) }

  var present: Span = leads[0].open.visit.span, reach = leads[0].open.reach()
  for lead in leads {
    present = present.joined(lead.open.visit.span)
    reach = reach.joined(lead.open.reach())
  }

  (present, reach)
}

// Returns those who have a shift during `span`. Those with fewest visits near `present` come first.
fn Search.colleagues_during(
  self,
  span: Span,
  present: Span,
  edit journeys: Journeys,
) -> List<Colleague> {
  claim identical(journeys.routes, old journeys.routes)
  claim @stand_for_all(result, span, journeys.places)

  var found = List<Colleague>()
  names = @rota.workers.all().keys()
  for done, name in names {
    invariant every it in found {
      @is_true_copy(it, span) and it.is_numbered_by(journeys.places)
    }

    invariant every i in 0..done {
      if @is_at_work(names[i], span) {
        any it in found { it.name == names[i] }
      }
    }

    if @colleague(name, span, edit journeys) is some(colleague) { found.push(colleague) }
  }

  // The sort is stable, so ties go by name.
  near = Span { start: present.start - max_travel, end: present.end + max_travel }
  found.sort_by(it => it.round.count(own => own.span.overlaps(near)))
  found
}

// Returns none for someone who has no shift during `span`.
fn Search.colleague(self, name: WorkerId, span: Span, edit journeys: Journeys) -> Colleague? {
  claim identical(journeys.routes, old journeys.routes)
  claim (old journeys.places).is_prefix_of(journeys.places)
  claim if @is_at_work(name, span) { result is not none }
  claim if result is some(found) {
    found.name == name and @is_true_copy(found, span) and found.is_numbered_by(journeys.places)
  }

  worker = (try @rota.workers.get(name)).during(span)
  if not worker.shifts.overlaps(span) { return none }
  agreed = @wishes.agreed.filter(it => it.hire.name == name and @rota.permits_handover(it, @now))
  round = @rota.round_near(name, span)
  var stops = List<Stop>()
  for done, visit in round {
    invariant identical(journeys.routes, old journeys.routes)
    invariant (old journeys.places).is_prefix_of(journeys.places)
    invariant stops.size == done and every i in 0..done {
      stops[i].span == round[i].span and journeys.places.get(stops[i].place) == round[i].place
    }

    stops.push(Stop { span: visit.span, place: journeys.number(visit.place) })
  }

  Colleague { name, worker, round, stops, agreed }
}

fn Search.offers_to(self, name: WorkerId, opening: Opening, passing: Passing) -> List<Handover> {
  claim if @has(opening) and @rota.worker_of(opening.visit.id) != name and result.is_empty() {
    every handover: Handover {
      handover.hire.name != name or not @could_ask(handover, opening, passing)
    }
  }

  var journeys = Journeys(@rota.routes)
  colleague = @colleague(name, opening.reach(), edit journeys) else return []
  need = Need(opening, passing, edit journeys, @now)
  proof a_copy_answers_for_the_rota(self, colleague, need, opening.reach())
  colleague.offers(need, edit journeys)
}

// Looks for someone who can take a lead's visit and keep all of their own.
fn finish_any(
  leads: [Lead],
  colleagues: [Colleague],
  search: Search,
  edit journeys: Journeys,
) -> Chain? {
  spec is_ready = every lead in leads { lead.is_ready(colleagues, search, old journeys) }
  claim identical(journeys.routes, old journeys.routes)
  claim (old journeys.places).is_prefix_of(journeys.places)
  claim if is_ready and result is some(chain) {
    last = chain.handovers[chain.handovers.size - 1]
    any lead in leads {
      lead.may_add(last, search) and chain.handovers == lead.handovers + [last]
    }
  }

  claim if is_ready and result is none {
    every next: Handover {
      if next.passes is none { not any_may_add(leads, next, search) }
    }
  }

  for done, lead in leads {
    invariant if is_ready {
      every i in 0..done {
        every next: Handover {
          if next.passes is none { not leads[i].may_add(next, search) }
        }
      }
    }

    if lead.next_handovers(colleagues, :nothing, search, edit journeys).first() is some(last) {
      return Chain { handovers: lead.handovers + [last] }
    }
  }

  none
}

// Follows each lead with each colleague who could take its visit by passing on one of their own.
//
// One lead is nearly always enough for each visit that's passed on. But a lead's first colleague
// may be the only one who's free for that visit, and can't appear twice, so then it's kept along
// with a lead that starts with someone else. Chains of more than three would need more.
fn extend_all(
  leads: [Lead],
  colleagues: [Colleague],
  search: Search,
  edit journeys: Journeys,
) -> List<Lead> {
  spec size = leads.first()?.handovers.size else 0
  spec is_ready = size <= 1 and every lead in leads {
    lead.handovers.size == size and lead.is_ready(colleagues, search, old journeys)
  }

  claim identical(journeys.routes, old journeys.routes)
  claim if is_ready {
    every grown in result { grown.follows_any(leads, search) }
  }

  claim if is_ready {
    every lead in leads {
      every next: Handover {
        if lead.may_add(next, search) { lead.is_followed_through(next, result, search) }
      }
    }
  }

  var longer = List<Lead>(), settled = Set<VisitId>()
  for done, lead in leads {
    invariant if is_ready { are_settled(settled, size, longer, search) }
    invariant if is_ready {
      every i in 0..done {
        every next: Handover {
          if leads[i].may_add(next, search) { leads[i].is_followed_through(next, longer, search) }
        }
      }
    }

    prove if is_ready { lead.is_ready(colleagues, search, journeys) }
    lead.grow(colleagues, search, edit longer, edit settled, edit journeys)
  }

  longer
}

// Adds this lead's share to `longer`, leaving out the visits that need no more leads.
fn Lead.grow(
  self,
  colleagues: [Colleague],
  search: Search,
  edit longer: List<Lead>,
  edit settled: Set<VisitId>,
  edit journeys: Journeys,
) {
  spec size = @handovers.size
  spec is_ready = size <= 1
    and @is_ready(colleagues, search, old journeys)
    and are_settled(old settled, size, old longer, search)
  claim identical(journeys.routes, old journeys.routes)
  claim (old journeys.places).is_prefix_of(journeys.places)
  claim (old longer).is_prefix_of(longer)
  claim if is_ready { are_settled(settled, size, longer, search) }
  claim if is_ready {
    every i in (old longer).size..longer.size { longer[i].follows(self, search) }
  }

  claim if is_ready {
    every next: Handover {
      if @may_add(next, search) { @is_followed_through(next, longer, search) }
    }
  }

  handovers = @next_handovers(colleagues, :any_but(settled), search, edit journeys)
  for done, next in handovers {
    invariant every id in old settled { settled.has(id) }

    invariant if is_ready {
      every i in 0..done { @is_followed_through(handovers[i], longer, search) }
    }

    passed = next.passes else panic("each of these passes a visit on")
    grown = Lead { handovers: @handovers + [next], open: search.rota.opening(passed) }
    prove if is_ready { grown.follows(self, search) }
    if not grown.needs_another(longer, search) { settled.add(passed.id) }
    longer.push(grown)
    prove if is_ready { @is_followed_through(next, longer, search) }
  }
}

// Whether its first colleague is free for its visit, and is in every other lead to that visit too.
fn Lead.needs_another(self, others: [Lead], search: Search) -> Bool {
  claim if not result and @is_open(search) and 1 <= @handovers.size <= 2 {
    every later: Handover {
      if later.takes.id == @open.visit.id and search.could_follow(later, @handovers.size - 1) {
        @may_add(later, search) or any_may_add(others, later, search)
      }
    }
  }

  [first, _] = @handovers[..] else return false
  not search.offers_to(first.hire.name, @open, :nothing).is_empty()
    and not others.any(it => it.open.visit.id == @open.visit.id and not it.has(first.hire.name))
}

// Returns the handovers that could come next in the lead, in the order that they're to be tried.
fn Lead.next_handovers(
  self,
  colleagues: [Colleague],
  passing: Passing,
  search: Search,
  edit journeys: Journeys,
) -> List<Handover> {
  spec is_ready = @is_ready(colleagues, search, old journeys)
  claim identical(journeys.routes, old journeys.routes)
  claim (old journeys.places).is_prefix_of(journeys.places)
  claim if is_ready {
    every next in result { @may_add(next, search) and passing.allows(next.passes) }
  }

  claim if is_ready {
    every next: Handover {
      if @may_add(next, search) and passing.allows(next.passes) {
        any it in result { it.passes == next.passes }
      }
    }
  }

  wishes = search.wishes
  need = Need(@open, passing, edit journeys, search.now)
  var found = List<Handover>()
  for done, colleague in colleagues {
    invariant if is_ready {
      every it in found { @has(it.hire.name) or search.could_ask(it, @open, passing) }
    }

    invariant if is_ready {
      every next: Handover {
        every i in 0..done {
          if colleagues[i].name == next.hire.name
              and not @has(next.hire.name)
              and search.could_ask(next, @open, passing) {
            any it in found { it.hire.name == next.hire.name and it.passes == next.passes }
          }
        }
      }
    }

    proof a_copy_answers_for_the_rota(search, colleague, need, @open.reach())
    found.append(colleague.offers(need, edit journeys))
  }

  found.retain(it => not @has(it.hire.name) and not wishes.refused.has((it.hire.name, it.takes.id)))
  found.retain(it => not wishes.silent.has(it.hire.name))
  found.sort_by(it => {
    move = (it.takes.span.start - @open.visit.span.start).abs()
    (not wishes.willing.has(it.hire.name), wishes.busy.has(it.hire.name), move)
  })

  found
}

fn Lead.has(self, name: WorkerId) -> Bool { @handovers.any(handover => handover.hire.name == name) }
