// What calls do to the rota. An uncovered visit's row names the one call that may cover it, so
// canceling a call and finishing it are changes to the same row, and only one of them can be first.
part of rota

// These two failures say that something else came first, so the caller has to look at the rota
// again. Unlike a Rejection, neither is a reply.

// The visit has a call that's newer than any that the caller knows of.
pub data NewerCall {}

// The call is over, or its chain no longer fits the rota at that time.
pub data Outdated { as_of: Moment }

// A visit only ever starts waiting on a call with a new number, so one that has been canceled or
// replaced never gets its visit back.
pub spec fn Rota.revives_no_call(self, before: Rota) -> Bool {
  @calls_opened >= before.calls_opened and every id: VisitId {
    if @cover_of(id) is some(:sought(call)) {
      before.cover_of(id) == :sought(call) or Int(call) > before.calls_opened
    }
  }
}

// The visit had no worker, and no other visit, worker or travel time has changed.
spec fn Rota.only_changes_call(self, before: Rota, id: VisitId) -> Bool {
  before.worker_of(id) is none
    and @visit_of(id) == before.visit_of(id)
    and identical(self, Rota { ..before, bookings: @bookings, calls_opened: @calls_opened })
    and every other: VisitId {
      other == id or @bookings.row(other) == before.bookings.row(other)
    }
}

pub fn Rota.last_call(self) -> CallNumber { CallNumber(@calls_opened) }

// Any earlier call for the visit is over from now on. It fails rather than end one that was opened
// after `last_known`.
pub fn Rota.open_call(edit self, id: VisitId, last_known: CallNumber) -> CallNumber {
  claim if succeeds { @is_as_workable_as(old self) }
  claim succeeds == match (old self).cover_of(id) {
    some(:uncovered) => true
    some(:sought(call)) => Int(call) <= Int(last_known)
    some(:by(_)) | none => false
  }

  claim if succeeds {
    @cover_of(id) == :sought(result) and @only_changes_call(old self, id)
  }

  // Each call has a higher number than any before it.
  claim if succeeds {
    Int(result) == @calls_opened and @calls_opened == old @calls_opened + 1
  }

  booking = @uncovered_booking(id)
  if booking.cover is :sought(call) and call > last_known { fail NewerCall {} }
  @calls_opened += 1
  number = CallNumber(@calls_opened)
  @bookings.put(id, Booking { ..booking, cover: :sought(number) })
  number
}

// Afterward the visit is uncovered and has no call, whether or not it had one.
pub fn Rota.cancel_call(edit self, id: VisitId) {
  claim if succeeds { @is_as_workable_as(old self) }
  claim if succeeds {
    @cover_of(id) == :uncovered and @only_changes_call(old self, id)
  }

  booking = @uncovered_booking(id)
  @bookings.put(id, Booking { ..booking, cover: :uncovered })
}

// The visit to be taken is the rota's, at a start that its client accepts and that's still to come,
// and the very worker in the handover suits it. All that's in its way is the visit of their own
// that they pass on, if any, which is just as the handover describes it and hasn't begun.
pub spec fn Rota.allows(self, handover: Handover, now: Moment) -> Bool {
  Handover { hire, takes, passes } = handover
  name = hire.name
  has_room = every id: VisitId {
    if id != takes.id and @cover_of(id) == :by(name) and @visit_of(id) is some(own) {
      @routes.allows_both(takes, own) or passes == own
    }
  }

  has_to_pass = if passes is some(passed) {
    passed.id != takes.id
      and @visit_of(passed.id) == passed
      and @cover_of(passed.id) == :by(name)
      and now < passed.span.start
      and not @routes.allows_both(takes, passed)
  }

  @visit_of(takes.id) is some(present)
    and takes.is_same_job(present)
    and @accepts(takes.id, takes.span.start)
    and now < takes.span.start
    and @hire_of(name) == hire
    and @workers.row(name) is some(worker)
    and worker.suits(takes)
    and has_room
    and has_to_pass
}

pub spec fn Rota.allows_all(self, handovers: [Handover], now: Moment) -> Bool {
  every handover in handovers { @allows(handover, now) }
}

// Whether the chain could take effect now, just as it was put to those in it.
pub fn Rota.permits(self, chain: Chain, now: Moment) -> Bool {
  claim result == @allows_all(chain.handovers, now)

  chain.handovers.all(handover => @permits_handover(handover, now))
}

pub fn Rota.permits_handover(self, handover: Handover, now: Moment) -> Bool {
  claim result == @allows(handover, now)

  visit = handover.takes
  booking = @bookings.get(visit.id) else return false
  if not visit.is_same_job(booking.visit(visit.id)) { return false }
  if visit.has_begun(now) or not booking.accepts(visit.span.start) { return false }
  name = handover.hire.name
  worker = @workers.get(name) else return false
  if worker.hire(name) != handover.hire { return false }
  if worker.obstacle(visit) is not none { return false }
  clashes = @routes.clashes(visit, @round_near(name, visit.span))
  passed = handover.passes else return clashes.is_empty()
  not passed.has_begun(now)
    and not clashes.is_empty()
    and clashes.all(clash => clash.visit == passed)
}

// Makes all of a chain's handovers. Other calls and coordinators may have changed the rota while
// its colleagues were being asked, so this relies on nothing that the search saw.
pub fn Rota.hand_over(edit self, agreement: Agreement, now: Moment) -> List<Move> {
  claim if succeeds { @is_as_workable_as(old self) }

  spec handovers = agreement.chain.handovers

  // Only the call that the visit is waiting on can cover it. Nothing else stops a chain that
  // `permits` allows, or a call would try the same one for ever.
  spec is_awaited = (old self).cover_of(agreement.chain.gap().id) == :sought(agreement.call)
  claim if is_awaited and (old self).allows_all(handovers, now) {
    succeeds
  } else {
    fails Outdated { .. }
  }

  // The chain takes effect whole: everyone in it has the visit that they agreed to take, at just
  // the times that they agreed to.
  claim if succeeds {
    every handover in handovers {
      @cover_of(handover.takes.id) == :by(handover.hire.name)
        and @visit_of(handover.takes.id) == handover.takes
    }
  }

  // Those who get the visits are the very workers who agreed, and not others with their names.
  claim if succeeds {
    every handover in handovers { @hire_of(handover.hire.name) == handover.hire }
  }

  // It returns both starts of just the visits that moved.
  claim if succeeds {
    every move: Move {
      result.has(move)
        == (move.from != move.to
          and (old self).visit_of(move.id)?.span.start == move.from
          and @visit_of(move.id)?.span.start == move.to)
    }
  }

  claim if succeeds {
    every id: VisitId { @window_of(id) == (old self).window_of(id) }
  }

  // No other visit changes.
  claim if succeeds {
    every id: VisitId {
      @bookings.row(id) == (old self).bookings.row(id) or handovers.any(it => it.takes.id == id)
    }
  }

  // No visit is left uncovered, and nobody loses one that they didn't agree to pass on.
  claim if succeeds {
    every id: VisitId {
      if (old self).cover_of(id) is some(:by(name)) {
        @cover_of(id) is some(:by(_))
          and (@cover_of(id) == :by(name)
            or handovers.any(it => it.hire.name == name and it.passes?.id == id))
      }
    }
  }

  // A visit that moves or loses its worker changes hands, before that worker has begun it.
  claim if succeeds { @moves_no_visit_without_cause(old self, now) }
  claim if succeeds { @takes_no_visit_without_cause(old self, now) }

  // Each of them can make that visit, and it hasn't begun.
  claim if succeeds {
    every handover in handovers {
      @can_make(handover.hire.name, handover.takes) and now < handover.takes.span.start
    }
  }

  chain = agreement.chain
  if @bookings.get(chain.gap().id)?.cover != :sought(agreement.call) {
    fail Outdated { as_of: now }
  }

  if not @permits(chain, now) { fail Outdated { as_of: now } }
  moves = chain.handovers.filter_map(handover => @move_to(handover.takes))

  // No visit is taken twice, since each is a different colleague's, or nobody's.
  prove every i in 1..handovers.size {
    @cover_of(handovers[i].takes.id) == :by(handovers[i - 1].hire.name)
  }

  prove every i in 0..handovers.size {
    every j in 0..i { handovers[i].takes.id != handovers[j].takes.id }
  }

  for done, handover in chain.handovers {
    invariant @is_as_workable_as(old self)
    invariant every id: VisitId { @window_of(id) == (old self).window_of(id) }
    invariant every id: VisitId {
      @visit_of(id) == (old self).visit_of(id) or any i in 0..done { handovers[i].takes.id == id }
    }

    invariant every i in 0..done { @visit_of(handovers[i].takes.id) == handovers[i].takes }

    invariant every i in 0..done {
      @cover_of(handovers[i].takes.id) == :by(handovers[i].hire.name)
    }

    invariant every i in 0..done { @can_make(handovers[i].hire.name, handovers[i].takes) }
    invariant every id: VisitId {
      @bookings.row(id) == (old self).bookings.row(id)
        or any i in 0..min(done + 1, handovers.size) { handovers[i].takes.id == id }
    }

    invariant every i in done + 1..handovers.size {
      @cover_of(handovers[i].takes.id) == :by(handovers[i - 1].hire.name)
    }

    invariant if done < handovers.size { @worker_of(handovers[done].takes.id) is none }
    invariant every id: VisitId {
      every i in done..handovers.size {
        if @cover_of(id) == :by(handovers[i].hire.name) {
          (old self).cover_of(id) == :by(handovers[i].hire.name)
        }
      }
    }

    prove (old self).allows(handover, now)
    prove @visit_of(handover.takes.id) == (old self).visit_of(handover.takes.id)
    prove every id: VisitId {
      if @cover_of(id) == :by(handover.hire.name) { @visit_of(id) == (old self).visit_of(id) }
    }

    prove @allows(handover, now)
    @make_handover(handover, now)
  }

  moves
}

fn Rota.make_handover(edit self, handover: Handover, now: Moment) {
  spec is_allowed =
    (old self).allows(handover, now) and (old self).worker_of(handover.takes.id) is none
  claim if succeeds { @is_as_workable_as(old self) }
  claim if is_allowed { succeeds and @can_make(handover.hire.name, handover.takes) }
  claim if is_allowed {
    every id: VisitId {
      was = (old self).bookings.row(id)
      if id == handover.takes.id and was is some(booking) {
        @bookings.row(id) == Booking {
          ..booking,
          span: handover.takes.span,
          cover: :by(handover.hire.name),
          taken_from: none,
        }
      } else if id == handover.passes?.id and was is some(booking) {
        @bookings.row(id) == Booking { ..booking, cover: :uncovered }
      } else {
        @bookings.row(id) == was
      }
    }
  }

  if handover.passes is some(passed) { @release(passed.id) }
  @move_visit(handover.takes.id, handover.takes.span.start, now)
  @assign(handover.takes.id, handover.hire.name)
}

// Returns the move that would give a visit these times, unless it has them already.
fn Rota.move_to(self, visit: Visit) -> Move? {
  from = (try @bookings.get(visit.id)).span.start
  if from == visit.span.start { none } else { Move { id: visit.id, from, to: visit.span.start } }
}
