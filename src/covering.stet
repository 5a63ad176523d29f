// What calls do to the rota. An uncovered visit's row names the one call that may cover it, so
// canceling a call and finishing it are changes to the same row, and only one of them can be first.
part of rota

// Any earlier call for the visit is over from now on.
pub fn Rota.open_call(edit self, id: VisitId) -> CallNumber {
  claim if succeeds { @is_as_workable_as(old self) }

  // Each call has a higher number than any before it.
  claim if succeeds {
    Int(result) == @calls_opened and @calls_opened == old @calls_opened + 1
  }

  booking = @uncovered_booking(id)
  @calls_opened += 1
  number = CallNumber(@calls_opened)
  @bookings.put(id, Booking { ..booking, cover: :sought(number) })
  number
}

// Afterward the visit is uncovered and has no call, whether or not it had one.
pub fn Rota.cancel_call(edit self, id: VisitId) {
  claim if succeeds { @is_as_workable_as(old self) }
  claim if succeeds { @bookings.row(id)?.cover == :uncovered }

  booking = @uncovered_booking(id)
  @bookings.put(id, Booking { ..booking, cover: :uncovered })
}

// Whether the chain could take effect now, just as it was put to those in it.
pub fn Rota.permits(self, chain: Chain, now: Moment) -> Bool {
  chain.handovers.all(handover => @permits_handover(handover, now))
}

fn Rota.permits_handover(self, handover: Handover, now: Moment) -> Bool {
  visit = handover.takes
  if visit.has_begun(now) or @bookings.get(visit.id)?.visit(visit.id) != visit { return false }
  worker = @workers.get(handover.worker) else return false
  if worker.obstacle(visit) is not none { return false }
  match @routes.clashes(visit, @round_near(handover.worker, visit.span)) {
    [] => handover.passes is none
    [clash] => handover.passes == clash.visit
    else => false
  }
}

// Makes all of a chain's handovers. Other calls and coordinators may have changed the rota while
// its colleagues were being asked, so this relies on nothing that the search saw.
pub fn Rota.hand_over(edit self, agreement: Agreement, now: Moment) {
  claim if succeeds { @is_as_workable_as(old self) }

  chain = agreement.chain
  if @bookings.get(chain.gap().id)?.cover != :sought(agreement.call) { fail Rejection.outdated }
  if not @permits(chain, now) { fail Rejection.outdated }
  for handover in chain.handovers {
    if handover.passes is some(passed) { @release(passed.id) }
    @assign(handover.takes.id, handover.worker)
  }
}
