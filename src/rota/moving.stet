// Windows, and moving a visit within its own.
part of rota

pub fn Rota.opening(self, visit: Visit) -> Opening {
  claim result.visit == visit and result.window == @window_of(visit.id)

  Opening { visit, window: @bookings.get(visit.id)?.window }
}

pub spec fn Rota.is_open_at(self, id: VisitId, start: Moment, now: Moment) -> Bool {
  @visit_of(id) is some(visit) and Opening { visit, window: @window_of(id) }.is_open_at(start, now)
}

// No visit starts outside its window.
pub spec fn Rota.keeps_to_windows(self) -> Bool {
  every id: VisitId {
    if @bookings.row(id) is some(booking) and booking.window is some(window) {
      window.earliest <= booking.span.start <= window.latest
    }
  }
}

// A window of a single minute leaves the visit nowhere to move, so it isn't kept.
pub fn Rota.set_window(edit self, id: VisitId, window: Window) {
  claim if succeeds { @is_as_workable_as(old self) }

  booking = @booking(id)
  if not window.has(booking.span.start) { fail Rejection.outside(id) }
  kept = if window.earliest < window.latest { some(window) } else { none }
  @bookings.put(id, Booking { ..booking, window: kept })
}

// The client accepts that start, and it's to come. Any worker has yet to begin, and can make it.
pub spec fn Rota.may_move(self, id: VisitId, start: Moment, now: Moment) -> Bool {
  @visit_of(id) is some(was)
    and @accepts(id, start)
    and now < start
    and if @worker_of(id) is some(name) {
      now < was.span.start and every moved: Visit {
        if moved.is_same_job(was) and moved.span.start == start { @can_make(name, moved) }
      }
    }
}

// The visit has this start already, or it's in its window.
pub spec fn Rota.accepts(self, id: VisitId, start: Moment) -> Bool {
  @visit_of(id)?.span.start == start
    or (@window_of(id) is some(window) and window.earliest <= start <= window.latest)
}

// Nothing else changes a visit's times.
pub fn Rota.move_visit(edit self, id: VisitId, start: Moment, now: Moment) {
  claim if succeeds { @is_as_workable_as(old self) }
  claim succeeds == (old self).may_move(id, start, now)

  booking = @booking(id)
  if not booking.accepts(start) { fail Rejection.outside(id) }
  if start <= now { fail Rejection.begun(id) }
  moved = booking.visit(id).starting_at(start)
  if booking.cover is :by(name) {
    if booking.span.start <= now { fail Rejection.begun(id) }
    @check_can_make(name, moved)
  }

  @bookings.put(id, Booking { ..booking, span: moved.span })
}
