// Windows, and moving a visit within its own.
part of rota

pub spec fn Rota.window_of(self, id: VisitId) -> Window? {
  if @bookings.row(id) is some(booking) { booking.window } else { none }
}

// No visit starts outside its window.
pub spec fn Rota.keeps_to_windows(self) -> Bool {
  every id: VisitId {
    if @bookings.row(id) is some(booking) and booking.window is some(window) {
      window.earliest <= booking.span.start <= window.latest
    }
  }
}

// A window of a single minute leaves the visit nowhere to move, so it isn't kept.
pub fn Rota.set_window(edit self, id: VisitId, window: Window) {
  claim if succeeds { @is_as_workable_as(old self) }

  booking = @booking(id)
  if not window.has(booking.span.start) { fail Rejection.outside(id) }
  kept = if window.earliest < window.latest { some(window) } else { none }
  @bookings.put(id, Booking { ..booking, window: kept })
}
