// A visit's row in the rota, and the ways to look one up.
import server/store
import ./calls { CallNumber }
import ./names { Place, Skill, VisitId, WorkerId }
import ./visits { Visit, VisitSpan }
import ./windows { Window }
import ./workers { Hire }

pub type Cover =
  | uncovered
  | sought(CallNumber)  // It's uncovered, and this call may cover it if it's still open.
  | by(WorkerId)

pub data Booking {
  place: Place,
  span: VisitSpan,
  skills: List<Skill>,
  cover: Cover,
  window: Window? = none,    // Without one, the visit can't move.
  taken_from: Hire? = none,  // Their sickness took it, and it has had no worker since.
}

pub fn Booking.visit(self, id: VisitId) -> Visit {
  Visit { id, place: @place, span: @span, skills: @skills }
}

// Whether the client accepts this start.
pub fn Booking.accepts(self, start: Moment) -> Bool {
  start == @span.start or (@window is some(window) and window.has(start))
}

// Each index has the visit's end, so that those which are over can be skipped.
pub data BookingIndexes {
  worker: store.Index<(WorkerId, Moment)>,      // covered visits
  gap: store.Index<Moment>,                     // uncovered visits
  place: store.Index<(Place, Moment)>,          // covered visits
  taken_from: store.Index<(WorkerId, Moment)>,  // visits that sickness took
}

pub BookingIndexes is store.Indexes<VisitId, Booking> {
  fn add_keys(edit self, _id: VisitId, booking: Booking) {
    match booking.cover {
      :uncovered | :sought(_) => @gap.add(booking.span.end)
      :by(worker) => {
        @worker.add((worker, booking.span.end))
        @place.add((booking.place, booking.span.end))
      }
    }

    if booking.taken_from is some(hire) { @taken_from.add((hire.name, booking.span.end)) }
  }
}

pub type Bookings = store.Table<VisitId, Booking, store.InMemory, BookingIndexes>
