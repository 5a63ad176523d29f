// The rota: who works when, and who makes each visit. Other modules change it only through these
// methods. One that fails may have made some of its edits, which the store then discards.
part rota/terms     // how claims look things up
part rota/keeping   // the rules on who keeps a visit, and when it may move
part rota/staff     // workers, skills and shifts
part rota/sickness  // `sick` and `well`
part rota/travel    // travel times
part rota/moving    // windows and moves
part rota/covering  // calls and chains

import server/store
import ./bookings { Booking, Bookings, Cover }
import ./calls { Agreement, CallNumber }
import ./chains { Chain, Handover, Move }
import ./names { Place, Skill, VisitId, WorkerId }
import ./openings { Opening }
import ./rejection { Rejection }
import ./routes { max_travel, Minutes, Routes }
import ./spans { Span }
import ./visits { max_visit_length, Obstacle, Visit }
import ./windows { Window }
import ./workers { Hire, Worker }

const max_workers = 1_000
const max_visits = 1_000_000

// Without `max_history`, a table wouldn't count its edits, which `version` needs. Nothing reads the
// history itself, so it's as short as it can be.
pub type Rota {
  pub readonly workers: store.Table<WorkerId, Worker> =
    store.Table(max_rows: max_workers, max_history: 1),
  pub readonly bookings: Bookings = store.Table(max_rows: max_visits, max_history: 1),
  pub readonly routes: Routes = Routes(),
  calls_opened: Int = 0,
  workers_hired: Int = 0,
}

pub Rota is store.Tables

pub fn Rota.new() -> Rota { Rota {} }

// Differs after each change that's saved, which is how a call notices one during its search.
pub fn Rota.version(self) -> (Int, Int, Int) {
  (@workers.watch_position(), @bookings.watch_position(), @routes.version())
}

// ## Who can make a visit

// The worker suits the visit, and can make it as well as each of their others.
pub spec fn Rota.can_make(self, name: WorkerId, visit: Visit) -> Bool {
  has_time = every id: VisitId {
    if id != visit.id and @bookings.row(id) is some(other) and other.cover == :by(name) {
      @routes.allows_both(visit, other.visit(id))
    }
  }

  @workers.row(name) is some(worker) and worker.suits(visit) and has_time
}

// Everyone can make each of their visits that isn't over.
pub spec fn Rota.is_workable(self, now: Moment) -> Bool {
  every id: VisitId {
    if @bookings.row(id) is some(booking)
        and booking.cover is :by(name)
        and booking.span.end > now {
      @can_make(name, booking.visit(id))
    }
  }
}

// For an edit that keeps a workable rota so, whatever the time is.
spec fn Rota.is_as_workable_as(self, before: Rota) -> Bool {
  every now: Moment {
    if before.is_workable(now) { @is_workable(now) }
  }
}

// The rules for every change assume these of the rota before it.
pub proof fn a_new_rota_is_valid(now: Moment) {
  claim Rota().is_workable(now) and Rota().has_joined_up_shifts() and Rota().keeps_to_windows()
  claim Rota().has_valid_taken_from()
}

pub proof fn a_rota_stays_workable_as_time_passes(rota: Rota, now: Moment, later: Moment) {
  claim if rota.is_workable(now) and now <= later { rota.is_workable(later) }
}

// Returns why the worker can't make this visit, if they can't.
pub fn Rota.obstacle(self, name: WorkerId, visit: Visit) -> Obstacle? {
  claim succeeds == (@workers.row(name) is not none)
  claim if succeeds { (result is none) == @can_make(name, visit) }

  if @worker(name).obstacle(visit) is some(obstacle) { return obstacle }
  clashes = @routes.clashes(visit, @round_near(name, visit.span))
  if clashes.is_empty() { none } else { :clashes(clashes) }
}

fn Rota.check_can_make(self, name: WorkerId, visit: Visit) {
  if @obstacle(name, visit) is some(obstacle) { fail Rejection.unfit(name, visit.id, obstacle) }
}

// Returns the worker's visits that are near enough to clash with one during `span`.
pub fn Rota.round_near(self, name: WorkerId, span: Span) -> List<Visit> {
  @round(name, Span { start: span.start - max_travel, end: span.end + max_travel })
}

// Returns the worker's visits that overlap `span`, in order.
pub fn Rota.round(self, name: WorkerId, span: Span) -> List<Visit> {
  claim every id: VisitId {
    if @bookings.row(id) is some(booking)
        and booking.cover == :by(name)
        and booking.span.overlaps(span) {
      result.has(booking.visit(id))
    }
  }

  claim every visit in result {
    @cover_of(visit.id) == :by(name) and @visit_of(visit.id) == visit and visit.span.overlaps(span)
  }

  ids = @ending_between(name, span.start, span.end + max_visit_length)
  ids.map(id => @listed(id)).filter(visit => visit.span.overlaps(span))
}

fn Rota.ending_between(self, name: WorkerId, first: Moment, last: Moment) -> List<VisitId> {
  claim every id: VisitId {
    if @bookings.row(id) is some(booking)
        and booking.cover == :by(name)
        and first <= booking.span.end <= last {
      result.has(id)
    }
  }

  claim every id in result { @cover_of(id) == :by(name) }

  ids = @bookings.all_by(it => it.worker).from((name, first)).through((name, last)).keys()

  // The worker's name sorts neither after nor before `name`, so it's the same.
  prove every id in ids { @cover_of(id) is some(:by(worker)) and worker <= name }
  prove every id in ids { @cover_of(id) is some(:by(worker)) and name <= worker }
  ids
}

// Returns a visit that an index has listed.
fn Rota.listed(self, id: VisitId) -> Visit {
  booking = @bookings.get(id) else panic("an index lists only rows that exist")
  booking.visit(id)
}

// ## Visits

pub fn Rota.booking(self, id: VisitId) -> Booking {
  @bookings.get(id) else fail Rejection.no_visit(id)
}

fn Rota.uncovered_booking(self, id: VisitId) -> Booking {
  booking = @booking(id)
  if booking.cover is :by(worker) { fail Rejection.covered(id, worker) }
  booking
}

// Returns the uncovered visits that overlap `span`, in the order that they start.
pub fn Rota.gaps(self, span: Span) -> List<Visit> {
  ids = @bookings.all_by(it => it.gap).from(span.start).through(span.end + max_visit_length).keys()
  found = ids.map(id => @listed(id)).filter(visit => visit.span.overlaps(span))
  found.sorted_by(visit => visit.span.start)
}

// A visit starts out uncovered.
pub fn Rota.add_visit(edit self, visit: Visit) {
  claim if succeeds { @is_as_workable_as(old self) }

  if @bookings.has(visit.id) { fail Rejection.exists(visit.id) }
  if @bookings.size() >= max_visits { fail Rejection.full }
  Visit { id, place, span, skills } = visit
  @bookings.insert(id, Booking { place, span, skills, cover: :uncovered })
}

// Gives an uncovered visit to a worker. Nothing else gives anyone a visit.
pub fn Rota.assign(edit self, id: VisitId, name: WorkerId) {
  claim if succeeds { @is_as_workable_as(old self) }
  claim succeeds
    == ((old self).visit_of(id) is some(visit)
      and (old self).worker_of(id) is none
      and (old self).can_make(name, visit))

  booking = @uncovered_booking(id)
  @check_can_make(name, booking.visit(id))
  @bookings.put(id, Booking { ..booking, cover: :by(name), taken_from: none })
}

// Takes a visit from its worker, if it has one.
pub fn Rota.release(edit self, id: VisitId) {
  claim if succeeds { @is_as_workable_as(old self) }

  booking = @booking(id)
  if booking.cover is :by(_) { @bookings.put(id, Booking { ..booking, cover: :uncovered }) }
}

pub fn Rota.drop_visit(edit self, id: VisitId) {
  claim if succeeds { @is_as_workable_as(old self) }

  if not @bookings.has(id) { fail Rejection.no_visit(id) }
  @bookings.remove(id)
}
