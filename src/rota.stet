// The rota: who works when, and who makes each visit. Other modules change it only through these
// methods. One that fails may have made some of its edits, which the store then discards.
part covering, keeping, moving, returning

import server/store
import ./bookings { Booking, Bookings, Cover }
import ./calls { Agreement, CallNumber }
import ./chains { Chain, Handover, Move }
import ./names { Place, Skill, VisitId, WorkerId }
import ./openings { Opening }
import ./rejection { Rejection }
import ./routes { max_travel, Minutes, Routes }
import ./spans { Span }
import ./visits { max_visit_length, Obstacle, Visit }
import ./windows { Window }
import ./workers { Hire, Worker }

const max_workers = 1_000
const max_visits = 1_000_000
const max_spans = 1_000  // of shifts, and of sickness, for each worker

// Without `max_history`, a table wouldn't count its edits, which `version` needs. Nothing reads the
// history itself, so it's as short as it can be.
pub type Rota {
  pub readonly workers: store.Table<WorkerId, Worker> =
    store.Table(max_rows: max_workers, max_history: 1),
  pub readonly bookings: Bookings = store.Table(max_rows: max_visits, max_history: 1),
  pub readonly routes: Routes = Routes(),
  calls_opened: Int = 0,
  workers_hired: Int = 0,
}

pub Rota is store.Tables

pub fn Rota.new() -> Rota { Rota {} }

// Differs after each change that's saved, which is how a call notices one during its search.
pub fn Rota.version(self) -> (Int, Int, Int) {
  (@workers.watch_position(), @bookings.watch_position(), @routes.version())
}

// ## Who can make a visit

// The worker suits the visit, and can make it as well as each of their others.
pub spec fn Rota.can_make(self, name: WorkerId, visit: Visit) -> Bool {
  has_time = every id: VisitId {
    if id != visit.id and @bookings.row(id) is some(other) and other.cover == :by(name) {
      @routes.allows_both(visit, other.visit(id))
    }
  }

  @workers.row(name) is some(worker) and worker.suits(visit) and has_time
}

// Everyone can make each of their visits that isn't over.
pub spec fn Rota.is_workable(self, now: Moment) -> Bool {
  every id: VisitId {
    if @bookings.row(id) is some(booking)
        and booking.cover is :by(name)
        and booking.span.end > now {
      @can_make(name, booking.visit(id))
    }
  }
}

// For an edit that keeps a workable rota so, whatever the time is.
spec fn Rota.is_as_workable_as(self, before: Rota) -> Bool {
  every now: Moment {
    if before.is_workable(now) { @is_workable(now) }
  }
}

// The rules for every change assume these of the rota before it.
pub proof fn a_new_rota_is_valid(now: Moment) {
  claim Rota().is_workable(now) and Rota().has_joined_up_shifts() and Rota().keeps_to_windows()
  claim Rota().has_sound_memory()
}

pub proof fn a_rota_stays_workable_as_time_passes(rota: Rota, now: Moment, later: Moment) {
  claim if rota.is_workable(now) and now <= later { rota.is_workable(later) }
}

// Returns why the worker can't make this visit, if they can't.
pub fn Rota.obstacle(self, name: WorkerId, visit: Visit) -> Obstacle? {
  claim succeeds == (@workers.row(name) is not none)
  claim if succeeds { (result is none) == @can_make(name, visit) }

  if @worker(name).obstacle(visit) is some(obstacle) { return obstacle }
  clashes = @routes.clashes(visit, @round_near(name, visit.span))
  if clashes.is_empty() { none } else { :clashes(clashes) }
}

fn Rota.check_can_make(self, name: WorkerId, visit: Visit) {
  if @obstacle(name, visit) is some(obstacle) { fail Rejection.unfit(name, visit.id, obstacle) }
}

// Returns the worker's visits that are near enough to clash with one during `span`.
pub fn Rota.round_near(self, name: WorkerId, span: Span) -> List<Visit> {
  @round(name, Span { start: span.start - max_travel, end: span.end + max_travel })
}

// Returns the worker's visits that overlap `span`, in order.
pub fn Rota.round(self, name: WorkerId, span: Span) -> List<Visit> {
  claim every id: VisitId {
    if @bookings.row(id) is some(booking)
        and booking.cover == :by(name)
        and booking.span.overlaps(span) {
      result.has(booking.visit(id))
    }
  }

  claim every visit in result {
    @cover_of(visit.id) == :by(name) and @visit_of(visit.id) == visit and visit.span.overlaps(span)
  }

  ids = @ending_between(name, span.start, span.end + max_visit_length)
  ids.map(id => @listed(id)).filter(visit => visit.span.overlaps(span))
}

fn Rota.ending_between(self, name: WorkerId, first: Moment, last: Moment) -> List<VisitId> {
  claim every id: VisitId {
    if @bookings.row(id) is some(booking)
        and booking.cover == :by(name)
        and first <= booking.span.end <= last {
      result.has(id)
    }
  }

  claim every id in result { @cover_of(id) == :by(name) }

  ids = @bookings.all_by(it => it.worker).from((name, first)).through((name, last)).keys()

  // The worker's name sorts neither after nor before `name`, so it's the same.
  prove every id in ids { @cover_of(id) is some(:by(worker)) and worker <= name }
  prove every id in ids { @cover_of(id) is some(:by(worker)) and name <= worker }
  ids
}

// Returns a visit that an index has listed.
fn Rota.listed(self, id: VisitId) -> Visit {
  booking = @bookings.get(id) else panic("an index lists only rows that exist")
  booking.visit(id)
}

// ## Visits

pub fn Rota.booking(self, id: VisitId) -> Booking {
  @bookings.get(id) else fail Rejection.no_visit(id)
}

fn Rota.uncovered_booking(self, id: VisitId) -> Booking {
  booking = @booking(id)
  if booking.cover is :by(worker) { fail Rejection.covered(id, worker) }
  booking
}

// Returns the uncovered visits that overlap `span`, in the order that they start.
pub fn Rota.gaps(self, span: Span) -> List<Visit> {
  ids = @bookings.all_by(it => it.gap).from(span.start).through(span.end + max_visit_length).keys()
  found = ids.map(id => @listed(id)).filter(visit => visit.span.overlaps(span))
  found.sorted_by(visit => visit.span.start)
}

// A visit starts out uncovered.
pub fn Rota.add_visit(edit self, visit: Visit) {
  claim if succeeds { @is_as_workable_as(old self) }

  if @bookings.has(visit.id) { fail Rejection.exists(visit.id) }
  if @bookings.size() >= max_visits { fail Rejection.full }
  Visit { id, place, span, skills } = visit
  @bookings.insert(id, Booking { place, span, skills, cover: :uncovered })
}

// Gives an uncovered visit to a worker. Nothing else gives anyone a visit.
pub fn Rota.assign(edit self, id: VisitId, name: WorkerId) {
  claim if succeeds { @is_as_workable_as(old self) }
  claim succeeds
    == ((old self).visit_of(id) is some(visit)
      and (old self).worker_of(id) is none
      and (old self).can_make(name, visit))

  booking = @uncovered_booking(id)
  @check_can_make(name, booking.visit(id))
  @bookings.put(id, Booking { ..booking, cover: :by(name), taken_from: none })
}

// Takes a visit from its worker, if it has one.
pub fn Rota.release(edit self, id: VisitId) {
  claim if succeeds { @is_as_workable_as(old self) }

  booking = @booking(id)
  if booking.cover is :by(_) { @bookings.put(id, Booking { ..booking, cover: :uncovered }) }
}

pub fn Rota.drop_visit(edit self, id: VisitId) {
  claim if succeeds { @is_as_workable_as(old self) }

  if not @bookings.has(id) { fail Rejection.no_visit(id) }
  @bookings.remove(id)
}

// ## Workers

pub spec fn Rota.has_skill(self, name: WorkerId, skill: Skill) -> Bool {
  @workers.row(name) is some(worker) and worker.skills.has(skill)
}

pub spec fn Rota.is_on_shift(self, name: WorkerId, moment: Moment) -> Bool {
  @workers.row(name) is some(worker) and worker.shifts.has(moment)
}

pub spec fn Rota.is_sick(self, name: WorkerId, moment: Moment) -> Bool {
  @workers.row(name) is some(worker) and worker.sick.has(moment)
}

// Shifts that touch are saved as one, so a visit that runs across them isn't refused.
pub spec fn Rota.has_joined_up_shifts(self) -> Bool {
  every name: WorkerId {
    if @workers.row(name) is some(worker) { worker.shifts.is_joined_up() }
  }
}

pub fn Rota.worker(self, name: WorkerId) -> Worker {
  @workers.get(name) else fail Rejection.no_worker(name)
}

// Whether that very worker is still in the rota, and not just someone with their name.
pub fn Rota.employs(self, hire: Hire) -> Bool {
  claim result == (@hire_of(hire.name) == hire)

  @workers.get(hire.name)?.hire_number == hire.number
}

// Adds the worker if they're new.
pub fn Rota.set_skills(edit self, name: WorkerId, skills: List<Skill>, now: Moment) {
  worker = @workers.get(name) else {
    @workers_hired += 1
    Worker { hire_number: @workers_hired }
  }

  @put_worker(name, Worker { ..worker, skills }, now)
}

pub fn Rota.add_shift(edit self, name: WorkerId, span: Span, now: Moment) {
  claim never fails :unfit(_, _, _)

  var worker = @worker(name)
  worker.shifts.add(span)
  @put_worker(name, worker, now)
}

pub fn Rota.remove_shift(edit self, name: WorkerId, span: Span, now: Moment) {
  var worker = @worker(name)
  worker.shifts.remove(span)
  @put_worker(name, worker, now)
}

// Takes from the worker each visit that overlaps `span` and isn't over, and returns those.
pub fn Rota.report_sick(edit self, name: WorkerId, span: Span, now: Moment) -> List<Visit> {
  claim if succeeds and (old self).is_workable(now) { @is_workable(now) }
  claim @revives_no_call(old self)
  claim never fails :unfit(_, _, _)

  // It uncovers that worker's visits during the sickness that aren't over, remembers whose they
  // were, lists just those, and changes no other.
  spec taken_from = (old self).hire_of(name)
  claim if succeeds {
    every id: VisitId {
      if (old self).bookings.row(id) is some(was)
          and was.cover == :by(name)
          and was.span.start < span.end
          and span.start < was.span.end
          and now < was.span.end {
        @bookings.row(id) == Booking { ..was, cover: :uncovered, taken_from }
          and result.has(was.visit(id))
      } else {
        @bookings.row(id) == (old self).bookings.row(id) and not result.any(visit => visit.id == id)
      }
    }
  }

  claim if succeeds {
    every visit in result { @is_lost_to_sickness(name, visit, now) }
  }

  var worker = @worker(name)
  spec before = worker
  worker.sick.add(span)
  prove every visit: Visit {
    if before.suits(visit) and not visit.span.overlaps(span) { worker.suits(visit) }
  }

  hire = worker.hire(name)
  missed = @round(name, span).filter(visit => now < visit.span.end)
  for done, visit in missed {
    invariant every id: VisitId {
      if (any i in 0..done { missed[i].id == id }) and (old self).bookings.row(id) is some(was) {
        @bookings.row(id) == Booking { ..was, cover: :uncovered, taken_from }
      } else {
        @bookings.row(id) == (old self).bookings.row(id)
      }
    }

    @bookings.put(visit.id, Booking { ..@booking(visit.id), cover: :uncovered, taken_from: hire })
  }

  // Any visit that they keep during the sickness is over, so it can't be a reason to refuse.
  prove every id: VisitId {
    if @cover_of(id) == :by(name) and @visit_of(id) is some(kept) and kept.span.overlaps(span) {
      kept.span.end <= now
    }
  }

  @put_worker(name, worker, now)
  prove every visit in missed {
    first = max(visit.span.start, span.start)
    visit.span.has(first) and span.has(first) and worker.sick.has(first) and @is_sick(name, first)
  }

  missed
}

pub fn Rota.report_well(edit self, name: WorkerId, span: Span, now: Moment) {
  claim never fails :unfit(_, _, _)

  var worker = @worker(name)
  worker.sick.remove(span)
  @put_worker(name, worker, now)
}

// Fails if the worker has a visit that isn't over. Those that are over keep the worker's name.
pub fn Rota.dismiss(edit self, name: WorkerId, now: Moment) {
  if not @workers.has(name) { fail Rejection.no_worker(name) }
  if @unfinished_by(name, now).first() is some(id) { fail Rejection.covered(id, name) }
  @workers.remove(name)
}

// Fails if the worker would no longer suit one of their visits that isn't over. They may have one
// that they don't suit already, if it was over before the clock was set back.
fn Rota.put_worker(edit self, name: WorkerId, worker: Worker, now: Moment) {
  claim if succeeds and (old self).is_workable(now) { @is_workable(now) }
  claim if succeeds {
    @workers.row(name) is some(saved) and identical(saved, worker)
  }

  // It blames only a visit of theirs that isn't over, and that they suited until now.
  claim if fails :unfit(_, id, _) {
    (old self).cover_of(id) == :by(name)
      and (old self).visit_of(id) is some(visit)
      and now < visit.span.end
      and (old self).workers.row(name) is some(was)
      and was.suits(visit)
      and not worker.suits(visit)
  }

  if not @workers.has(name) and @workers.size() >= max_workers { fail Rejection.full }
  if worker.shifts.spans.size > max_spans or worker.sick.spans.size > max_spans {
    fail Rejection.full
  }

  if @workers.get(name) is some(was) {
    for id in @unfinished_by(name, now) {
      visit = @listed(id)
      if worker.obstacle(visit) is some(obstacle) and was.obstacle(visit) is none {
        fail Rejection.unfit(name, id, obstacle)
      }
    }
  }

  @workers.put(name, worker)
}

fn Rota.unfinished_by(self, name: WorkerId, now: Moment) -> List<VisitId> {
  claim every id: VisitId {
    if @bookings.row(id) is some(booking)
        and booking.cover == :by(name)
        and booking.span.end > now {
      result.has(id)
    }
  }

  claim every id in result { @cover_of(id) == :by(name) }
  claim every id in result { @visit_of(id) is some(visit) and now < visit.span.end }

  @bookings.all_by(it => it.worker).under(name).after((name, now)).keys()
}

// ## Travel

// Fails if that would leave someone too little time to reach or leave a visit that isn't over.
pub fn Rota.set_travel(edit self, a: Place, b: Place, minutes: Minutes, now: Moment) {
  claim if succeeds and (old self).is_workable(now) { @is_workable(now) }

  // It's refused only if the table is full, or for a journey that there was time for until now.
  claim if fails {
    (fails :full) or (fails :unfit(name, id, _) and @spoils_journey((old self).routes, name, id))
  }

  old_time = @routes.time(a, b)
  @routes.set(a, b, minutes)
  if 1m * minutes > old_time {
    @check_journeys(a, b, old_time, now)
    if b != a { @check_journeys(b, a, old_time, now) }
  }
}

// The worker has another visit that fitted with this one by the old times, and no longer does.
spec fn Rota.spoils_journey(self, before: Routes, name: WorkerId, id: VisitId) -> Bool {
  @cover_of(id) == :by(name) and @visit_of(id) is some(visit) and any other_id: VisitId {
    @cover_of(other_id) == :by(name)
      and @visit_of(other_id) is some(other)
      and before.allows_both(visit, other)
      and not @routes.allows_both(visit, other)
  }
}

// Fails if a visit at `here` that isn't over now clashes with one at `there`, unless they were too
// close for `old_time` as well.
fn Rota.check_journeys(self, here: Place, there: Place, old_time: Duration, now: Moment) {
  claim if succeeds {
    every id: VisitId {
      every other_id: VisitId {
        if @visit_of(id)?.span.end is some(end) and end > now {
          not @lacks_time(id, other_id, here, there, old_time)
        }
      }
    }
  }

  claim if fails {
    fails :unfit(name, id, _)
      and @cover_of(id) == :by(name)
      and any other_id: VisitId { @lacks_time(id, other_id, here, there, old_time) }
  }

  for id in @unfinished_at(here, now) {
    some(:by(name)) = @bookings.get(id)?.cover else panic("the index has only covered visits")
    visit = @listed(id)
    fitted = @round_near(name, visit.span)
      .filter(other => other.place == there and visit.span.distance(other.span) >= old_time)
    clashes = @routes.clashes(visit, fitted)
    if not clashes.is_empty() { fail Rejection.unfit(name, id, :clashes(clashes)) }
  }
}

// One worker has both visits, at these places, and they clash though they're `old_time` apart.
spec fn Rota.lacks_time(
  self,
  id: VisitId,
  other_id: VisitId,
  here: Place,
  there: Place,
  old_time: Duration,
) -> Bool {
  id != other_id
    and @worker_of(id) is some(name)
    and @worker_of(other_id) == name
    and @visit_of(id) is some(visit)
    and @visit_of(other_id) is some(other)
    and visit.place == here
    and other.place == there
    and visit.span.distance(other.span) >= old_time
    and not @routes.allows_both(visit, other)
}

// Returns the covered visits at a place that end after `now`.
fn Rota.unfinished_at(self, place: Place, now: Moment) -> List<VisitId> {
  claim every id: VisitId {
    if @bookings.row(id) is some(booking)
        and booking.cover is :by(_)
        and booking.place == place
        and booking.span.end > now {
      result.has(id)
    }
  }

  claim every id in result { @visit_of(id)?.place == place }

  @bookings.all_by(it => it.place).under(place).after((place, now)).keys()
}
