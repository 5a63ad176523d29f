// Adding and dismissing workers, and changing their skills and shifts.
part of rota

const max_spans = 1_000  // of shifts, and of sickness, for each worker

// Shifts that touch are saved as one, so a visit that runs across them isn't refused.
pub spec fn Rota.has_joined_up_shifts(self) -> Bool {
  every name: WorkerId {
    if @workers.row(name) is some(worker) { worker.shifts.is_joined_up() }
  }
}

pub fn Rota.worker(self, name: WorkerId) -> Worker {
  @workers.get(name) else fail Rejection.no_worker(name)
}

// Whether that very worker is still in the rota, and not just someone with their name.
pub fn Rota.employs(self, hire: Hire) -> Bool {
  claim result == (@hire_of(hire.name) == hire)

  @workers.get(hire.name)?.hire_number == hire.number
}

// Adds the worker if they're new.
pub fn Rota.set_skills(edit self, name: WorkerId, skills: List<Skill>, now: Moment) {
  worker = @workers.get(name) else {
    @workers_hired += 1
    Worker { hire_number: @workers_hired }
  }

  @put_worker(name, Worker { ..worker, skills }, now)
}

pub fn Rota.add_shift(edit self, name: WorkerId, span: Span, now: Moment) {
  claim never fails :unfit(_, _, _)

  var worker = @worker(name)
  worker.shifts.add(span)
  @put_worker(name, worker, now)
}

pub fn Rota.remove_shift(edit self, name: WorkerId, span: Span, now: Moment) {
  var worker = @worker(name)
  worker.shifts.remove(span)
  @put_worker(name, worker, now)
}

// Fails if the worker has a visit that isn't over. Those that are over keep the worker's name.
pub fn Rota.dismiss(edit self, name: WorkerId, now: Moment) {
  if not @workers.has(name) { fail Rejection.no_worker(name) }
  if @unfinished_by(name, now).first() is some(id) { fail Rejection.covered(id, name) }
  @workers.remove(name)
}

// Fails if the worker would no longer suit one of their visits that isn't over. They may have one
// that they don't suit already, if it was over before the clock was set back.
fn Rota.put_worker(edit self, name: WorkerId, worker: Worker, now: Moment) {
  claim if succeeds and (old self).is_workable(now) { @is_workable(now) }
  claim if succeeds {
    @workers.row(name) is some(saved) and identical(saved, worker)
  }

  // It blames only a visit of theirs that isn't over, and that they suited until now.
  claim if fails :unfit(_, id, _) {
    (old self).cover_of(id) == :by(name)
      and (old self).visit_of(id) is some(visit)
      and now < visit.span.end
      and (old self).workers.row(name) is some(was)
      and was.suits(visit)
      and not worker.suits(visit)
  }

  if not @workers.has(name) and @workers.size() >= max_workers { fail Rejection.full }
  if worker.shifts.spans.size > max_spans or worker.sick.spans.size > max_spans {
    fail Rejection.full
  }

  if @workers.get(name) is some(was) {
    for id in @unfinished_by(name, now) {
      visit = @listed(id)
      if worker.obstacle(visit) is some(obstacle) and was.obstacle(visit) is none {
        fail Rejection.unfit(name, id, obstacle)
      }
    }
  }

  @workers.put(name, worker)
}

fn Rota.unfinished_by(self, name: WorkerId, now: Moment) -> List<VisitId> {
  claim every id: VisitId {
    if @bookings.row(id) is some(booking)
        and booking.cover == :by(name)
        and booking.span.end > now {
      result.has(id)
    }
  }

  claim every id in result { @cover_of(id) == :by(name) }
  claim every id in result { @visit_of(id) is some(visit) and now < visit.span.end }

  @bookings.all_by(it => it.worker).under(name).after((name, now)).keys()
}
