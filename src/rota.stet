// The rota: who works, and what they can do. Other modules change it only through these methods. A
// method that fails may have made some of its edits, which the store then discards.
import server/store
import ./names { Place, Skill, WorkerId }
import ./rejection { Rejection }
import ./routes { Minutes, Routes }
import ./spans { Span }
import ./workers { Worker }

const max_workers = 1_000
const max_spans = 1_000  // for each worker

pub type Rota {
  pub readonly workers: store.Table<WorkerId, Worker> = store.Table(max_rows: max_workers),
  pub readonly routes: Routes = Routes(),
}

pub Rota is store.Tables

pub fn Rota.new() -> Rota { Rota {} }

// ## Workers

pub fn Rota.worker(self, name: WorkerId) -> Worker {
  @workers.get(name) else fail Rejection.no_worker(name)
}

// Adds the worker if they're new.
pub fn Rota.set_skills(edit self, name: WorkerId, skills: List<Skill>) {
  if not @workers.has(name) and @workers.size() >= max_workers { fail Rejection.full }
  worker = @workers.get(name) else Worker {}
  @put_worker(name, Worker { ..worker, skills })
}

pub fn Rota.add_shift(edit self, name: WorkerId, span: Span) {
  var worker = @worker(name)
  worker.shifts.add(span)
  @put_worker(name, worker)
}

pub fn Rota.remove_shift(edit self, name: WorkerId, span: Span) {
  var worker = @worker(name)
  worker.shifts.remove(span)
  @put_worker(name, worker)
}

fn Rota.put_worker(edit self, name: WorkerId, worker: Worker) {
  if worker.shifts.spans.size > max_spans { fail Rejection.full }
  @workers.put(name, worker)
}

// ## Travel

pub fn Rota.set_travel(edit self, a: Place, b: Place, minutes: Minutes) {
  @routes.set(a, b, minutes)
}
