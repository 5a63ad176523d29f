// The rota: who works, and what they can do. Other modules change it only through these methods. A
// method that fails may have made some of its edits, which the store then discards.
import server/store
import ./names { Skill, WorkerId }
import ./rejection { Rejection }
import ./workers { Worker }

const max_workers = 1_000

pub type Rota {
  pub readonly workers: store.Table<WorkerId, Worker> = store.Table(max_rows: max_workers),
}

pub Rota is store.Tables

pub fn Rota.new() -> Rota { Rota {} }

// ## Workers

// Adds the worker if they're new.
pub fn Rota.set_skills(edit self, name: WorkerId, skills: List<Skill>) {
  if not @workers.has(name) and @workers.size() >= max_workers { fail Rejection.full }
  @workers.put(name, Worker { skills })
}
