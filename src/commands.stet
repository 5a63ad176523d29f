// Carries out the requests that edit the rota. Nothing here waits.
import ./protocol { Update }
import ./rota { Rota }

// Returns the lines that come before the reply's "ok".
pub fn update(edit rota: Rota, request: Update) -> Text {
  match request {
    :worker(name, skills) => rota.set_skills(name, skills)
    :shift(name, span) => rota.add_shift(name, span)
    :off(name, span) => rota.remove_shift(name, span)
    :travel(a, b, minutes) => rota.set_travel(a, b, minutes)
    :visit(visit, worker) => {
      rota.add_visit(visit)
      if worker is some(name) { rota.assign(visit.id, name) }
    }
    :assign(id, worker) => rota.assign(id, worker)
    :release(id) => rota.release(id)
    :drop(id) => rota.drop_visit(id)
  }

  ""
}
