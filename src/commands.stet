// Carries out the requests that edit the rota. Nothing here waits.
import ./protocol { Update }
import ./rota { Rota }
import ./wording

// Returns the lines that come before the reply's "ok".
pub fn update(edit rota: Rota, request: Update, now: Moment) -> Text {
  match request {
    :worker(name, skills) => rota.set_skills(name, skills, now)
    :shift(name, span) => rota.add_shift(name, span, now)
    :off(name, span) => rota.remove_shift(name, span, now)
    :sick(name, span) => return wording.listing(rota.report_sick(name, span, now))
    :well(name, span) => rota.report_well(name, span, now)
    :travel(a, b, minutes) => rota.set_travel(a, b, minutes, now)
    :visit(visit, worker) => {
      rota.add_visit(visit)
      if worker is some(name) { rota.assign(visit.id, name) }
    }
    :assign(id, worker) => rota.assign(id, worker)
    :release(id) => rota.release(id)
    :drop(id) => rota.drop_visit(id)
  }

  ""
}
