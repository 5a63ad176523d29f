// Carries out the requests that read or edit the rota. Nothing here waits.
import ./names { Place, Skill, VisitId, WorkerId }
import ./protocol { Query, Update }
import ./rejection { Rejection }
import ./rota { Rota }
import ./visits { Visit }
import ./wording

const max_listing_size = 10_000

// Returns the lines that come before the reply's "ok".
pub fn query(rota: Rota, request: Query) -> Text {
  match request {
    :show(id) => wording.booking(id, rota.booking(id))
    :round(name, span) => {
      _ = rota.worker(name)
      listing(rota, rota.round(name, span))
    }
    :gaps(span) => listing(rota, rota.gaps(span))
  }
}

// Returns the lines that come before the reply's "ok".
pub fn update(edit rota: Rota, request: Update, now: Moment) -> Text {
  // A request changes only the visit that it names, or those that a worker's sickness overlaps and
  // that aren't over, or those that are due back to them.
  claim if succeeds {
    every id: VisitId {
      was = (old rota).visit_of(id)
      match request {
        :visit(visit, _) if visit.id == id => rota.visit_of(id) == visit
        :drop(named) if named == id => rota.visit_of(id) is none
        :move(named, start) if named == id => was is some(before)
          and rota.visit_of(id) is some(moved)
          and moved.is_same_job(before)
          and moved.span.start == start
        else => rota.visit_of(id) == was
      }
    }
  }

  claim if succeeds {
    every id: VisitId {
      was = (old rota).cover_of(id)
      match request {
        :visit(visit, worker) if visit.id == id => was is none and rota.worker_of(id) == worker
        :assign(named, worker) if named == id =>
          was is not some(:by(_)) and rota.worker_of(id) == worker
        :release(named) | :drop(named) if named == id => rota.worker_of(id) is none
        :sick(who, span)
          if was == :by(who)
            and (old rota).visit_of(id) is some(visit)
            and visit.span.overlaps(span)
            and now < visit.span.end => rota.cover_of(id) == :uncovered
        :well(who, span)
          if (old rota).is_due_back(id, who, span, now)
            and rota.visit_of(id) is some(visit) => if rota.can_make(who, visit) {
              rota.cover_of(id) == :by(who)
            } else {
              rota.cover_of(id) == was
            }
        else => rota.cover_of(id) == was
      }
    }
  }

  // `well` takes no visit from anyone, and gives none but the worker's own.
  claim if succeeds and request is :well(name, _) {
    every id: VisitId {
      rota.worker_of(id) == (old rota).worker_of(id)
        or ((old rota).worker_of(id) is none
          and (old rota).taken_from(id) == name
          and rota.worker_of(id) == name)
    }
  }

  // Only `sick` marks a visit as taken from someone, and it does so for each one that it uncovers.
  claim if succeeds and (old rota).has_valid_taken_from() {
    every id: VisitId {
      if request is :sick(name, _) and rota.worker_of(id) != (old rota).worker_of(id) {
        rota.taken_from(id) == name
      } else {
        rota.taken_from(id) is none or rota.taken_from(id) == (old rota).taken_from(id)
      }
    }
  }

  claim if succeeds {
    every id: VisitId {
      rota.window_of(id) == match request {
        :window(named, window) if named == id => if window.earliest == window.latest {
          none
        } else {
          some(window)
        }
        :drop(named) if named == id => none
        else => (old rota).window_of(id)
      }
    }
  }

  // Refusing everything would keep the other claims.
  claim if request is :window(id, window) {
    succeeds
      == ((old rota).visit_of(id) is some(visit)
        and window.earliest <= visit.span.start <= window.latest)
  }

  claim if request is :assign(id, name) {
    succeeds
      == ((old rota).visit_of(id) is some(visit)
        and (old rota).worker_of(id) is none
        and (old rota).can_make(name, visit))
  }

  claim if request is :move(id, start) { succeeds == (old rota).may_move(id, start, now) }

  // Sickness is never refused for a visit that it would spoil, and nor is more time to work.
  claim if request is :sick(_, _) | :well(_, _) | :shift(_, _) { never (fails :unfit(_, _, _)) }

  // A request records just the hours, skills or travel time that it gives, and keeps all the rest.
  claim if succeeds {
    every name: WorkerId {
      every moment: Moment {
        rota.is_on_shift(name, moment) == match request {
          :shift(who, span) if who == name and span.has(moment) => true
          :off(who, span) if who == name and span.has(moment) => false
          :dismiss(who) if who == name => false
          else => (old rota).is_on_shift(name, moment)
        }
      }
    }
  }

  claim if succeeds {
    every name: WorkerId {
      every moment: Moment {
        rota.is_sick(name, moment) == match request {
          :sick(who, span) if who == name and span.has(moment) => true
          :well(who, span) if who == name and span.has(moment) => false
          :dismiss(who) if who == name => false
          else => (old rota).is_sick(name, moment)
        }
      }
    }
  }

  claim if succeeds {
    every name: WorkerId {
      every skill: Skill {
        rota.has_skill(name, skill) == match request {
          :worker(who, skills) if who == name => skills.has(skill)
          :dismiss(who) if who == name => false
          else => (old rota).has_skill(name, skill)
        }
      }
    }
  }

  claim if succeeds {
    every from: Place {
      every to: Place {
        rota.routes.time(from, to) == match request {
          :travel(a, b, minutes) if (a == from and b == to) or (a == to and b == from) =>
            1m * minutes
          else => (old rota).routes.time(from, to)
        }
      }
    }
  }

  match request {
    :worker(name, skills) => rota.set_skills(name, skills, now)
    :dismiss(name) => rota.dismiss(name, now)
    :shift(name, span) => rota.add_shift(name, span, now)
    :off(name, span) => rota.remove_shift(name, span, now)
    :sick(name, span) => {
      missed = rota.report_sick(name, span, now)
      return listing(rota, missed)
    }
    :well(name, span) => {
      returned = rota.report_well(name, span, now, max_listing_size)
      return listing(rota, returned)
    }
    :travel(a, b, minutes) => rota.set_travel(a, b, minutes, now)
    :visit(visit, worker) => {
      rota.add_visit(visit)
      if worker is some(name) { rota.assign(visit.id, name) }
    }
    :assign(id, worker) => rota.assign(id, worker)
    :release(id) => rota.release(id)
    :drop(id) => rota.drop_visit(id)
    :window(id, window) => rota.set_window(id, window)
    :move(id, start) => rota.move_visit(id, start, now)
  }

  ""
}

fn listing(rota: Rota, visits: [Visit]) -> Text {
  if visits.size > max_listing_size { fail Rejection.too_many }
  visits.map(visit => wording.booking(visit.id, rota.booking(visit.id))).join("")
}
