// Short ways to write times, visits and rotas in tests. All are on the day that a scene starts.
import time
import ./names { Name }
import ./rota { Rota }
import ./spans { Span }
import ./visits { Visit }
import ./windows { Window }

// Takes a time such as "10:30".
pub fn at(clock: Str) -> Moment {
  time.parse("2027-03-01T{clock}:00Z") else panic("a bad time")
}

// Takes two, as in "10:00-11:30".
pub fn span(times: Str) -> Span {
  (start, end) = times.cut('-')
  Span { start: at(start), end: at(end else panic("a span needs an end")) }
}

pub fn window(times: Str) -> Window {
  Span { start, end } = span(times)
  Window { earliest: start, latest: end }
}

pub fn visit(id: Name, place: Name, times: Str, skills: List<Name> = []) -> Visit {
  Visit { id, place, span: span(times), skills }
}

// Takes each worker's name and skills, as in ("bo", "meds,hoist"). All work from 08:00 to 20:00.
pub fn team(workers: [(Name, Str)]) -> Rota {
  var rota = Rota()
  for (name, skills) in workers {
    rota.set_skills(name, skills.split(',').map(skill => Name(skill)), at("07:00"))
    rota.add_shift(name, span("08:00-20:00"), at("07:00"))
  }

  rota
}

pub fn book(edit rota: Rota, visit: Visit, worker: Name) {
  rota.add_visit(visit)
  rota.assign(visit.id, worker)
}
