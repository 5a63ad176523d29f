// Short ways to write times and visits in tests. All are on the day that a scene starts.
import time
import ./names { Name }
import ./spans { Span }
import ./visits { Visit }

// Takes a time such as "10:30".
pub fn at(clock: Str) -> Moment {
  time.parse("2027-03-01T{clock}:00Z") else panic("a bad time")
}

// Takes two, as in "10:00-11:30".
pub fn span(times: Str) -> Span {
  (start, end) = times.cut('-')
  Span { start: at(start), end: at(end else panic("a span needs an end")) }
}

pub fn visit(id: Name, place: Name, times: Str, skills: List<Name> = []) -> Visit {
  Visit { id, place, span: span(times), skills }
}
