import ./routes { Routes }
import ./samples { at, span, visit, window }
import ./spans { Hours }

// Bo works from 08:00 to 20:00, and has visits in the south at these times, named b0, b1 and so on.
fn bo(times: [Str]) -> Colleague {
  round = List.filled_by(times.size, i => visit("b{i}", "south", times[i]))
  worker = Worker { shifts: Hours { spans: [span("08:00-20:00")] } }
  stops = round.map(own => Stop { span: own.span, place: 0 })
  Colleague { name: "bo", worker, round, stops, agreed: [] }
}

fn gap() -> Opening {
  Opening { visit: visit("gap", "north", "10:00-10:30"), window: window("09:00-11:00") }
}

// Returns the offers for the gap, which is ten minutes away, as in "09:40 b0, 10:05 b1".
fn Colleague.offered(self, passing: Passing = :nothing, now: Str = "08:00") -> Text {
  var routes = Routes()
  routes.set("north", "south", 10)
  var journeys = Journeys(routes)
  expect journeys.number("south") == 0
  opening = gap()
  need = Need(opening, passing, edit journeys, at(now))
  @offers(need, edit journeys)
    .map(it => "{"{it.takes.span.start}"[11..16]} {it.passes?.id else "-"}")
    .join(", ")
}

test "a colleague is offered the nearest start that leaves time to travel" {
  expect bo([]).offered() == "10:00 -"
  expect bo(["09:30-10:00"]).offered() == "10:10 -"
  expect bo(["10:00-10:30"]).offered() == "09:20 -"
  expect bo(["10:00-10:30"]).offered(now: "09:06") == "10:40 -"
  expect bo(["09:00-09:30", "10:19-10:51"]).offered() == ""
}

test "a start has to be within a shift, and clear of sickness" {
  var colleague = bo([])
  colleague.worker.shifts.remove(span("10:20-10:25"))
  expect colleague.offered() == "09:50 -"
  colleague.worker.sick.add(span("09:00-09:51"))
  expect colleague.offered() == "10:25 -"
}

test "each visit that could be passed on has its own nearest start" {
  colleague = bo(["09:00-09:55", "10:30-11:30"])
  expect colleague.offered(:any_but(Set())) == "10:05 b1, 09:50 b0"
  expect colleague.offered(:any_but(Set.of(["b1"]))) == "09:50 b0"
  expect colleague.offered(:any_but(Set()), now: "09:00") == "10:05 b1"
}

test "a start that was agreed to is kept, though it's soon and another is nearer" {
  var colleague = bo([])
  colleague.agreed.push(colleague.taking(gap().visit, at("09:10"), passes: none))
  expect colleague.offered(now: "09:05") == "09:10 -"
}
