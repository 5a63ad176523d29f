import ./calls { Call }
import ./samples { at, book, span, team, visit, window }
import ./search

// Only Bo can take the gap, and Cy is free to take Bo's own visit.
fn short_staffed() -> Rota {
  var rota = team([("bo", "meds"), ("cy", "hoist")])
  book(edit rota, visit("b1", "north", "10:30-11:30"), "bo")
  rota.add_visit(visit("gap", "north", "10:00-11:00", ["meds"]))
  rota
}

// Opens a call for the gap, and has everyone in the chain say yes.
fn agree_to(edit rota: Rota, chain: Chain) -> Call {
  var call = Call(rota.open_call("gap", rota.last_call()), "gap")
  for _ in chain.handovers {
    call.try_chain(chain, MonotonicTime.distant_future())
    expect call.answer(call.question?.id else panic("nobody was asked"), :yes)
  }

  call
}

fn agreed_call(edit rota: Rota) -> Call {
  chain = search.find_chain(rota, rota.listed("gap"), search.Wishes {}, at("09:00"))
  agree_to(edit rota, chain else panic("no chain"))
}

fn finish(edit rota: Rota, call: Call, now: Str = "09:00") -> List<Move> {
  rota.hand_over(call.agreement() else panic("not everyone has agreed"), at(now))
}

test "a chain moves each of its visits, once" {
  var rota = short_staffed()
  call = agreed_call(edit rota)
  expect finish(edit rota, call) == []
  expect rota.booking("gap").cover == :by("bo") and rota.booking("b1").cover == :by("cy")
  expect finish(edit rota, call) fails Outdated { .. }
  expect rota.cancel_call("gap") fails :covered("gap", "bo")
}

type Upset =
  | canceled
  | replaced
  | gap_added_again
  | passed_visit_moved
  | passed_visit_released
  | last_is_replaced
  | last_falls_sick
  | last_takes_another
  | first_takes_another

test "a chain is refused if the rota has changed under it" {
  var rota = short_staffed()
  call = agreed_call(edit rota)
  match each(Upset.all) {
    :canceled => rota.cancel_call("gap")
    :replaced => _ = rota.open_call("gap", rota.last_call())
    :gap_added_again => {
      rota.drop_visit("gap")
      rota.add_visit(short_staffed().listed("gap"))
    }
    :passed_visit_moved => {
      rota.drop_visit("b1")
      book(edit rota, visit("b1", "north", "10:30-12:30"), "bo")
    }
    :passed_visit_released => rota.release("b1")
    :last_is_replaced => {
      rota.dismiss("cy", at("09:00"))
      rota.set_skills("cy", ["hoist"], at("09:00"))
      rota.add_shift("cy", span("08:00-20:00"), at("09:00"))
    }
    :last_falls_sick => _ = rota.report_sick("cy", span("11:00-12:00"), at("09:00"))
    :last_takes_another => book(edit rota, visit("c1", "east", "12:00-13:00"), "cy")
    :first_takes_another => book(edit rota, visit("b2", "north", "09:30-10:30"), "bo")
  }

  expect finish(edit rota, call) fails Outdated { .. }
}

test "opening a call doesn't end one that's newer than the caller knows of" {
  var rota = short_staffed()
  last_known = rota.last_call()
  call = agreed_call(edit rota)
  expect rota.open_call("gap", last_known) fails NewerCall {}
  expect finish(edit rota, call) == []
}

test "a chain is refused once one of its visits has begun" {
  var rota = short_staffed()
  call = agreed_call(edit rota)
  expect finish(edit rota, call, now: "10:00") fails Outdated { .. }
}

// Bo agrees to take the gap at 10:15, and Cy to take b1 at 11:00.
fn agreed_later(edit rota: Rota) -> Call {
  rota.set_window("gap", window("09:30-10:30"))
  rota.set_window("b1", window("10:00-11:00"))
  b1 = rota.listed("b1")
  handovers: List<Handover> = [
    Handover {
      hire: Hire { name: "bo", number: 1 },
      takes: rota.listed("gap").starting_at(at("10:15")),
      passes: b1,
    },
    Handover {
      hire: Hire { name: "cy", number: 2 },
      takes: b1.starting_at(at("11:00")),
      passes: none,
    },
  ]
  agree_to(edit rota, Chain { handovers })
}

test "a chain gives each visit the times that were agreed, wherever the gap is by then" {
  var rota = short_staffed()
  call = agreed_later(edit rota)
  from = at(each("10:00", "09:30"))
  rota.move_visit("gap", from, at("09:00"))
  expect finish(edit rota, call, now: "10:14") == [
    Move { id: "gap", from, to: at("10:15") },
    Move { id: "b1", from: at("10:30"), to: at("11:00") },
  ]
  expect rota.booking("gap").span == span("10:15-11:15")
  expect rota.booking("b1").span == span("11:00-12:00")
}

test "a chain is refused if its times no longer work" {
  var rota = short_staffed(), now = "09:00"
  call = agreed_later(edit rota)
  match each(0..5) {
    0 => rota.set_window("gap", window("09:30-10:14"))
    1 => rota.set_window("b1", window("10:30-10:59"))
    2 => rota.move_visit("b1", at("10:31"), at(now))
    3 => book(edit rota, visit("c1", "north", "11:59-13:00"), "cy")
    else => now = "10:15"
  }

  expect finish(edit rota, call, now) fails Outdated { .. }
}

test "a visit can't be moved at the moment that it starts, or to this moment" {
  var rota = short_staffed()
  rota.set_window("b1", window("10:00-11:00"))
  expect rota.move_visit("b1", at("11:00"), at("10:30")) fails :begun("b1")
  expect rota.move_visit("b1", at("10:15"), at("10:15")) fails :begun("b1")
  rota.move_visit("b1", at("10:15"), at("10:15") - 1us)
}

test "a full rota has room for a new worker once another leaves" {
  var rota = Rota()
  for i in 0..1_000 { rota.set_skills("w{i}", [], at("09:00")) }
  expect rota.set_skills("new", [], at("09:00")) fails :full
  rota.set_skills("w0", ["meds"], at("09:00"))
  rota.dismiss("w0", at("09:00"))
  rota.set_skills("new", [], at("09:00"))
}

// ## Visits that sickness took

fn with_bo_sick() -> Rota {
  var rota = short_staffed()
  _ = rota.report_sick("bo", span("08:00-20:00"), at("09:00"))
  rota
}

fn taken_ids(rota: Rota, name: WorkerId, times: Str = "08:00-20:00") -> List<VisitId> {
  rota.visits_taken_from(name, span(times)).map(it => it.id)
}

test "a visit is marked as taken from a sick worker, for as long as it stays uncovered" {
  var rota = with_bo_sick()
  _ = rota.open_call("b1", rota.last_call())
  rota.cancel_call("b1")
  rota.release("b1")
  rota.set_skills("bo", [], at("09:00"))
  rota.set_window("b1", window("10:00-12:00"))
  rota.move_visit("b1", at("12:00"), at("09:00"))
  expect taken_ids(rota, "bo") == ["b1"] and taken_ids(rota, "cy") == []
  expect taken_ids(rota, "bo", each("08:00-12:01", "12:59-20:00")) == ["b1"]
  expect taken_ids(rota, "bo", each("08:00-12:00", "13:00-20:00")) == []
}

test "the mark goes once the visit gets a worker or is dropped, or that worker is dismissed" {
  var rota = with_bo_sick()
  match each(0..3) {
    0 => {
      rota.assign("b1", "cy")
      rota.release("b1")
    }
    1 => {
      rota.drop_visit("b1")
      rota.add_visit(short_staffed().listed("b1"))
    }
    else => {
      rota.dismiss("bo", at("09:00"))
      rota.set_skills("bo", ["meds"], at("09:00"))
    }
  }

  expect taken_ids(rota, "bo") == []
}

test "a visit doesn't go back at the moment that it starts" {
  var rota = with_bo_sick()
  day = span("08:00-20:00")
  expect rota.report_well("bo", day, at("10:30"), max_count: 1) == []
  expect rota.report_well("bo", day, at("10:30") - 1us, max_count: 1) == [rota.listed("b1")]
}

test "only the visits that go back count toward the limit" {
  var rota = short_staffed()
  day = span("08:00-20:00")
  book(edit rota, visit("b2", "north", "12:00-13:00"), "bo")
  _ = rota.report_sick("bo", day, at("09:00"))
  var trial = copy rota
  expect trial.report_well("bo", span("08:00-12:59"), at("09:00"), max_count: 1)
    == [rota.listed("b1")]
  expect rota.report_well("bo", day, at("09:00"), max_count: 1) fails :too_many
}
