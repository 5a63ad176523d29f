import random
import ./model
import ./samples { at, book, team, visit }

// Returns the chain as words such as "bo:gap cy:b".
fn chain_for(rota: Rota, gap: Visit, wishes: Wishes = Wishes {}, now: Str = "07:00") -> Text {
  chain = find_chain(rota, gap, wishes, at(now)) else return "none"
  chain.handovers.map(it => "{it.worker}:{it.takes.id}").join(" ")
}

fn needing(skill: Text) -> Visit { visit("gap", "north", "10:00-11:00", [skill]) }

// Each worker's visit needs a skill that they share only with the next, and only the last is free.
fn relay() -> Rota {
  var rota = team([("bo", "a,b"), ("cy", "b,c"), ("di", "c,d"), ("ed", "d")])
  for (name, next) in [("bo", "b"), ("cy", "c"), ("di", "d")] {
    book(edit rota, visit("{name}1", "north", "10:00-11:00", [next]), name)
  }

  rota
}

test "a chain has up to three colleagues" {
  expect chain_for(relay(), needing("d")) == "ed:gap"
  expect chain_for(relay(), needing("c")) == "di:gap ed:di1"
  expect chain_for(relay(), needing("b")) == "cy:gap di:cy1 ed:di1"
  expect chain_for(relay(), needing("a")) == "none"
}

test "nobody is offered a visit that they refused" {
  wishes = Wishes { refused: Set.of([("ed", "gap")]) }
  expect chain_for(relay(), needing("d"), wishes) == "di:gap ed:di1"
}

test "a visit that has begun isn't passed on, or covered" {
  late_gap = visit("gap", "north", "10:30-11:30", ["c"])
  expect chain_for(relay(), late_gap, now: "09:59") == "di:gap ed:di1"
  expect chain_for(relay(), late_gap, now: "10:00") == "none"
  expect chain_for(relay(), needing("d"), now: "10:00") == "none"
}

test "a colleague with two clashing visits isn't asked" {
  var rota = team([("bo", "a"), ("cy", "b")])
  book(edit rota, visit("b1", "north", "09:30-10:30"), "bo")
  book(edit rota, visit("b2", "north", "10:30-11:30"), "bo")
  expect chain_for(rota, needing("a")) == "none"
}

test "the willing are asked first, then those who aren't being asked, then the least busy" {
  var rota = team([("bo", "a"), ("cy", "a"), ("di", "a")])
  book(edit rota, visit("b1", "north", "12:00-13:00"), "bo")
  expect chain_for(rota, needing("a")) == "cy:gap"
  expect chain_for(rota, needing("a"), Wishes { busy: Set.of(["cy", "di"]) }) == "bo:gap"
  expect chain_for(rota, needing("a"), Wishes { willing: Set.of(["bo"]) }) == "bo:gap"
}

test "the search finds a shortest chain whenever trying every way does" {
  var rng = random.new(1), found_by_size = [0; 4]
  for _ in 0..150 {
    day = model.random_day(edit rng)
    rota = day.rota()
    var refused = Set<(WorkerId, VisitId)>()
    for _ in 0..12 { refused.add(("w{rng.below(6)}", "v{rng.below(16)}")) }
    for gap in day.jobs.filter(job => job.carer is none) {
      chain = find_chain(rota, gap.visit(), Wishes { refused }, at("07:00"))

      // A call would go round in circles if the rota turned down a chain that was just found.
      if chain is some(found) { expect rota.permits(found, at("07:00")) }

      handovers = chain?.handovers else []
      shortest = [1, 2, 3].first_where(size => day.has_chain(gap.id, size, refused)) else 0
      expect handovers.size == shortest
      found_by_size[shortest] += 1

      var after = copy day
      for handover in handovers {
        expect not refused.has((handover.worker, handover.takes.id))
        after = after.with_carer(handover.takes.id, handover.worker)
      }

      expect after.is_workable()
    }
  }

  // The days are varied enough to need chains of each size, and to have none.
  expect found_by_size.all(count => count >= 10)
}
