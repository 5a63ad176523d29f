import random
import ./model { Day, Part, Terms }
import ./samples { at, book, team, visit, window }

// Returns the chain as words such as "bo:gap cy:b".
fn chain_for(rota: Rota, gap: Visit, wishes: Wishes = Wishes {}, now: Str = "07:00") -> Text {
  chain = find_chain(rota, gap, wishes, at(now)) else return "none"
  chain.handovers.map(it => "{it.hire.name}:{it.takes.id}").join(" ")
}

fn needing(skill: Text) -> Visit { visit("gap", "north", "10:00-11:00", [skill]) }

// Each worker's visit needs a skill that they share only with the next, and only the last is free.
fn relay() -> Rota {
  var rota = team([("bo", "a,b"), ("cy", "b,c"), ("di", "c,d"), ("ed", "d")])
  for (name, next) in [("bo", "b"), ("cy", "c"), ("di", "d")] {
    book(edit rota, visit("{name}1", "north", "10:00-11:00", [next]), name)
  }

  rota
}

test "a chain has up to three colleagues" {
  expect chain_for(relay(), needing("d")) == "ed:gap"
  expect chain_for(relay(), needing("c")) == "di:gap ed:di1"
  expect chain_for(relay(), needing("b")) == "cy:gap di:cy1 ed:di1"
  expect chain_for(relay(), needing("a")) == "none"
}

test "nobody is offered a visit that they refused" {
  wishes = Wishes { refused: Set.of([("ed", "gap")]) }
  expect chain_for(relay(), needing("d"), wishes) == "di:gap ed:di1"
}

test "a visit that has begun isn't passed on, or covered" {
  late_gap = visit("gap", "north", "10:30-11:30", ["c"])
  expect chain_for(relay(), late_gap, now: "09:59") == "di:gap ed:di1"
  expect chain_for(relay(), late_gap, now: "10:00") == "none"
  expect chain_for(relay(), needing("d"), now: "10:00") == "none"
}

test "a colleague with two clashing visits isn't asked" {
  var rota = team([("bo", "a"), ("cy", "b")])
  book(edit rota, visit("b1", "north", "09:30-10:30"), "bo")
  book(edit rota, visit("b2", "north", "10:30-11:30"), "bo")
  expect chain_for(rota, needing("a")) == "none"
}

test "the willing are asked first, then those who aren't being asked, then the least busy" {
  var rota = team([("bo", "a"), ("cy", "a"), ("di", "a")])
  book(edit rota, visit("b1", "north", "12:00-13:00"), "bo")
  expect chain_for(rota, needing("a")) == "cy:gap"
  expect chain_for(rota, needing("a"), Wishes { busy: Set.of(["cy", "di"]) }) == "bo:gap"
  expect chain_for(rota, needing("a"), Wishes { willing: Set.of(["bo"]) }) == "bo:gap"
}

test "a smaller move ranks after who is willing or busy, and before who has fewest visits" {
  var rota = team([("bo", "a"), ("cy", "a")])
  book(edit rota, visit("b1", "north", "09:00-10:20"), "bo")
  book(edit rota, visit("c1", "north", "09:00-10:10"), "cy")
  book(edit rota, visit("c2", "north", "12:00-13:00"), "cy")
  gap = needing("a")
  rota.add_visit(gap)
  rota.set_window("gap", window("10:00-11:00"))
  expect chain_for(rota, gap) == "cy:gap"
  expect chain_for(rota, gap, Wishes { busy: Set.of(["cy"]) }) == "bo:gap"
  expect chain_for(rota, gap, Wishes { willing: Set.of(["bo"]) }) == "bo:gap"
}

// Al and Bo could each take the gap and pass a visit to Cy. Only Al can then take Cy's, later on.
test "a chain can end with the colleague who would otherwise have begun it" {
  var rota = team([("al", "a,b,c"), ("bo", "a,b"), ("cy", "b,c")])
  for (name, skill) in [("al", "b"), ("bo", "b"), ("cy", "c")] {
    book(edit rota, visit("{name}1", "north", "10:00-11:00", [skill]), name)
  }

  rota.set_window("cy1", window("10:00-11:00"))
  expect chain_for(rota, needing("a")) == "bo:gap cy:bo1 al:cy1"
}

fn random_wishes(edit rng: random.Rng) -> Wishes {
  var wishes = Wishes {}
  for _ in 0..12 { wishes.refused.add(("w{rng.below(6)}", "v{rng.below(16)}")) }
  if rng.below(3) == 0 { wishes.silent.add("w{rng.below(6)}") }
  for _ in 0..rng.below(4) { wishes.willing.add("w{rng.below(6)}") }
  for _ in 0..rng.below(4) { wishes.busy.add("w{rng.below(6)}") }
  wishes
}

fn Part.handover(self, rota: Rota) -> Handover {
  hire = rota.worker(@carer).hire(@carer)
  Handover { hire, takes: @takes.visit(), passes: @passes?.visit() }
}

// Some parts of chains that were possible earlier, and at starts that needn't be the nearest now.
fn random_consents(edit rng: random.Rng, day: Day) -> List<Part> {
  var earlier = Day { ..day, minute: day.minute - 20 }
  for edit job in earlier.jobs {
    if job.carer is none and rng.choice(job.starts()) is some(start) { job = job.at(start) }
  }

  parts = earlier.gaps().flat_map(gap => earlier.chains(gap, size: 2).join([]))
  rng.sample(parts, min(4, parts.size))
}

// Compares the search with trying every way, for each of a day's gaps. Returns the chains' sizes.
fn compare_with_model(day: Day, preferences: Wishes, agreed: List<Part> = []) -> List<Int> {
  rota = day.rota()
  wishes = Wishes { ..preferences, agreed: agreed.map(part => part.handover(rota)) }
  var sizes = List<Int>()
  for gap in day.gaps() {
    terms = Terms { refused: wishes.refused, silent: wishes.silent, agreed }
    var rivals = model.shortest(day.chains(gap, terms))
    outright = find_outright(rota, gap.visit(), wishes, day.now())
    chain = find_chain(rota, gap.visit(), wishes, day.now()) else {
      expect rivals == [] and outright is none
      sizes.push(0)
      continue
    }

    parts = rivals.first_where(rival => rival.map(part => part.handover(rota)) == chain.handovers)
      else panic("{chain} isn't a shortest chain at the nearest starts")
    sizes.push(chain.handovers.size)
    expect outright == if parts.size == 1 { some(chain) } else { none }

    // A call would go round in circles if the rota turned down a chain that was just found, and
    // would search again for nothing if its starts weren't those that it expects.
    expect rota.permits(chain, day.now())
    expect chain.handovers.all(it => would_offer(rota, it, wishes, day.now()))

    var after = copy day
    for i, part in copy parts {
      expect rivals.all(rival => rank(part, day, wishes) <= rank(rival[i], day, wishes))
      rivals.retain(rival => rival[i] == part)
      after = after.after(part)
    }

    expect after.is_workable()
  }

  sizes
}

// Those with a lower rank are to be asked first.
fn rank(part: Part, day: Day, wishes: Wishes) -> (Bool, Bool, Int) {
  present = day.job(part.takes.id)?.start else panic("no such job")
  (
    not wishes.willing.has(part.carer),
    wishes.busy.has(part.carer),
    (part.takes.start - present).abs(),
  )
}

test "the search finds a shortest chain whenever trying every way does" {
  has_windows = each(false, true)
  var rng = random.new(1), sizes = List<Int>()
  for _ in 0..150 {
    var day = model.random_day(edit rng)
    if has_windows { day = model.with_windows(edit rng, day) }
    wishes = random_wishes(edit rng)
    for minute in [-60, 5 * rng.below(36)] {
      sizes.append(compare_with_model(Day { ..day, minute }, wishes))
    }
  }

  // The days are varied enough to need chains of each size, and to have none.
  for size in 0..=3 { expect sizes.count(it => it == size) >= 10 }
}

test "the search agrees with trying every way on other days too" (seed: u64, has_windows: Bool) {
  var rng = random.new(seed)
  var day = Day { ..model.random_day(edit rng), minute: rng.below(180) }
  if has_windows { day = model.with_windows(edit rng, day) }
  agreed = random_consents(edit rng, day)
  _ = compare_with_model(day, random_wishes(edit rng), agreed)
}
