// A slow, plain account of the rules, on small random days. It calls none of the server's rules,
// and counts time in quarters of an hour from 08:00.
import random
import ./names { Name }
import ./rota { Rota }
import ./samples { at }
import ./spans { Span }
import ./visits { Visit }

pub data Carer { name: Name, skills: List<Name>, start: Int, end: Int, sick: Set<Int> = Set() }
pub data Job { id: Name, place: Int, start: Int, end: Int, skills: List<Name>, carer: Name? = none }

pub data Day { carers: List<Carer>, jobs: List<Job> = [] }

// In quarters. The way from place 0 to place 2 is longer than going by place 1, and nobody knows
// the way from place 0 to place 3.
fn known_journey(a: Int, b: Int) -> Int? {
  match (min(a, b), max(a, b)) {
    (0, 3) => none
    (0, 2) => 3
    else => if a == b { 0 } else { 1 }
  }
}

// Whether everyone can do all that they've been given.
pub fn Day.is_workable(self) -> Bool {
  for carer in @carers {
    round = @jobs.filter(job => job.carer == carer.name)
    for i, job in round {
      if job.start < carer.start or job.end > carer.end { return false }
      if carer.sick.any(quarter => job.start <= quarter < job.end) { return false }
      if not job.skills.all(skill => carer.skills.has(skill)) { return false }
      for other in round[..i] {
        journey = known_journey(job.place, other.place) else 16
        if job.end + journey > other.start and other.end + journey > job.start { return false }
      }
    }
  }

  true
}

pub fn Day.with_carer(self, id: Str, carer: Name?) -> Day {
  Day { ..self, jobs: @jobs.map(job => if job.id == id { Job { ..job, carer } } else { job }) }
}

// Tries every way for `size` different colleagues to cover a job, each but the last giving one up.
pub fn Day.has_chain(
  self,
  id: Str,
  size: Int,
  refused: Set<(Name, Name)>,
  used: [Name] = [],
) -> Bool {
  for carer in @carers {
    if used.has(carer.name) or refused.has((carer.name, id)) { continue }
    next = @with_carer(id, carer.name)
    if size == 1 {
      if next.is_workable() { return true }
      continue
    }

    for job in @jobs.filter(job => job.carer == carer.name) {
      rest = next.with_carer(job.id, none)
      if rest.is_workable() and rest.has_chain(job.id, size - 1, refused, used + [carer.name]) {
        return true
      }
    }
  }

  false
}

// Returns a crowded day, in which some jobs are uncovered.
pub fn random_day(edit rng: random.Rng) -> Day {
  all_skills: List<Name> = ["a", "b", "c", "d"]
  var day = Day { carers: [] }
  for i in 0..6 {
    skills = all_skills.filter(_ => rng.below(2) == 0)
    var carer = Carer { name: "w{i}", skills, start: rng.below(3), end: 16 + rng.below(8) }
    if rng.below(4) == 0 { carer.sick.add(rng.below(20)) }
    day.carers.push(carer)
  }

  for i in 0..16 {
    start = rng.below(16)
    skills: List<Name> = [all_skills[rng.below(4)]]
    day.jobs.push(Job {
      id: "v{i}",
      place: rng.below(4),
      start,
      end: start + 1 + rng.below(4),
      skills,
    })

    tried = day.with_carer("v{i}", day.carers[rng.below(6)].name)
    if tried.is_workable() { day = tried }
    tried_again = day.with_carer("v{i}", day.carers[rng.below(6)].name)
    if tried_again.is_workable() { day = tried_again }
  }

  day
}

// ## The same day, as the server holds it

fn quarters(start: Int, end: Int) -> Span {
  Span { start: at("08:00") + 15m * start, end: at("08:00") + 15m * end }
}

pub fn Job.visit(self) -> Visit {
  Visit { id: @id, place: "p{@place}", span: quarters(@start, @end), skills: @skills }
}

pub fn Day.rota(self) -> Rota {
  var rota = Rota()
  now = at("07:00")
  for a in 0..4 {
    for b in 0..a {
      if known_journey(a, b) is some(journey) { rota.set_travel("p{a}", "p{b}", 15 * journey, now) }
    }
  }

  for carer in @carers {
    rota.set_skills(carer.name, carer.skills, now)
    rota.add_shift(carer.name, quarters(carer.start, carer.end), now)
    for quarter in carer.sick {
      _ = rota.report_sick(carer.name, quarters(quarter, quarter + 1), now)
    }
  }

  for job in @jobs {
    rota.add_visit(job.visit())
    if job.carer is some(name) { rota.assign(job.id, name) }
  }

  rota
}
