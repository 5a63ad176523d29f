// A slow, plain account of the rules, on small random days. It calls none of the server's rules,
// and counts time in quarters of an hour from 09:00.
import random
import ./names { Name }
import ./rota { Rota }
import ./samples { at }
import ./spans { Span }
import ./visits { Visit }

pub data Carer { name: Name, skills: List<Name>, shifts: Set<Int> = Set(), sick: Set<Int> = Set() }
pub data Job { id: Name, place: Int, start: Int, end: Int, skills: List<Name>, carer: Name? = none }

pub data Day {
  carers: List<Carer> = [],
  jobs: List<Job> = [],
  journeys: Map<(Int, Int), Int> = Map(),  // by the lower place, and then the higher
  minute: Int = 0,                         // the time now, in minutes from 09:00
}

pub fn numbers(first: Int, end: Int) -> List<Int> { List.filled_by(end - first, i => first + i) }

pub fn Day.job(self, id: Str) -> Job? { @jobs.first_where(job => job.id == id) }

pub fn Day.gaps(self) -> List<Job> { @jobs.filter(job => job.carer is none) }

pub fn Day.has_begun(self, job: Job) -> Bool { 15 * job.start <= @minute }

pub fn Day.is_over(self, job: Job) -> Bool { 15 * job.end <= @minute }

// Returns why the carer can't do this job as well as their others, in README's words.
pub fn Day.obstacle(self, carer: Carer, job: Job) -> Text? {
  quarters = numbers(job.start, job.end)
  if quarters.any(quarter => carer.sick.has(quarter)) { return "sick" }
  if job.skills.first_where(it => not carer.skills.has(it)) is some(skill) {
    return "lacks {skill}"
  }

  if not quarters.all(quarter => carer.shifts.has(quarter)) { return "off_shift" }

  others = @jobs.filter(other => other.carer == carer.name and other.id != job.id)
  clashes = others.sorted_by(other => other.start).filter_map(other => @clash(job, other))
  if clashes.is_empty() { none } else { "clashes {clashes.join(" ")}" }
}

fn Day.clash(self, job: Job, other: Job) -> Text? {
  free = max(other.start - job.end, job.start - other.end)
  if free < 0 { return "{other.id}:overlap" }
  match @journeys.get((min(job.place, other.place), max(job.place, other.place))) {
    some(journey) if free < journey => "{other.id}:travel"
    none if job.place != other.place and free < 16 => "{other.id}:no_route"
    else => none
  }
}

pub fn Day.can_do(self, name: Str, job: Job) -> Bool {
  @carers.any(carer => carer.name == name and @obstacle(carer, job) is none)
}

// Whether everyone can do all that they've been given, apart from what's over.
pub fn Day.is_workable(self) -> Bool {
  @jobs.all(job => match job.carer {
    some(name) => @is_over(job) or @can_do(name, job)
    none => true
  })
}

pub fn Day.with_carer(self, id: Str, carer: Name?) -> Day {
  Day { ..self, jobs: @jobs.map(job => if job.id == id { Job { ..job, carer } } else { job }) }
}

// ## Chains

// What one carer is asked to do. Its jobs don't say who has them.
pub data Part { carer: Name, takes: Job, passes: Job? }

// Tries every way for up to `size` different carers to cover a job, each but the last giving up
// one that's in the way.
pub fn Day.chains(
  self,
  job: Job,
  refused: Set<(Name, Name)>,
  size: Int = 3,
  used: [Name] = [],
) -> List<List<Part>> {
  var found = List<List<Part>>()
  if size == 0 or @has_begun(job) { return found }
  for carer in @carers {
    if used.has(carer.name) or refused.has((carer.name, job.id)) { continue }
    if @obstacle(carer, job) is none {
      found.push([Part { carer: carer.name, takes: job, passes: none }])
      continue
    }

    for own in @jobs.filter(own => own.carer == carer.name) {
      next = @with_carer(job.id, carer.name).with_carer(own.id, none)
      if next.obstacle(carer, job) is not none { continue }
      passes = Job { ..own, carer: none }
      for rest in next.chains(passes, refused, size - 1, used + [carer.name]) {
        found.push([Part { carer: carer.name, takes: job, passes }] + rest)
      }
    }
  }

  found
}

pub fn shortest(chains: [List<Part>]) -> List<List<Part>> {
  chains.filter(chain => chains.all(other => chain.size <= other.size))
}

// ## Random days

pub const all_skills: List<Name> = ["a", "b", "c", "d"]

pub fn random_job(edit rng: random.Rng, id: Name) -> Job {
  start = rng.below(16)
  skills: List<Name> = [all_skills[rng.below(4)]]
  Job { id, place: rng.below(4), start, end: start + 1 + rng.below(4), skills }
}

// Returns a crowded day, in which some jobs are uncovered.
pub fn random_day(edit rng: random.Rng) -> Day {
  // The way from place 0 to place 2 is longer than going by place 1, and nobody knows the way from
  // place 0 to place 3.
  journeys = Map.of_pairs([((0, 1), 1), ((0, 2), 3), ((1, 2), 1), ((1, 3), 1), ((2, 3), 1)])
  var day = Day { journeys }
  for i in 0..6 {
    skills = all_skills.filter(_ => rng.below(2) == 0)
    shifts = Set.of(numbers(rng.below(3), 16 + rng.below(8)))
    var carer = Carer { name: "w{i}", skills, shifts }
    if rng.below(4) == 0 { carer.sick.add(rng.below(20)) }
    day.carers.push(carer)
  }

  for i in 0..16 {
    job = random_job(edit rng, "v{i}")
    day.jobs.push(job)
    for _ in 0..2 {
      name = day.carers[rng.below(6)].name
      if day.can_do(name, job) { day = day.with_carer(job.id, name) }
    }
  }

  day
}

// ## The same day, as the server holds it

const day_start: Moment = at("09:00")

pub fn Day.now(self) -> Moment { day_start + 1m * @minute }

pub fn quarters(start: Int, end: Int) -> Span {
  Span { start: day_start + 15m * start, end: day_start + 15m * end }
}

pub fn Job.visit(self) -> Visit {
  Visit { id: @id, place: "p{@place}", span: quarters(@start, @end), skills: @skills }
}

pub fn Day.rota(self) -> Rota {
  var rota = Rota()
  now = @now()
  for (a, b), journey in @journeys { rota.set_travel("p{a}", "p{b}", 15 * journey, now) }
  for carer in @carers {
    rota.set_skills(carer.name, carer.skills, now)
    for quarter in carer.shifts {
      rota.add_shift(carer.name, quarters(quarter, quarter + 1), now)
    }

    for quarter in carer.sick {
      _ = rota.report_sick(carer.name, quarters(quarter, quarter + 1), now)
    }
  }

  for job in @jobs {
    rota.add_visit(job.visit())
    if job.carer is some(name) { rota.assign(job.id, name) }
  }

  rota
}
