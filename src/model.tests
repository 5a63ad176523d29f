// A slow, plain account of the rules, on small random days. It calls none of the server's rules,
// and counts from 09:00: in minutes for jobs, and in quarters of an hour for the rest.
import random
import ./names { Name }
import ./rota { Rota }
import ./samples { at }
import ./spans { Span }
import ./visits { Visit }
import ./windows { Window }

pub data Carer { name: Name, skills: List<Name>, shifts: Set<Int> = Set(), sick: Set<Int> = Set() }

pub data Job {
  id: Name,
  place: Int,
  start: Int,
  end: Int,
  skills: List<Name>,
  carer: Name? = none,
  window: (Int, Int)? = none,
}

pub fn Job.at(self, start: Int) -> Job { Job { ..self, start, end: start + @end - @start } }

// Every start that the client accepts.
pub fn Job.starts(self) -> List<Int> {
  (earliest, latest) = @window else return [@start]
  numbers(earliest, latest + 1)
}

pub data Day {
  carers: List<Carer> = [],
  jobs: List<Job> = [],
  journeys: Map<(Int, Int), Int> = Map(),  // by the lower place, and then the higher
  minute: Int = 0,                         // The time now is just after this.
  taken_from: Map<Name, Name> = Map(),     // by job, the carer whose sickness uncovered it
}

pub fn numbers(first: Int, end: Int) -> List<Int> { List.filled_by(end - first, i => first + i) }

pub fn Day.job(self, id: Str) -> Job? { @jobs.first_where(job => job.id == id) }

pub fn Day.has_carer(self, name: Str) -> Bool { @carers.any(carer => carer.name == name) }

pub fn Day.gaps(self) -> List<Job> { @jobs.filter(job => job.carer is none) }

pub fn Day.has_begun(self, job: Job) -> Bool { job.start <= @minute }

pub fn Day.is_over(self, job: Job) -> Bool { job.end <= @minute }

// The nearest comes first.
pub fn Day.open_starts(self, job: Job, notice: Int = 15) -> List<Int> {
  job.starts()
    .filter(start => start > @minute + if start == job.start { 0 } else { notice })
    .sorted_by(start => ((start - job.start).abs(), start))
}

// Returns why the carer can't do this job as well as their others, in README's words.
pub fn Day.obstacle(self, carer: Carer, job: Job) -> Text? {
  quarters = numbers(job.start.floor_div(15), job.end.ceil_div(15))
  if quarters.any(quarter => carer.sick.has(quarter)) { return "sick" }
  if job.skills.first_where(it => not carer.skills.has(it)) is some(skill) {
    return "lacks {skill}"
  }

  if not quarters.all(quarter => carer.shifts.has(quarter)) { return "off_shift" }

  others = @jobs.filter(other => other.carer == carer.name and other.id != job.id)
  clashes = others.sorted_by(other => other.start).filter_map(other => @clash(job, other))
  if clashes.is_empty() { none } else { "clashes {clashes.join(" ")}" }
}

fn Day.clash(self, job: Job, other: Job) -> Text? {
  free = max(other.start - job.end, job.start - other.end)
  if free < 0 { return "{other.id}:overlap" }
  match @journeys.get((min(job.place, other.place), max(job.place, other.place))) {
    some(journey) if free < 15 * journey => "{other.id}:travel"
    none if job.place != other.place and free < 240 => "{other.id}:no_route"
    else => none
  }
}

pub fn Day.can_do(self, name: Str, job: Job) -> Bool {
  @carers.any(carer => carer.name == name and @obstacle(carer, job) is none)
}

// Whether everyone can do all that they've been given, apart from what's over.
pub fn Day.is_workable(self) -> Bool {
  @jobs.all(job => match job.carer {
    some(name) => @is_over(job) or @can_do(name, job)
    none => true
  })
}

pub fn Day.with_carer(self, id: Str, carer: Name?) -> Day {
  Day { ..self, jobs: @jobs.map(job => if job.id == id { Job { ..job, carer } } else { job }) }
}

// Forgets whose a job was once it has a carer or is dropped, or that carer has left.
pub fn Day.forget(edit self) {
  gaps = @gaps().map(job => job.id)
  names = @carers.map(carer => carer.name)
  @taken_from.retain((id, name) => gaps.has(id) and names.has(name))
}

pub fn Day.with_job(self, job: Job) -> Day {
  Day { ..self, jobs: @jobs.map(other => if other.id == job.id { job } else { other }) }
}

// ## Chains

// What one carer is asked to do. Its jobs don't say who has them, and have no windows.
pub data Part { carer: Name, takes: Job, passes: Job? }

fn Job.bare(self) -> Job { Job { ..self, carer: none, window: none } }

// What a call has been told, and how many minutes away a new start has to be.
pub data Terms {
  refused: Set<(Name, Name)> = Set(),
  silent: Set<Name> = Set(),
  agreed: List<Part> = [],
  notice: Int = 15,
}

// Tries every way for up to `size` different carers to cover a job, each but the last giving up
// one that's in the way.
pub fn Day.chains(
  self,
  job: Job,
  terms: Terms = Terms {},
  size: Int = 3,
  used: [Name] = [],
) -> List<List<Part>> {
  var found = List<List<Part>>()
  for carer in @carers {
    if terms.silent.has(carer.name) { continue }
    if used.has(carer.name) or terms.refused.has((carer.name, job.id)) { continue }
    for part in @parts(carer, job, none, terms) { found.push([part]) }
    if size == 1 { continue }
    for own in @jobs.filter(own => own.carer == carer.name and not @has_begun(own)) {
      for part in @parts(carer, job, own, terms) {
        for rest in @after(part).chains(own, terms, size - 1, used + [carer.name]) {
          found.push([part] + rest)
        }
      }
    }
  }

  found
}

// Returns this part at the starts that the carer has agreed to and that still work, or else at the
// nearest open one that does.
fn Day.parts(self, carer: Carer, job: Job, own: Job?, terms: Terms) -> List<Part> {
  if not job.skills.all(skill => carer.skills.has(skill)) { return [] }
  without = if own is some(given_up) { @with_carer(given_up.id, none) } else { self }
  var kept = List<Part>(), nearest = List<Part>()
  open = @open_starts(job, terms.notice)
  for start in @open_starts(job, notice: 0) {
    part = Part { carer: carer.name, takes: job.at(start).bare(), passes: own?.bare() }
    is_kept = terms.agreed.has(part)
    if (is_kept or (nearest.is_empty() and open.has(start)))
        and (own is none or @obstacle(carer, part.takes) is not none)
        and without.obstacle(carer, part.takes) is none {
      if is_kept { kept.push(part) } else { nearest.push(part) }
    }
  }

  if kept.is_empty() { nearest } else { kept }
}

pub fn Day.after(self, part: Part) -> Day {
  job = @job(part.takes.id) else panic("no such job")
  day = @with_job(Job { ..job.at(part.takes.start), carer: part.carer })
  if part.passes is some(own) { day.with_carer(own.id, none) } else { day }
}

pub fn shortest(chains: [List<Part>]) -> List<List<Part>> {
  chains.filter(chain => chains.all(other => chain.size <= other.size))
}

// ## Random days

pub const all_skills: List<Name> = ["a", "b", "c", "d"]

pub fn random_job(edit rng: random.Rng, id: Name) -> Job {
  start = 15 * rng.below(16)
  skills: List<Name> = [all_skills[rng.below(4)]]
  Job { id, place: rng.below(4), start, end: start + 15 + 15 * rng.below(4), skills }
}

// Returns a crowded day, in which some jobs are uncovered.
pub fn random_day(edit rng: random.Rng) -> Day {
  // The way from place 0 to place 2 is longer than going by place 1, and nobody knows the way from
  // place 0 to place 3.
  journeys = Map.of_pairs([((0, 1), 1), ((0, 2), 3), ((1, 2), 1), ((1, 3), 1), ((2, 3), 1)])
  var day = Day { journeys }
  for i in 0..6 {
    skills = all_skills.filter(_ => rng.below(2) == 0)
    shifts = Set.of(numbers(rng.below(3), 16 + rng.below(8)))
    var carer = Carer { name: "w{i}", skills, shifts }
    if rng.below(4) == 0 { carer.sick.add(rng.below(20)) }
    day.carers.push(carer)
  }

  for i in 0..16 {
    job = random_job(edit rng, "v{i}")
    day.jobs.push(job)
    for _ in 0..2 {
      name = day.carers[rng.below(6)].name
      if day.can_do(name, job) { day = day.with_carer(job.id, name) }
    }
  }

  day
}

// Windows often end just where a visit would begin to fit, or a minute short of that.
pub fn random_leeway(edit rng: random.Rng) -> Int { [0, 1, 14, 15, 16, 29, 30][rng.below(7)] }

// Gives about half of the jobs a window.
pub fn with_windows(edit rng: random.Rng, before: Day) -> Day {
  var day = copy before
  for edit job in day.jobs {
    window = (job.start - random_leeway(edit rng), job.start + random_leeway(edit rng))
    if rng.below(2) == 0 and window.0 < window.1 { job.window = window }
  }

  day
}

// ## The same day, as the server holds it

const day_start: Moment = at("09:00")

pub fn moment(minute: Int) -> Moment { day_start + 1m * minute }

pub fn Day.now(self) -> Moment { moment(@minute) + 1s }

fn quarters(start: Int, end: Int) -> Span {
  Span { start: moment(15 * start), end: moment(15 * end) }
}

pub fn Job.visit(self) -> Visit {
  span = Span { start: moment(@start), end: moment(@end) }
  Visit { id: @id, place: "p{@place}", span, skills: @skills }
}

pub fn Day.rota(self) -> Rota {
  var rota = Rota()
  now = @now()
  for (a, b), journey in @journeys { rota.set_travel("p{a}", "p{b}", 15 * journey, now) }
  for carer in @carers {
    rota.set_skills(carer.name, carer.skills, now)
    for quarter in carer.shifts {
      rota.add_shift(carer.name, quarters(quarter, quarter + 1), now)
    }

    for quarter in carer.sick {
      _ = rota.report_sick(carer.name, quarters(quarter, quarter + 1), now)
    }
  }

  for job in @jobs {
    rota.add_visit(job.visit())
    if job.carer is some(name) { rota.assign(job.id, name) }
    if job.window is some((earliest, latest)) {
      rota.set_window(job.id, Window { earliest: moment(earliest), latest: moment(latest) })
    }
  }

  rota
}
