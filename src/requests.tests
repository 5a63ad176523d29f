// The requests that edit the rota, as model.tests understands them.
import random
import time
import ./model { Carer, Day, Job }
import ./names { Name }

pub type Mark = shift | off | sick | well

pub type Edit =
  | worker(name: Name, skills: List<Name>)
  | dismiss(name: Name)
  | mark(mark: Mark, name: Name, start: Int, end: Int)
  | travel(a: Int, b: Int, journey: Int)
  | visit(job: Job)
  | assign(id: Name, name: Name)
  | release(id: Name)
  | drop(id: Name)
  | window(id: Name, earliest: Int, latest: Int)
  | move(id: Name, start: Int)

// Returns the day after an edit and the jobs that its reply lists, or none if it has to be refused.
pub fn edited(before: Day, change: Edit) -> (Day, List<Job>)? {
  var day = copy before, listed = List<Job>()
  match change {
    :worker(name, skills) => {
      if edit day.carers.first_where(it => it.name == name) is some(carer) {
        carer.skills = skills
      } else {
        day.carers.push(Carer { name, skills })
      }
    }
    :dismiss(name) => day.carers.remove(try day.carers.find_where(it => it.name == name))
    :mark(mark, name, start, end) => {
      edit carer = day.carers.first_where(it => it.name == name) else return none
      match mark {
        :shift => carer.shifts.extend(model.numbers(start, end))
        :off => carer.shifts.retain(quarter => quarter < start or end <= quarter)
        :sick => carer.sick.extend(model.numbers(start, end))
        :well => carer.sick.retain(quarter => quarter < start or end <= quarter)
      }

      jobs = day.jobs
        .filter(job => job.start < 15 * end and 15 * start < job.end)
        .sorted_by(job => (job.start, job.end, job.id[..]))
      if mark is :sick { listed = take_away(edit day, name, jobs) }
      if mark is :well { listed = give_back(edit day, name, jobs) }
    }
    :travel(a, b, journey) => day.journeys[(min(a, b), max(a, b))] = journey
    :visit(job) => {
      if day.job(job.id) is not none { return none }
      if job.carer is some(name) and not day.can_do(name, job) { return none }
      day.jobs.push(job)
    }
    :assign(id, name) => {
      job = try day.job(id)
      if job.carer is not none or not day.can_do(name, job) { return none }
      day = day.with_carer(id, name)
    }
    :release(id) => day = day.with_carer((try day.job(id)).id, none)
    :drop(id) => day.jobs.remove(try day.jobs.find_where(it => it.id == id))
    :window(id, earliest, latest) => {
      job = try day.job(id)
      if not (earliest <= job.start <= latest) or latest - earliest > 240 { return none }
      window = if earliest == latest { none } else { some((earliest, latest)) }
      day = day.with_job(Job { ..job, window })
    }
    :move(id, start) => {
      job = try day.job(id)
      if not job.starts().has(start) or day.has_begun(job.at(start)) { return none }
      if job.carer is not none and day.has_begun(job) { return none }
      day = day.with_job(job.at(start))
    }
  }

  if day.is_workable() { (day, listed) } else { none }
}

// Uncovers the carer's own among these jobs, unless they're over, and returns those.
fn take_away(edit day: Day, name: Name, jobs: [Job]) -> List<Job> {
  missed = jobs.filter(job => job.carer == name and not day.is_over(job))
  for job in missed {
    day = day.with_carer(job.id, none)
    day.taken_from[job.id] = name
  }

  missed.map(job => Job { ..job, carer: none })
}

// Gives the carer each of these jobs that should go back to them, in turn, and returns those.
fn give_back(edit day: Day, name: Name, jobs: [Job]) -> List<Job> {
  var returned = List<Job>()
  for job in jobs {
    if day.taken_from.get(job.id) == name and not day.has_begun(job) and day.can_do(name, job) {
      day = day.with_carer(job.id, name)
      returned.push(Job { ..job, carer: name })
    }
  }

  returned
}

// The edit is about this worker and this visit, if it's about any. It may well be refused.
pub fn random_edit(edit rng: random.Rng, name: Name, id: Name) -> Edit {
  start = rng.below(20)
  end = start + 1 + rng.below(6)
  match rng.below(16) {
    0 | 1 => :worker(name, model.all_skills.filter(_ => rng.below(4) > 0))
    2 => :dismiss(name)
    3..=7 => :mark(Mark.all[rng.below(4)], name, start, end)
    8 | 9 => :travel(rng.below(4), rng.below(4), rng.below(4))
    10 => :visit(model.random_job(edit rng, "v{rng.below(24)}"))
    11 | 12 => :visit(Job { ..model.random_job(edit rng, "v{rng.below(24)}"), carer: name })
    13 => :assign(id, name)
    14 => :release(id)
    else => :drop(id)
  }
}

// Changes the job's window or its start. That may well be refused too.
pub fn random_retiming(edit rng: random.Rng, job: Job) -> Edit {
  earliest = job.start + 1 - model.random_leeway(edit rng)
  latest = job.start + model.random_leeway(edit rng)
  match rng.below(5) {
    0 | 1 => :window(job.id, earliest, latest)
    2 => :move(job.id, if rng.below(2) == 0 { earliest } else { latest })
    else => :move(job.id, rng.choice(job.starts()) else panic("a job has a start"))
  }
}

// The edits that give an empty server this day.
pub fn edits_for(day: Day) -> List<Edit> {
  var edits = day.journeys.map(((a, b), journey) => Edit.travel(a, b, journey))
  for Carer { name, skills, shifts, sick } in day.carers {
    edits.push(:worker(name, skills))
    for quarter in shifts { edits.push(:mark(:shift, name, quarter, quarter + 1)) }
    for quarter in sick { edits.push(:mark(:sick, name, quarter, quarter + 1)) }
  }

  edits + day.jobs.map(job => Edit.visit(job)) + day.jobs.filter_map(job => window_edit(job))
}

fn window_edit(job: Job) -> Edit? {
  (earliest, latest) = try job.window
  :window(job.id, earliest, latest)
}

// ## In the protocol's words

pub fn Edit.line(self) -> Text {
  match self {
    :worker(name, skills) => "worker {name} {skill_words(skills)}"
    :dismiss(name) => "dismiss {name}"
    :mark(mark, name, start, end) => "{mark.name} {name} {span_words(15 * start, 15 * end)}"
    :travel(a, b, journey) => "travel p{a} p{b} {15 * journey}"
    :visit(job) => row(job)
    :assign(id, name) => "assign {id} {name}"
    :release(id) => "release {id}"
    :drop(id) => "drop {id}"
    :window(id, earliest, latest) => "window {id} {span_words(earliest, latest)}"
    :move(id, start) => "move {id} {time_word(start)}"
  }
}

// The lines for a job in a listing.
pub fn rows(job: Job) -> List<Text> {
  if window_edit(job) is some(change) { [row(job), change.line()] } else { [row(job)] }
}

fn row(job: Job) -> Text {
  if job.carer is some(name) { "visit {job_words(job)} {name}" } else { "visit {job_words(job)}" }
}

pub fn job_words(job: Job) -> Text {
  "{job.id} p{job.place} {span_words(job.start, job.end)} {skill_words(job.skills)}"
}

fn skill_words(skills: [Name]) -> Text {
  if skills.is_empty() { "-" } else { skills.join(",") }
}

fn span_words(start: Int, end: Int) -> Text { "{time_word(start)} {time_word(end)}" }

pub fn time_word(minute: Int) -> Text { "{time.Timestamp.of(model.moment(minute))}" }
