// One worker, and what they can be asked to do.
import ./names { Skill, WorkerId }
import ./spans { Hours, Span }
import ./visits { Obstacle, Visit }

pub data Worker {
  skills: List<Skill> = [],
  shifts: Hours = Hours {},
  sick: Hours = Hours {},
  hire_number: Int = 0,  // It's 0 for those who were added before hires were counted.
}

// A worker, until they're dismissed. Anyone who's added under that name later has a higher number,
// so dismissing them needn't edit each visit or call that refers to them.
pub data Hire { name: WorkerId, number: Int }

pub fn Worker.hire(self, name: WorkerId) -> Hire { Hire { name, number: @hire_number } }

pub spec fn Worker.suits(self, visit: Visit) -> Bool {
  has_skills = every skill in visit.skills { @skills.has(skill) }
  is_at_work = any shift in @shifts.spans {
    shift.start <= visit.span.start and visit.span.end <= shift.end
  }

  is_well = every spell in @sick.spans {
    spell.end <= visit.span.start or visit.span.end <= spell.start
  }

  has_skills and is_at_work and is_well
}

// Returns what would keep the worker from this visit even if they had no others.
pub fn Worker.obstacle(self, visit: Visit) -> Obstacle? {
  claim (result is none) == @suits(visit)

  // However the hours are split into spans, nobody works a moment when they're off or sick.
  claim if result is none {
    every moment: Moment {
      if visit.span.has(moment) { @shifts.has(moment) and not @sick.has(moment) }
    }
  }

  // Nor is anyone said to be off or sick when they aren't.
  claim if result == :sick {
    any moment: Moment { visit.span.has(moment) and @sick.has(moment) }
  }

  claim if result == :off_shift and @shifts.is_joined_up() {
    any moment: Moment { visit.span.has(moment) and not @shifts.has(moment) }
  }

  if @sick.overlaps(visit.span) { return :sick }
  for skill in visit.skills {
    if not @skills.has(skill) { return :lacks(skill) }
  }

  if not @shifts.contains(visit.span) { return :off_shift }
  none
}

// Returns a smaller copy, which has the same obstacles for any visit within `span`.
pub fn Worker.during(self, span: Span) -> Worker {
  claim every visit: Visit {
    if span.contains(visit.span) { result.suits(visit) == @suits(visit) }
  }

  Worker { ..self, shifts: @shifts.during(span), sick: @sick.during(span) }
}
