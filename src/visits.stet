// A visit, and what can keep a worker from taking one.
import ./names { Place, Skill, VisitId }
import ./spans { Span }

pub const max_visit_length = 24h

pub type VisitSpan = Span where it.end - it.start <= max_visit_length

pub data Visit { id: VisitId, place: Place, span: VisitSpan, skills: List<Skill> }

pub fn Visit.has_begun(self, now: Moment) -> Bool { @span.start <= now }

// The two differ at most in when they start.
pub fn Visit.is_same_job(self, other: Visit) -> Bool {
  @id == other.id
    and @place == other.place
    and @skills == other.skills
    and @span.end - @span.start == other.span.end - other.span.start
}

pub fn Visit.starting_at(self, start: Moment) -> Visit {
  claim result.is_same_job(self) and result.span.start == start

  Visit { ..self, span: @span.starting_at(start) }
}

// Why one person can't make both of two visits.
pub type ClashKind =
  | overlap
  | travel    // There's too little time between them.
  | no_route  // There might be, since nobody has said how long the journey takes.

// One of a worker's own visits, which is in the way of another.
pub data Clash { visit: Visit, kind: ClashKind }

pub type Obstacle = sick | lacks(Skill) | off_shift | clashes(List<Clash>)
