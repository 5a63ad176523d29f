// Giving a worker back the visits that their sickness uncovered.
part of rota

spec fn Rota.hire_of(self, name: WorkerId) -> Hire? {
  Hire { name, number: (try @workers.row(name)).hire_number }
}

// Gives the worker each visit that sickness took from them, if it overlaps `span`, hasn't begun and
// is one that they can make. Returns those in order, and fails as soon as there are too many.
pub fn Rota.give_back(
  edit self,
  name: WorkerId,
  span: Span,
  now: Moment,
  max_count: Int,
) -> List<Visit> {
  var returned = List<Visit>()
  for visit in @lost_by(name, span) {
    if visit.has_begun(now) or @obstacle(name, visit) is not none { continue }
    if returned.size >= max_count { fail Rejection.too_many }
    @assign(visit.id, name)
    returned.push(visit)
  }

  returned
}

// Returns the visits that overlap `span` and that sickness took from this worker, in the order that
// they start.
fn Rota.lost_by(self, name: WorkerId, span: Span) -> List<Visit> {
  number = @worker(name).hire_number
  ids = @bookings
    .all_by(it => it.taken_from)
    .from((name, number, span.start))
    .through((name, number, span.end + max_visit_length))
    .keys()
  found = ids.map(id => @listed(id)).filter(visit => visit.span.overlaps(span))
  found.sorted_by(visit => visit.span.start)
}
