// Remembering whose sickness uncovered a visit, so that it can go back to them.
part of rota

spec fn Rota.hire_of(self, name: WorkerId) -> Hire? {
  Hire { name, number: (try @workers.row(name)).hire_number }
}

// Returns the visits that overlap `span` and that sickness took from this worker, in the order that
// they start.
fn Rota.lost_by(self, name: WorkerId, span: Span) -> List<Visit> {
  number = @worker(name).hire_number
  ids = @bookings
    .all_by(it => it.taken_from)
    .from((name, number, span.start))
    .through((name, number, span.end + max_visit_length))
    .keys()
  found = ids.map(id => @listed(id)).filter(visit => visit.span.overlaps(span))
  found.sorted_by(visit => visit.span.start)
}
