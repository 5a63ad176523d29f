// How claims look things up in the rota.
part of rota

// The visit itself, whoever has it.
pub spec fn Rota.visit_of(self, id: VisitId) -> Visit? { @bookings.row(id)?.visit(id) }

pub spec fn Rota.cover_of(self, id: VisitId) -> Cover? { @bookings.row(id)?.cover }

pub spec fn Rota.worker_of(self, id: VisitId) -> WorkerId? {
  if @cover_of(id) is some(:by(name)) { name } else { none }
}

pub spec fn Rota.window_of(self, id: VisitId) -> Window? {
  if @bookings.row(id) is some(booking) { booking.window } else { none }
}

pub spec fn Rota.hire_of(self, name: WorkerId) -> Hire? {
  Hire { name, number: (try @workers.row(name)).hire_number }
}

pub spec fn Rota.has_skill(self, name: WorkerId, skill: Skill) -> Bool {
  @workers.row(name) is some(worker) and worker.skills.has(skill)
}

pub spec fn Rota.is_on_shift(self, name: WorkerId, moment: Moment) -> Bool {
  @workers.row(name) is some(worker) and worker.shifts.has(moment)
}

pub spec fn Rota.is_sick(self, name: WorkerId, moment: Moment) -> Bool {
  @workers.row(name) is some(worker) and worker.sick.has(moment)
}
