// Why a request was rejected. A rejected request changes nothing.
import ./names { VisitId, WorkerId }
import ./visits { Obstacle }

pub type Rejection =
  | unknown_command
  | bad_arguments
  | no_worker(WorkerId)
  | no_visit(VisitId)
  | exists(VisitId)
  | covered(visit: VisitId, by: WorkerId)
  | unfit(worker: WorkerId, visit: VisitId, obstacle: Obstacle)
  | outside(VisitId)  // The visit would start outside its window.
  | begun(VisitId)    // It's too late to move the visit, or to move it there.
  | already_open(VisitId)
  | not_asking  // The question has been answered or withdrawn, or was never asked here.
  | too_many    // The reply would list too many visits, so ask about a shorter time.
  | full        // The request would go over one of the server's limits.
