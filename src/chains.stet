// A chain of handovers, which covers one visit.
import ./names { VisitId }
import ./visits { Visit }
import ./workers { Hire }

// One colleague's part in a chain, and so all that they're asked to agree to. `takes` has the times
// that they're offered, and `passes` its present ones.
pub data Handover { hire: Hire, takes: Visit, passes: Visit? }

// The first colleague takes the uncovered visit. Each of the others takes what the one before
// passes on, and the last passes on nothing. Nobody appears twice.
pub data Chain { handovers: List<Handover> }
  where handovers.size > 0
    and handovers[handovers.size - 1].passes is none
    and (every i in 1..handovers.size { handovers[i - 1].passes?.id == handovers[i].takes.id })
    and (every i in 0..handovers.size {
      every j in 0..i { handovers[i].hire.name != handovers[j].hire.name }
    })

// The visit that the chain covers, at the times that it would have.
pub fn Chain.gap(self) -> Visit { @handovers[0].takes }

// A change of start that a chain made, which the client has to be told of.
pub data Move { id: VisitId, from: Moment, to: Moment }
