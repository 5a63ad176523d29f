// The ways in which a call ends.
import ./calls { Call, Refusal }
import ./chains { Chain, Move }
import ./names { WorkerId }
import ./rota { Rota }
import ./visits { Obstacle }

pub type Ending =
  | covered(chain: Chain, moves: List<Move>)
  | stuck(refusals: List<Refusal>, obstacles: List<(WorkerId, Obstacle)>)
  | begun
  | canceled
  | replaced  // A newer call was opened for the visit.
  | assigned(WorkerId)
  | dropped
  | not_saved
  | maybe_saved

// Returns the ending of a call that events have overtaken.
pub fn overtaken(rota: Rota, call: Call, now: Moment) -> Ending? {
  claim (result is none)
    == (rota.cover_of(call.gap.id) == :sought(call.number)
      and not call.is_canceled
      and now < call.gap.span.start)

  booking = rota.bookings.get(call.gap.id) else return :dropped
  match booking.cover {
    :by(worker) => :assigned(worker)
    :uncovered => :canceled
    :sought(number) if number != call.number => :replaced
    :sought(_) if call.is_canceled => :canceled
    :sought(_) => if call.gap.has_begun(now) { :begun } else { none }
  }
}

// It has the call's refusals, and an obstacle for just the workers who can't make the visit.
pub spec fn Ending.lists_obstacles(self, rota: Rota, call: Call) -> Bool {
  self is :stuck(refusals, listed) and refusals == call.refusals and every name: WorkerId {
    listed.any(it => it.0 == name)
      == (rota.workers.row(name) is not none and not rota.can_make(name, call.gap))
  }
}

// The ending of a call that has no chain left to try. Every worker has either refused the visit or
// has an obstacle, since otherwise they'd be a chain by themselves.
pub fn stuck(rota: Rota, call: Call) -> Ending {
  claim result.lists_obstacles(rota, call)

  var obstacles = List<(WorkerId, Obstacle)>()
  names = rota.workers.all().keys()
  for done, name in names {
    invariant every who: WorkerId {
      obstacles.any(it => it.0 == who)
        == (names[..done].has(who) and not rota.can_make(who, call.gap))
    }

    obstacle = rota.obstacle(name, call.gap) catch _ { panic("the worker was just listed") }
    if obstacle is some(why) { obstacles.push((name, why)) }
  }

  :stuck(call.refusals, obstacles)
}
