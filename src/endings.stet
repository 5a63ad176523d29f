// The ways in which a call ends.
import ./calls { Call, Question }
import ./chains { Chain, Move }
import ./names { WorkerId }
import ./openings { Opening }
import ./rota { Rota }
import ./visits { Obstacle, Visit }

pub type Ending =
  | covered(chain: Chain, moves: List<Move>)
  | stuck(refusals: List<Question>, silences: List<Question>, obstacles: List<(WorkerId, Obstacle)>)
  | begun
  | canceled
  | replaced  // A newer call was opened for the visit.
  | assigned(WorkerId)
  | dropped
  | not_saved
  | maybe_saved

// Returns the ending of a call that events have overtaken.
pub fn overtaken(rota: Rota, call: Call) -> Ending? {
  claim (result is none)
    == (rota.cover_of(call.gap) == :sought(call.number) and not call.is_canceled)

  booking = rota.bookings.get(call.gap) else return :dropped
  match booking.cover {
    :by(worker) => :assigned(worker)
    :uncovered => :canceled
    :sought(number) if number != call.number => :replaced
    :sought(_) => if call.is_canceled { :canceled } else { none }
  }
}

// It has the call's refusals and silences, and an obstacle for just the workers who can't make the
// visit.
pub spec fn Ending.lists_obstacles(self, rota: Rota, call: Call, gap: Visit) -> Bool {
  self is :stuck(refusals, silences, listed)
    and refusals == call.refusals
    and silences == call.silences
    and every name: WorkerId {
      listed.any(it => it.0 == name)
        == (rota.workers.row(name) is not none and not rota.can_make(name, gap))
    }
}

// The ending of a call that has no chain left to try.
pub fn given_up(rota: Rota, call: Call, gap: Visit, now: Moment) -> Ending {
  claim result.explains(rota, call, gap, now)

  start = rota.opening(gap).starts(now).nearest() else return :begun
  stuck(rota, call, gap.starting_at(start))
}

// It's `begun` if the gap has no open start, and otherwise has the obstacles at the nearest.
pub spec fn Ending.explains(self, rota: Rota, call: Call, gap: Visit, now: Moment) -> Bool {
  opening = Opening { visit: gap, window: rota.window_of(gap.id) }
  if self is :begun {
    every start: Moment { not opening.is_open_at(start, now) }
  } else {
    any nearest: Visit {
      nearest.is_same_job(gap)
        and opening.is_open_at(nearest.span.start, now)
        and @lists_obstacles(rota, call, nearest)
        and every start: Moment {
          if opening.is_open_at(start, now) {
            openings.is_as_near(nearest.span.start, start, gap.span.start)
          }
        }
    }
  }
}

// Every worker has refused the visit, has been silent about this or another, or has an obstacle at
// these times, since otherwise they'd be a chain by themselves.
fn stuck(rota: Rota, call: Call, gap: Visit) -> Ending {
  claim result.lists_obstacles(rota, call, gap)

  var obstacles = List<(WorkerId, Obstacle)>()
  names = rota.workers.all().keys()
  for done, name in names {
    invariant every who: WorkerId {
      obstacles.any(it => it.0 == who) == (names[..done].has(who) and not rota.can_make(who, gap))
    }

    obstacle = rota.obstacle(name, gap) catch _ { panic("the worker was just listed") }
    if obstacle is some(why) { obstacles.push((name, why)) }
  }

  :stuck(call.refusals, call.silences, obstacles)
}
