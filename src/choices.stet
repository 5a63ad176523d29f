// What one call should do next, by the rota as it stands at one moment. Nothing here waits.
import ./calls { Call }
import ./chains { Chain, Handover }
import ./endings { Ending }
import ./names { WorkerId }
import ./rota { Rota }
import ./search { Wishes }
import ./visits { Visit }

pub type Choice = chain(Chain) | ending(Ending)

// Whether the call has nothing to do but wait for its answer.
pub fn can_wait(rota: Rota, call: Call, now: Moment) -> Bool {
  call.question is not none and without_search(rota, call, now) is some(:chain(_))
}

// Returns none if the call needs a new chain.
pub fn without_search(rota: Rota, call: Call, now: Moment) -> Choice? {
  if endings.overtaken(rota, call) is some(ending) { return :ending(ending) }
  :chain(try usable_chain(rota, call, now))
}

// Returns the chain that the call is trying, if that could still take effect. Time passes and the
// rota changes while one colleague is asked, so the starts that were planned for the rest are
// looked at again before the next is.
fn usable_chain(rota: Rota, call: Call, now: Moment) -> Chain? {
  chain = try call.chain
  if not rota.permits(chain, now) { return none }
  if call.question is not none { return chain }
  wishes = Wishes { agreed: call.consents }
  planned = chain.handovers.filter(it => not call.consents.has(it))
  if planned.all(it => search.would_offer(rota, it, wishes, now)) { chain } else { none }
}

// The ordinary search, which can take seconds. `busy` has the colleagues who are to be asked last.
pub fn by_search(rota: Rota, call: Call, busy: Set<WorkerId>, now: Moment) -> Choice {
  claim is_justified(result, rota, call, now, longest: 3)

  gap = gap_of(rota, call)
  if search.find_chain(rota, gap, wishes_of(call, busy), now) is some(it) { return :chain(it) }
  :ending(endings.given_up(rota, call, gap, now))
}

// A quick look for someone who can take the visit outright.
pub fn by_last_look(rota: Rota, call: Call, busy: Set<WorkerId>, now: Moment) -> Choice {
  claim is_justified(result, rota, call, now, longest: 1)

  gap = gap_of(rota, call)
  if search.find_outright(rota, gap, wishes_of(call, busy), now) is some(it) { return :chain(it) }
  :ending(endings.given_up(rota, call, gap, now))
}

fn gap_of(rota: Rota, call: Call) -> Visit {
  booking = rota.bookings.get(call.gap) else panic("a call for a dropped visit has been overtaken")
  booking.visit(call.gap)
}

fn wishes_of(call: Call, busy: Set<WorkerId>) -> Wishes {
  Wishes {
    refused: Set.of(call.refusals.map(it => (it.handover.hire.name, it.handover.takes.id))),
    silent: Set.of(call.silences.map(it => it.handover.hire.name)),
    willing: Set.of(call.consents.map(handover => handover.hire.name)),
    busy,
    agreed: call.consents,
  }
}

// A chain is one that's left to try. An ending gives the reasons, and means that no chain of up to
// `longest` colleagues is left.
pub spec fn is_justified(
  choice: Choice,
  rota: Rota,
  call: Call,
  now: Moment,
  longest: Int,
) -> Bool {
  is_gap = rota.worker_of(call.gap) is none
  match choice {
    :chain(chain) => if is_gap { is_left_to_try(chain, rota, call, now) }
    :ending(ending) => rota.visit_of(call.gap) is some(gap)
      and ending.explains(rota, call, gap, now)
      and every chain: Chain {
        if is_gap and chain.handovers.size <= longest { not is_left_to_try(chain, rota, call, now) }
      }
  }
}

// A short chain for the call's visit, which the rota allows, and in which nobody has refused their
// part or been silent. Each start is open, or has been agreed to.
spec fn is_left_to_try(chain: Chain, rota: Rota, call: Call, now: Moment) -> Bool {
  chain.handovers.size <= 3
    and chain.handovers[0].takes.id == call.gap
    and rota.allows_all(chain.handovers, now)
    and calls.leaves_out_the_silent(chain, call.silences)
    and every handover in chain.handovers {
      Handover { hire, takes, .. } = handover
      (rota.is_open_at(takes.id, takes.span.start, now) or call.consents.has(handover))
        and not call.refusals.any(
          it => it.handover.hire.name == hire.name and it.handover.takes.id == takes.id
        )
    }
}
