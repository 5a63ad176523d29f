// One connection's open calls, and the work that moves each toward its end. No call waits here for
// an answer, so they all go on side by side.
import cores
import error
import server/listener
import server/saved_state
import ./calls { Answer, Call, CallNumber, Question, QuestionId }
import ./chains { Chain, Handover }
import ./endings { Ending }
import ./names { VisitId, WorkerId }
import ./rejection { Rejection }
import ./rota { NewerCall, Outdated, Rota }
import ./search
import ./state { database, State }
import ./wording

const max_open_calls = 200
const max_searches = 3  // in a row that find nothing, since the rota may never stop changing

pub type Desk {
  answer_within: Duration,
  calls: Map<VisitId, Call> = Map(),
  last_call_at_sign_in: CallNumber,
  last_own_calls: Map<VisitId, CallNumber> = Map(),  // even those that have ended
}

pub fn Desk.new(answer_within: Duration) -> Desk {
  Desk { answer_within, last_call_at_sign_in: database.state().rota.last_call() }
}

// The visits that have an open call, oldest call first.
pub fn Desk.gaps(self) -> List<VisitId> { @calls.keys() }

// The request may have waited while its coordinator hung up and began again elsewhere. So it ends a
// call that could be newer than itself only if this connection is still open after that one began.
pub fn Desk.open(edit self, id: VisitId, has_hung_up: fn() -> Bool fails listener.EndReason) {
  if @calls.has(id) { fail Rejection.already_open(id) }
  if @calls.size >= max_open_calls { fail Rejection.full }
  var last_known = @last_own_calls.get(id) else @last_call_at_sign_in
  loop {
    number = state.change((rota, _) => rota.open_call(id, last_known)) catch NewerCall(_) {
      last_known = database.state().rota.last_call()
      if has_hung_up() { fail Rejection.already_open(id) }
      continue
    }

    @calls[id] = Call(number, id)
    @last_own_calls[id] = number
    return
  }
}

// Cancels the visit's call, whichever connection it's on. One on this connection ends even if the
// change can't be saved, because no other connection could finish it.
pub fn Desk.cancel(edit self, id: VisitId) {
  if edit @calls.get(id) is some(call) { call.cancel() }
  state.change((rota, _) => rota.cancel_call(id))
}

pub fn Desk.answer(edit self, id: QuestionId, answer: Answer) {
  for _, edit call in @calls {
    // A dismissal ends a question, even if a search has held up the line that says so.
    if call.question is some(asked) and asked.id == id and not is_employed(asked.handover) { break }
    if call.answer(id, answer) { return }
  }

  fail Rejection.not_asking
}

// Whether the colleague is still in the rota, as it is by now.
fn is_employed(handover: Handover) -> Bool {
  database.state().rota.employs(handover.worker, handover.hire_number)
}

// Whether each call can go on waiting for its answer, with the rota as it is.
pub fn Desk.is_current(self, rota: Rota, now: Moment) -> Bool {
  @calls.all((_, call) => {
    endings.overtaken(rota, call) is none and usable_chain(rota, call, now) is not none
  })
}

// How soon the passing of time alone will change a call.
pub fn Desk.due_in(self, now: Moment, elapsed: MonotonicTime) -> Duration? {
  @calls.filter_map((_, call) => call.due_in(now, elapsed)).min()
}

pub fn Desk.has_overdue_question(self, now: MonotonicTime) -> Bool {
  @calls.any((_, call) => call.question is some(question) and question.deadline <= now)
}

// Takes a call as far as it can go without another answer. Returns the lines that say what changed.
// Silence counts only up to `heard_until`, when every answer that had arrived has been given here.
pub fn Desk.advance(edit self, id: VisitId, heard_until: MonotonicTime?) -> Text {
  asked = copy @calls[id].question
  if asked is some(question) and heard_until is some(time) and question.deadline <= time {
    _ = @calls[id].answer(question.id, :silence)
  }

  if @work_on(id) is some(ending) {
    @calls.retain((other, _) => other != id)
    return wording.questions(id, asked, none) + wording.ending(id, ending)
  }

  wording.questions(id, asked, @calls[id].question)
}

// Returns how the call ended, or none once it's waiting for an answer.
fn Desk.work_on(edit self, id: VisitId) -> Ending? {
  // The obstacles that a call ends with are those of a rota that's still the latest version once
  // all searching is over.
  claim after look_for_chain returned _ {
    if succeeds and result is some(:stuck(_, _)) { saved_state.Database<State>.state called }
  }

  claim if succeeds and result is some(ending) and ending is :stuck(_, _) {
    last saved_state.Database<State>.state(_) returned latest
      and any saved_state.Database<State>.state(_) returned saved {
        saved.rota.version() == latest.rota.version()
          and saved.rota.visit_of(@calls[id].gap) is some(gap)
          and any now: Moment { ending.explains(saved.rota, @calls[id], gap, now) }
      }
  }

  // After the clock steps back, the store's time is ahead of it for up to a minute. A chain that's
  // too late by the store's time has to be too late here, or it would be tried again and again.
  var store_time = Moment.epoch()
  var searches_left = max_searches
  loop {
    saved = database.state()
    now = max(Clock.now(), store_time)
    if endings.overtaken(saved.rota, @calls[id]) is some(ending) { return ending }
    @calls[id].forget_dismissed(saved.rota)
    outcome = if usable_chain(saved.rota, @calls[id], now) is some(usable) {
      Finding.found(usable)
    } else if searches_left > 0 {
      look_for_chain(saved.rota, @calls[id], @busy_except(id), now)
    } else {
      // This last look doesn't wait, so nothing can change meanwhile.
      finding(saved.rota, @calls[id], @busy_except(id), now, max_size: 1)
    }

    chain = match outcome {
      :found(found) => found
      :ended(ending) => {
        if database.state().rota.version() == saved.rota.version() { return ending }
        searches_left -= 1
        continue
      }
    }

    // Someone in the chain may have been dismissed during the search.
    if not chain.handovers.all(handover => is_employed(handover)) { continue }
    searches_left = max_searches
    @calls[id].try_chain(chain, deadline: Clock.monotonic() + @answer_within)
    agreement = @calls[id].agreement() else return none
    moves = state.change((rota, time) => rota.hand_over(agreement, time)) catch e {
      match e {
        Outdated(Outdated { as_of }) => {
          store_time = as_of
          continue  // Another change came first, or a visit has begun, so look at the rota again.
        }
        Rejection(_) => panic("hand_over has no other way to fail")
        error.Error(failure) => {
          Log.line("can't save a chain: {failure}")
          return if failure.had_no_effect() { :not_saved } else { :maybe_saved }
        }
      }
    }

    return :covered(agreement.chain, moves)
  }
}

// Returns the chain that the call is trying, if that could still take effect. Time passes and the
// rota changes while one colleague is asked, so the starts that were planned for the rest are
// looked at again before the next is.
fn usable_chain(rota: Rota, call: Call, now: Moment) -> Chain? {
  chain = try call.chain
  if not rota.permits(chain, now) { return none }
  if call.question is not none { return chain }
  wishes = search.Wishes { agreed: call.consents }
  planned = chain.handovers.filter(it => not call.consents.has(it))
  if planned.all(it => search.would_offer(rota, it, wishes, now)) { chain } else { none }
}

// Returns the colleagues who are in the other calls' chains.
fn Desk.busy_except(self, id: VisitId) -> Set<WorkerId> {
  var busy = Set<WorkerId>()
  for other, call in @calls {
    if other != id and call.chain is some(chain) {
      for handover in chain.handovers { busy.add(handover.worker) }
    }
  }

  busy
}

type Finding = found(Chain) | ended(Ending)

// Other connections are served while this runs.
fn look_for_chain(rota: Rota, call: Call, busy: Set<WorkerId>, now: Moment) -> Finding {
  claim if succeeds and rota.worker_of(call.gap) is none and result is :found(chain) {
    calls.leaves_out_the_silent(chain, call.refusals)
  }

  claim if succeeds and result is :ended(ending) {
    rota.visit_of(call.gap) is some(visit) and ending.explains(rota, call, visit, now)
  }

  cores.compute(() => finding(rota, call, busy, now, search.max_chain_size))
    else fail listener.EndReason.aborted
}

fn finding(
  rota: Rota,
  call: Call,
  busy: Set<WorkerId>,
  now: Moment,
  max_size: search.ChainSize,
) -> Finding {
  spec is_gap = rota.worker_of(call.gap) is none
  claim if is_gap and result is :found(chain) { is_left_to_try(chain, rota, call, now) }

  // A call doesn't give up while a chain of up to that size is left.
  claim if is_gap and result is :ended(_) {
    every chain: Chain {
      chain.handovers.size > max_size or not is_left_to_try(chain, rota, call, now)
    }
  }

  claim if result is :ended(ending) {
    rota.visit_of(call.gap) is some(visit) and ending.explains(rota, call, visit, now)
  }

  booking = rota.bookings.get(call.gap) else panic("a call for a dropped visit has been overtaken")
  gap = booking.visit(call.gap)
  wishes = search.Wishes {
    refused: Set.of(call.refusals.map(refusal => (refusal.worker, refusal.visit))),
    silent: Set.of(call.refusals.filter(it => it.was_silent).map(refusal => refusal.worker)),
    willing: Set.of(call.consents.map(handover => handover.worker)),
    busy,
    agreed: call.consents,
  }

  if search.find_chain(rota, gap, wishes, now, max_size) is some(chain) { return :found(chain) }
  :ended(endings.given_up(rota, call, gap, now))
}

// A short chain for the call's visit, which the rota allows, and in which nobody has refused their
// part or been silent. Each start is open, or has been agreed to.
spec fn is_left_to_try(chain: Chain, rota: Rota, call: Call, now: Moment) -> Bool {
  chain.handovers.size <= 3
    and chain.handovers[0].takes.id == call.gap
    and rota.allows_all(chain.handovers, now)
    and calls.leaves_out_the_silent(chain, call.refusals)
    and every handover in chain.handovers {
      Handover { worker, takes, .. } = handover
      (rota.is_open_at(takes.id, takes.span.start, now) or call.consents.has(handover))
        and not call.refusals.any(it => it.worker == worker and it.visit == takes.id)
    }
}
