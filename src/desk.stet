// One connection's open calls. No call waits here for an answer, so they all go on side by side.
import server/listener
import ./calls { Answer, Call, CallNumber, QuestionId }
import ./choices
import ./names { VisitId, WorkerId }
import ./progress
import ./rejection { Rejection }
import ./rota { NewerCall, Rota }
import ./state { database }
import ./wording

const max_open_calls = 200

pub type Desk {
  answer_within: Duration,
  calls: Map<VisitId, Call> = Map(),
  last_call_at_sign_in: CallNumber,
  last_own_calls: Map<VisitId, CallNumber> = Map(),  // even those that have ended
}

pub fn Desk.new(answer_within: Duration) -> Desk {
  Desk { answer_within, last_call_at_sign_in: database.state().rota.last_call() }
}

// The visits that have an open call, oldest call first.
pub fn Desk.gaps(self) -> List<VisitId> { @calls.keys() }

// The request may have waited while its coordinator hung up and began again elsewhere. So it ends a
// call that could be newer than itself only if this connection is still open after that one began.
pub fn Desk.open(edit self, id: VisitId, has_hung_up: fn() -> Bool fails listener.EndReason) {
  if @calls.has(id) { fail Rejection.already_open(id) }
  if @calls.size >= max_open_calls { fail Rejection.full }
  var last_known = @last_own_calls.get(id) else @last_call_at_sign_in
  loop {
    number = state.change((rota, _) => rota.open_call(id, last_known)) catch NewerCall(_) {
      last_known = database.state().rota.last_call()
      if has_hung_up() { fail Rejection.already_open(id) }
      continue
    }

    @calls[id] = Call(number, id)
    @last_own_calls[id] = number
    return
  }
}

// Cancels the visit's call, whichever connection it's on. One on this connection ends even if the
// change can't be saved, because no other connection could finish it.
pub fn Desk.cancel(edit self, id: VisitId) {
  if edit @calls.get(id) is some(call) { call.cancel() }
  state.change((rota, _) => rota.cancel_call(id))
}

pub fn Desk.answer(edit self, id: QuestionId, answer: Answer) {
  for _, edit call in @calls {
    // A dismissal ends a question, even if a search has held up the line that says so.
    if call.question is some(asked)
        and asked.id == id
        and not progress.is_employed(asked.handover.hire) {
      break
    }

    if call.answer(id, answer) { return }
  }

  fail Rejection.not_asking
}

// Whether each call can go on waiting for its answer, with the rota as it is.
pub fn Desk.is_current(self, rota: Rota, now: Moment) -> Bool {
  @calls.all((_, call) => choices.can_wait(rota, call, now))
}

// How soon the passing of time alone will change a call.
pub fn Desk.due_in(self, now: Moment, elapsed: MonotonicTime) -> Duration? {
  @calls.filter_map((_, call) => call.due_in(now, elapsed)).min()
}

pub fn Desk.has_overdue_question(self, now: MonotonicTime) -> Bool {
  @calls.any((_, call) => call.question is some(question) and question.deadline <= now)
}

// Takes a call as far as it can go without another answer. Returns the lines that say what changed.
// Silence counts only up to `heard_until`, when every answer that had arrived has been given here.
pub fn Desk.advance(edit self, id: VisitId, heard_until: MonotonicTime?) -> Text {
  asked = copy @calls[id].question
  if asked is some(question) and heard_until is some(time) and question.deadline <= time {
    _ = @calls[id].answer(question.id, :silence)
  }

  if choices.can_wait(database.state().rota, @calls[id], Clock.now()) { return "" }
  busy = @busy_except(id)
  if progress.advance(edit @calls[id], busy, @answer_within) is some(ending) {
    @calls.retain((other, _) => other != id)
    return wording.questions(id, asked, none) + wording.ending(id, ending)
  }

  wording.questions(id, asked, @calls[id].question)
}

// Returns the colleagues who are in the other calls' chains.
fn Desk.busy_except(self, id: VisitId) -> Set<WorkerId> {
  var busy = Set<WorkerId>()
  for other, call in @calls {
    if other != id and call.chain is some(chain) {
      for handover in chain.handovers { busy.add(handover.hire.name) }
    }
  }

  busy
}
