// One call's record of whom it has asked, and what they said. It asks one colleague at a time, in
// the order of the chain, so nobody is troubled about a visit that won't be passed on.
import ./chains { Chain, Handover }
import ./names { VisitId, WorkerId }
import ./rota { Rota }

// The rota never gives out a number twice, so an old answer can't match a new call's question.
pub type CallNumber = distinct Int

pub data QuestionId { call: CallNumber, number: Int }

// The deadline is in elapsed time, so setting the clock doesn't move it.
pub data Question { id: QuestionId, handover: Handover, deadline: MonotonicTime }

pub type Answer = yes | no | silence

pub spec fn has_been_silent(name: WorkerId, silences: [Question]) -> Bool {
  any question in silences { question.handover.hire.name == name }
}

pub spec fn leaves_out_the_silent(chain: Chain, silences: [Question]) -> Bool {
  every handover in chain.handovers { not has_been_silent(handover.hire.name, silences) }
}

pub type Call {
  pub readonly number: CallNumber,
  pub readonly gap: VisitId,
  pub readonly chain: Chain? = none,        // the one that's being tried
  pub readonly question: Question? = none,  // the one that's waiting for an answer
  pub readonly consents: List<Handover> = [],
  pub readonly refusals: List<Question> = [],  // Each rules out that visit, for that colleague.
  pub readonly silences: List<Question> = [],  // Each rules out that colleague altogether.
  pub readonly is_canceled: Bool = false,
  questions_asked: Int = 0,
}
  // Only `answer` records an answer, and only `forget_dismissed` forgets one.
  claim every method except [answer, forget_dismissed] {
    @consents == old @consents and @refusals == old @refusals and @silences == old @silences
  }

  // Once a colleague has been silent, they aren't asked again, and no chain relies on them.
  claim if @question is some(question) {
    not has_been_silent(question.handover.hire.name, @silences)
  }
  claim if @chain is some(chain) { leaves_out_the_silent(chain, @silences) }

  // A cancellation is final.
  claim every method {
    if old @is_canceled { @is_canceled }
  }

pub fn Call.new(number: CallNumber, gap: VisitId) -> Call {
  claim result.consents.is_empty() and result.refusals.is_empty() and result.silences.is_empty()

  Call { number, gap }
}

// Makes this the chain that's being tried, and asks the first colleague who has yet to agree. A
// consent or an open question carries over from an earlier chain if the handover is just the same.
pub fn Call.try_chain(edit self, chain: Chain, deadline: MonotonicTime) {
  proved require leaves_out_the_silent(chain, @silences)

  @chain = chain
  handover = chain.handovers.first_where(it => not @consents.has(it)) else {
    @question = none
    return
  }

  if @question?.handover == handover { return }
  @questions_asked += 1
  id = QuestionId { call: @number, number: @questions_asked }
  @question = Question { id, handover, deadline }
}

// Returns false, and does nothing, unless that question is waiting for an answer.
pub fn Call.answer(edit self, id: QuestionId, answer: Answer) -> Bool {
  claim result == (old @question is some(question) and question.id == id)
  claim if not result { identical(self, old self) }

  // A yes is consent to just what was asked, and nothing else is consent.
  claim if result and answer is :yes and old @question is some(question) {
    @consents == old @consents + [question.handover]
  } else {
    @consents == old @consents
  }

  // Only a no is a refusal, and only of the question that was open. The same goes for a silence.
  claim if result and answer is :no and old @question is some(question) {
    @refusals == old @refusals + [question]
  } else {
    @refusals == old @refusals
  }

  claim if result and answer is :silence and old @question is some(question) {
    @silences == old @silences + [question]
  } else {
    @silences == old @silences
  }

  if @question?.id != id { return false }
  question = @question.take() else panic("the question was just seen")
  match answer {
    :yes => @consents.push(question.handover)
    :no => @refusals.push(question)
    :silence => @silences.push(question)
  }

  if answer is not :yes { @chain = none }
  true
}

// Afterward, the names in its answers all mean the workers who have them in this rota.
pub fn Call.forget_dismissed(edit self, rota: Rota) {
  claim every it: Handover {
    @consents.has(it) == ((old @consents).has(it) and rota.employs(it.hire))
  }

  claim every it: Question {
    is_employed = rota.employs(it.handover.hire)
    @refusals.has(it) == ((old @refusals).has(it) and is_employed)
      and @silences.has(it) == ((old @silences).has(it) and is_employed)
  }

  @consents.retain(it => rota.employs(it.hire))
  @refusals.retain(it => rota.employs(it.handover.hire))
  @silences.retain(it => rota.employs(it.handover.hire))
}

// Returns how soon the call will need attention if nothing else happens: its question runs out of
// time, a start in its chain comes, or a visit that's to be passed on begins.
pub fn Call.due_in(self, now: Moment, elapsed: MonotonicTime) -> Duration? {
  var left = (try @question?.deadline) - elapsed
  for handover in (try @chain).handovers {
    left = min(left, handover.takes.span.start - now)
    if handover.passes is some(passed) { left = min(left, passed.span.start - now) }
  }

  left
}

pub fn Call.cancel(edit self) {
  claim @is_canceled

  @is_canceled = true
}

// A chain that everyone in it has agreed to. The rota accepts no other, and only `agreement` below
// can make one.
pub check Agreement { pub call: CallNumber, pub chain: Chain }

pub fn Call.agreement(self) -> Agreement? {
  claim match @chain {
    some(chain) if not @is_canceled and chain.handovers.all(handover => @consents.has(handover)) =>
      result is some(agreed) and agreed.call == @number and agreed.chain == chain
    else => result is none
  }

  if @is_canceled { return none }
  chain = try @chain
  if chain.handovers.any(handover => not @consents.has(handover)) { return none }
  Agreement { call: @number, chain }
}
