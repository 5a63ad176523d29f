import ./samples { visit }
import ./visits { Visit }
import ./workers { Hire }

fn gap() -> Visit { visit("gap", "north", "10:00-11:00") }

// Bo takes the gap, and passes a visit to `second`.
fn through_bo(second: WorkerId, passed: VisitId = "b1") -> Chain {
  passes = visit(passed, "north", "10:30-11:30")
  Chain {
    handovers: [
      Handover { hire: Hire { name: "bo", number: 1 }, takes: gap(), passes },
      Handover { hire: Hire { name: second, number: 2 }, takes: passes, passes: none },
    ],
  }
}

fn question_id(number: Int) -> QuestionId { QuestionId { call: CallNumber(7), number } }

// Tries the chain, and answers the question that's then open. Returns who was asked.
fn Call.hear(edit self, chain: Chain, answer: Answer) -> Text {
  @try_chain(chain, MonotonicTime.distant_future())
  question = copy (@question else panic("nobody was asked"))
  expect @agreement() is none
  expect @answer(question.id, answer)
  question.handover.hire.name
}

test "a consent outlasts a refusal further down the chain" {
  var call = Call(CallNumber(7), "gap")
  expect call.hear(through_bo("cy"), :yes) == "bo"
  expect call.hear(through_bo("cy"), :no) == "cy"
  expect call.chain is none and call.silences == []
  expect call.refusals.map(it => it.handover) == [through_bo("cy").handovers[1]]
  expect call.hear(through_bo("di"), :yes) == "di"
  expect call.agreement()?.chain == through_bo("di")
}

test "a colleague is asked again if they'd have to give up a different visit" {
  var call = Call(CallNumber(7), "gap")
  expect call.hear(through_bo("cy"), :yes) == "bo"
  expect call.hear(through_bo("cy", passed: "b2"), :yes) == "bo"
}

test "a question stays open while its handover is still wanted, and is answered once" {
  var call = Call(CallNumber(7), "gap")
  call.try_chain(through_bo("cy"), MonotonicTime.distant_future())
  call.try_chain(through_bo("di"), MonotonicTime.distant_future())
  expect call.question?.id == question_id(1)

  call.try_chain(through_bo("di", passed: "b2"), MonotonicTime.distant_future())
  expect not call.answer(question_id(1), :yes)
  expect not call.answer(QuestionId { call: CallNumber(6), number: 2 }, :yes)
  expect call.answer(question_id(2), :no)
  expect not call.answer(question_id(2), :yes)
}
