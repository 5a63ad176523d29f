// The words that the server sends. README.md explains them.
import time
import ./bookings { Booking }
import ./calls { Question, QuestionId }
import ./chains { Move }
import ./endings { Ending }
import ./names { VisitId }
import ./rejection { Rejection }
import ./visits { Obstacle, Visit }

pub fn rejection(reason: Rejection) -> Text {
  match reason {
    :unknown_command => "unknown_command"
    :bad_arguments => "bad_arguments"
    :no_worker(name) => "no_worker {name}"
    :no_visit(id) => "no_visit {id}"
    :exists(id) => "exists {id}"
    :covered(id, worker) => "covered {id} {worker}"
    :unfit(worker, id, why) => "unfit {worker} {id} {obstacle(why)}"
    :outside(id) => "outside {id}"
    :begun(id) => "begun {id}"
    :already_open(id) => "already_open {id}"
    :not_asking => "not_asking"
    :too_many => "too_many"
    :full => "full"
  }
}

fn obstacle(why: Obstacle) -> Text {
  match why {
    :sick => "sick"
    :lacks(skill) => "lacks {skill}"
    :off_shift => "off_shift"
    :clashes(found) => "clashes " + found.map(it => "{it.visit.id}:{it.kind.name}").join(" ")
  }
}

// The lines are the commands that would add this visit as it is now.
pub fn booking(id: VisitId, it: Booking) -> Text {
  worker = if it.cover is :by(name) { " {name}" } else { "" }
  line = "visit {visit(it.visit(id))}{worker}\n"
  window = it.window else return line
  "{line}window {id} {time.Timestamp.of(window.earliest)} {time.Timestamp.of(window.latest)}\n"
}

fn visit(it: Visit) -> Text {
  skills = if it.skills.is_empty() { "-" } else { it.skills.join(",") }
  "{it.id} {it.place} {time.Timestamp.of(it.span.start)} {time.Timestamp.of(it.span.end)} {skills}"
}

// ## Calls

// The lines that tell the coordinator how a call's open question has changed.
pub fn questions(gap: VisitId, before: Question?, after: Question?) -> Text {
  if before?.id == after?.id { return "" }
  var lines = ""
  if before is some(question) { lines.add("withdraw {gap} {question_id(question.id)}\n") }
  if after is some(Question { id, handover, .. }) {
    lines.add("ask {gap} {question_id(id)} {handover.hire.name} takes {visit(handover.takes)}")
    if handover.passes is some(passed) { lines.add(" passes {visit(passed)}") }
    lines.add("\n")
  }

  lines
}

fn question_id(id: QuestionId) -> Text { "{Int(id.call)}.{id.number}" }

pub fn ending(gap: VisitId, how: Ending) -> Text {
  var lines = ""
  outcome = match how {
    :covered(chain, moves) => {
      for Move { id, from, to } in moves {
        lines.add("moved {gap} {id} {time.Timestamp.of(from)} {time.Timestamp.of(to)}\n")
      }

      "covered " + chain.handovers.map(it => "{it.hire.name}:{it.takes.id}").join(" ")
    }
    :stuck(refusals, silences, obstacles) => {
      // These go in the order that they were asked.
      answers = refusals.map(it => (it, "refused")) + silences.map(it => (it, "silent"))
      for (Question { handover, .. }, word) in answers.sorted_by(it => it.0.id.number) {
        lines.add("obstacle {gap} {handover.hire.name} {word} {handover.takes.id}\n")
      }

      for (worker, why) in obstacles { lines.add("obstacle {gap} {worker} {obstacle(why)}\n") }
      "stuck"
    }
    :begun => "begun"
    :canceled => "canceled"
    :replaced => "replaced"
    :assigned(worker) => "assigned {worker}"
    :dropped => "dropped"
    :not_saved => "not_saved"
    :maybe_saved => "maybe_saved"
  }

  "{lines}end {gap} {outcome}\n"
}
