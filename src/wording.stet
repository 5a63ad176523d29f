// The words that the server sends. README.md explains them.
import time
import ./names { WorkerId }
import ./rejection { Rejection }
import ./visits { Obstacle, Visit }

pub fn rejection(reason: Rejection) -> Text {
  match reason {
    :unknown_command => "unknown_command"
    :bad_arguments => "bad_arguments"
    :no_worker(name) => "no_worker {name}"
    :no_visit(id) => "no_visit {id}"
    :exists(id) => "exists {id}"
    :covered(id, worker) => "covered {id} {worker}"
    :unfit(worker, id, why) => "unfit {worker} {id} {obstacle(why)}"
    :outdated => "outdated"
    :too_many => "too_many"
    :full => "full"
  }
}

fn obstacle(why: Obstacle) -> Text {
  match why {
    :sick => "sick"
    :lacks(skill) => "lacks {skill}"
    :off_shift => "off_shift"
    :clashes(found) => "clashes " + found.map(it => "{it.visit.id}:{it.kind.name}").join(" ")
  }
}

// The line is the command that would add this visit as it is now.
pub fn booking(it: Visit, worker: WorkerId?) -> Text {
  if worker is some(name) { "visit {visit(it)} {name}\n" } else { "visit {visit(it)}\n" }
}

fn visit(it: Visit) -> Text {
  skills = if it.skills.is_empty() { "-" } else { it.skills.join(",") }
  "{it.id} {it.place} {time.Timestamp.of(it.span.start)} {time.Timestamp.of(it.span.end)} {skills}"
}
