// The words that the server sends. README.md explains them.
import time
import ./rejection { Rejection }
import ./visits { Obstacle, Visit }

pub fn rejection(reason: Rejection) -> Text {
  match reason {
    :unknown_command => "unknown_command"
    :bad_arguments => "bad_arguments"
    :no_worker(name) => "no_worker {name}"
    :no_visit(id) => "no_visit {id}"
    :exists(id) => "exists {id}"
    :covered(id, worker) => "covered {id} {worker}"
    :unfit(worker, id, why) => "unfit {worker} {id} {obstacle(why)}"
    :full => "full"
  }
}

fn obstacle(why: Obstacle) -> Text {
  match why {
    :sick => "sick"
    :lacks(skill) => "lacks {skill}"
    :off_shift => "off_shift"
    :clashes(found) => "clashes " + found.map(it => "{it.visit.id}:{it.kind.name}").join(" ")
  }
}

// A line for each visit.
pub fn listing(visits: [Visit]) -> Text { visits.map(it => "visit {visit(it)}\n").join("") }

// The words are those that the `visit` command takes.
fn visit(it: Visit) -> Text {
  skills = if it.skills.is_empty() { "-" } else { it.skills.join(",") }
  "{it.id} {it.place} {time.Timestamp.of(it.span.start)} {time.Timestamp.of(it.span.end)} {skills}"
}
