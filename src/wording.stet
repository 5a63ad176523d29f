// The words that the server sends. README.md explains them.
import ./rejection { Rejection }
import ./visits { Obstacle }

pub fn rejection(reason: Rejection) -> Text {
  match reason {
    :unknown_command => "unknown_command"
    :bad_arguments => "bad_arguments"
    :no_worker(name) => "no_worker {name}"
    :no_visit(id) => "no_visit {id}"
    :exists(id) => "exists {id}"
    :covered(id, worker) => "covered {id} {worker}"
    :unfit(worker, id, why) => "unfit {worker} {id} {obstacle(why)}"
    :full => "full"
  }
}

fn obstacle(why: Obstacle) -> Text {
  match why {
    :lacks(skill) => "lacks {skill}"
    :off_shift => "off_shift"
    :clashes(found) => "clashes " + found.map(it => "{it.visit.id}:{it.kind.name}").join(" ")
  }
}
