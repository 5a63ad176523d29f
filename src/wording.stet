// The words that the server sends. README.md explains them.
import ./rejection { Rejection }

pub fn rejection(reason: Rejection) -> Text {
  match reason {
    :unknown_command => "unknown_command"
    :bad_arguments => "bad_arguments"
    :no_worker(name) => "no_worker {name}"
    :full => "full"
  }
}
