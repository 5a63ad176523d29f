// Random days on the real server, which has to agree with the model after every step.
import random
import server/scenarios { close, move_clock, power_loss, start }
import ./model { Day }
import ./requests { Edit }
import ./scenes { send, sign_in, with_server }

with scenarios

// Returns a row for each visit that the server has, sorted.
fn saved_rows() -> List<Text> {
  lines = send("reader", List.filled_by(24, i => "show v{i}").join("\n")).lines()
  lines.filter(line => line.starts_with("visit ")).map(line => Text(line)).sorted()
}

fn random_edit(edit rng: random.Rng) -> Edit {
  requests.random_edit(edit rng, "w{rng.below(7)}", "v{rng.below(18)}")
}

test "each edit is accepted or refused as the model says, and survives a power loss" (seed: u64) {
  var rng = random.new(seed)
  var day = model.random_day(edit rng)
  with_server(() => {
    sign_in("reader")
    setup = requests.edits_for(day).map(change => change.line())
    expect send("desk", setup.join("\n")).lines() == setup.map(_ => "ok")
    for _ in 0..60 {
      match rng.below(20) {
        0 => {
          power_loss()
          start([])
          for name in ["desk", "reader"] {
            close(name)
            sign_in(name)
          }
        }
        1 | 2 => {
          day.minute += 20
          move_clock(20m)
        }
        else => {
          change = random_edit(edit rng)
          reply = send("desk", change.line())
          if requests.edited(day, change) is some(next) {
            expect reply
              == (requests.missed(day, change).map(job => requests.row(job)) + ["ok"]).join("\n")
            day = next
          } else {
            expect reply.starts_with("error ")
          }
        }
      }

      expect saved_rows() == day.jobs.map(job => requests.row(job)).sorted()
    }
  })
}
