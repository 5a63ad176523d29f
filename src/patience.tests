// A colleague has ten minutes to answer, however busy the server is and whatever its clock says.
import random
import server/scenarios { move_clock, set_disk_fault, wait, write_bytes_until }
import ./scenes { hear, hear_news, hire, receive, send, with_server }

with scenarios

const gaps: List<Text> = ["a", "b", "c", "d"]

// Each gap has one colleague who could take it, and who has its name. Returns their questions.
fn ask_everyone() -> List<Text> {
  for gap in gaps {
    hire("{gap} {gap}")
    hear("visit {gap} north 17:00 18:00 {gap}")
  }

  heard = send("desk", gaps.map(gap => "cover {gap}").join("\n")).lines()
  heard.filter(line => line.starts_with("ask ")).map(line => Text(line.words().list()[2]))
}

// Each takes a sync, and some are so long that the server can't read them all at once.
fn random_edits(edit rng: random.Rng) -> List<Text> {
  padding = " ".repeat(rng.choice([0, 2_000]) else 0)
  List.filled_by(rng.below(25), i => "travel north p{i} 10{padding}")
}

test "each answer that's sent in time counts, and only the others are silent" (seed: u64) {
  var rng = random.new(seed)
  with_server(() => {
    var lines = random_edits(edit rng), outcomes = List<Text>()
    for i, question in ask_everyone() {
      gap = gaps[i]
      match rng.below(3) {
        0 => {
          lines.push("yes {question}")
          outcomes.push("end {gap} covered {gap}:{gap}")
        }
        1 => {
          lines.push("no {question}")
          outcomes.push("obstacle {gap} {gap} refused {gap}")
        }
        else => outcomes.push("obstacle {gap} {gap} silent {gap}")
      }
    }

    wait(9m + 1s * rng.below(58))
    hear_news([])

    rng.shuffle(edit lines)
    set_disk_fault(:slow(100ms * rng.below(20)), optional: true)
    heard = write_bytes_until("desk", lines.map(line => "{line}\n").join(""), 2m, reply => {
      so_far = reply.bytes().utf8_lossy()
      so_far.count("end ") == gaps.size and so_far.count("ok\n") == lines.size
    })
      .bytes()
      .utf8_lossy()

    expect heard.count("ok\n") == lines.size
    for outcome in outcomes { expect heard.lines().has(outcome) }
  })
}

test "silence takes ten minutes, however the clock is set meanwhile" (seed: u64) {
  var rng = random.new(seed)
  with_server(() => {
    _ = ask_everyone()
    for _ in 0..5 {
      move_clock(1m * (rng.below(181) - 90))
      wait(115s)
      expect if rng.below(2) == 0 {
        send("desk", "worker e -") == "ok"
      } else {
        receive("desk") == ""
      }
    }

    wait(25s)
    heard = receive("desk").lines()
    for gap in gaps { expect heard.has("obstacle {gap} {gap} silent {gap}") }
  })
}

test "a call ends within a minute if the clock is put forward past its visit" {
  with_server(() => {
    _ = ask_everyone()
    wait(1m * each(0, 1, 7))
    move_clock(8h)
    wait(1m)
    heard = receive("desk").lines()
    for gap in gaps { expect heard.has("end {gap} begun") }
  })
}
