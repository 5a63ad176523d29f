// A colleague who doesn't answer in time.
import random
import server/scenarios { move_clock, set_disk_fault, wait, write_bytes_until }
import ./call_scenes { ask_everyone, b1, gaps, is_untouched, reach_last_question, with_gap }
import ./scenes {
  at_ten, hear, hear_news, hire, receive, restart, send, with_server, with_small_rota,
}

with scenarios

// ## When a colleague is silent

// They have ten minutes to answer, however busy the server is and whatever its clock says.

test "a colleague is silent after ten minutes, and a later consent changes nothing" {
  with_gap(() => {
    hear("worker di -")
    reach_last_question()
    wait(9m + 55s)
    hear_news([])
    wait(5s)
    lines = receive("desk")
    expect lines.starts_with("withdraw gap 1.2\nobstacle gap cy silent b1\n")
    expect lines.ends_with("end gap stuck")
    hear("yes 1.2", ["error not_asking"])
    expect is_untouched()
  })
}

test "the time to answer can be set" {
  with_gap(() => {
    restart(:kill, ["--listen", "127.0.0.1:8090", "--answer-within", "30s"])
    reach_last_question()
    wait(30s)
    hear_news(["withdraw gap 1.2", "ask gap 1.3 di takes {b1}"])
  })
}

test "a yes that arrives in time counts, though the server is still busy with earlier lines" {
  with_gap(() => {
    reach_last_question()
    wait(9m + 55s)
    set_disk_fault(:slow(500ms))
    lines = List.filled_by(20, i => "worker w{i} -\n").join("") + "yes 1.2\n"
    heard = write_bytes_until("desk", lines, 1m, reply => reply.contains("end gap"))
    expect heard.bytes().utf8_lossy() == "ok\n".repeat(21) + "end gap covered bo:gap cy:b1\n"
  })
}

test "a colleague who was just asked isn't silent because the clock is put forward" {
  with_gap(() => {
    reach_last_question()
    move_clock(15m)
    hear("worker ed -")
    hear("yes 1.2", ["ok", "end gap covered bo:gap cy:b1"])
  })
}

// Each takes a sync, and some are so long that the server can't read them all at once.
fn random_edits(edit rng: random.Rng) -> List<Text> {
  padding = " ".repeat(rng.choice([0, 2_000]) else 0)
  List.filled_by(rng.below(25), i => "travel north p{i} 10{padding}")
}

test "each answer that's sent in time counts, and only the others are silent" (seed: u64) {
  var rng = random.new(seed)
  with_server(() => {
    var lines = random_edits(edit rng), outcomes = List<Text>()
    for i, question in ask_everyone() {
      gap = gaps[i]
      match rng.below(3) {
        0 => {
          lines.push("yes {question}")
          outcomes.push("end {gap} covered {gap}:{gap}")
        }
        1 => {
          lines.push("no {question}")
          outcomes.push("obstacle {gap} {gap} refused {gap}")
        }
        else => outcomes.push("obstacle {gap} {gap} silent {gap}")
      }
    }

    wait(9m + 1s * rng.below(58))
    hear_news([])

    rng.shuffle(edit lines)
    set_disk_fault(:slow(100ms * rng.below(20)), optional: true)
    heard = write_bytes_until("desk", lines.map(line => "{line}\n").join(""), 2m, reply => {
      so_far = reply.bytes().utf8_lossy()
      so_far.count("end ") == gaps.size and so_far.count("ok\n") == lines.size
    })
      .bytes()
      .utf8_lossy()

    expect heard.count("ok\n") == lines.size
    for outcome in outcomes { expect heard.lines().has(outcome) }
  })
}

test "silence takes ten minutes, however the clock is set meanwhile" (seed: u64) {
  var rng = random.new(seed)
  with_server(() => {
    _ = ask_everyone()
    for _ in 0..5 {
      move_clock(1m * (rng.below(181) - 90))
      wait(115s)
      expect if rng.below(2) == 0 {
        send("desk", "worker e -") == "ok"
      } else {
        receive("desk") == ""
      }
    }

    wait(25s)
    heard = receive("desk").lines()
    for gap in gaps { expect heard.has("obstacle {gap} {gap} silent {gap}") }
  })
}

// ## What a call does without them

const pills: Text = at_ten("pills m")
const walk: Text = at_ten("walk -")

// Cy is asked first. Each of the busy could take pills and pass their own visit to nobody but Cy,
// and they come before Dan, who could pass walk to Eve.
fn with_cy_asked(busy: Int, scenario: fn()) {
  workers: List<Text> = ["cy m", "dan m", "eve -"] + List.filled_by(busy, i => "w{i} m")
  visits: List<Text> = ["pills m", "walk - dan"] + List.filled_by(busy, i => "v{i} m w{i}")
  with_small_rota(workers, visits, () => {
    hear("visit late north 11:00 11:30 - dan")
    hear("cover pills", ["ok", "ask pills 1.1 cy takes {pills}"])
    scenario()
  })
}

fn hear_after_silence(lines: [Str]) {
  wait(10m)
  hear_news(lines)
}

test "one silence is all the time that a colleague can cost a call" {
  with_cy_asked(each(2, 20), () => {
    hear_after_silence(["withdraw pills 1.1", "ask pills 1.2 dan takes {pills} passes {walk}"])
    hear("yes 1.2", ["ok", "ask pills 1.3 eve takes {walk}"])
    hear("yes 1.3", ["ok", "end pills covered dan:pills eve:walk"])
  })
}

test "a call that needs a silent colleague ends, and a new one asks them" {
  with_cy_asked(2, () => {
    hear_after_silence(["withdraw pills 1.1", "ask pills 1.2 dan takes {pills} passes {walk}"])
    hear("yes 1.2", ["ok", "ask pills 1.3 eve takes {walk}"])
    hear("no 1.3", [
      "ok",
      "obstacle pills cy silent pills",
      "obstacle pills eve refused walk",
      "obstacle pills dan clashes walk:overlap",
      "obstacle pills eve lacks m",
      "obstacle pills w0 clashes v0:overlap",
      "obstacle pills w1 clashes v1:overlap",
      "end pills stuck",
    ])
    hear("cover pills", ["ok", "ask pills 2.1 cy takes {pills}"])
  })
}

test "a no refuses only the visit that was offered" {
  with_cy_asked(2, () => {
    hear("no 1.1", ["ok", "ask pills 1.2 w0 takes {pills} passes {at_ten("v0 m")}"])
    hear("yes 1.2", ["ok", "ask pills 1.3 cy takes {at_ten("v0 m")}"])
    hear("yes 1.3", ["ok", "end pills covered w0:pills cy:v0"])
  })
}

test "a silent colleague is left out even of a chain that they had agreed to" {
  bath = at_ten("bath -")
  with_small_rota(["bo m", "cy -", "dan m"], ["pills m", "walk - bo", "bath - dan"], () => {
    hear("cover pills", ["ok", "ask pills 1.1 bo takes {pills} passes {walk}"])
    hear("yes 1.1", ["ok", "ask pills 1.2 cy takes {walk}"])
    hear("worker bo -", [
      "ok",
      "withdraw pills 1.2",
      "ask pills 1.3 dan takes {pills} passes {bath}",
    ])
    hear("release walk")
    hear("yes 1.3", ["ok", "ask pills 1.4 cy takes {bath}"])
    hear("no 1.4", ["ok", "ask pills 1.5 bo takes {bath}"])
    hire("eve -")
    hear_after_silence(["withdraw pills 1.5", "ask pills 1.6 eve takes {bath}"])

    // Bo could now do just what he agreed to at first.
    hear("worker bo m")
    hear("assign walk bo")
    hear("no 1.6", [
      "ok",
      "obstacle pills cy refused bath",
      "obstacle pills bo silent bath",
      "obstacle pills eve refused bath",
      "obstacle pills bo clashes walk:overlap",
      "obstacle pills cy lacks m",
      "obstacle pills dan clashes bath:overlap",
      "obstacle pills eve lacks m",
      "end pills stuck",
    ])
  })
}

test "other calls may still ask a colleague who was silent in one" {
  tea = "tea north 16:00 16:30 -"
  with_small_rota(["bo -", "cy m"], ["pills m"], () => {
    hear("visit {tea}")
    hear("cover pills", ["ok", "ask pills 1.1 cy takes {pills}"])
    wait(5m)
    hear("cover tea", ["ok", "ask tea 2.1 bo takes {tea}"])
    wait(5m)
    hear_news([
      "withdraw pills 1.1",
      "obstacle pills cy silent pills",
      "obstacle pills bo lacks m",
      "end pills stuck",
    ])
    hear("no 2.1", ["ok", "ask tea 2.2 cy takes {tea}"])
    hear("yes 2.2", ["ok", "end tea covered cy:tea"])
  })
}
