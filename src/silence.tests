// A colleague whose phone is off.
import server/scenarios { wait }
import ./scenes { at_ten, hear, hear_news, hire, with_small_rota }

with scenarios

const pills: Text = at_ten("pills m")
const walk: Text = at_ten("walk -")

// Cy is asked first. Each of the busy could take pills and pass their own visit to nobody but Cy,
// and they come before Dan, who could pass walk to Eve.
fn with_cy_asked(busy: Int, scenario: fn()) {
  workers: List<Text> = ["cy m", "dan m", "eve -"] + List.filled_by(busy, i => "w{i} m")
  visits: List<Text> = ["pills m", "walk - dan"] + List.filled_by(busy, i => "v{i} m w{i}")
  with_small_rota(workers, visits, () => {
    hear("visit late north 11:00 11:30 - dan")
    hear("cover pills", ["ok", "ask pills 1.1 cy takes {pills}"])
    scenario()
  })
}

fn hear_after_silence(lines: [Str]) {
  wait(10m)
  hear_news(lines)
}

test "one silence is all the time that a colleague can cost a call" {
  with_cy_asked(each(2, 20), () => {
    hear_after_silence(["withdraw pills 1.1", "ask pills 1.2 dan takes {pills} passes {walk}"])
    hear("yes 1.2", ["ok", "ask pills 1.3 eve takes {walk}"])
    hear("yes 1.3", ["ok", "end pills covered dan:pills eve:walk"])
  })
}

test "a call that needs a silent colleague ends, and a new one asks them" {
  with_cy_asked(2, () => {
    hear_after_silence(["withdraw pills 1.1", "ask pills 1.2 dan takes {pills} passes {walk}"])
    hear("yes 1.2", ["ok", "ask pills 1.3 eve takes {walk}"])
    hear("no 1.3", [
      "ok",
      "obstacle pills cy silent pills",
      "obstacle pills eve refused walk",
      "obstacle pills dan clashes walk:overlap",
      "obstacle pills eve lacks m",
      "obstacle pills w0 clashes v0:overlap",
      "obstacle pills w1 clashes v1:overlap",
      "end pills stuck",
    ])
    hear("cover pills", ["ok", "ask pills 2.1 cy takes {pills}"])
  })
}

test "a no refuses only the visit that was offered" {
  with_cy_asked(2, () => {
    hear("no 1.1", ["ok", "ask pills 1.2 w0 takes {pills} passes {at_ten("v0 m")}"])
    hear("yes 1.2", ["ok", "ask pills 1.3 cy takes {at_ten("v0 m")}"])
    hear("yes 1.3", ["ok", "end pills covered w0:pills cy:v0"])
  })
}

test "a silent colleague is left out even of a chain that they had agreed to" {
  bath = at_ten("bath -")
  with_small_rota(["bo m", "cy -", "dan m"], ["pills m", "walk - bo", "bath - dan"], () => {
    hear("cover pills", ["ok", "ask pills 1.1 bo takes {pills} passes {walk}"])
    hear("yes 1.1", ["ok", "ask pills 1.2 cy takes {walk}"])
    hear("worker bo -", [
      "ok",
      "withdraw pills 1.2",
      "ask pills 1.3 dan takes {pills} passes {bath}",
    ])
    hear("release walk")
    hear("yes 1.3", ["ok", "ask pills 1.4 cy takes {bath}"])
    hear("no 1.4", ["ok", "ask pills 1.5 bo takes {bath}"])
    hire("eve -")
    hear_after_silence(["withdraw pills 1.5", "ask pills 1.6 eve takes {bath}"])

    // Bo could now do just what he agreed to at first.
    hear("worker bo m")
    hear("assign walk bo")
    hear("no 1.6", [
      "ok",
      "obstacle pills cy refused bath",
      "obstacle pills bo silent bath",
      "obstacle pills eve refused bath",
      "obstacle pills bo clashes walk:overlap",
      "obstacle pills cy lacks m",
      "obstacle pills dan clashes bath:overlap",
      "obstacle pills eve lacks m",
      "end pills stuck",
    ])
  })
}

test "other calls may still ask a colleague who was silent in one" {
  tea = "tea north 16:00 16:30 -"
  with_small_rota(["bo -", "cy m"], ["pills m"], () => {
    hear("visit {tea}")
    hear("cover pills", ["ok", "ask pills 1.1 cy takes {pills}"])
    wait(5m)
    hear("cover tea", ["ok", "ask tea 2.1 bo takes {tea}"])
    wait(5m)
    hear_news([
      "withdraw pills 1.1",
      "obstacle pills cy silent pills",
      "obstacle pills bo lacks m",
      "end pills stuck",
    ])
    hear("no 2.1", ["ok", "ask tea 2.2 cy takes {tea}"])
    hear("yes 2.2", ["ok", "end tea covered cy:tea"])
  })
}
