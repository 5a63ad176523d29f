// A worker leaves during a call, and someone else joins under their name.
import server/scenarios { wait }
import ./scenes { at_ten, hear, hear_news, hire, send, sign_in, with_small_rota }

with scenarios

const pills: Text = at_ten("pills m")
const lunch: Text = at_ten("lunch -")
const walk: Text = at_ten("walk -")

fn with_bo_asked(scenario: fn()) {
  with_small_rota(["bo m", "cy -", "dan m"], ["pills m", "lunch - bo", "walk - dan"], () => {
    hear("cover pills", ["ok", "ask pills 1.1 bo takes {pills} passes {lunch}"])
    scenario()
  })
}

fn ask_dan(question: Str) -> Text { "ask pills {question} dan takes {pills} passes {walk}" }

fn replace_bo() {
  hear("dismiss bo")
  hire("bo m")
  hear("assign lunch bo")
}

test "a new worker doesn't inherit the yes of one who had their name" {
  with_bo_asked(() => {
    hear("yes 1.1", ["ok", "ask pills 1.2 cy takes {lunch}"])
    hear("sick bo 07:00 18:00", ["visit {lunch}", "ok", "withdraw pills 1.2", ask_dan("1.3")])
    replace_bo()
    hear("no 1.3", ["ok", "ask pills 1.4 bo takes {pills} passes {lunch}"])
    hear("yes 1.4", ["ok", "ask pills 1.5 cy takes {lunch}"])
    hear("yes 1.5", ["ok", "end pills covered bo:pills cy:lunch"])
  })
}

test "a new worker doesn't inherit a refusal or a silence" {
  with_bo_asked(() => {
    if each(true, false) {
      hear("no 1.1", ["ok", ask_dan("1.2")])
    } else {
      wait(10m)
      hear_news(["withdraw pills 1.1", ask_dan("1.2")])
    }

    hear("sick bo 07:00 18:00", ["visit {lunch}", "ok"])
    replace_bo()
    hear("no 1.2", ["ok", "ask pills 1.3 bo takes {pills} passes {lunch}"])
  })
}

test "a call doesn't list the refusal of a worker who has left" {
  with_small_rota(["bo m", "dan m"], ["pills m"], () => {
    hear("cover pills", ["ok", "ask pills 1.1 bo takes {pills}"])
    hear("no 1.1", ["ok", "ask pills 1.2 dan takes {pills}"])
    sign_in("second")
    hear("dismiss bo", on: "second")
    hear("no 1.2", ["ok", "obstacle pills dan refused pills", "end pills stuck"])
  })
}

test "a change of skills forgets neither a yes nor a no" {
  with_bo_asked(() => {
    if each(true, false) {
      hear("yes 1.1", ["ok", "ask pills 1.2 cy takes {lunch}"])
      hear("worker bo -", ["ok", "withdraw pills 1.2", ask_dan("1.3")])
      hear("worker bo m,hoist")
      hear("no 1.3", ["ok", "ask pills 1.4 cy takes {lunch}"])
    } else {
      hear("no 1.1", ["ok", ask_dan("1.2")])
      hear("worker bo m,hoist")
      expect send("desk", "no 1.2").starts_with("ok\nobstacle pills bo refused pills\n")
    }
  })
}

test "a dismissed worker's past visits keep their name, so a new worker's round lists them" {
  day = "2020-03-01T00:00:00Z 2020-03-02T00:00:00Z"
  past = "visit old north 2020-03-01T10:00:00Z 2020-03-01T10:30:00Z - bo"
  with_small_rota([], [], () => {
    for line in ["worker bo -", "shift bo {day}", past, "dismiss bo"] { hear(line) }
    hear("round bo {day}", ["error no_worker bo"])
    hear("show old", [past, "ok"])
    hear("worker bo -")
    hear("round bo {day}", [past, "ok"])
  })
}
