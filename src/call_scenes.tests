// Calls that are under way, for the scenes of several files to start from.
import ./scenes { hear, hire, send, with_server, worker_of }

// ## One call, with a chain of two

pub const gap = "gap north 10:00 11:00 meds"
pub const b1 = "b1 south 11:10 12:00 hoist"

// Ann is sick. Only Bo can take her visit, and then can't reach b1, which Cy or Di could take.
pub fn with_gap(scenario: fn()) {
  with_server(() => {
    for worker in ["ann meds", "bo meds,hoist", "cy hoist", "di hoist"] { hire(worker) }
    hear("travel north south 20")
    hear("visit {gap} ann")
    hear("visit {b1} bo")
    hear("sick ann 07:00 18:00", ["visit {gap}", "ok"])
    scenario()
  })
}

// Takes the call as far as its last question, which is 1.2.
pub fn reach_last_question() {
  hear("cover gap", ["ok", "ask gap 1.1 bo takes {gap} passes {b1}"])
  hear("yes 1.1", ["ok", "ask gap 1.2 cy takes {b1}"])
}

pub fn is_untouched() -> Bool { worker_of("gap") == "nobody" and worker_of("b1") == "bo" }

// ## Four calls, with one colleague for each

pub const gaps: List<Text> = ["a", "b", "c", "d"]

// Each gap has one colleague who could take it, and who has its name. Returns their questions.
pub fn ask_everyone() -> List<Text> {
  for id in gaps {
    hire("{id} {id}")
    hear("visit {id} north 17:00 18:00 {id}")
  }

  heard = send("desk", gaps.map(id => "cover {id}").join("\n")).lines()
  heard.filter(line => line.starts_with("ask ")).map(line => Text(line.words().list()[2]))
}
