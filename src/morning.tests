// One coordinator's morning, with visits that can move.
import server/scenarios { close, move_clock, power_loss, start }
import ./samples { at }
import ./scenes { send, sign_in, with_server }

with scenarios

// Writes each time such as "10:30" in full.
fn in_full(line: Str) -> Text {
  line.words()
    .map(word => if is_time(word) { "2027-03-01T{word}:00Z" } else { Text(word) })
    .join(" ")
}

fn is_time(word: Str) -> Bool { word.size == 5 and word[2] == ':' }

// Sends the line as the clock reaches `now`, and expects just these lines back.
fn hear(line: Str, replies: [Str] = ["ok"], now: Str = "08:05") {
  move_clock(at(now) - Clock.now())
  expect send("desk", in_full(line)) == replies.map(reply => in_full(reply)).join("\n")
}

fn restart() {
  power_loss()
  start([])
  close("desk")
  sign_in("desk")
}

fn in_the_morning(scenario: fn()) {
  with_server(() => {
    for (name, skills) in [("ann", "meds"), ("bo", "meds"), ("cy", "-")] {
      hear("worker {name} {skills}")
      hear("shift {name} 07:00 18:00")
    }

    hear("travel north south 20")
    for visit in [
      "early north 08:00 08:30 - ann",
      "pills north 10:00 10:30 meds ann",
      "noon north 12:00 12:30 meds ann",
      "tea north 16:00 16:30 - ann",
      "wash south 09:15 09:55 meds bo",
      "lunch south 11:45 12:45 - bo",
      "bath north 16:00 16:30 - bo",
      "shop south 11:00 11:55 - cy",
      "walk north 15:40 16:10 - cy",
    ] {
      hear("visit {visit}")
    }

    scenario()
  })
}

fn a_window_is_saved() {
  hear("window pills 09:30 10:30")
  hear("window pills 10:05 10:30", ["error outside pills"])
  hear("window pills 10:30 09:30", ["error bad_arguments"])
  hear("window pills 07:59 12:00", ["error bad_arguments"])
  restart()
  hear("show pills", ["visit pills north 10:00 10:30 meds ann", "window pills 09:30 10:30", "ok"])
}

fn a_visit_is_moved_by_hand() {
  hear("move wash 09:20", ["error outside wash"])
  hear("window wash 09:00 11:30")
  hear("move wash 11:30", ["error unfit bo wash clashes lunch:overlap"])
  hear("move wash 10:00")
  hear("show wash", ["visit wash south 10:00 10:40 meds bo", "window wash 09:00 11:30", "ok"])
  hear("move wash 09:15")
  hear("window early 08:00 09:00")
  hear("move early 08:30", ["error begun early"])
}

test "a morning of windows, moves and calls" {
  in_the_morning(() => {
    a_window_is_saved()
    a_visit_is_moved_by_hand()
  })
}

test "every listing has a visit's window, until it's removed or the visit is dropped" {
  in_the_morning(() => {
    hear("window none 10:30 09:30", ["error bad_arguments"])
    hear("window none 09:30 10:30", ["error no_visit none"])
    hear("window tea 16:00 20:00")
    hear("window tea 16:01 16:01", ["error outside tea"])

    tea = "visit tea north 16:00 16:30 -"
    hear("round ann 13:00 18:00", ["{tea} ann", "window tea 16:00 20:00", "ok"])
    hear("sick ann 13:00 18:00", [tea, "window tea 16:00 20:00", "ok"])
    hear("gaps 13:00 18:00", [tea, "window tea 16:00 20:00", "ok"])

    for line in each<[Str]>(["window tea 16:00 16:00"], ["drop tea", tea]) { hear(line) }
    hear("show tea", [tea, "ok"])
  })
}

test "a visit moves only to a start that's to come, and after it has begun only if it's uncovered" {
  in_the_morning(() => {
    hear("move none 10:00", ["error no_visit none"])
    hear("move pills 10:00")
    hear("window early 07:00 09:00")
    hear("move early 06:59", ["error outside early"])
    hear("release early")
    hear("move early 08:05", ["error begun early"])
    hear("move early 08:06")
    hear("assign early ann")

    // Its old times aren't in the way of its new ones.
    hear("move early 08:07")
    hear("move early 09:00", ["error begun early"], now: "08:07")
    hear("release early", now: "08:40")
    hear("move early 09:00", now: "08:40")
    restart()
    hear("gaps 07:00 18:00", ["visit early north 09:00 09:30 -", "window early 07:00 09:00", "ok"])
  })
}
