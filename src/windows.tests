// Windows, and the visits that move within them, by hand or as a call covers them.
import tasks
import server/scenarios { set_disk_fault, wait }
import ./scenes {
  hear, hear_news, hire, in_full, receive, restart, send, set_clock_just_before, sign_in,
  with_server,
}

with scenarios

fn in_the_morning(scenario: fn()) {
  with_server(() => {
    set_clock_just_before("08:05")
    for worker in ["ann meds", "bo meds", "cy -"] { hire(worker) }
    hear("travel north south 20")
    for visit in [
      "early north 08:00 08:30 - ann",
      "pills north 10:00 10:30 meds ann",
      "noon north 12:00 12:30 meds ann",
      "tea north 16:00 16:30 - ann",
      "wash south 09:15 09:55 meds bo",
      "lunch south 11:45 12:45 - bo",
      "bath north 16:00 16:30 - bo",
      "shop south 11:00 11:55 - cy",
      "walk north 15:40 16:10 - cy",
    ] {
      hear("visit {visit}")
    }

    scenario()
  })
}

fn a_window_is_saved() {
  hear("window pills 09:30 10:30")
  hear("window pills 10:05 10:30", ["error outside pills"])
  hear("window pills 10:30 09:30", ["error bad_arguments"])
  hear("window pills 07:59 12:00", ["error bad_arguments"])
  restart()
  hear("show pills", ["visit pills north 10:00 10:30 meds ann", "window pills 09:30 10:30", "ok"])
}

fn a_visit_is_moved_by_hand() {
  hear("move wash 09:20", ["error outside wash"])
  hear("window wash 09:00 11:30")
  hear("move wash 11:30", ["error unfit bo wash clashes lunch:overlap"])
  hear("move wash 10:00")
  hear("show wash", ["visit wash south 10:00 10:40 meds bo", "window wash 09:00 11:30", "ok"])
  hear("move wash 09:15")
  hear("window early 08:00 09:00")
  hear("move early 08:30", ["error begun early"])
}

fn a_narrower_window_withdraws_a_question() {
  hear("sick ann 00:00 23:59", [
    "visit early north 08:00 08:30 -",
    "window early 08:00 09:00",
    "visit pills north 10:00 10:30 meds",
    "window pills 09:30 10:30",
    "visit noon north 12:00 12:30 meds",
    "visit tea north 16:00 16:30 -",
    "ok",
  ])
  hear("cover pills", ["ok", "ask pills 1.1 bo takes pills north 10:15 10:45 meds"])
  hear("show pills", ["visit pills north 10:00 10:30 meds", "window pills 09:30 10:30", "ok"])
  hear("window pills 09:30 10:10", [
    "ok",
    "withdraw pills 1.1",
    "obstacle pills ann sick",
    "obstacle pills bo clashes wash:travel",
    "obstacle pills cy lacks meds",
    "end pills stuck",
  ])
}

fn a_gap_moves_as_it_is_covered() {
  hear("window pills 09:30 10:30")
  hear("cover pills", ["ok", "ask pills 2.1 bo takes pills north 10:15 10:45 meds"])
  hear("yes 2.1", ["ok", "moved pills pills 10:00 10:15", "end pills covered bo:pills"])
  restart()
  hear("show pills", ["visit pills north 10:15 10:45 meds bo", "window pills 09:30 10:30", "ok"])
}

fn a_visit_moves_as_it_is_passed_on() {
  hear("window noon 11:45 12:15")
  hear("window lunch 11:30 12:30")
  hear("cover noon", [
    "ok",
    "ask noon 3.1 bo takes noon north 12:00 12:30 meds passes lunch south 11:45 12:45 -",
  ])
  hear("yes 3.1", ["ok", "ask noon 3.2 cy takes lunch south 11:55 12:55 -"])
  hear("yes 3.2", ["ok", "moved noon lunch 11:45 11:55", "end noon covered bo:noon cy:lunch"])
}

fn a_gap_that_has_begun_is_covered_later() {
  set_clock_just_before("08:05")
  hear("cover early", ["ok", "ask early 4.1 cy takes early north 08:20 08:50 -"])
  set_clock_just_before("08:05")
  hear("no 4.1", ["ok", "ask early 4.2 bo takes early north 08:20 08:50 -"])
  wait(5m)
  hear_news([])
  set_clock_just_before("08:10")
  hear("yes 4.2", ["ok", "moved early early 08:00 08:20", "end early covered bo:early"])
}

fn a_canceled_call_moves_nothing() {
  hear("window tea 15:00 17:00")
  hear("cover tea", ["ok", "ask tea 5.1 cy takes tea north 16:10 16:40 -"])
  hear("no 5.1", ["ok", "ask tea 5.2 bo takes tea north 15:30 16:00 -"])
  hear("cancel tea", ["ok", "withdraw tea 5.2", "end tea canceled"])
  hear("yes 5.2", ["error not_asking"])
  hear("window tea 16:00 16:00")
  hear("show tea", ["visit tea north 16:00 16:30 -", "ok"])
}

fn a_new_start_is_15_minutes_away() {
  hear("visit late north 08:00 08:30 -")
  hear("window late 08:00 08:24")
  set_clock_just_before("08:10")
  hear("cover late", ["ok", "end late begun"])
  hear("window late 08:00 08:25")
  set_clock_just_before("08:10")
  hear("cover late", ["ok", "ask late 7.1 cy takes late north 08:25 08:55 -"])
}

test "a morning of windows, moves and calls" {
  in_the_morning(() => {
    a_window_is_saved()
    a_visit_is_moved_by_hand()
    a_narrower_window_withdraws_a_question()
    a_gap_moves_as_it_is_covered()
    a_visit_moves_as_it_is_passed_on()
    a_gap_that_has_begun_is_covered_later()
    a_canceled_call_moves_nothing()
    a_new_start_is_15_minutes_away()
  })
}

test "every listing has a visit's window, until it's removed or the visit is dropped" {
  in_the_morning(() => {
    hear("window none 10:30 09:30", ["error bad_arguments"])
    hear("window none 09:30 10:30", ["error no_visit none"])
    hear("window tea 16:00 20:00")
    hear("window tea 16:01 16:01", ["error outside tea"])

    tea = "visit tea north 16:00 16:30 -"
    hear("round ann 13:00 18:00", ["{tea} ann", "window tea 16:00 20:00", "ok"])
    hear("sick ann 13:00 18:00", [tea, "window tea 16:00 20:00", "ok"])
    hear("gaps 13:00 18:00", [tea, "window tea 16:00 20:00", "ok"])

    for line in each<[Str]>(["window tea 16:00 16:00"], ["drop tea", tea]) { hear(line) }
    hear("show tea", [tea, "ok"])
  })
}

test "a visit moves only to a start that's to come, and after it has begun only if it's uncovered" {
  in_the_morning(() => {
    hear("move none 10:00", ["error no_visit none"])
    hear("move pills 10:00")
    hear("window early 07:00 09:00")
    hear("move early 06:59", ["error outside early"])
    hear("release early")
    hear("move early 08:04", ["error begun early"])
    hear("move early 08:06")
    hear("assign early ann")

    // Its old times aren't in the way of its new ones.
    hear("move early 08:07")
    set_clock_just_before("08:08")
    hear("move early 09:00", ["error begun early"])
    set_clock_just_before("08:40")
    hear("release early")
    hear("move early 09:00")
    restart()
    hear("gaps 07:00 18:00", ["visit early north 09:00 09:30 -", "window early 07:00 09:00", "ok"])
  })
}

// ## Calls while times change

const noon = "noon north 12:00 12:30 meds"
const lunch = "lunch south 11:45 12:45 -"

// Bo is being asked to take noon, and Cy would then take lunch at 11:55.
fn with_noon_call(now: Str, scenario: fn()) {
  in_the_morning(() => {
    hear("release noon")
    hear("off ann 12:00 13:00")
    hear("window lunch 11:30 12:30")
    set_clock_just_before(now)
    hear("cover noon", ["ok", "ask noon 1.1 bo takes {noon} passes {lunch}"])
    scenario()
  })
}

test "a colleague's start has to be 15 minutes away when they're asked, however it was planned" {
  with_noon_call("11:35", () => {
    set_clock_just_before("11:44")
    hear("yes 1.1", ["ok", "ask noon 1.2 cy takes lunch south 11:59 12:59 -"])
  })
}

test "a question stays open while its chain works, and the next has the nearest start by then" {
  with_noon_call("08:05", () => {
    hear("window noon 12:00 12:10")
    hear("move noon 12:10")
    hear("drop shop")
    hear("yes 1.1", ["ok", "ask noon 1.2 cy takes {lunch}"])
    hear("yes 1.2", ["ok", "moved noon noon 12:10 12:00", "end noon covered bo:noon cy:lunch"])
  })
}

test "a colleague is asked again if the visit that they'd pass on is moved" {
  with_noon_call("08:05", () => {
    hear("yes 1.1", ["ok", "ask noon 1.2 cy takes lunch south 11:55 12:55 -"])
    hear("move lunch 11:50", [
      "ok",
      "withdraw noon 1.2",
      "ask noon 1.3 bo takes {noon} passes lunch south 11:50 12:50 -",
    ])
  })
}

test "a question is withdrawn when the visit to be passed on begins, though it would start later" {
  with_noon_call("11:39", () => {
    set_clock_just_before("11:39")
    hear("yes 1.1", ["ok", "ask noon 1.2 cy takes lunch south 11:55 12:55 -"])
    wait(6m + 1s)
    lines = receive("desk")
    expect lines.starts_with("withdraw noon 1.2\n") and lines.ends_with("end noon stuck")
  })
}

test "a start that was agreed to outlasts a new search, though the gap has no open start left" {
  in_the_morning(() => {
    hear("release early")
    hear("off ann 07:00 09:00")
    hear("window early 08:00 08:20")
    hear("visit a north 08:30 08:40 - cy")
    hear("visit b north 08:30 08:40 meds bo")
    hear("worker di -")
    hear("shift di 08:30 09:00")
    hear("worker ed -")
    hear("shift ed 08:30 09:00")
    set_clock_just_before("08:05")
    hear("cover early", [
      "ok",
      "ask early 1.1 cy takes early north 08:20 08:50 - passes a north 08:30 08:40 -",
    ])
    hear("yes 1.1", ["ok", "ask early 1.2 di takes a north 08:30 08:40 -"])
    set_clock_just_before("08:12")
    hear("no 1.2", ["ok", "ask early 1.3 ed takes a north 08:30 08:40 -"])
    if each(true, false) {
      ending = "end early covered cy:early ed:a"
      set_clock_just_before("08:20")
      hear("yes 1.3", ["ok", "moved early early 08:00 08:20", ending])
    } else {
      hear("no 1.3", ["ok", "end early begun"])
    }
  })
}

test "when a move races the last consent, the visit ends up at times that someone chose" {
  with_noon_call("08:05", () => {
    hear("yes 1.1", ["ok", "ask noon 1.2 cy takes lunch south 11:55 12:55 -"])
    sign_in("second")
    set_disk_fault(each(:ok, :slow(20ms)))
    (consented, moved) = simulate(only: [], () => {
      tasks.all(() => send("desk", "yes 1.2"), () => send("second", "move lunch 11:40"))
    })

    window = "window lunch 11:30 12:30"
    if moved == "ok" {
      expect not consented.contains("moved") and consented.contains("ask noon 1.3 bo")
      hear("show lunch", ["visit lunch south 11:40 12:40 - bo", window, "ok"])
    } else {
      expect moved == "error unfit cy lunch clashes shop:overlap"
      hear("show lunch", ["visit lunch south 11:55 12:55 - cy", window, "ok"])
    }
  })
}

test "whatever fails, a visit moves only if its whole chain takes effect" {
  with_noon_call("08:05", () => {
    hear("yes 1.1", ["ok", "ask noon 1.2 cy takes lunch south 11:55 12:55 -"])
    reply = simulate(() => send("desk", "yes 1.2"))
    restart()
    is_covered = send("desk", "show noon").starts_with(in_full("visit {noon} bo"))
    if reply.contains("moved") { expect is_covered }
    row = if is_covered { "lunch south 11:55 12:55 - cy" } else { "{lunch} bo" }
    hear("show lunch", ["visit {row}", "window lunch 11:30 12:30", "ok"])
  })
}
