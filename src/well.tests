// The visits that `well` gives back.
import tasks
import server/scenarios { set_disk_fault }
import ./scenes {
  hear, hear_news, hire, in_full, restart, send, set_clock_just_before, sign_in, with_server,
  with_small_rota,
}

with scenarios

const all_day = "00:00 23:59"
const early = "visit early north 08:00 08:30 -"
const pills = "visit pills north 10:00 10:30 -"
const later_pills = "visit pills north 10:15 10:45 -"
const pills_window = "window pills 09:30 10:30"
const lunch = "visit lunch north 12:00 12:30 -"
const tea = "visit tea north 16:00 16:30 -"

fn with_ann_sick(scenario: fn()) {
  with_server(() => {
    set_clock_just_before("08:05")
    for worker in ["ann -", "bo -"] { hire(worker) }
    for visit in [early, pills, lunch, tea] { hear("{visit} ann") }
    hear("sick ann {all_day}", [early, pills, lunch, tea, "ok"])
    scenario()
  })
}

fn all_that_are_to_come_go_back() {
  hear(pills_window)
  restart()
  hear("well ann {all_day}", ["{pills} ann", pills_window, "{lunch} ann", "{tea} ann", "ok"])
  hear("gaps {all_day}", [early, "ok"])
  hear("well ann {all_day}")
}

fn only_those_in_the_time_given_go_back() {
  hear("sick ann {all_day}", [pills, pills_window, lunch, tea, "ok"])
  hear("well ann 12:30 18:00", ["{tea} ann", "ok"])
  restart()
  hear("round ann {all_day}", ["{tea} ann", "ok"])
  hear("gaps {all_day}", [early, pills, pills_window, lunch, "ok"])
}

fn a_call_on_another_connection_ends() {
  hear("cover lunch", ["ok", "ask lunch 1.1 bo takes lunch north 12:00 12:30 -"])
  sign_in("second")
  hear("well ann 12:00 12:30", ["{lunch} ann", "ok"], on: "second")
  hear_news(["withdraw lunch 1.1", "end lunch assigned ann"])
  hear("yes 1.1", ["error not_asking"])
}

fn a_visit_goes_back_if_it_stayed_uncovered() {
  hear("move pills 10:15")
  hear("cover pills", ["ok", "ask pills 2.1 bo takes pills north 10:15 10:45 -"])
  hear("cancel pills", ["ok", "withdraw pills 2.1", "end pills canceled"])
  hear("release pills")
  hear("well bo {all_day}")
  hear("well ann {all_day}", ["{later_pills} ann", pills_window, "ok"])
}

fn a_visit_that_had_another_worker_is_forgotten() {
  hear("release tea")
  hear("sick ann {all_day}", [later_pills, pills_window, lunch, "ok"])
  hear("cover pills", ["ok", "ask pills 3.1 bo takes pills north 10:15 10:45 -"])
  hear("yes 3.1", ["ok", "end pills covered bo:pills"])
  hear("assign lunch bo")
  hear("release lunch")
  hear("well ann {all_day}")
  hear("round bo {all_day}", ["{later_pills} bo", pills_window, "ok"])
  hear("gaps {all_day}", [early, lunch, tea, "ok"])
}

fn a_visit_goes_back_to_its_last_worker() {
  hear("sick bo {all_day}", [later_pills, pills_window, "ok"])
  hear("well ann {all_day}")
  hear("well bo {all_day}", ["{later_pills} bo", pills_window, "ok"])
}

fn a_dropped_visit_is_forgotten() {
  hear("assign tea ann")
  hear("sick ann {all_day}", [tea, "ok"])
  hear("drop tea")
  hear(tea)
  hear("well ann {all_day}")
}

fn a_dismissed_worker_is_forgotten() {
  hear("sick bo {all_day}", [later_pills, pills_window, "ok"])
  hear("dismiss bo")
  hear("well bo {all_day}", ["error no_worker bo"])
  hire("bo -")
  hear("well bo {all_day}")
  hear("show pills", [later_pills, pills_window, "ok"])
}

test "a worker who is well gets back the visits that their sickness took, and no others" {
  with_ann_sick(() => {
    all_that_are_to_come_go_back()
    only_those_in_the_time_given_go_back()
    a_call_on_another_connection_ends()
    a_visit_goes_back_if_it_stayed_uncovered()
    a_visit_that_had_another_worker_is_forgotten()
    a_visit_goes_back_to_its_last_worker()
    a_dropped_visit_is_forgotten()
    a_dismissed_worker_is_forgotten()
  })
}

// ## Visits that no longer fit

test "a visit stays uncovered while its worker is sick for part of it" {
  with_ann_sick(() => {
    hear("well ann 12:01 18:00", ["{tea} ann", "ok"])
    hear("well ann 12:00 12:01", ["{lunch} ann", "ok"])
  })
}

test "a visit that its worker can't make stays uncovered, and can go back once they can" {
  with_ann_sick(() => {
    hear("worker ann meds")
    hear("well ann 13:00 14:00")
    hear("visit bath south 13:00 13:30 meds ann")
    hear("travel north south 10")
    hear("sick ann 13:00 13:30", ["visit bath south 13:00 13:30 meds", "ok"])
    (spoil, mend) = each(
      ("worker ann -", "worker ann meds"),
      ("off ann 13:29 14:00", "shift ann 13:29 14:00"),
      ("visit walk north 13:39 14:00 - ann", "drop walk"),
      ("travel north south 31", "travel north south 30"),
    )
    hear(spoil)
    hear("well ann {all_day}", ["{pills} ann", "{lunch} ann", "{tea} ann", "ok"])
    hear(mend)
    hear("well ann {all_day}", ["visit bath south 13:00 13:30 meds ann", "ok"])
  })
}

test "of two visits that now clash, just the one that starts first goes back" {
  with_ann_sick(() => {
    hear("window tea 12:00 16:00")
    hear("move tea 12:29")
    hear("well ann 11:00 18:00", ["{lunch} ann", "ok"])
    hear("release lunch")
    hear("well ann 11:00 18:00", [
      "visit tea north 12:29 12:59 - ann",
      "window tea 12:00 16:00",
      "ok",
    ])
  })
}

test "of two that clash and start together, the one that ends first goes back, or else by id" {
  (end, returned) = each<(Str, [Str])>(
    ("12:30", ["visit b north 10:00 10:30 - ann", "window b 10:00 12:00", "ok"]),
    ("13:00", ["visit a north 10:00 11:00 - ann", "ok"]),
  )
  with_small_rota(["ann -"], [], () => {
    a = "visit a north 10:00 11:00 -"
    b = "visit b north 12:00 {end} -"
    for line in ["{b} ann", "window b 10:00 12:00", "{a} ann"] { hear(line) }
    hear("sick ann {all_day}", [a, b, "window b 10:00 12:00", "ok"])
    hear("move b 10:00")
    hear("well ann {all_day}", returned)
  })
}

test "a visit that has begun goes back only once it's moved to a start that's to come" {
  with_ann_sick(() => {
    hear("well ann 08:00 09:00")
    hear("window early 08:00 09:00")
    hear("move early 08:10")
    hear("well ann 08:00 08:10")
    hear("well ann 08:00 08:11", [
      "visit early north 08:10 08:40 - ann",
      "window early 08:00 09:00",
      "ok",
    ])
  })
}

// ## Failures and races

// This runs many times, with a crash, a power loss or a disk fault at each write and sync in turn.
test "whatever fails, a well is saved whole or not at all, and a confirmed one is kept" {
  with_ann_sick(() => {
    reply = simulate(() => send("desk", "well ann {all_day}"))
    restart()

    // This shows whether the mark came off.
    probe = send("desk", "visit probe north 17:00 17:30 - ann")
    if reply.ends_with("ok") { expect probe == "ok" }
    if reply == "error not_saved" { expect probe != "ok" }
    if probe == "ok" {
      hear("gaps {all_day}", [early, "ok"])
      hear("round ann 09:00 17:00", ["{pills} ann", "{lunch} ann", "{tea} ann", "ok"])
    } else {
      expect probe == "error unfit ann probe sick"
      hear("gaps {all_day}", [early, pills, lunch, tea, "ok"])
      hear("well ann {all_day}", ["{pills} ann", "{lunch} ann", "{tea} ann", "ok"])
    }
  })
}

test "when a well races a colleague's consent, both coordinators hear the same winner" {
  with_ann_sick(() => {
    hear("cover lunch", ["ok", "ask lunch 1.1 bo takes lunch north 12:00 12:30 -"])
    sign_in("second")
    set_disk_fault(each(:ok, :slow(20ms)))
    (consented, returned) = simulate(only: [], () => {
      tasks.all(() => send("desk", "yes 1.1"), () => send("second", "well ann 12:00 12:30"))
    })

    if returned == "ok" {
      expect consented == "ok\nend lunch covered bo:lunch"
      hear("show lunch", ["{lunch} bo", "ok"])
    } else {
      expect returned == in_full("{lunch} ann\nok")
      expect consented is "ok\nend lunch assigned ann"
        | "withdraw lunch 1.1\nend lunch assigned ann\nerror not_asking"
        | "error not_asking\nwithdraw lunch 1.1\nend lunch assigned ann"
      hear("show lunch", ["{lunch} ann", "ok"])
    }
  })
}

test "a chain can't give a worker a visit that clashes with one that has just gone back" {
  with_ann_sick(() => {
    hear("window lunch 12:00 13:00")
    hear("move lunch 13:00")
    hear("well ann 12:00 13:00")
    hear("off bo 07:00 18:00")
    hear("visit walk north 12:30 13:00 -")
    hear("cover walk", ["ok", "ask walk 1.1 ann takes walk north 12:30 13:00 -"])
    hear("move lunch 12:15")
    hear("well ann 12:00 13:00", [
      "visit lunch north 12:15 12:45 - ann",
      "window lunch 12:00 13:00",
      "ok",
      "withdraw walk 1.1",
      "obstacle walk ann clashes lunch:overlap",
      "obstacle walk bo off_shift",
      "end walk stuck",
    ])
  })
}
