// The visits that `sick` takes, and those that it leaves.
import server/scenarios { move_clock }
import ./scenes { hear, hire, restart, with_server }

with scenarios

const times_of: Map<Text, Text> = Map.of_pairs([
  ("early", "08:00 08:30"),
  ("mid", "11:30 12:00"),
  ("lunch", "12:00 12:30"),
  ("tea", "16:00 16:30"),
  ("long", "11:00 13:00"),
])

fn words(id: Str) -> Text { "{id} home {times_of[id]} -" }

// The reply that lists these visits. `worker` has them, if anyone does.
fn listing(ids: [Str], worker: Str = "") -> List<Text> {
  ids.map(id => Text("visit {words(id)} {worker}".trim_end())) + ["ok"]
}

const all_day = "00:00 23:59"

// Some of the day's visits have been made by then.
fn at_noon(scenario: fn()) {
  with_server(() => {
    for worker in ["ann -", "bo -", "cy -"] { hire(worker) }
    for id in ["early", "mid", "lunch", "tea"] { hear("visit {words(id)} ann") }
    hear("visit {words("long")} cy")
    move_clock(3h)
    scenario()
  })
}

fn ann_goes_home() {
  hear("sick ann {all_day}", listing(["lunch", "tea"]))
  expect_only_anns_afternoon_uncovered()

  restart()
  expect_only_anns_afternoon_uncovered()
}

fn expect_only_anns_afternoon_uncovered() {
  hear("gaps {all_day}", listing(["lunch", "tea"]))
  hear("round ann {all_day}", listing(["early", "mid"], "ann"))
}

fn the_morning_is_put_right() {
  // This visit isn't over, though the sickness is.
  hear("sick cy 11:00 11:30", listing(["long"]))

  hear("sick ann 08:00 09:00")
  hear("show early", listing(["early"], "ann"))

  hear("release early")
  hear("gaps {all_day}", listing(["early", "long", "lunch", "tea"]))
  hear("assign early ann", ["error unfit ann early sick"])
  hear("assign early bo")
}

test "sickness leaves a visit that's over with its worker, until it's released" {
  at_noon(() => {
    ann_goes_home()
    the_morning_is_put_right()
  })
}

test "sickness uncovers just the visits that it overlaps, and lasts until the worker is well" {
  with_server(() => {
    hire("ann meds")
    hear("visit a north 10:00 11:00 - ann")
    hear("visit b north 11:00 12:00 meds ann")
    hear("visit c north 13:00 14:00 - ann")
    hear("sick ann 11:00 13:00", ["visit b north 11:00 12:00 meds", "ok"])

    hear("shift ann 07:00 18:00")
    hear("assign b ann", ["error unfit ann b sick"])
    hear("well ann 11:00 12:00", ["visit b north 11:00 12:00 meds ann", "ok"])
    hear("release b")
    hear("assign b ann")
  })
}
