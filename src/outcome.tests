// Learning how a call came out, in the way that README.md gives.
import server/scenarios { set_disk_fault }
import ./scenes { at_ten, hear, restart, send, Stop, with_small_rota, worker_of }

with scenarios

const lunch: Text = at_ten("lunch -")

// Cy's yes to question 1.2 would finish the chain.
fn with_last_question(scenario: fn()) {
  with_small_rota(["bo m", "cy -"], ["pills m", "lunch - bo"], () => {
    hear("cover pills", ["ok", "ask pills 1.1 bo takes {at_ten("pills m")} passes {lunch}"])
    hear("yes 1.1", ["ok", "ask pills 1.2 cy takes {lunch}"])
    scenario()
  })
}

fn owners() -> Text { "{worker_of("pills")} {worker_of("lunch")}" }

// Who has the visits for good, once `cancel` has given this reply.
fn owners_after(reply: Str) -> Text {
  expect reply is "ok" | "error covered pills bo"
  if reply == "ok" { "nobody bo" } else { "bo cy" }
}

test "after maybe_saved, cancel has no answer until the disk works, and then a lasting one" {
  with_last_question(() => {
    set_disk_fault(:error)
    hear("yes 1.2", ["ok", "end pills maybe_saved"])
    for _ in 0..each(0, 2) {
      expect send("desk", "cancel pills") is "error not_saved" | "error maybe_saved"
    }

    set_disk_fault(:ok)
    if each(true, false) { restart(each(Stop.all)) }
    settled = owners_after(send("desk", "cancel pills"))
    expect owners() == settled
    restart(each(Stop.all))
    expect owners() == settled
  })
}

// This runs many times, with a crash, a power loss or a disk fault at each write and sync in turn.
test "whatever fails, a call changes nothing once cancel has replied ok or covered" {
  with_last_question(() => {
    var settled: Text? = none
    simulate(() => {
      _ = send("desk", "yes 1.2")
      for i in 0..3 {
        reply = send("again{i}", "hello {scenes.token}\ncancel pills").lines().get(1) else continue
        if reply is "error not_saved" | "error maybe_saved" { continue }
        settled = owners_after(reply)
        return
      }
    })

    restart()
    outcome = settled else owners_after(send("desk", "cancel pills"))
    expect owners() == outcome
    restart()
    expect owners() == outcome
  })
}

test "cancel of a visit that has been dropped gives no_visit, and its call is over" {
  with_small_rota(["bo m"], ["pills m"], () => {
    hear("cover pills", ["ok", "ask pills 1.1 bo takes {at_ten("pills m")}"])
    hear("drop pills", ["ok", "withdraw pills 1.1", "end pills dropped"])
    hear("cancel pills", ["error no_visit pills"])
    hear("yes 1.1", ["error not_asking"])
  })
}
