// Calls, from end to end.
import tasks
import server/scenarios { close, move_clock, set_disk_fault, wait, write_bytes }
import ./call_scenes { ask_everyone, b1, gap, gaps, is_untouched, reach_last_question, with_gap }
import ./scenes {
  at_ten, hear, hear_news, hire, receive, restart, send, sign_in, with_server, with_small_rota,
  worker_of,
}

with scenarios

test "a refusal starts another search, and nothing changes until everyone has agreed" {
  with_gap(() => {
    reach_last_question()
    hear("cover gap", ["error already_open gap"])
    hear("no 1.2", ["ok", "ask gap 1.3 di takes {b1}"])
    hear("yes 1.2", ["error not_asking"])
    expect is_untouched()

    hear("yes 1.3", ["ok", "end gap covered bo:gap di:b1"])
    expect worker_of("gap") == "bo" and worker_of("b1") == "di"
    hear("cover gap", ["error covered gap bo"])
  })
}

test "after a refusal, a chain through someone who has said yes is tried first" {
  with_gap(() => {
    reach_last_question()
    hire("al meds")  // Al would otherwise come before Bo, by name.
    hear("visit a1 south 11:10 12:00 - al")
    hear("no 1.2", ["ok", "ask gap 1.3 di takes {b1}"])
  })
}

test "a call that runs out of chains ends with what's in each worker's way" {
  with_gap(() => {
    reach_last_question()
    _ = send("desk", "no 1.2")
    hear("no 1.3", [
      "ok",
      "obstacle gap cy refused b1",
      "obstacle gap di refused b1",
      "obstacle gap ann sick",
      "obstacle gap bo clashes b1:travel",
      "obstacle gap cy lacks meds",
      "obstacle gap di lacks meds",
      "end gap stuck",
    ])
    expect is_untouched()
  })
}

test "a colleague who refused has their clash listed too, though someone is free for that visit" {
  with_small_rota(["bo m", "cy -"], ["pills m", "lunch - bo"], () => {
    question = "ask pills 1.1 bo takes {at_ten("pills m")} passes {at_ten("lunch -")}"
    hear("cover pills", ["ok", question])
    hear("no 1.1", [
      "ok",
      "obstacle pills bo refused pills",
      "obstacle pills bo clashes lunch:overlap",
      "obstacle pills cy lacks m",
      "end pills stuck",
    ])
  })
}

test "calls go on side by side, and ask different colleagues where they can" {
  with_gap(() => {
    reach_last_question()
    other = "other east 17:00 18:00 hoist"
    hear("visit {other}")
    hear("cover other", ["ok", "ask other 2.1 di takes {other}"])
    hear("yes 2.1", ["ok", "end other covered di:other"])
    hear("yes 1.2", ["ok", "end gap covered bo:gap cy:b1"])
  })
}

test "when two chains that need the same colleague finish together, only one takes effect" {
  with_gap(() => {
    hear("off di 07:00 18:00")
    reach_last_question()
    other = "other north 12:10 13:00 hoist"  // It's ten minutes after b1, and 20 away.
    hear("off bo 12:00 18:00")
    hear("visit {other}")
    sign_in("second")
    hear("cover other", ["ok", "ask other 2.1 cy takes {other}"], on: "second")

    // On a slow disk, the second chain is turned down before the first can be read back.
    set_disk_fault(each(:ok, :slow(20ms)))
    answers = [("desk", "yes 1.2"), ("second", "yes 2.1")]
    replies = simulate(only: [], () => tasks.map(answers, ((name, line)) => send(name, line)))
    expect replies.count(reply => reply.contains(" covered ")) == 1

    // If the other chain finishes before this yes arrives, the question has been withdrawn.
    lost = replies.first_where(reply => not reply.contains(" covered ")) else panic("both won")
    was_late = lost.starts_with("withdraw ")
    expect lost.ends_with(if was_late { " stuck\nerror not_asking" } else { " stuck" })

    workers = ["gap", "b1", "other"].map(id => worker_of(id)).join(" ")
    expect workers == if replies[0].contains(" covered ") { "bo cy nobody" } else { "nobody bo cy" }
  })
}

test "a chain that can't be saved changes nothing, and its call says so" {
  with_gap(() => {
    reach_last_question()
    set_disk_fault(:full)
    hear("yes 1.2", ["ok", "end gap not_saved"])
    expect is_untouched()
  })
}

// This runs many times, with a crash, a power loss or a disk fault at each write and sync in turn.
test "whatever fails, a chain takes effect whole or not at all, and a confirmed one is kept" {
  with_gap(() => {
    reach_last_question()
    reply = simulate(() => send("desk", "yes 1.2"))
    restart()

    is_whole = worker_of("gap") == "bo" and worker_of("b1") == "cy"
    if reply.contains("end gap covered") { expect is_whole }
    if reply.contains("end gap not_saved") { expect is_untouched() }
    expect is_whole or is_untouched()
  })
}

// ## Canceling

test "consent that arrives after a cancellation changes nothing, even in a new call" {
  with_gap(() => {
    reach_last_question()
    hear("cancel gap\nyes 1.2", ["ok", "withdraw gap 1.2", "end gap canceled", "error not_asking"])
    hear("cover gap", ["ok", "ask gap 2.1 bo takes {gap} passes {b1}"])
    hear("yes 1.1\nyes 1.2", ["error not_asking", "error not_asking"])
    expect is_untouched()
  })
}

test "a cancellation holds even if it can't be saved" {
  with_gap(() => {
    reach_last_question()
    set_disk_fault(:full)
    hear("cancel gap", ["error not_saved", "withdraw gap 1.2", "end gap canceled"])
    set_disk_fault(:ok)
    hear("yes 1.2", ["error not_asking"])
    expect is_untouched()
  })
}

test "when a cancellation races the last consent, both coordinators hear the same winner" {
  with_gap(() => {
    reach_last_question()
    sign_in("second")
    (consented, canceled) = simulate(only: [], () => {
      tasks.all(() => send("desk", "yes 1.2"), () => send("second", "cancel gap"))
    })

    if canceled == "ok" {
      expect consented.contains("end gap canceled") and is_untouched()
    } else {
      expect canceled == "error covered gap bo"
      expect consented == "ok\nend gap covered bo:gap cy:b1"
    }
  })
}

test "a call ends with its connection, and its questions can't be answered on a new one" {
  with_gap(() => {
    reach_last_question()
    if each(true, false) { close("desk") } else { restart(:kill) }

    sign_in("again")
    hear("cover gap", ["ok", "ask gap 2.1 bo takes {gap} passes {b1}"], on: "again")
    hear("yes 1.1\nyes 1.2", ["error not_asking", "error not_asking"], on: "again")
    expect is_untouched()
  })
}

// ## Changes during a call

test "a question is withdrawn as soon as another coordinator spoils its chain" {
  with_gap(() => {
    reach_last_question()
    sign_in("second")
    change =
      each("sick cy 11:00 12:00", "worker cy -", "dismiss cy", "visit c1 east 12:00 13:00 - cy")
    hear(change, on: "second")
    hear_news(["withdraw gap 1.2", "ask gap 1.3 di takes {b1}"])
  })
}

test "a colleague who no longer needs to pass a visit on is asked again" {
  with_gap(() => {
    reach_last_question()
    sign_in("second")
    hear(each("travel north south 10", "drop b1"), on: "second")
    hear_news(["withdraw gap 1.2", "ask gap 1.3 bo takes {gap}"])
  })
}

test "a change that leaves the chain alone leaves its question open" {
  with_gap(() => {
    reach_last_question()
    hear("visit c1 south 12:00 13:00 - cy")
    hear("yes 1.2", ["ok", "end gap covered bo:gap cy:b1"])
  })
}

test "a call ends as soon as another coordinator deals with its visit" {
  with_gap(() => {
    hire("ed -")
    reach_last_question()
    sign_in("second")
    (lines, ending) = each(
      ("cancel gap", "canceled"),
      ("cover gap", "replaced"),
      ("drop gap", "dropped"),
      ("worker ed meds\nassign gap ed", "assigned ed"),
    )
    expect send("second", lines).starts_with("ok")
    hear_news(["withdraw gap 1.2", "end gap {ending}"])
    hear("yes 1.2", ["error not_asking"])
  })
}

// ## Time

test "a call ends when its visit begins" {
  with_gap(() => {
    move_clock(58m)
    reach_last_question()
    wait(2m)
    hear_news(["withdraw gap 1.2", "end gap begun"])
    hear("cover gap", ["ok", "end gap begun"])
    expect is_untouched()
  })
}

test "a call ends within a minute if the clock is put forward past its visit" {
  with_server(() => {
    _ = ask_everyone()
    wait(1m * each(0, 1, 7))
    move_clock(8h)
    wait(1m)
    heard = receive("desk").lines()
    for id in gaps { expect heard.has("end {id} begun") }
  })
}

test "a question is withdrawn when the visit that would be passed on begins" {
  with_gap(() => {
    early = "b0 north 09:05 10:30 hoist"
    for line in ["drop b1", "visit {early} bo"] { hear(line) }
    hear("cover gap", ["ok", "ask gap 1.1 bo takes {gap} passes {early}"])
    wait(5m)
    lines = receive("desk")
    expect lines.starts_with("withdraw gap 1.1\n") and lines.ends_with("end gap stuck")
    expect worker_of("b0") == "bo"
  })
}

// The time of a change stands still when the clock steps back, so the two can disagree.
test "a visit that had begun at the last change has still begun if the clock steps back" {
  with_gap(() => {
    move_clock(58m)
    reach_last_question()
    sign_in("second")
    move_clock(2m + 20s)
    hear("visit other east 17:00 18:00 -", on: "second")
    move_clock(-50s)
    hear("yes 1.2", ["ok", "end gap begun"])
    expect is_untouched()
  })
}

test "half a line doesn't hold up a call" {
  with_gap(() => {
    reach_last_question()
    sign_in("second")
    expect write_bytes("desk", "yes 1", 1s).bytes() == ""
    hear("worker cy -", on: "second")
    hear_news(["withdraw gap 1.2", "ask gap 1.3 di takes {b1}"])
    hear(".3", ["ok", "end gap covered bo:gap di:b1"])
  })
}

test "a connection can have 200 calls open" {
  with_server(() => {
    hire("bo -")
    for i in 0..=200 { hear("visit v{i} north 17:00 18:00 -") }
    lines = send("desk", List.filled_by(201, i => "cover v{i}").join("\n")).lines()
    expect lines.count(line => line.starts_with("ask ")) == 200 and lines.last() == "error full"

    // Bo can take only one, and the rest end as soon as he has.
    endings = send("desk", "yes 100.1").lines().filter(line => line.starts_with("end "))
    expect endings.size == 200 and endings.count(line => line.ends_with(" stuck")) == 199
    expect worker_of("v99") == "bo"
  })
}
