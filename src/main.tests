// Connections, signing in, and keeping the rota.
import tasks
import server/scenarios { checkpoint, move_clock, send_sigterm, set_disk_fault, wait, write_bytes }
import ./samples { at }
import ./scenes { hear, hear_news, hire, restart, send, sign_in, with_server }

with scenarios

test "nothing is run for a client that hasn't signed in" {
  with_server(() => {
    for (greeting, refusal) in [("worker ann -", "hello_first"), ("hello guess", "bad_token")] {
      reply = write_bytes(refusal, "{greeting}\nworker ann -\n", 1s)
      expect reply.bytes() == "error {refusal}\n"
      expect reply.is_closed()
    }
  })
}

test "a worker is confirmed only once they're saved" {
  with_server(() => {
    hear("worker ann meds,hoist")
    hear("worker b:o -", ["error bad_arguments"])
    set_disk_fault(:full)
    hear("worker bo -", ["error not_saved"])

    set_disk_fault(:ok)
    restart()
    hear("shift ann 09:00 17:00")
    hear("shift bo 09:00 17:00", ["error no_worker bo"])
  })
}

test "a line that's too long closes the connection" {
  with_server(() => {
    reply = write_bytes("desk", "x".repeat(5_000) + each("", "\n"), 1s)
    expect reply.bytes() == "bye too_long\n"
    expect reply.is_closed()
  })
}

test "a line that's left unfinished closes the connection, even after a typo" {
  with_server(() => {
    expect write_bytes("desk", "dance\nworker", 1s).bytes() == "error unknown_command\n"
    wait(27s)
    expect not write_bytes("desk", "", 1s).is_closed()
    wait(3s)
    reply = write_bytes("desk", "", 1s)
    expect reply.bytes() == "" and reply.is_closed()
  })
}

test "a coordinator stays connected through a quiet hour, and is told of a shutdown" {
  with_server(() => {
    wait(1h)
    hear("worker ann -")
    since = checkpoint()
    send_sigterm()
    hear_news(["bye stopping"])
    expect since.exit_codes() == [0]
  })
}

test "a visit is only given to someone who can make it, or else isn't added" {
  with_server(() => {
    hire("ann meds")
    hear("travel north south 20")
    hear("visit a north 10:00 11:00 meds ann")
    for (place, times, skills, why) in [
      ("north", "12:00 13:00", "meds,hoist", "lacks hoist"),
      ("north", "17:30 18:01", "-", "off_shift"),
      ("north", "10:59 12:00", "-", "clashes a:overlap"),
      ("south", "11:19 12:00", "-", "clashes a:travel"),
      ("east", "14:00 15:00", "-", "clashes a:no_route"),
    ] {
      hear("visit b {place} {times} {skills} ann", ["error unfit ann b {why}"])
    }

    hear("visit b south 11:20 12:00 - ann")
    hear("visit b south 15:00 16:00 -", ["error exists b"])
    hear("assign b ann", ["error covered b ann"])
  })
}

test "releasing or dropping a visit frees its worker" {
  with_server(() => {
    hire("ann -")
    hear("visit a north 10:00 11:00 - ann")
    hear("{each("release", "drop")} a")
    hear("visit b north 10:00 11:00 - ann")
    hear("drop c", ["error no_visit c"])
  })
}

test "a visit that lasts all day clashes with one at either end of it" {
  with_server(() => {
    hear("worker ann -")
    hear("shift ann 2027-03-02T00:00:00Z 2027-03-05T00:00:00Z")
    hear("visit long north 2027-03-03T00:00:00Z 2027-03-04T00:00:00Z - ann")
    times =
      each("2027-03-02T20:00:00Z 2027-03-02T20:01:00Z", "2027-03-04T03:59:00Z 2027-03-04T05:00:00Z")
    hear("visit b east {times} - ann", ["error unfit ann b clashes long:no_route"])
    hear("visit b east 2027-03-03T00:00:00Z 2027-03-04T00:01:00Z -", ["error bad_arguments"])
  })
}

test "when two coordinators give one worker clashing visits at once, only one succeeds" {
  with_server(() => {
    hire("ann -")
    for name in ["a", "b"] { sign_in(name) }
    replies = simulate(only: [], () => {
      tasks.map(["a", "b"], name => send(name, "visit {name} north 10:00 11:00 - ann"))
    })

    expect replies.count(reply => reply == "ok") == 1
  })
}

test "no change may leave a worker with a visit that they can't make, unless it's over" {
  with_server(() => {
    hire("ann meds")
    hear("travel north south 20")
    hear("visit a north 08:00 09:00 meds ann")
    hear("visit b south 09:30 10:00 meds ann")
    hear("travel north south 30")
    changes = [
      ("worker ann hoist", "lacks meds"),
      ("off ann 08:00 09:31", "off_shift"),
      ("travel north south 31", "clashes a:travel"),
    ]
    for (line, why) in changes { hear(line, ["error unfit ann b {why}"]) }

    move_clock(1h)
    for (line, _) in changes { hear(line) }
  })
}

test "a visit that's coming again after the clock is set back doesn't block other changes" {
  with_server(() => {
    hire("ann meds")
    hear("travel north south 10")
    hear("visit a north 09:30 10:00 meds ann")
    hear("visit b south 14:00 15:00 - ann")
    move_clock(70m)
    hear("worker ann -")
    move_clock(-1h)

    hear("travel north south 11")
    hear("shift ann 18:00 19:00")
    hear("off ann 14:00 19:00", ["error unfit ann b off_shift"])
    hear("sick ann 13:00 18:00", ["visit b south 14:00 15:00 -", "ok"])
  })
}

test "rounds and gaps list the visits that overlap a span, in order" {
  with_server(() => {
    hire("ann -")
    late = "visit a north 14:00 15:00 - ann"
    early = "visit b north 10:00 11:00 - ann"
    short_gap = "visit c north 11:00 11:30 meds,hoist"
    long_gap = "visit d north 10:00 19:00 -"
    for line in [late, early, short_gap, long_gap] { hear(line) }

    hear("round ann 10:59 14:01", [early, late, "ok"])
    hear("round ann 11:00 14:00")
    hear("round bo 11:00 14:00", ["error no_worker bo"])
    hear("gaps 09:00 12:00", [long_gap, short_gap, "ok"])
    hear("gaps 11:30 12:00", [long_gap, "ok"])
    hear("show a", [late, "ok"])
  })
}

test "a worker can leave once their visits are over" {
  with_server(() => {
    hire("ann -")
    hear("visit a north 09:00 10:00 - ann")
    hear("dismiss ann", ["error covered a ann"])
    move_clock(1h)
    hear("dismiss ann")
    hear("dismiss ann", ["error no_worker ann"])
  })
}

test "a visit is listed in UTC, with each of its skills once" {
  with_server(() => {
    hear("visit v north 2030-03-01T11:00:00+01:00 2030-03-01T10:30:00Z m,hoist,m")
    hear("show v", ["visit v north 2030-03-01T10:00:00Z 2030-03-01T10:30:00Z m,hoist", "ok"])
  })
}

test "a worker can have 32 different skills" {
  skills = List.filled_by(32, i => "s{i}").join(",")
  with_server(() => {
    hear("worker cy {skills},s32", ["error full"])
    hear("worker cy {skills},s0")
  })
}

// The words for a span between two minutes, counted from 10:00.
fn minutes(first: Int, end: Int) -> Text { "{at("10:00") + 1m * first} {at("10:00") + 1m * end}" }

test "a worker can have 1,000 shifts, and those that touch count as one" {
  with_server(() => {
    hear("worker bo -")
    shifts = List.filled_by(1_001, i => "shift bo {minutes(120 * i, 120 * i + 60)}")
    for line in shifts[..1_000] { hear(line) }
    hear(shifts[1_000], ["error full"])
    hear("off bo {minutes(20, 40)}", ["error full"])
    hear("shift bo {minutes(60, 120)}")
    hear(shifts[1_000])
  })
}
