// Helpers for the tests that run the real main on a simulated network, disk and clock. A line's
// times can be short, as in "10:30", and are then on the server's first day.
import server/scenarios { close, kill, move_clock, power_loss, send_sigterm, start, write_bytes }
import ./main
import ./samples { at }

pub const token = "0123456789abcdef0123456789abcdef"

// Starts the server, on 2027-03-01 just after 09:00 UTC, and signs in the connection "desk".
pub fn with_server(scenario: fn()) {
  settings: [Str] = ["--listen", "127.0.0.1:8090", "TOKENS=office:{token}"]
  scenarios.run(main.main, settings: settings, () => {
    sign_in("desk")
    scenario()
  })
}

pub fn sign_in(connection: Str) { expect send(connection, "hello {token}") == "ok" }

// Sends a line on the named connection, which stays open, and returns what arrives.
pub fn send(connection: Str, line: Str) -> Text {
  write_bytes(connection, "{in_full(line)}\n", 1s).bytes().utf8_lossy().trim_end()
}

// Returns what the server has sent unasked.
pub fn receive(connection: Str) -> Text {
  write_bytes(connection, "", 1s).bytes().utf8_lossy().trim_end()
}

// Sends a line on that connection, and expects just these lines back.
pub fn hear(line: Str, replies: [Str] = ["ok"], on: Str = "desk") {
  expect send(on, line) == in_full(replies.join("\n"))
}

// Expects "desk" to have been sent just these lines unasked.
pub fn hear_news(lines: [Str]) { expect receive("desk") == in_full(lines.join("\n")) }

// Writes each short time as the server does, and leaves all else as it is.
pub fn in_full(text: Str) -> Text {
  text.split('\n').map(line => line.split(' ').map(word => word_in_full(word)).join(" ")).join("\n")
}

fn word_in_full(word: Str) -> Text {
  is_time = word.size == 5 and word[0].is_digit() and word[2] == ':'
  if is_time { "2027-03-01T{word}:00Z" } else { word }
}

// Leaves time for one more line, since saving a change takes a moment. A start that's 15 minutes
// from `time` is no longer open once that has passed.
pub fn set_clock_just_before(time: Str) { move_clock(at(time) - 500ms - Clock.now()) }

pub type Stop = power_loss | kill | sigterm

// Stops the server, starts it again and signs "desk" in afresh. Any `flags` replace the old ones.
pub fn restart(stop: Stop = :power_loss, flags: [Text] = []) {
  match stop {
    :power_loss => power_loss()
    :kill => kill()
    :sigterm => send_sigterm()
  }

  start(flags)
  close("desk")
  sign_in("desk")
}

// Returns the worker who has a visit, or "nobody".
pub fn worker_of(id: Str) -> Text {
  sign_in("reader")
  words = send("reader", "show {id}").lines()[0].words().list()
  close("reader")
  words.get(6) else "nobody"
}

// Starts the server with these workers, as `hire` takes them. The visits, as in "lunch - bo", are
// all in the north from 10:00 to 10:30.
pub fn with_small_rota(workers: [Text], visits: [Text], scenario: fn()) {
  with_server(() => {
    for worker in workers { hire(worker) }
    for visit in visits { hear("visit {at_ten(visit)}") }
    scenario()
  })
}

// Adds a worker with their skills, as in "bo meds" or "cy -", who works from 07:00 to 18:00.
pub fn hire(worker: Str) {
  hear("worker {worker}")
  hear("shift {worker.cut(' ').0} 07:00 18:00")
}

// Puts the small rota's place and times after a visit's id.
pub fn at_ten(visit: Str) -> Text {
  (id, rest) = visit.cut(' ')
  "{id} north 10:00 10:30 {rest else panic("a visit needs its skills")}"
}
