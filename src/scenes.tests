// Helpers for the tests that run the real main on a simulated network, disk and clock.
import server/scenarios { close, write_bytes }
import ./main

pub const token = "0123456789abcdef0123456789abcdef"

// Starts the server, on 2027-03-01 just after 09:00 UTC, and signs in the connection "desk".
pub fn with_server(scenario: fn()) {
  settings: [Str] = ["--listen", "127.0.0.1:8090", "TOKENS=office:{token}"]
  scenarios.run(main.main, settings: settings, () => {
    sign_in("desk")
    scenario()
  })
}

pub fn sign_in(connection: Str) { expect send(connection, "hello {token}") == "ok" }

// Sends a line on the named connection, which stays open, and returns what arrives.
pub fn send(connection: Str, line: Str) -> Text {
  write_bytes(connection, "{line}\n", 1s).bytes().utf8_lossy().trim_end()
}

// Returns what the server has sent unasked.
pub fn receive(connection: Str) -> Text {
  write_bytes(connection, "", 1s).bytes().utf8_lossy().trim_end()
}

// The two words for a span of the server's first day, given as in "10:00-11:30".
pub fn today(times: Str) -> Text {
  times.split('-').map(time => "2027-03-01T{time}:00Z").join(" ")
}

// Sends a line that has to be accepted.
pub fn accept(line: Str) { expect send("desk", line) == "ok" }

// Adds a worker who is on shift from 08:00 to 20:00.
pub fn add_worker(name: Str, skills: Str = "-") {
  accept("worker {name} {skills}")
  accept("shift {name} {today("08:00-20:00")}")
}

// Returns the worker who has a visit, or "nobody".
pub fn worker_of(id: Str) -> Text {
  sign_in("reader")
  words = send("reader", "show {id}").lines()[0].words().list()
  close("reader")
  words.get(6) else "nobody"
}
