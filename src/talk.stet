// Handles one connection. A change gets its reply only once it's on disk.
import error
import net
import tasks
import server/auth_throttle
import server/config
import server/listener
import ./commands
import ./desk { Desk }
import ./protocol
import ./rejection { Rejection }
import ./state { database }
import ./wording

const max_line_size = 4_096
const clock_check_interval = 30s  // Nothing wakes a wait when the clock is set.
const never_notified = tasks.Notify.new()

pub const options: listener.Options = listener.Options {
  request_read_timeout: 30s,
  shutdown_timeout: 4s,
}

pub fn handle_connection(
  edit connection: listener.Connection,
  tokens: config.Tokens,
  answer_within: Duration,
) {
  connection.mark_idle()
  greeting = connection.read_line(max_line_size)
  token = protocol.parse_greeting(greeting) else return connection.send("error hello_first\n")
  match auth_throttle.verify_token_text(connection.socket, token, tokens) {
    :valid(_) => connection.send("ok\n")
    :invalid => return connection.send("error bad_token\n")
    :try_later => return connection.send("error try_later\n")
  }

  serve_coordinator(edit connection, answer_within)
}

fn serve_coordinator(edit connection: listener.Connection, answer_within: Duration) {
  // It goes on until it fails with an EndReason. Returning would hang up, and end all of the calls.
  claim fails

  var desk = Desk(answer_within), has_hung_up = false

  // Every line that had arrived by this time is in the buffer, or has had its reply.
  var read_until: MonotonicTime? = none
  loop {
    // A colleague isn't silent if their answer may be among the lines that are waiting.
    heard_until = if can_read_line(connection) { none } else { read_until }
    for gap in desk.gaps() { tell(edit connection, desk.advance(gap, heard_until)) }

    connection.mark_idle()  // A shutdown doesn't wait for a connection that is between requests.
    if not can_read_line(connection) {
      wait_for_news(edit connection, desk)
      now = Clock.monotonic()
      is_caught_up = desk.has_overdue_question(now) and has_read_all(edit connection)
      read_until = if is_caught_up { now } else { none }
    }

    // Waiting for the rest of a line would hold up the calls.
    if not can_read_line(connection) { continue }
    line = connection.read_line(max_line_size)
    reply = respond(edit desk, line, () => {
      has_hung_up = has_hung_up or sees_hang_up(edit connection)
      has_hung_up
    }) catch e {
      match e {
        listener.EndReason(reason) => fail reason
        Rejection(reason) => "error {wording.rejection(reason)}\n"
        error.Error(failure) => {
          Log.line("can't save a change: {failure}")
          if failure.had_no_effect() { "error not_saved\n" } else { "error maybe_saved\n" }
        }
      }
    }

    tell(edit connection, reply)
  }
}

// Whether a whole line has arrived, or enough to show that it's too long.
fn can_read_line(connection: listener.Connection) -> Bool {
  connection.buffered().has('\n') or connection.buffered_size() > max_line_size + "\r".size
}

// Whether all that has arrived is in the buffer. It doesn't wait, and may add to the buffer.
fn has_read_all(edit connection: listener.Connection) -> Bool {
  outcome = connection.wait_for_more_input_or(never_notified, 0s, () => false) catch e {
    // The buffered lines still need their replies, and the next wait will fail in the same way.
    if e is :closed | :draining { return false }
    fail e
  }

  outcome is :timed_out
}

// Whether the peer has closed its sending side, even behind lines that haven't been read. It
// doesn't wait, and is true only once.
fn sees_hang_up(edit connection: listener.Connection) -> Bool {
  connection.wait_for(never_notified, 0s, () => false) is :peer_closed
}

// Waits for more input, for a change to the rota that affects a call, or for a call's deadline.
fn wait_for_news(edit connection: listener.Connection, desk: Desk) {
  now = Clock.now()
  news = database.watch(saved => not desk.is_current(saved.rota, now)) catch _ {
    fail listener.EndReason.aborted
  }

  // A coordinator may be silent for any length of time. TCP keepalive drops one that's gone.
  timeout = match desk.due_in(now, Clock.monotonic()) {
    some(left) => min(max(left, 0s), clock_check_interval)
    none => forever
  }

  _ = connection.wait_for_more_input_or(news.key, timeout, () => news.is_due())
}

// Sends at once, since what comes next may wait for a search or for the disk.
fn tell(edit connection: listener.Connection, lines: Str) {
  if lines.is_empty() { return }
  connection.send(lines)
  connection.flush()
}

fn respond(
  edit desk: Desk,
  line: [u8],
  has_hung_up: fn() -> Bool fails listener.EndReason,
) -> Text {
  // A line that can't be parsed changes no call, and makes no change to the rota.
  claim if protocol.parse failed _ { identical(desk, old desk) and state.change never called }

  var rows = ""
  match protocol.parse(line) {
    :query(request) => rows = commands.query(database.state().rota, request)
    :update(request) => rows = state.change((rota, now) => commands.update(edit rota, request, now))
    :cover(id) => desk.open(id, has_hung_up)
    :cancel(id) => desk.cancel(id)
    :answer(question, answer) => desk.answer(question, answer)
  }

  "{rows}ok\n"
}

pub fn send_goodbye(socket: net.Conn, reason: listener.EndReason) {
  match reason {
    :full => _ = Net.write(socket, "bye full\n")
    :draining => _ = Net.write(socket, "bye stopping\n")
    :too_long => _ = Net.write(socket, "bye too_long\n")
    :idle | :stopped(_) | :closed | :aborted => {}
  }
}
