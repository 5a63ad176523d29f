// These tests run the real main on a simulated network, disk and clock.
import server/scenarios { power_loss, set_disk_fault, start, stored_rows, write_bytes }

with scenarios

fn with_server(scenario: fn()) {
  scenarios.run(main, settings: ["--listen", "127.0.0.1:8090"], scenario)
}

// Sends a line on the named connection, which stays open, and returns what arrives.
fn send(connection: Str, line: Str) -> Text {
  write_bytes(connection, "{line}\n", 1s).bytes().utf8_lossy().trim_end()
}

test "a worker is confirmed only once they're saved" {
  with_server(() => {
    expect send("desk", "worker ann meds,hoist") == "ok"
    expect send("desk", "worker b:o -") == "error bad_arguments"
    set_disk_fault(:full)
    expect send("desk", "worker bo -") == "error not_saved"
  })
}

test "a line that isn't a command closes the connection, and the lines after it aren't run" {
  with_server(() => {
    reply = write_bytes("desk", "dance\nworker ann -\n", 1s)
    expect reply.bytes() == "error unknown_command\n"
    expect reply.is_closed()
  })
}
