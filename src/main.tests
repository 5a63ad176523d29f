// Connections, signing in and saving.
import server/scenarios { power_loss, set_disk_fault, start, write_bytes }
import ./scenes { send, sign_in, today, with_server }

with scenarios

test "nothing is run for a client that hasn't signed in" {
  with_server(() => {
    for (greeting, refusal) in [("worker ann -", "hello_first"), ("hello guess", "bad_token")] {
      reply = write_bytes(refusal, "{greeting}\nworker ann -\n", 1s)
      expect reply.bytes() == "error {refusal}\n"
      expect reply.is_closed()
    }
  })
}

test "a worker is confirmed only once they're saved" {
  with_server(() => {
    expect send("desk", "worker ann meds,hoist") == "ok"
    expect send("desk", "worker b:o -") == "error bad_arguments"
    set_disk_fault(:full)
    expect send("desk", "worker bo -") == "error not_saved"

    set_disk_fault(:ok)
    power_loss()
    start([])
    sign_in("later")
    expect send("later", "shift ann {today("09:00-17:00")}") == "ok"
    expect send("later", "shift bo {today("09:00-17:00")}") == "error no_worker bo"
  })
}

test "a line that isn't a command closes the connection, and the lines after it aren't run" {
  with_server(() => {
    reply = write_bytes("desk", "dance\nworker ann -\n", 1s)
    expect reply.bytes() == "error unknown_command\n"
    expect reply.is_closed()
  })
}
