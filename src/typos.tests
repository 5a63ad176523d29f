// Lines that aren't commands.
import random
import server/scenarios { wait, write_bytes }
import ./call_scenes { b1, is_untouched, reach_last_question, with_gap }
import ./scenes { at_ten, hear, receive, token, with_server, with_small_rota }

with scenarios

test "a line that isn't a command gets an error, and the lines after it are run" {
  with_server(() => {
    reply = write_bytes("desk", "dance\nworker ann -\n", 1s)
    expect reply.bytes() == "error unknown_command\nok\n"
    expect not reply.is_closed()
  })
}

test "a call goes on after a typo, a blank line, a second hello and a line that isn't UTF-8" {
  tea = at_ten("tea -")
  with_small_rota(["bo -", "cy -"], ["tea -"], () => {
    hear("cover tea", ["ok", "ask tea 1.1 bo takes {tea}"])
    expect write_bytes("desk", "yse 1.1\n\nhello {token}\n", 1s).bytes()
      == "error unknown_command\n".repeat(3)
    hear("no 1.1", ["ok", "ask tea 1.2 cy takes {tea}"])

    expect write_bytes("desk", [0xFF, 0xFE, '\n'], 1s).bytes() == "error unknown_command\n"
    hear("yes 1.2", ["ok", "end tea covered cy:tea"])

    reply = write_bytes("new", "\n", 1s)
    expect reply.bytes() == "error hello_first\n"
    expect reply.is_closed()
  })
}

// Many of these are one byte away from a line that would end the call.
fn random_typo(edit rng: random.Rng) -> List<u8> {
  command = ["yes 1.3", "no 1.3", "cancel gap", "drop gap"][rng.below(4)]
  var line = copy command.bytes
  match rng.below(5) {
    0 => line.insert(rng.below(3), u8('!' + rng.below(94)))
    1 => line.insert(rng.below(line.size + 1), u8(0x80 + rng.below(0x80)))  // It isn't UTF-8.
    2 => line = List.filled_by(rng.below(4), _ => " \t\r".bytes[rng.below(3)])
    3 => line = concat(["hello ", [token, "guess", ""][rng.below(3)]])
    else => {
      noise = List.filled_by(rng.below(4_096), _ => u8(rng.below(256)))
      line = concat(["?", noise.filter(byte => byte != '\n')])
    }
  }

  line + ['\n']
}

test "lines that aren't commands leave a call's answers, question and deadline alone" (seed: u64) {
  var rng = random.new(seed)
  with_gap(() => {
    reach_last_question()
    hear("no 1.2", ["ok", "ask gap 1.3 di takes {b1}"])
    deadline = Clock.monotonic() + 10m
    for _ in 0..9 {
      wait(1m)
      typos = List.filled_by(1 + rng.below(4), _ => random_typo(edit rng))
      expect write_bytes("desk", typos.join([]), 1s).bytes()
        == "error unknown_command\n".repeat(typos.size)
    }

    wait(deadline - Clock.monotonic() - 2s)
    expect receive("desk") == "" and is_untouched()
    if rng.below(2) == 0 {
      hear("yes 1.3", ["ok", "end gap covered bo:gap di:b1"])
    } else {
      wait(1s)
      expect receive("desk")
        .starts_with("withdraw gap 1.3\nobstacle gap cy refused b1\nobstacle gap di silent b1\n")
    }
  })
}
