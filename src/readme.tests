// The example in README.md runs as it's shown.
import server/scenarios
import ./scenes { hear, with_server }

with scenarios

const readme: [u8] = embed "../README.md"

// Returns what's in the fenced block with this label.
fn block(label: Str) -> Text {
  rest = readme.utf8_lossy().split_text("```{label}\n").get(1) else panic("no such block")
  rest.cut_text("```").0
}

test "an ordinary sick day goes as README.md says" {
  with_server(() => {
    for line in block("rota").lines() { hear(line, on: "newcomer") }
    exchanges = block("session").split_text("> ").list()
    expect exchanges[0] == "" and exchanges.size > 1
    for exchange in exchanges[1..] {
      lines = exchange.lines()
      hear(lines[0], lines[1..], on: "newcomer")
    }
  })
}
