// TOKENS=NAME:TOKEN,... sickday --listen HOST:PORT [--data DIR] [--answer-within 10m]
//
// Finds chains of handovers to cover home care visits. README.md describes the protocol.
import cli
import net
import system
import tasks
import server/config
import server/listener
import server/saved_state
import ./state { database }
import ./talk

type Patience = Duration where it >= 1s

data Options is cli.Cli {
  listen: net.Address,            // where coordinators connect
  data: cli.File?,                // the folder that holds the rota (data by default)
  answer_within: Patience = 10m,  // how long a colleague has before a call goes on without them
}

fn run_listener(options: Options, tokens: config.Tokens) {
  address = options.listen
  has_listened = listener.serve(
    address.host,
    address.port,
    talk.options,
    port => Console.line("listening on {address.line_with_port(port)}"),
    connection => talk.handle_connection(edit connection, tokens, options.answer_within),
    talk.send_goodbye,
  )
  if not has_listened { tasks.quit(1) }
}

// The exit code is 2 for a bad setting, 3 if the data is in use, 4 if it's damaged, and 1 for any
// other failure.
fn main() {
  system.private_file_modes()  // The rota says who is sick, and where care is given.
  options = cli.read<Options>("sickday")
  tokens = config.tokens_from_env("TOKENS")
  data: Path = options.data?.path() else "data"
  with saved_state.Store = database.open_in(data, saved_state.Options {}) {
    database.upkeep().run(() => run_listener(options, tokens))
  }
}
