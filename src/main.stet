// trailmaps --listen HOST:PORT [--data DIR]
//
// Updates a hiker's map regions so that their trails stay joined. README.md has the protocol.
import cli
import error
import net
import settings
import system
import tasks
import server/config
import server/listener
import server/saved_state
import server/saved_state_disk
import ./state { database, State }
import ./talk

data Options is cli.Cli {
  listen: net.Address,  // where hikers and publishers connect
  data: cli.File?,      // the folder that holds the maps (data by default)
}

fn run_listener(address: net.Address, listening: listener.Options, publishers: config.Tokens) {
  has_listened = listener.serve(
    address.host,
    address.port,
    listening,
    port => Console.line("listening on {address.line_with_port(port)}"),
    connection => talk.handle_connection(edit connection, publishers),
    talk.send_goodbye,
  )
  if not has_listened { tasks.quit(1) }
}

// All of the program. Scenes call it with tighter limits, or with a store that can't read some
// rows.
pub fn serve(
  listening: listener.Options,
  open_store: fn(Path) -> saved_state_disk.OpenStore<State> fails error.Error,
) {
  system.private_file_modes()
  options = cli.read<Options>("trailmaps")
  publishers = if settings.has("PUBLISHERS") {
    config.tokens_from_env("PUBLISHERS")
  } else {
    config.empty_tokens()
  }

  data: Path = options.data?.path() else "data"
  with saved_state.Store = open_store(data) {
    database.upkeep().run(() => run_listener(options.listen, listening, publishers))
  }
}

// The exit code is 2 for a bad setting, 3 if the data is in use, 4 if it's damaged, and 1 for any
// other failure.
pub fn main() {
  serve(talk.options, data => saved_state_disk.open_in(database, data))
}
