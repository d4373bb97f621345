// trailmaps --listen HOST:PORT [--data DIR]
//
// Updates a hiker's map regions so that their trails stay joined. README.md has the protocol.
import cli
import net
import settings
import system
import tasks
import server/config
import server/listener
import server/saved_state
import server/saved_state_disk
import ./state { database }
import ./talk

data Options is cli.Cli {
  listen: net.Address,  // where hikers and publishers connect
  data: cli.File?,      // the folder that holds the maps (data by default)
}

fn run_listener(address: net.Address, publishers: config.Tokens) {
  has_listened = listener.serve(
    address.host,
    address.port,
    talk.options,
    port => Console.line("listening on {address.line_with_port(port)}"),
    connection => talk.handle_connection(edit connection, publishers),
    talk.send_goodbye,
  )
  if not has_listened { tasks.quit(1) }
}

// The exit code is 2 for a bad setting, 3 if the data is in use, 4 if it's damaged, and 1 for any
// other failure.
fn main() {
  system.private_file_modes()
  options = cli.read<Options>("trailmaps")
  publishers = if settings.has("PUBLISHERS") {
    config.tokens_from_env("PUBLISHERS")
  } else {
    config.empty_tokens()
  }

  data: Path = options.data?.path() else "data"
  with saved_state.Store = saved_state_disk.open_in(database, data) {
    database.upkeep().run(() => run_listener(options.listen, publishers))
  }
}
