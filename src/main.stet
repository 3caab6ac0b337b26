// Plays a water heater that a power utility can ask to pause or to store heat. README.md has the
// protocol.
import cli
import net
import system
import tasks
import server/config
import server/listener
import server/saved_state
import ./pace
import ./remote
import ./state { database }

data Options is cli.Cli {
  listen: net.Address,    // where remote callers connect
  data: cli.File?,        // the folder that the heater is saved in (data by default)
  speed: pace.Speed = 1,  // simulated seconds per real second, from 0 to 3600
}

fn main() {
  system.private_file_modes()  // so that this machine's other users can't read what it saves
  options = cli.read<Options>("heater")
  tokens = config.tokens_from_env("TOKENS")
  data: Path = options.data?.path() else "data"
  with saved_state.Store = database.open_in(data, saved_state.Options {}) {
    database.upkeep().run(() => serve_callers(options.listen, tokens, options.speed))
  }
}

fn serve_callers(address: net.Address, tokens: config.Tokens, speed: pace.Speed) {
  has_listened = listener.serve(
    address.host,
    address.port,
    remote.options,
    port => Console.line("listening on {address.line_with_port(port)}"),
    connection => remote.handle_connection(edit connection, tokens),
    remote.send_goodbye,
    background: () => pace.run(speed),
  )
  if not has_listened { tasks.quit(1) }
}
