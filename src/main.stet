// Plays a water heater that a power utility can ask to pause or to store heat. README.md has the
// protocol.
import cli
import net
import sockets { Sockets }
import system
import tasks
import unix
import server/config
import server/listener
import server/saved_state
import ./pace
import ./panel
import ./remote
import ./state { database }

type Command =
  | serve(ServeOptions)                     // run the heater, for the callers in TOKENS
  | panel(words: List<Text>, PanelOptions)  // use the front panel of a running heater

Command is cli.Cli

data ServeOptions {
  listen: net.Address,    // where remote callers connect
  data: cli.File?,        // the folder that the heater is saved in (data by default)
  socket: cli.File?,      // the panel's Unix socket (panel.sock by default)
  speed: pace.Speed = 1,  // simulated seconds per real second
}

data PanelOptions {
  socket: cli.File?,  // the panel's Unix socket (panel.sock by default)
}

// The panel command, which checks who it has reached, is the only code that connects to anything.
claim never uses Net.connect except [use_panel]

fn main() -> u8 {
  system.private_file_modes()  // so that this machine's other users can't read what it saves
  match cli.read<Command>("heater") {
    :serve(options) => serve(options)
    :panel(words, options) => use_panel(words, options)
  }
}

fn serve(options: ServeOptions) -> u8 {
  tokens = config.tokens_from_env("TOKENS")
  folder: Path = options.data?.path() else "data"
  with saved_state.Store = database.open_in(folder, saved_state.Options {}) {
    // The panel opens first, so that it's ready by the time that the server says it's listening.
    socket = net.listen_at(panel_path(options.socket))
    with pace.Ticker = pace.Pace(options.speed) {
      _ = database.upkeep().run(
        () => tasks.all(() => serve_callers(options.listen, tokens), () => serve_panel(socket))
      )
    }
  }

  0
}

fn serve_callers(address: net.Address, tokens: config.Tokens) {
  has_listened = listener.serve(
    address.host,
    address.port,
    remote.options,
    port => Console.line("listening on {address.line_with_port(port)}"),
    connection => remote.handle_connection(edit connection, tokens),
    remote.send_goodbye,
    background: pace.run,
  )
  if not has_listened { tasks.quit(1) }
}

fn serve_panel(socket: net.Conn) {
  listener.serve_on(
    socket,
    panel.options,
    () => Net.accept(socket),
    connection => panel.handle_connection(edit connection),
    remote.send_goodbye,
  )
}

// Prints the panel's reply. The exit code is 0 only if that's OK.
fn use_panel(words: [Text], options: PanelOptions) -> u8 {
  // It has one connection, and doesn't write to that or read from it until the system has said that
  // the other end is the user who runs this command.
  claim net.connect_at.calls.size <= 1
  claim never uses network except [
    net.connect_at,
    Sockets.peer_credentials,
    listener.Connection.send,
    listener.Connection.read_line,
  ]
  claim before listener.Connection.send(_, _) {
    any Sockets.peer_credentials(_) returned :known(peer) {
      any Process.user() returned user { peer.user == user }
    }
  }

  claim before listener.Connection.read_line(_, _) {
    any Sockets.peer_credentials(_) returned :known(peer) {
      any Process.user() returned user { peer.user == user }
    }
  }

  reply = panel.ask(panel_path(options.socket), words.join(" "))
  Console.print(reply)
  if reply.starts_with("OK") { 0 } else { 1 }
}

fn panel_path(option: cli.File?) -> Path { option?.path() else "panel.sock" }
