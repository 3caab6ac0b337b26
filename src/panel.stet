// The heater's front panel, for someone who's standing beside it. It's a Unix socket, so it can't
// be reached over the network. It also has the controls of the simulation.
import net
import sockets { Sockets }
import unix
import server/listener
import ./controller { Minimum }
import ./faults { Fault }
import ./household { TapLiters }
import ./pace
import ./protocol { BadLine, max_line_size, parse_number }
import ./report
import ./state { State, database }
import ./tank { steps_per_minute }

type MinutesAhead = Int where 0 <= it <= 7 * 24 * 60

type Command = status | change(Action)

// A command that has to be saved before it's answered.
type Action =
  | set_minimum(Minimum)
  | reset
  | damage(Fault)
  | repair
  | open_tap(TapLiters)
  | set_away(Bool)
  | advance(MinutesAhead)

fn parse(line: [u8]) -> Command {
  text = line.utf8() else fail BadLine.unknown
  words = text.words().list()
  if words is ["STATUS"] { :status } else { :change(parse_action(words)) }
}

fn parse_action(words: [Str]) -> Action {
  match words {
    ["MINIMUM", liters] =>
      :set_minimum(Minimum.of(parse_number(liters)) else fail BadLine.arguments)
    ["RESET"] => :reset
    ["BREAK", name] => :damage(Fault.from_name(name) else fail BadLine.arguments)
    ["REPAIR"] => :repair
    ["TAP", liters] => :open_tap(TapLiters.of(parse_number(liters)) else fail BadLine.arguments)
    ["AWAY"] => :set_away(true)
    ["BACK"] => :set_away(false)
    ["ADVANCE", minutes] =>
      :advance(MinutesAhead.of(parse_number(minutes)) else fail BadLine.arguments)
    [
      "STATUS" | "MINIMUM" | "RESET" | "BREAK" | "REPAIR" | "TAP" | "AWAY" | "BACK" | "ADVANCE",
      ..,
    ] => fail BadLine.arguments
    else => fail BadLine.unknown
  }
}

// Returns the reply, which shows the status after the action.
fn run(edit state: State, action: Action) -> Text {
  match action {
    :set_minimum(minimum) => state.heater.set_minimum(minimum)
    :reset => if not state.heater.press_reset() { return "DECLINED too_hot" }
    :damage(fault) => state.heater.damage(fault)
    :repair => state.heater.repair()
    :open_tap(liters) => state.household.open_tap(liters)
    :set_away(is_away) => state.household.is_away = is_away
    :advance(minutes) => state.advance(minutes * steps_per_minute)
  }

  state.follow_bookings()
  "OK {report.status(state)}"
}

fn respond(line: [u8]) -> Text {
  command = parse(line) catch e { return "ERR {e.name}" }

  // Looking isn't a change, so it works even while nothing can be saved.
  :change(action) = command else return "OK {report.status(database.state())}"

  pace.change(state => run(edit state, action)) catch e {
    Log.line("can't save an action at the panel: {e}")
    report.unsaved(e)
  }
}

pub const options: listener.Options = listener.Options { max_connections: 16, shutdown_timeout: 4s }

// A connection carries one line and its reply.
pub fn handle_connection(edit connection: listener.Connection) {
  // No line is run until the system has said that the caller is the user who runs the server.
  claim before respond(_) {
    any Sockets.peer_credentials(_) returned :known(peer) {
      any Process.user() returned user { peer.user == user }
    }
  }

  if not is_own_user(connection.socket) { return connection.send("ERR auth\n") }

  connection.mark_idle()
  line = connection.read_line(max_line_size)
  connection.send("{respond(line)}\n")
}

// The socket file's mode follows the umask, so that can't be relied on to keep others out.
fn is_own_user(socket: net.Conn) -> Bool {
  Sockets.peer_credentials(socket) is :known(peer) and peer.user == Process.user()
}

// The other end of the socket: sends a line to the running server, and returns its reply.
// Another user may be listening there in its place, so the line only goes to our own.
pub fn ask(path: Path, line: Str) -> Text {
  socket = net.connect_at(path) catch e {
    // With these, someone may well be listening, but we can't tell who.
    if e.cause is not :denied | :timed_out | :busy { fail e }
    Log.line("can't tell who's listening: {e}")
    return "ERR auth"
  }

  if not is_own_user(socket) { return "ERR auth" }

  var connection = listener.wrap_outgoing(socket.id(), 30s)
  connection.send("{line}\n")
  connection.read_line(max_line_size).utf8_lossy()
}
