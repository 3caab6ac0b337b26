// Handles one remote caller's connection: it reads each line, runs it, and sends the reply.
import net
import server/auth_throttle
import server/config
import server/listener
import server/rules
import ./protocol { Command, max_line_size }
import ./report
import ./state { database }

pub const options: listener.Options = listener.Options {
  idle_timeout: 5m,
  request_read_timeout: 30s,
  shutdown_timeout: 4s,
}

pub fn handle_connection(edit connection: listener.Connection, tokens: config.Tokens) {
  if not sign_in(edit connection, tokens) { return }

  loop {
    connection.mark_idle()  // A shutdown doesn't wait for a connection that is between requests.
    command = protocol.parse(connection.read_line(max_line_size)) catch protocol.BadLine(e) {
      connection.send("ERR {e.name}\n")

      // The caller may be speaking another protocol, so its later lines mustn't run as commands.
      if e is :unknown { return }
      continue
    }

    connection.send("{respond(command)}\n")
  }
}

// Reads the first line, which has to be AUTH with a valid token.
fn sign_in(edit connection: listener.Connection, tokens: config.Tokens) -> Bool {
  connection.mark_idle()
  line = connection.read_line(max_line_size).utf8_lossy()
  outcome = match line.words().list() {
    ["AUTH", token] => auth_throttle.verify_token_text(connection.socket, token, tokens)
    else => :invalid
  }

  connection.send(match outcome {
    :valid(_) => "OK\n"
    :invalid => "ERR auth\n"
    :try_later => "ERR try_later\n"
  })

  outcome is :valid(_)
}

fn respond(command: Command) -> Text {
  match command {
    :status => "OK {report.status(database.state())}"
    :layers => "OK {report.layers(database.state().heater)}"
    :energy => "OK {report.energy(database.state().heater.tank)}"
    :request(request) => {
      answer = database.change(
        rules.no_caller(),
        (state, _) => state.heater.request(request),
      ) catch e {
        Log.line("can't save a request: {e}")
        return report.unsaved(e)
      }

      report.answer(answer)
    }
  }
}

pub fn send_goodbye(socket: net.Conn, reason: listener.EndReason) {
  match reason {
    :full => _ = Net.write(socket, "ERR full\n")
    :too_long => _ = Net.write(socket, "ERR too_long\n")
    :draining | :idle | :stopped(_) | :closed | :aborted => {}
  }
}
