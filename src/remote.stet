// Handles one remote caller's connection: it reads each line, runs it, and sends the reply.
import net
import server/auth_throttle
import server/config
import server/listener
import server/saved_state
import ./heater { Heater }
import ./pace
import ./protocol { Change, max_line_size }
import ./report
import ./schedule { Schedule }
import ./state { State, database }

pub const options: listener.Options = listener.Options {
  idle_timeout: 5m,
  request_read_timeout: 30s,
  shutdown_timeout: 4s,
}

pub fn handle_connection(edit connection: listener.Connection, tokens: config.Tokens) {
  // No command is read, and nothing is shown or changed, until the caller's token has passed.
  claim before protocol.parse(_) { auth_throttle.verify_token_text returned :valid(_) }
  claim before saved_state.Database.state(_) { auth_throttle.verify_token_text returned :valid(_) }
  claim before saved_state.Database.change(_, _) {
    auth_throttle.verify_token_text returned :valid(_)
  }

  // package.stet only limits direct calls, so this rules out reaching them through a helper.
  claim never uses Heater.press_reset
  claim never uses Heater.set_minimum
  claim never uses Heater.repair
  claim never uses Heater.damage

  // No command adds to what a booking has delivered. Only the time that passed before it does.
  claim never uses Schedule.record_step except [pace.Pace.catch_up]

  if not sign_in(edit connection, tokens) { return }

  var shown: report.Headline? = none  // what a watching caller was last told
  loop {
    connection.mark_idle()  // A shutdown doesn't wait for a connection that is between requests.
    line = if edit shown is some(headline) {
      read_line_while_watching(edit connection, edit headline)
    } else {
      connection.read_line(max_line_size)
    }

    command = protocol.parse(line) catch protocol.BadLine(e) {
      connection.send("ERR {e.name}\n")

      // The caller may be speaking another protocol, so its later lines mustn't run as commands.
      if e is :unknown { return }
      continue
    }

    state = database.state()
    reply = match command {
      :status => "OK {report.status(state)}"
      :layers => "OK {report.layers(state.heater)}"
      :energy => "OK {report.energy(state.heater.tank)}"
      :watch => {
        shown = report.headline(state.heater)
        connection.idle_timeout = forever  // It may only listen from now on.
        "OK {report.status(state)}"
      }
      :bookings => "OK {report.open_ids(state.schedule)}"
      :booking(id) => if state.schedule.find(id) is some(found) {
        "OK {report.record(found)}"
      } else {
        report.refusal(:unknown_id)
      }
      :stagger => "OK {report.stagger(state.heater)}"
      :change(change) => carry_out(change)
    }

    connection.send("{reply}\n")
  }
}

// Reads the first line, which has to be AUTH with a valid token.
fn sign_in(edit connection: listener.Connection, tokens: config.Tokens) -> Bool {
  connection.mark_idle()
  line = connection.read_line(max_line_size).utf8_lossy()
  outcome = match line.words().list() {
    ["AUTH", token] => auth_throttle.verify_token_text(connection.socket, token, tokens)
    else => :invalid
  }

  connection.send(match outcome {
    :valid(_) => "OK\n"
    :invalid => "ERR auth\n"
    :try_later => "ERR try_later\n"
  })

  outcome is :valid(_)
}

// Returns the reply, once the outcome is on disk.
fn carry_out(change: Change) -> Text {
  claim if result.starts_with("OK") { saved_state.Database.change returned _ }
  claim if result.starts_with("OK") { saved_state.Database.change never failed }

  pace.change(state => apply(edit state, change)) catch e {
    Log.line("can't save a request: {e}")
    report.unsaved(e)
  }
}

// Returns the reply.
fn apply(edit state: State, change: Change) -> Text {
  match change {
    :request(request) => report.answer(state.request(request))
    :book(window) => {
      id = state.book(window) catch e { return report.refusal(e) }
      "OK id={id}"
    }
    :cancel(id) => {
      state.cancel(id) catch e { return report.refusal(e) }
      "OK"
    }
  }
}

// Sends the status whenever its headline changes, until the caller sends a line. A caller that
// falls behind skips to the latest, so nothing piles up for it.
fn read_line_while_watching(
  edit connection: listener.Connection,
  edit shown: report.Headline,
) -> List<u8> {
  loop {
    state = database.state()
    headline = report.headline(state.heater)
    if headline != shown {
      connection.send("NOTICE {report.status(state)}\n")
      shown = headline
    }

    news = database.watch(later => report.headline(later.heater) != headline) catch _ {
      fail listener.EndReason.aborted
    }

    connection.mark_idle()
    return connection.read_line_or(max_line_size, news.key, () => news.is_due()) else continue
  }
}

pub fn send_goodbye(socket: net.Conn, reason: listener.EndReason) {
  match reason {
    :full => _ = Net.write(socket, "ERR full\n")
    :too_long => _ = Net.write(socket, "ERR too_long\n")
    :draining | :idle | :stopped(_) | :closed | :aborted => {}
  }
}
