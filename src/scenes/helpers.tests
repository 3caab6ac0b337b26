// The helpers that this folder's tests share. Those are scenes, which run the real main on a
// simulated network, disk and clock.
import server/scenarios { write_bytes }
import ../main
import ../replies { expect_fields, field }

pub const token = "0123456789abcdef0123456789abcdef"

// ## The server

pub fn settings(speed: Int) -> List<Text> {
  ["TOKENS=utility:{token}", "serve", "--listen", "127.0.0.1:8090", "--speed", "{speed}"]
}

pub fn with_server_at(speed: Int, scenario: fn()) {
  scenarios.run(main.main, settings: settings(speed), scenario)
}

// The heater's own time stands still here.
pub fn with_server(scenario: fn()) { with_server_at(0, scenario) }

// The family is away too, so only TAP draws water.
pub fn with_empty_house(scenario: fn()) {
  with_server(() => {
    press(["AWAY"])
    scenario()
  })
}

// ## Callers

// Sends a line on the named connection, which stays open. Returns the reply, which is empty if
// none came in time.
pub fn send(connection: Str, line: Str, timeout: Duration = 10s) -> Text {
  write_bytes(connection, "{line}\n", timeout).bytes().utf8_lossy().trim_end()
}

// Returns what the server has sent unasked.
pub fn receive(connection: Str) -> Text { write_bytes(connection, "", 1s).bytes().utf8_lossy() }

pub fn sign_in(connection: Str) { expect send(connection, "AUTH {token}") == "OK" }

// Sends one command on a connection of its own.
pub fn ask(line: Str) -> Text {
  sign_in("caller")
  reply = send("caller", line)
  scenarios.close("caller")
  reply
}

// A caller sends each of these, and each is accepted.
pub fn tell(lines: [Str]) {
  for line in lines { expect ask(line) == "OK" }
}

// Returns one field of the heater's status.
pub fn status(name: Str) -> Text { field(ask("STATUS"), name) }

pub fn expect_status(fields: Str) { expect_fields(ask("STATUS"), fields) }

pub fn expect_record(id: Int, fields: Str) { expect_fields(ask("BOOKING {id}"), fields) }

// Sends WATCH on the connection that's named "watcher".
pub fn start_watching() {
  sign_in("watcher")
  expect send("watcher", "WATCH").starts_with("OK ")
}

// The watcher has been sent just one notice, which is the status and has these fields.
pub fn expect_notice(fields: Str) {
  notice = receive("watcher")
  expect notice == "NOTICE {ask("STATUS")[3..]}\n"
  expect_fields(notice, fields)
}

// ## The panel

// Runs the program's own `panel` command, beside the server.
pub fn at_panel(words: Str) -> Text { scenarios.run_command("panel {words}").stdout.trim_end() }

// Someone does each of these at the panel, and each is accepted.
pub fn press(actions: [Str]) {
  for words in actions { expect at_panel(words).starts_with("OK") }
}

// ## Where several tests start

// Leaves the heater tripped, but mended and cool, so that only the button stands in the way.
pub fn overheat() {
  press(["BREAK stuck_relay", "ADVANCE 180", "REPAIR", "TAP 600", "ADVANCE 60"])
  expect status("tripped") == "yes"
}

// Starts an hour's pause with a delay of 20 minutes, and draws enough that the tank needs heat.
pub fn pause_and_draw() {
  tell(["STAGGER 20", "PAUSE 60"])
  press(["TAP 100"])
}
