// These tests run the real main on a simulated network, disk and clock.
import sim
import server/scenarios {
  checkpoint, power_loss, send_sigterm, set_disk_fault, start, wait, write_bytes,
}

with scenarios

fn with_server_at(speed: Int, scenario: fn()) {
  scenarios.run(main, settings: ["--listen", "127.0.0.1:8090", "--speed", "{speed}"], scenario)
}

// The heater's own time stands still here.
fn with_server(scenario: fn()) { with_server_at(0, scenario) }

// Sends a line on the named connection, which stays open. Returns the reply, which is empty if
// there wasn't one.
fn send(connection: Str, line: Str) -> Text {
  write_bytes(connection, "{line}\n", 10s).bytes().utf8_lossy().trim_end()
}

// Returns one field of the heater's status.
fn status(name: Str) -> Text {
  reply = send("reader", "STATUS")
  scenarios.close("reader")
  values = reply.words().filter_map(word => word.strip_prefix("{name}="))
  values.first() else panic("no {name} in: {reply}")
}

test "a new tank is hot from top to bottom" {
  with_server(() => {
    expect send("utility", "LAYERS") == "OK" + " 55.0".repeat(12)
    expect send("utility", "STATUS")
      == "OK day=1 time=00:00 element=none usable_l=288 stored_wh=10047"
    expect send("utility", "ENERGY")
      == "OK initial_j=36169200 heated_j=0 stored_j=36169200 used_j=0 lost_j=0"
  })
}

test "a line that isn't a command closes the connection, and bad arguments don't" {
  with_server(() => {
    expect send("utility", "LAYERS 3") == "ERR arguments"
    reply = write_bytes("utility", "HELLO\nLAYERS\n", 1s)
    expect reply.bytes() == "ERR unknown\n"
    expect reply.is_closed()
    expect send("other", "x".repeat(2_000)) == "ERR too_long"
  })
}

test "a shutdown doesn't wait for an idle caller" {
  with_server(() => {
    expect send("utility", "LAYERS").starts_with("OK")
    since = checkpoint()
    send_sigterm()
    expect since.exit_codes() == [0]
    expect checkpoint().at - since.at < 1_000
  })
}

test "time passes at the chosen speed, and goes on from where it was after a power cut" {
  sim.set_max_delay(0ms)  // The test reads the clock just after it ticks.
  with_server_at(60, () => {
    wait(90s + 200ms)
    expect status("time") == "01:30"

    power_loss()
    wait(5m)
    start([])
    expect status("time") == "01:30"
    wait(10s)
    expect status("time") == "01:40"
  })
}

test "time stands still while the disk is full, and the log says so once" {
  sim.set_max_delay(0ms)
  with_server_at(60, () => {
    wait(10s + 200ms)
    since = checkpoint()
    set_disk_fault(:full)
    wait(20s)
    expect status("time") == "00:10"
    expect since.log_lines().count(line => line.contains("time stands still")) == 1

    set_disk_fault(:ok)
    wait(10s)
    expect status("time") == "00:20"
  })
}
