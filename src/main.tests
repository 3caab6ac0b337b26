// These tests run the real main on a simulated network, disk and clock.
import server/scenarios { checkpoint, send_sigterm, write_bytes }

with scenarios

fn with_server(scenario: fn()) {
  scenarios.run(main, settings: ["--listen", "127.0.0.1:8090"], scenario)
}

// Sends a line on the named connection, which stays open. Returns the reply, which is empty if
// there wasn't one.
fn send(connection: Str, line: Str) -> Text {
  write_bytes(connection, "{line}\n", 10s).bytes().utf8_lossy().trim_end()
}

test "a new tank is hot from top to bottom" {
  with_server(() => {
    expect send("utility", "LAYERS") == "OK" + " 55.0".repeat(12)
    expect send("utility", "STATUS") == "OK element=none usable_l=288 stored_wh=10047"
    expect send("utility", "ENERGY")
      == "OK initial_j=36169200 heated_j=0 stored_j=36169200 used_j=0 lost_j=0"
  })
}

test "a line that isn't a command closes the connection, and bad arguments don't" {
  with_server(() => {
    expect send("utility", "LAYERS 3") == "ERR arguments"
    reply = write_bytes("utility", "HELLO\nLAYERS\n", 1s)
    expect reply.bytes() == "ERR unknown\n"
    expect reply.is_closed()
    expect send("other", "x".repeat(2_000)) == "ERR too_long"
  })
}

test "a shutdown doesn't wait for an idle caller" {
  with_server(() => {
    expect send("utility", "LAYERS").starts_with("OK")
    since = checkpoint()
    send_sigterm()
    expect since.exit_codes() == [0]
    expect checkpoint().at - since.at < 1_000
  })
}
