// Signing in, lines that are refused, and how a connection ends.
import server/scenarios { checkpoint, send_sigterm, wait, write_bytes }
import ./helpers { send, sign_in, start_watching, token, with_empty_house, with_server }

with scenarios

test "a caller without a valid token is turned away before any command runs" {
  with_server(() => {
    first_line = each("STATUS", "AUTH", "AUTH wrong", "AUTH {token}0", "AUTH utility", "")
    reply = write_bytes("stranger", "{first_line}\nSTATUS\n", 1s)
    expect reply.bytes() == "ERR auth\n"
    expect reply.is_closed()
  })
}

test "a line that isn't a command closes the connection, and bad arguments don't" {
  with_server(() => {
    sign_in("utility")
    expect send("utility", "LAYERS 3") == "ERR arguments"
    reply = write_bytes("utility", "HELLO\nLAYERS\n", 1s)
    expect reply.bytes() == "ERR unknown\n"
    expect reply.is_closed()
    expect send("other", "x".repeat(2_000)) == "ERR too_long"
  })
}

test "a caller that's silent for five minutes is disconnected with no line, unless it's watching" {
  with_empty_house(() => {
    sign_in("first")
    sign_in("second")
    start_watching()
    wait(290s)
    expect send("first", "BOOKINGS") == "OK open=none"

    wait(20s)
    unasked = write_bytes("second", "", 1s)
    expect unasked.is_closed() and unasked.bytes() == ""
    expect send("watcher", "BOOKINGS") == "OK open=none"
  })
}

test "a shutdown doesn't wait for an idle caller" {
  with_server(() => {
    sign_in("utility")
    start_watching()
    since = checkpoint()
    send_sigterm()
    expect since.exit_codes() == [0]
    expect checkpoint().at - since.at < 1_000
  })
}
