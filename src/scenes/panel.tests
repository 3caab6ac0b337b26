// The front panel: what it changes, and who may use it.
import net
import sockets { Credentials, Sockets }
import unix
import server/listener
import server/scenarios { wait }
import ../main
import ./helpers { ask, at_panel, settings, status, with_server }

with scenarios

test "the panel changes the heater that callers see, and its exit code says whether it did" {
  with_server(() => {
    command = scenarios.run_command("panel MINIMUM 150")
    expect command.stdout.contains(" minimum_l=150 ") and command.exit_code == 0
    expect at_panel("ADVANCE 75").starts_with("OK day=1 time=01:15 ")
    expect status("minimum_l") == "150" and status("time") == "01:15"

    expect at_panel("MINIMUM 999") == "ERR arguments"
    expect scenarios.run_command("panel MINIMUM 999").exit_code == 1
    expect scenarios.run_command("panel STATUS").exit_code == 0
  })
}

test "a remote caller can't use the panel's commands" {
  with_server(() => {
    expect ask(each("RESET", "REPAIR", "BREAK leak", "MINIMUM 0", "TAP 5", "AWAY", "ADVANCE 5"))
      == "ERR unknown"
  })
}

// ## Other users

// What the system may say of the other end of a socket, when that isn't known to be our own user.
fn strangers() -> List<Sockets.peer_credentials> {
  [:known(Credentials { process: 7, user: Process.user() + 1, group: Process.group() }), :unknown]
}

// Sends a line to the panel and prints the reply. Unlike the panel command, it checks nothing
// first, so the server is the only one to ask who's there.
fn intruder() -> u8 {
  socket = net.connect_at("panel.sock")
  var connection = listener.wrap_outgoing(socket.id(), 5s)
  connection.send("MINIMUM 5\n")
  Console.print(connection.read_line(1_024).utf8_lossy())
  0
}

test "the panel runs nothing for another user, or for one that the system can't name" {
  peer = each(strangers())
  scenarios.run(main.main, settings: settings(0), other_programs: _ => intruder(), () => {
    Sockets.peer_credentials.answer_next(peer)
    expect scenarios.run_command("", program: "intruder").stdout == "ERR auth\n"
    expect status("minimum_l") == "120"
  })
}

// Listens on the panel's socket in place of a heater. It says that all is well, and then prints
// what it was sent.
fn impostor() -> u8 {
  listening = net.listen_at("panel.sock")
  :ok(caller) = Net.accept(listening) else return 1
  _ = Net.write(caller, "OK tripped=no alarms=none\n")
  var heard = List<u8>()
  while Net.read(caller, edit heard, 1_024) is :ok(_) {}

  Console.print("heard {heard.size} bytes")
  0
}

test "the panel command tells another user's socket nothing, and doesn't repeat its reply" {
  peer = each(strangers())
  scenarios.run(main.main, autostart: false, other_programs: _ => impostor(), () => {
    other = scenarios.start_command("", program: "impostor")
    wait(1s)
    Sockets.peer_credentials.answer_next(peer)
    command = scenarios.run_command("panel MINIMUM 150")
    expect command.stdout == "ERR auth\n" and command.exit_code == 1
    expect other.wait_for_exit(5s) == 0 and other.stdout() == "heard 0 bytes\n"
  })
}

test "the panel command gives ERR auth if it can't get through to see who's listening" {
  with_server(() => {
    Net.connect.answer_next(each(:denied, :timed_out, :too_many))
    command = scenarios.run_command("panel MINIMUM 150")
    expect command.stdout == "ERR auth\n" and command.exit_code == 1
  })
}

test "the panel command doesn't say ERR auth when nobody is listening" {
  scenarios.run(main.main, autostart: false, () => {
    command = scenarios.run_command("panel STATUS")
    expect command.stdout == "" and command.exit_code == 1 and command.stderr.contains("refused")
  })
}
