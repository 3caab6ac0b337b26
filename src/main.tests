// These tests run the real main on a simulated network, disk and clock.
import net
import sim
import sockets { Credentials, Sockets }
import tasks
import unix
import server/scenarios {
  becomes_true, checkpoint, send_sigterm, set_disk_fault, wait, write_bytes,
}
import ./replies { clock_seconds, number }
import ./scenes/helpers {
  ask, at_panel, expect_notice, expect_status, overheat, pause_and_draw, press, receive, send,
  settings, sign_in, start_watching, status, tell, token, with_empty_house, with_server,
  with_server_at,
}

with scenarios

test "a new tank is hot from top to bottom" {
  with_server(() => {
    expect ask("LAYERS") == "OK" + " 55.0".repeat(12)
    expect ask("STATUS")
      == "OK day=1 time=00:00 element=none usable_l=288 minimum_l=120 stored_wh=10047"
        + " room_wh=3069 event=none event_left_s=0 ended=none vacation=off vacation_left_s=0"
        + " tripped=no alarms=none"
    expect ask("ENERGY") == "OK initial_j=36169200 heated_j=0 stored_j=36169200 used_j=0 lost_j=0"
  })
}

test "the energy that's reported adds up, and each figure is under its own name" {
  with_server(() => {
    press(["AWAY", "TAP 60"])
    tell(["PREHEAT 10"])
    press(["ADVANCE 10"])
    reply = ask("ENERGY")
    expect number(reply, "heated_j") == 4_500 * 600
    expect number(reply, "used_j") / 100_000 == 75  // 60 liters warmed by 30 degrees is 7.5 MJ.
    expect number(reply, "initial_j") + number(reply, "heated_j")
      == number(reply, "stored_j") + number(reply, "used_j") + number(reply, "lost_j")
  })
}

test "a preheat stores the room that the status offered, even in a tank at 66 degrees" {
  with_empty_house(() => {
    tell(["PREHEAT 60"])
    press(["ADVANCE 660"])
    expect status("room_wh") == "818"

    heated = number(ask("ENERGY"), "heated_j")
    tell(["PREHEAT 60"])
    press(["ADVANCE 60"])
    expect (number(ask("ENERGY"), "heated_j") - heated) / 3_600 is 818..=1_000
  })
}

test "a caller without a valid token is turned away before any command runs" {
  with_server(() => {
    first_line = each("STATUS", "AUTH", "AUTH wrong", "AUTH {token}0", "AUTH utility", "")
    reply = write_bytes("stranger", "{first_line}\nSTATUS\n", 1s)
    expect reply.bytes() == "ERR auth\n"
    expect reply.is_closed()
  })
}

test "a line that isn't a command closes the connection, and bad arguments don't" {
  with_server(() => {
    sign_in("utility")
    expect send("utility", "LAYERS 3") == "ERR arguments"
    reply = write_bytes("utility", "HELLO\nLAYERS\n", 1s)
    expect reply.bytes() == "ERR unknown\n"
    expect reply.is_closed()
    expect send("other", "x".repeat(2_000)) == "ERR too_long"
  })
}

test "a shutdown doesn't wait for an idle caller" {
  with_server(() => {
    sign_in("utility")
    start_watching()
    since = checkpoint()
    send_sigterm()
    expect since.exit_codes() == [0]
    expect checkpoint().at - since.at < 1_000
  })
}

test "time catches up after a save that was only slow" {
  sim.set_max_delay(0ms)
  with_server_at(60, () => {
    wait(10s + 200ms)
    set_disk_fault(:slow(60s))
    wait(5s)
    set_disk_fault(:ok)
    wait(60s)
    expect status("time") == "01:15"
  })
}

test "a pause that was accepted at dawn ends during the morning's showers" {
  with_server_at(3_600, () => {
    wait(5s)
    tell(["PAUSE 1440"])
    expect status("event") == "pause"
    expect becomes_true(20s, () => status("ended") == "low_water")
    expect status("event") == "none"
  })
}

test "of callers that ask at once, one's request stands whole" {
  with_server(() => {
    for i in 0..3 { sign_in("caller-{i}") }
    replies = simulate(only: [], () => tasks.map_index(3, i => send("caller-{i}", "PAUSE {i + 1}")))
    expect replies.all(reply => reply == "OK")
    expect status("event_left_s") is "60" | "120" | "180"
  })
}

test "the panel changes the heater that callers see, and its exit code says whether it did" {
  with_server(() => {
    command = scenarios.run_command("panel MINIMUM 150")
    expect command.stdout.contains(" minimum_l=150 ") and command.exit_code == 0
    expect at_panel("ADVANCE 75").starts_with("OK day=1 time=01:15 ")
    expect status("minimum_l") == "150" and status("time") == "01:15"

    expect at_panel("MINIMUM 999") == "ERR arguments"
    expect scenarios.run_command("panel MINIMUM 999").exit_code == 1
    expect scenarios.run_command("panel STATUS").exit_code == 0
  })
}

// What the system may say of the other end of a socket, when that isn't known to be our own user.
fn strangers() -> List<Sockets.peer_credentials> {
  [:known(Credentials { process: 7, user: Process.user() + 1, group: Process.group() }), :unknown]
}

// Sends a line to the panel and prints the reply. Unlike the panel command, it checks nothing
// first, so the server is the only one to ask who's there.
fn intruder() -> u8 {
  socket = net.connect_at("panel.sock")
  var connection = listener.wrap_outgoing(socket.id(), 5s)
  connection.send("MINIMUM 5\n")
  Console.print(connection.read_line(1_024).utf8_lossy())
  0
}

test "the panel runs nothing for another user, or for one that the system can't name" {
  peer = each(strangers())
  scenarios.run(main, settings: settings(0), other_programs: _ => intruder(), () => {
    Sockets.peer_credentials.answer_next(peer)
    expect scenarios.run_command("", program: "intruder").stdout == "ERR auth\n"
    expect status("minimum_l") == "120"
  })
}

// Listens on the panel's socket in place of a heater. It says that all is well, and then prints
// what it was sent.
fn impostor() -> u8 {
  listening = net.listen_at("panel.sock")
  :ok(caller) = Net.accept(listening) else return 1
  _ = Net.write(caller, "OK tripped=no alarms=none\n")
  var heard = List<u8>()
  while Net.read(caller, edit heard, 1_024) is :ok(_) {}

  Console.print("heard {heard.size} bytes")
  0
}

test "the panel command tells another user's socket nothing, and doesn't repeat its reply" {
  peer = each(strangers())
  scenarios.run(main, autostart: false, other_programs: _ => impostor(), () => {
    other = scenarios.start_command("", program: "impostor")
    wait(1s)
    Sockets.peer_credentials.answer_next(peer)
    command = scenarios.run_command("panel MINIMUM 150")
    expect command.stdout == "ERR auth\n" and command.exit_code == 1
    expect other.wait_for_exit(5s) == 0 and other.stdout() == "heard 0 bytes\n"
  })
}

test "the panel command gives ERR auth if it can't get through to see who's listening" {
  with_server(() => {
    Net.connect.answer_next(each(:denied, :timed_out, :too_many))
    command = scenarios.run_command("panel MINIMUM 150")
    expect command.stdout == "ERR auth\n" and command.exit_code == 1
  })
}

test "the panel command doesn't say ERR auth when nobody is listening" {
  scenarios.run(main, autostart: false, () => {
    command = scenarios.run_command("panel STATUS")
    expect command.stdout == "" and command.exit_code == 1 and command.stderr.contains("refused")
  })
}

test "a remote caller can't use the panel's commands" {
  with_server(() => {
    expect ask(each("RESET", "REPAIR", "BREAK leak", "MINIMUM 0", "TAP 5", "AWAY", "ADVANCE 5"))
      == "ERR unknown"
  })
}

test "a pause that races with a long bath never outlives the minimum" {
  with_server(() => {
    press(["TAP 300"])
    sign_in("utility")
    (reply, _) = simulate(
      only: [],
      () => tasks.all(() => send("utility", "PAUSE 600"), () => at_panel("ADVANCE 25")),
    )
    expect (reply, status("ended")) is ("OK", "low_water") | ("DECLINED low_water", "none")
    expect status("event") == "none"
  })
}

test "callers hear of faults only once the sensors have shown them" {
  with_server(() => {
    press(["BREAK leak", "BREAK upper_element"])
    expect status("alarms") == "none"

    tell(["PREHEAT 60"])
    press(["ADVANCE 10"])
    expect status("alarms") == "upper_element,leak" and status("ended") == "fault"
    expect ask("PAUSE 5") == "DECLINED fault"
  })
}

test "a watching caller is told when its pause is ended, however long it has been silent" {
  with_server(() => {
    sign_in("utility")
    expect send("utility", "WATCH").starts_with("OK day=1 ")
    lines = send("utility", "PAUSE 600").lines()
    expect lines is ["OK", notice]
      and notice.starts_with("NOTICE ")
      and notice.contains(" event=pause ")

    press(["ADVANCE 5"])
    wait(9m)
    expect receive("utility") == ""

    press(["TAP 300", "ADVANCE 25"])
    ending = receive("utility")
    expect ending.contains(" ended=low_water ") and ending == "NOTICE {ask("STATUS")[3..]}\n"
  })
}

test "a watcher is told of each phase of a vacation" {
  with_empty_house(() => {
    start_watching()
    tell(["VACATION 2"])
    expect_notice("vacation=waiting")
    for (hours, phase) in [(24, "cooling"), (18, "rewarming"), (6, "off")] {
      press(["ADVANCE {hours * 60 - 1}"])
      expect receive("watcher") == ""
      press(["ADVANCE 1"])
      expect_notice("vacation={phase}")
    }
  })
}

test "a watcher is told of an alarm, a trip, a repair and a reset, each by itself" {
  with_server(() => {
    start_watching()
    press(["BREAK stuck_relay", "ADVANCE 5"])
    expect_notice("alarms=stuck_relay")
    press(["ADVANCE 175"])
    expect_notice("tripped=yes")
    press(["REPAIR"])
    expect_notice("alarms=none")
    press(["TAP 600", "ADVANCE 60", "RESET"])
    expect_notice("tripped=no")
  })
}

test "a watcher is told when another caller's event replaces one, and when that runs out" {
  with_server(() => {
    tell(["PAUSE 60"])
    start_watching()
    tell(["PREHEAT 60"])
    expect_notice("event=preheat")
    press(["ADVANCE 60"])
    expect_notice("ended=completed")
  })
}

test "a new heater keeps enough water that an overnight pause leaves the showers warm" {
  with_server(() => {
    press(["ADVANCE 2760"])
    tell(["PAUSE 720"])
    press(["ADVANCE 558"])
    expect ask("LAYERS").starts_with("OK 43.6 ")
    expect_status("time=07:18 element=upper usable_l=34 minimum_l=120 ended=low_water")
  })
}

// ## With an element out

fn burn_out_lower() {
  press(["AWAY", "BREAK lower_element", "TAP 60", "ADVANCE 10"])
}

test "the upper element heats to 70 degrees from the lower one's alarm, and that's no event" {
  with_server(() => {
    burn_out_lower()
    expect_status("element=upper usable_l=223 alarms=lower_element")
    press(["ADVANCE 50"])
    expect_status("element=none usable_l=238 event=none")
    expect ask("LAYERS").starts_with("OK 70.3 70.2 70.1 70.0 54.6 ")
    expect ask("PAUSE 10") == "DECLINED fault" and ask("PREHEAT 10") == "DECLINED fault"
  })
}

test "the upper element by itself starts again below 65 degrees" {
  with_server(() => {
    burn_out_lower()
    press(["ADVANCE 50", "ADVANCE 764"])
    expect_status("element=none")
    press(["ADVANCE 1"])
    expect_status("element=upper")
    press(["ADVANCE 5"])
    expect_status("element=none usable_l=230")
  })
}

test "a repair brings the target back to 55 degrees at once" {
  with_server(() => {
    burn_out_lower()
    press(["REPAIR"])
    expect_status("element=lower alarms=none")
    press(["ADVANCE 50"])
    expect_status("element=none usable_l=280")
    expect ask("LAYERS").starts_with("OK 62.8 62.7 62.3 62.1 55.3 ")
  })
}

test "a vacation still cools a tank whose lower element is out" {
  with_server(() => {
    burn_out_lower()
    press(["ADVANCE 50"])
    tell(["VACATION 5"])
    press(["ADVANCE 4320"])
    expect_status("element=none usable_l=86 vacation=cooling")
    tell(["HOME"])
    press(["ADVANCE 60"])
    expect_status("element=none usable_l=127")
  })
}

test "with alarms for both elements, neither is switched on" {
  with_server(() => {
    burn_out_lower()
    press(["ADVANCE 50", "BREAK upper_element", "TAP 200", "ADVANCE 60"])
    expect_status("element=none usable_l=17 alarms=lower_element,upper_element")
  })
}

test "the lower element by itself still heats to 55 degrees" {
  with_server(() => {
    press(["AWAY", "BREAK upper_element", "TAP 250", "ADVANCE 240"])
    expect_status("element=none usable_l=261 alarms=upper_element")
    expect ask("LAYERS").starts_with("OK 54.9 ")
  })
}

test "a watcher is told of a pause's end as the wait starts, and not of a new delay" {
  with_empty_house(() => {
    pause_and_draw()
    start_watching()
    tell(["STAGGER 30"])
    expect receive("watcher") == ""
    press(["ADVANCE 60"])
    expect_notice("ended=completed")
    expect ask("STAGGER") == "OK minutes=30 left_s=1800"
  })
}

// ## After a freeze

test "a pause that's sent to a frozen server starts after the time that was missed" {
  sim.set_max_delay(0ms)
  (speed, freeze, line, least_left_s, time) =
    each((1, 80s, "PAUSE 1", 40, "00:01"), (60, 5s, "PAUSE 3", 90, "00:05"))
  with_server_at(speed, () => {
    sign_in("utility")
    scenarios.main_host().pause(freeze)
    expect simulate(only: [], () => send("utility", line, timeout: 10m)) == "OK"
    wait(200ms)
    expect_status("time={time} event=pause")
    expect number(ask("STATUS"), "event_left_s") >= least_left_s
  })
}

type Stall = freeze | hung_save
type StallSeconds = Int where 1 <= it <= 80
type RunningSpeed = Int where 1 <= it <= 3_600

// Sends a command while the server is stalled for this long, and returns its reply.
fn while_stalled(how: Stall, time: Duration, command: fn() -> Text) -> Text {
  match how {
    :freeze => scenarios.main_host().pause(time)
    :hung_save => {
      set_disk_fault(:slow(time))
      _ = write_bytes("other", "BOOK 5 00:00 1\n", 500ms)
    }
  }

  (reply, _) = simulate(only: [], () => tasks.all(command, () => {
    wait(time - 600ms)  // The disk is sound again by the time that the hung save ends.
    set_disk_fault(:ok, optional: true)
  }))

  reply
}

test "whatever the speed and the stall, nothing that a caller starts is aged by the missed time" (
  speed: RunningSpeed,
  seconds: StallSeconds,
  how: Stall,
) {
  set_time_limit(120s)
  sim.set_max_delay(0ms)
  (line, query, name, whole_s) = sim.one_of([
    ("PAUSE 1440", "STATUS", "event_left_s", 86_400),
    ("PREHEAT 1440", "STATUS", "event_left_s", 86_400),
    ("VACATION 1", "STATUS", "vacation_left_s", 86_400),
    ("RESUME", "STAGGER", "left_s", 7_200),
    ("CANCEL 1", "STAGGER", "left_s", 7_200),
  ])

  // The booked pause has to outlast the stall. A hang that meets the store's upkeep, which comes
  // each minute, slows its syncs too, and may last four times as long.
  stall_s = min(seconds, (if how is :freeze { 36_000 } else { 18_000 }) / speed)
  with_server_at(speed, () => {
    press(["AWAY"])
    tell(["STAGGER 120"])
    expect ask("BOOK 1 02:00 1440") == "OK id=1"
    press(["ADVANCE 120"])
    sign_in("utility")
    sign_in("other")
    stall_end = checkpoint().at + stall_s * 1_000
    reply =
      while_stalled(how, Duration.from_seconds(stall_s), () => send("utility", line, timeout: 10m))
    expect reply == "OK"
    wait(1s)

    age_s = whole_s - number(ask(query), name)
    expect age_s <= (checkpoint().at - stall_end + 1_000) * speed / 1_000 + 10
    expect clock_seconds(ask("STATUS")) > 7_200 + stall_s * speed - 60
  })
}

test "whatever the speed and the stall, the panel acts after the missed time" (
  speed: RunningSpeed,
  seconds: StallSeconds,
  how: Stall,
) {
  set_time_limit(120s)
  sim.set_max_delay(0ms)
  words =
    sim.one_of(["MINIMUM 5", "RESET", "BREAK leak", "REPAIR", "TAP 5", "AWAY", "BACK", "ADVANCE 0"])
  stall_s = min(seconds, 25)  // The panel command gives up after 30 seconds.
  with_server_at(speed, () => {
    sign_in("other")
    reply = while_stalled(how, Duration.from_seconds(stall_s), () => at_panel(words))
    expect clock_seconds(reply) > (stall_s - 1) * speed - 10 - 60
  })
}

test "callers that wait out a freeze together catch the clock up once, and can't book that time" {
  sim.set_max_delay(0ms)
  with_server_at(60, () => {
    lines = ["PAUSE 60", "BOOK 1 00:29 5", "VACATION 1"]
    for i in 0..3 { sign_in("caller-{i}") }
    scenarios.main_host().pause(30s)
    replies =
      simulate(only: [], () => tasks.map_index(3, i => send("caller-{i}", lines[i], timeout: 10m)))
    expect replies == ["OK", "ERR arguments", "OK"]
    expect_status("time=00:30 event_left_s=3600 vacation_left_s=86400")
  })
}
