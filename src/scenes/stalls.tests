// A stall is a freeze or a hung save. The clock catches up on its time, before any command.
import sim
import tasks
import server/scenarios { checkpoint, set_disk_fault, wait, write_bytes }
import ../replies { clock_seconds, number }
import ./helpers {
  ask, at_panel, expect_status, press, send, sign_in, status, tell, with_server_at,
}

with scenarios

test "time catches up after a save that was only slow" {
  sim.set_max_delay(0ms)
  with_server_at(60, () => {
    wait(10s + 200ms)
    set_disk_fault(:slow(60s))
    wait(5s)
    set_disk_fault(:ok)
    wait(60s)
    expect status("time") == "01:15"
  })
}

test "a pause that's sent to a frozen server starts after the time that was missed" {
  sim.set_max_delay(0ms)
  (speed, freeze, line, least_left_s, time) =
    each((1, 80s, "PAUSE 1", 40, "00:01"), (60, 5s, "PAUSE 3", 90, "00:05"))
  with_server_at(speed, () => {
    sign_in("utility")
    scenarios.main_host().pause(freeze)
    expect simulate(only: [], () => send("utility", line, timeout: 10m)) == "OK"
    wait(200ms)
    expect_status("time={time} event=pause")
    expect number(ask("STATUS"), "event_left_s") >= least_left_s
  })
}

test "callers that wait out a freeze together catch the clock up once, and can't book that time" {
  sim.set_max_delay(0ms)
  with_server_at(60, () => {
    lines = ["PAUSE 60", "BOOK 1 00:29 5", "VACATION 1"]
    for i in 0..3 { sign_in("caller-{i}") }
    scenarios.main_host().pause(30s)
    replies =
      simulate(only: [], () => tasks.map_index(3, i => send("caller-{i}", lines[i], timeout: 10m)))
    expect replies == ["OK", "ERR arguments", "OK"]
    expect_status("time=00:30 event_left_s=3600 vacation_left_s=86400")
  })
}

// ## At any speed, and for any length of time

type Stall = freeze | hung_save
type StallSeconds = Int where 1 <= it <= 80
type RunningSpeed = Int where 1 <= it <= 3_600

// Sends a command while the server is stalled for this long, and returns its reply.
fn while_stalled(how: Stall, time: Duration, command: fn() -> Text) -> Text {
  match how {
    :freeze => scenarios.main_host().pause(time)
    :hung_save => {
      set_disk_fault(:slow(time))
      _ = write_bytes("other", "BOOK 5 00:00 1\n", 500ms)
    }
  }

  (reply, _) = simulate(only: [], () => tasks.all(command, () => {
    wait(time - 600ms)  // The disk is sound again by the time that the hung save ends.
    set_disk_fault(:ok, optional: true)
  }))

  reply
}

test "whatever the speed and the stall, nothing that a caller starts is aged by the missed time" (
  speed: RunningSpeed,
  seconds: StallSeconds,
  how: Stall,
) {
  set_time_limit(120s)
  sim.set_max_delay(0ms)
  (line, query, name, whole_s) = sim.one_of([
    ("PAUSE 1440", "STATUS", "event_left_s", 86_400),
    ("PREHEAT 1440", "STATUS", "event_left_s", 86_400),
    ("VACATION 1", "STATUS", "vacation_left_s", 86_400),
    ("RESUME", "STAGGER", "left_s", 7_200),
    ("CANCEL 1", "STAGGER", "left_s", 7_200),
  ])

  // The booked pause has to outlast the stall. A hang that meets the store's upkeep, which comes
  // each minute, slows its syncs too, and may last four times as long.
  stall_s = min(seconds, (if how is :freeze { 36_000 } else { 18_000 }) / speed)
  with_server_at(speed, () => {
    press(["AWAY"])
    tell(["STAGGER 120"])
    expect ask("BOOK 1 02:00 1440") == "OK id=1"
    press(["ADVANCE 120"])
    sign_in("utility")
    sign_in("other")
    stall_end = checkpoint().at + stall_s * 1_000
    reply =
      while_stalled(how, Duration.from_seconds(stall_s), () => send("utility", line, timeout: 10m))
    expect reply == "OK"
    wait(1s)

    age_s = whole_s - number(ask(query), name)
    expect age_s <= (checkpoint().at - stall_end + 1_000) * speed / 1_000 + 10
    expect clock_seconds(ask("STATUS")) > 7_200 + stall_s * speed - 60
  })
}

test "whatever the speed and the stall, the panel acts after the missed time" (
  speed: RunningSpeed,
  seconds: StallSeconds,
  how: Stall,
) {
  set_time_limit(120s)
  sim.set_max_delay(0ms)
  words =
    sim.one_of(["MINIMUM 5", "RESET", "BREAK leak", "REPAIR", "TAP 5", "AWAY", "BACK", "ADVANCE 0"])
  stall_s = min(seconds, 25)  // The panel command gives up after 30 seconds.
  with_server_at(speed, () => {
    sign_in("other")
    reply = while_stalled(how, Duration.from_seconds(stall_s), () => at_panel(words))
    expect clock_seconds(reply) > (stall_s - 1) * speed - 10 - 60
  })
}
