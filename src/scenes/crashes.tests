// What outlasts a crash. A test that begins "whatever fails" runs many times, with a crash, a power
// cut or a disk fault at each write in turn.
import sim
import server/scenarios { kill, power_loss, send_sigterm, set_disk_fault, start, wait }
import ./helpers {
  ask, at_panel, expect_notice, expect_record, expect_status, overheat, pause_and_draw, press,
  receive, send, settings, sign_in, start_watching, status, tell, with_empty_house, with_server,
  with_server_at,
}

with scenarios

// ## Requests

test "whatever fails, a request that was accepted is kept" {
  with_server(() => {
    sign_in("utility")
    reply = simulate(() => send("utility", "PAUSE 5"))
    if reply == "OK" { expect status("event") == "pause" }
    if reply == "ERR try_later" { expect status("event") == "none" }
  })
}

test "whatever fails, each kind of request that was accepted outlasts a power cut" {
  set_time_limit(120s)
  (line, name, before, after) = each(
    ("PAUSE 5", "event_left_s", "3600", "300"),
    ("RESUME", "event", "pause", "none"),
    ("VACATION 1", "vacation_left_s", "172800", "86400"),
    ("HOME", "vacation", "waiting", "off"),
    ("PREHEAT 5", "event", "pause", "preheat"),
  )
  with_server(() => {
    tell(["PAUSE 60"])
    if name.starts_with("vacation") { tell(["VACATION 2"]) }
    sign_in("utility")
    reply = simulate(() => send("utility", line))
    power_loss()
    start([])
    if reply == "OK" { expect status(name) == after }
    if reply == "ERR try_later" { expect status(name) == before }
    expect status(name) == before or status(name) == after
  })
}

// ## What only the panel changes

test "no remote command, restart or power cut clears a trip, and the button does" {
  with_server(() => {
    overheat()
    expect ask("RESET") == "ERR unknown"
    expect ask("PAUSE 5") == "DECLINED tripped" and ask("PREHEAT 5") == "DECLINED tripped"
    tell(["RESUME", "VACATION 1", "HOME"])

    if each(true, false) { power_loss() } else { send_sigterm() }
    start([])
    expect status("tripped") == "yes" and status("element") == "none"

    press(["RESET"])
    expect status("tripped") == "no" and status("element") == "upper"
  })
}

test "whatever fails during a remote request, the heater stays tripped" {
  with_server(() => {
    overheat()
    sign_in("utility")
    _ = simulate(() => send("utility", "VACATION 1"))
    expect status("tripped") == "yes"
  })
}

test "no remote command or power cut changes the minimum or clears an alarm" {
  with_server(() => {
    press(["MINIMUM 150", "BREAK leak", "ADVANCE 10"])
    for line in ["MINIMUM 0", "REPAIR", "PAUSE 5", "PREHEAT 5", "RESUME", "VACATION 1", "HOME"] {
      _ = ask(line)
      expect status("minimum_l") == "150" and status("alarms") == "leak"
    }

    power_loss()
    start([])
    expect status("minimum_l") == "150" and status("alarms") == "leak"
  })
}

// New heaters once started at 100, and now start at 120. Neither may be read back as the other.
test "a minimum outlasts a kill, even if it's one that new heaters start with" {
  liters = each(100, 120)
  with_empty_house(() => {
    press(["MINIMUM {liters}"])
    kill()
    start([])
    expect_status("minimum_l={liters}")
  })
}

// ## Bookings

// The first booking, and the heater that it's driving.
fn look_at_booking() -> List<Text> { [ask("BOOKINGS"), ask("BOOKING 1"), ask("STATUS")] }

test "whatever fails, a booking and its event change together, and what was accepted is kept" {
  set_time_limit(120s)
  (line, ids, stage, event) = each(
    ("BOOK 1 02:00 5", "1,2", "active", "pause"),
    ("CANCEL 1", "none", "cancelled", "none"),
    ("PREHEAT 5", "none", "overridden", "preheat"),
  )
  with_server(() => {
    expect ask("BOOK 1 00:01 60") == "OK id=1"
    press(["ADVANCE 2"])
    before = look_at_booking()
    sign_in("utility")
    reply = simulate(() => send("utility", line))
    power_loss()
    start([])
    if look_at_booking() == before {
      expect not reply.starts_with("OK")
    } else {
      expect reply != "ERR try_later"
      expect ask("BOOKINGS") == "OK open={ids}" and status("event") == event
      expect_record(1, "state={stage} paused_s=60 cuts=0")
    }
  })
}

test "a power cut forgets no id, no preheat that has run and no cut" {
  with_empty_house(() => {
    expect ask("BOOK 1 01:00 60") == "OK id=1"
    tell(["RESUME"])
    expect ask("BOOK 2 01:00 60") == "OK id=2"
    tell(["CANCEL 2"])
    power_loss()
    start([])
    expect ask("BOOK 2 01:00 60") == "OK id=3"
    expect at_panel("ADVANCE 59").contains(" event=none ")

    press(["BREAK leak", "ADVANCE 10"])
    power_loss()
    start([])
    press(["REPAIR", "ADVANCE 13"])
    expect_status("event=none")
    expect at_panel("ADVANCE 1").contains(" event=pause ")
    expect_record(1, "cuts=1")
  })
}

test "a pause that low water cuts starts again once there's water to spare, even after a crash" {
  with_empty_house(() => {
    press(["MINIMUM 100"])
    expect ask("BOOK 1 06:00 240") == "OK id=1"
    press(["ADVANCE 360", "TAP 260", "ADVANCE 65"])
    expect_status("element=lower usable_l=99 event=none ended=low_water")

    power_loss()
    start([])
    press(["ADVANCE 1"])
    expect_status("usable_l=163 event=pause event_left_s=10440")
    press(["ADVANCE 92"])
    expect_status("time=08:38 event=pause")
    press(["ADVANCE 2"])
    expect_status("time=08:40 event=none ended=low_water")
    press(["ADVANCE 13"])
    expect_status("time=08:53 event=none")
    press(["ADVANCE 2"])
    expect_status("time=08:55 event=pause")
    press(["ADVANCE 65"])
    expect_record(1, "state=done paused_s=10740 cuts=2 preheat_wh=3437 window_wh=4575")
  })
}

test "cancelled bookings don't erase one that was delivered, though 100 more deliveries do" {
  with_empty_house(() => {
    expect ask("BOOK 1 06:00 240") == "OK id=1"
    press(["ADVANCE 600"])
    sign_in("utility")
    for id in 2..=102 {
      expect send("utility", "BOOK 2 06:00 240") == "OK id={id}"
      expect send("utility", "CANCEL {id}") == "OK"
    }

    power_loss()
    start([])
    expect ask("BOOKING 1")
      .ends_with(" state=done paused_s=14400 cuts=0 preheat_wh=3437 window_wh=0")
    expect ask("BOOKING 2") == "ERR arguments" and ask("CANCEL 3") == "DECLINED closed"
    expect_record(3, "state=cancelled")

    for round in 0..100 {
      expect_record(1, "state=done")
      minute = 601 + 2 * round
      expect ask("BOOK 1 {minute / 60}:{(minute % 60).zero_pad(2)} 1") == "OK id={103 + round}"
      press(["ADVANCE 2"])
    }

    expect ask("BOOKING 1") == "ERR arguments"
    expect_record(3, "state=cancelled")
    expect_record(103, "state=done")
  })
}

// ## Waits

test "whatever fails, a delay that was accepted is kept, and so is the wait that RESUME started" {
  set_time_limit(120s)
  (line, after) =
    each(("STAGGER 5", "OK minutes=5 left_s=0"), ("RESUME", "OK minutes=20 left_s=1200"))
  with_server(() => {
    tell(["STAGGER 20", "PAUSE 60"])
    before = ask("STAGGER")
    sign_in("utility")
    reply = simulate(() => send("utility", line))
    power_loss()
    start([])
    if reply == "OK" { expect ask("STAGGER") == after }
    if reply == "ERR try_later" { expect ask("STAGGER") == before }
    expect ask("STAGGER") == before or ask("STAGGER") == after
  })
}

test "a wait outlasts a crash, and its end starts the heating with no notice" {
  with_empty_house(() => {
    pause_and_draw()
    press(["ADVANCE 60"])
    expect_status("element=none usable_l=156 event=none event_left_s=0 ended=completed")
    expect ask("STAGGER") == "OK minutes=20 left_s=1200"

    power_loss()
    start([])
    start_watching()
    press(["ADVANCE 19"])
    expect_status("element=none")
    expect ask("STAGGER") == "OK minutes=20 left_s=60"
    press(["ADVANCE 1"])
    expect_status("element=lower usable_l=155")
    expect ask("STAGGER") == "OK minutes=20 left_s=0"
    expect receive("watcher") == ""
  })
}

test "a minimum that isn't met ends a wait, and neither a lower one nor a crash brings it back" {
  with_empty_house(() => {
    tell(["STAGGER 120", "PAUSE 60"])
    start_watching()
    press(["TAP 100", "ADVANCE 60"])
    expect_notice("ended=completed")
    press(["MINIMUM 156"])
    expect_status("element=none usable_l=156")
    expect ask("STAGGER") == "OK minutes=120 left_s=7200"
    press(["MINIMUM 157"])
    expect_status("element=lower")
    expect ask("STAGGER") == "OK minutes=120 left_s=0"
    expect receive("watcher") == ""

    press(["MINIMUM 120"])
    power_loss()
    start([])
    press(["ADVANCE 10"])
    expect_status("element=lower")
    expect ask("STAGGER") == "OK minutes=120 left_s=0"
  })
}

// ## The clock

test "time passes at the chosen speed, and goes on from where it was after a power cut" {
  sim.set_max_delay(0ms)  // The test reads the clock just after it ticks.
  with_server_at(60, () => {
    wait(90s + 200ms)
    expect status("time") == "01:30"

    power_loss()
    wait(5m)
    start([])
    expect status("time") == "01:30"
    wait(10s)
    expect status("time") == "01:40"
  })
}

test "a restart at another speed goes on from the saved time, at the new speed" {
  sim.set_max_delay(0ms)
  with_server_at(3_600, () => {
    press(["AWAY"])
    wait(3_500ms)
    kill()
    start(settings(0))
    expect_status("day=1 time=03:00")

    kill()
    start(settings(60))
    expect_status("day=1 time=03:00")
    wait(10s + 200ms)
    expect_status("day=1 time=03:10")
  })
}

test "a command doesn't catch up on time when saves failed, or when the server was down" {
  sim.set_max_delay(0ms)
  with_server_at(60, () => {
    wait(10s + 200ms)
    if each(true, false) {
      set_disk_fault(:full)
      wait(20s)
      expect ask("PAUSE 5") == "ERR try_later" and ask("CANCEL 1") == "ERR arguments"
      set_disk_fault(:ok)
    } else {
      power_loss()
      wait(20s)
      start([])
    }

    tell(["PAUSE 5"])
    expect status("time") == "00:10"
  })
}
