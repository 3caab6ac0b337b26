// Booking a pause, and what its record then says.
import tasks
import server/scenarios
import ../replies { number }
import ./helpers {
  ask, at_panel, expect_notice, expect_record, expect_status, press, receive, send, sign_in,
  start_watching, status, tell, with_empty_house, with_server,
}

with scenarios

// ## Making and cancelling

test "bookings are checked, listed by their windows and cancelled, and no id is reused" {
  with_empty_house(() => {
    for window in ["1 00:00 60", "8 00:01 60", "1 6:00 60", "1 24:00 60", "1 06:00 1441"] {
      expect ask("BOOK {window}") == "ERR arguments"
    }

    expect ask("BOOKING 1") == "ERR arguments" and ask("CANCEL 1") == "ERR arguments"
    expect ask("BOOKINGS") == "OK open=none"
    expect ask("BOOK 8 00:00 60") == "OK id=1"
    expect ask("BOOK 1 23:00 120") == "OK id=2"
    expect ask("BOOK 2 00:59 5") == "DECLINED overlap"
    expect ask("BOOK 2 01:00 5") == "OK id=3"
    expect ask("BOOKINGS") == "OK open=2,3,1"
    expect ask("CANCEL 2") == "OK"
    expect ask("CANCEL 2") == "DECLINED closed"
    expect ask("BOOK 1 23:00 120") == "OK id=4"
  })
}

test "the heater keeps 100 empty records, and takes 20 open ones" {
  with_empty_house(() => {
    sign_in("utility")
    for id in 1..=101 {
      expect send("utility", "BOOK 2 06:00 60") == "OK id={id}"
      expect send("utility", "CANCEL {id}") == "OK"
    }

    expect ask("BOOKING 1") == "ERR arguments"
    expect_record(2, "state=cancelled")
    for hour in 1..=20 {
      expect ask("BOOK 3 {hour.zero_pad(2)}:00 30") == "OK id={101 + hour}"
    }

    expect ask("BOOK 3 21:00 30") == "DECLINED too_many"
    expect ask("BOOK 3 01:00 30") == "DECLINED overlap"
  })
}

test "of callers that book the same time at once, just one gets it, and just one can cancel it" {
  with_server(() => {
    for i in 0..3 { sign_in("caller-{i}") }
    (booked, cancelled) = simulate(
      only: [],
      () => (
        tasks.map_index(3, i => send("caller-{i}", "BOOK 1 01:0{i} 60")),
        tasks.map_index(3, i => send("caller-{i}", "CANCEL 1")),
      ),
    )
    expect booked.sorted() == ["DECLINED overlap", "DECLINED overlap", "OK id=1"]
    expect cancelled.sorted() == ["DECLINED closed", "DECLINED closed", "OK"]
    expect ask("BOOKINGS") == "OK open=none" and status("event") == "none"
  })
}

test "CANCEL ends the booking's own event, and leaves any other" {
  with_empty_house(() => {
    tell(["PAUSE 5"])
    for id in 1..=3 { expect ask("BOOK 1 00:{id}0 10") == "OK id={id}" }
    tell(["CANCEL 1"])
    expect_status("event=pause event_left_s=300")
    press(["ADVANCE 21"])
    tell(["CANCEL 3"])
    expect_status("event=pause event_left_s=540")
    tell(["CANCEL 2"])
    expect_status("event=none ended=resumed")
    expect_record(2, "state=cancelled paused_s=60")
  })
}

test "a CANCEL that ends a pause leaves a vacation as it is" {
  with_empty_house(() => {
    tell(["VACATION 3"])
    expect ask("BOOK 1 01:00 60") == "OK id=1"
    press(["ADVANCE 70"])
    tell(["CANCEL 1"])
    expect_status("event=none ended=resumed vacation=waiting vacation_left_s=255000")
    expect_record(1, "state=cancelled paused_s=600")
  })
}

// ## The preheat

test "a booking's preheat waits for a caller's event and an earlier booking, and runs only once" {
  with_empty_house(() => {
    tell(["PAUSE 300"])
    expect ask("BOOK 1 06:00 60") == "OK id=1" and ask("BOOK 1 07:30 60") == "OK id=2"
    press(["ADVANCE 270"])
    expect_status("event=pause event_left_s=1800")
    press(["ADVANCE 30"])
    expect_status("event=preheat event_left_s=3600")

    press(["ADVANCE 90"])
    tell(["RESUME"])
    expect_record(1, "state=overridden paused_s=1800 cuts=0 preheat_wh=3437 window_wh=0")
    expect_status("event=preheat event_left_s=3600")

    tell(["RESUME"])
    press(["ADVANCE 59"])
    expect_status("event=none")
    press(["ADVANCE 1"])
    expect_status("event=pause event_left_s=3600")

    tell(["CANCEL 2"])
    expect_status("event=none ended=resumed")
    expect_record(2, "state=cancelled paused_s=0")
  })
}

test "a booking's preheat waits for a vacation to end, and doesn't start again after another" {
  with_empty_house(() => {
    tell(["VACATION 2"])
    expect ask("BOOK 1 02:00 60") == "OK id=1"
    press(["ADVANCE 60"])
    expect_status("event=none")
    tell(["HOME"])
    expect_status("event=preheat event_left_s=3600")
    tell(["VACATION 2", "HOME"])
    expect_status("event=none ended=vacation")
    press(["ADVANCE 60"])
    expect_status("usable_l=287 event=pause event_left_s=3600")
    expect_record(1, "cuts=0 preheat_wh=0")
  })
}

test "a preheat stays its own booking's when an earlier window is booked" {
  with_empty_house(() => {
    expect ask("BOOK 1 02:00 60") == "OK id=1" and ask("BOOK 1 01:00 30") == "OK id=2"
    press(["ADVANCE 10"])
    expect_status("event=preheat event_left_s=6600")
    tell(["CANCEL 1"])
    expect_status("event=preheat event_left_s=3000")
    press(["ADVANCE 4"])
    expect_record(1, "state=cancelled preheat_wh=750")
    expect_record(2, "state=waiting preheat_wh=300")
  })
}

// ## The window

test "a booking preheats, pauses and reports what it delivered, and a watcher hears of each" {
  with_empty_house(() => {
    start_watching()
    expect ask("BOOK 1 06:00 240") == "OK id=1"
    press(["ADVANCE 239"])
    expect_status("event=none")
    expect receive("watcher") == ""

    press(["ADVANCE 1"])
    expect_status("element=upper event=preheat event_left_s=7200")
    expect_notice("time=04:00")

    press(["ADVANCE 120"])
    expect_status("usable_l=373 event=pause event_left_s=14400")
    expect_record(1, "state=active paused_s=0")
    expect_notice("time=06:00")

    press(["TAP 200", "ADVANCE 240"])
    expect_status("usable_l=131 event=none ended=completed")
    expect_notice("time=10:00")
    expect ask("BOOKING 1")
      == "OK id=1 day=1 time=06:00 minutes=240 state=done paused_s=14400 cuts=0 preheat_wh=3437"
        + " window_wh=0"
    expect ask("BOOKINGS") == "OK open=none"
  })
}

test "a booking replaces a caller's event with its pause, and hands over to a window that touches" {
  with_empty_house(() => {
    tell(["{each("PAUSE", "PREHEAT")} 600"])
    expect ask("BOOK 1 00:10 20") == "OK id=1" and ask("BOOK 1 00:30 5") == "OK id=2"
    press(["ADVANCE 10"])
    expect_status("element=none event=pause event_left_s=1200")
    press(["ADVANCE 20"])
    expect_status("element=none event=pause event_left_s=300")
    press(["ADVANCE 5"])
    expect_status("event=none ended=completed")
    expect_record(1, "state=done paused_s=1200 window_wh=0")
    expect_record(2, "state=done paused_s=300 window_wh=0")
  })
}

test "a caller's event or RESUME overrides a booking in its window, but not before" {
  (line, event) = each(("PAUSE 90", "pause"), ("PREHEAT 90", "preheat"), ("RESUME", "none"))
  with_empty_house(() => {
    expect ask("BOOK 1 00:10 60") == "OK id=1"
    tell([line])
    press(["ADVANCE 15"])
    tell([line])
    press(["ADVANCE 60"])
    expect_status("event={event}")
    expect_record(1, "state=overridden paused_s=300 window_wh=0")
  })
}

test "a vacation, HOME and a request that's declined override nothing" {
  with_empty_house(() => {
    expect ask("BOOK 1 00:10 60") == "OK id=1"
    press(["ADVANCE 15"])
    tell(["VACATION 2"])
    expect ask("PREHEAT 5") == "DECLINED vacation"
    tell(["HOME"])
    expect_status("event=pause event_left_s=3300")
    expect_record(1, "state=active")
  })
}

test "a pause that a fault prevented starts at the repair, and one that it cut waits 15 minutes" {
  with_empty_house(() => {
    press(["BREAK leak", "ADVANCE 10"])
    expect ask("BOOK 1 01:00 120") == "OK id=1"
    press(["ADVANCE 80"])
    expect_status("event=none")
    expect_record(1, "state=active paused_s=0 cuts=0")
    press(["REPAIR"])
    expect_status("event=pause event_left_s=5400")

    press(["BREAK leak", "ADVANCE 10", "REPAIR", "ADVANCE 13"])
    expect_status("event=none ended=fault")
    press(["ADVANCE 1"])
    expect_status("event=pause event_left_s=3960")
    press(["ADVANCE 66"])
    expect_record(1, "state=done paused_s=4500 cuts=1 preheat_wh=0 window_wh=0")
  })
}

test "raising the minimum cuts a booked pause at once, and the next needs 50 liters more" {
  with_empty_house(() => {
    expect ask("BOOK 1 00:01 600") == "OK id=1"
    press(["ADVANCE 1", "TAP 100", "ADVANCE 10", "MINIMUM 200"])
    expect_status("event=none ended=low_water")
    expect_record(1, "state=active paused_s=600 cuts=1")

    press(["ADVANCE 15"])
    liters = number(ask("STATUS"), "usable_l")
    expect at_panel("MINIMUM {liters - 49}").contains(" event=none ")
    expect at_panel("MINIMUM {liters - 50}").contains(" event=pause ")
  })
}

test "a booking delivers nothing once a vacation has cooled the tank" {
  with_empty_house(() => {
    tell(["VACATION 365"])
    press(["ADVANCE 4320"])
    expect ask("BOOK 5 06:00 60") == "OK id=1"
    press(["ADVANCE 1900"])
    expect_status("usable_l=0 vacation=cooling")
    expect ask("BOOKING 1").ends_with(" state=done paused_s=0 cuts=0 preheat_wh=0 window_wh=0")
  })
}
