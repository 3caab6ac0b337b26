// The wait after a pause, and the delay that STAGGER sets.
import tasks
import server/scenarios
import ./helpers {
  ask, expect_record, expect_status, overheat, pause_and_draw, press, send, sign_in, status, tell,
  with_empty_house, with_server,
}

with scenarios

// ## Starting and ending

test "a new heater has no delay, and setting one after a pause starts no wait" {
  with_empty_house(() => {
    expect ask("STAGGER") == "OK minutes=0 left_s=0"
    tell(["PAUSE 60"])
    press(["TAP 100", "ADVANCE 60"])
    expect_status("element=lower usable_l=156")
    for minutes in ["121", "-1", "5 5"] { expect ask("STAGGER {minutes}") == "ERR arguments" }

    tell(["STAGGER 120"])
    expect ask("STAGGER") == "OK minutes=120 left_s=0"
    expect_status("element=lower")
  })
}

test "RESUME starts a wait only if it ends a pause, and a new delay is for the next wait" {
  with_empty_house(() => {
    pause_and_draw()
    press(["ADVANCE 30"])
    tell(["RESUME"])
    expect_status("element=none ended=resumed")
    expect ask("STAGGER") == "OK minutes=20 left_s=1200"

    press(["ADVANCE 5"])
    tell(["RESUME", "STAGGER 3"])
    expect ask("STAGGER") == "OK minutes=3 left_s=900"
    press(["ADVANCE 15"])
    expect_status("element=lower")

    tell(["PAUSE 1"])
    press(["ADVANCE 1"])
    expect_status("element=none")
    expect ask("STAGGER") == "OK minutes=3 left_s=180"
    press(["ADVANCE 3"])
    expect_status("element=lower")
  })
}

test "a preheat ends a wait for good, and starts none" {
  with_empty_house(() => {
    pause_and_draw()
    press(["ADVANCE 65"])
    expect ask("STAGGER") == "OK minutes=20 left_s=900"
    tell(["PREHEAT 1"])
    expect_status("element=upper event=preheat")
    expect ask("STAGGER") == "OK minutes=20 left_s=0"
    press(["ADVANCE 1"])
    expect_status("element=lower usable_l=158 event=none")
    expect ask("STAGGER") == "OK minutes=20 left_s=0"
  })
}

test "a pause ends a wait and is followed by a whole one, which VACATION and HOME leave alone" {
  with_empty_house(() => {
    pause_and_draw()
    press(["ADVANCE 65"])
    tell(["PAUSE 10"])
    expect ask("STAGGER") == "OK minutes=20 left_s=0"
    press(["ADVANCE 10"])
    expect ask("STAGGER") == "OK minutes=20 left_s=1200"

    tell(["VACATION 1"])
    expect ask("PREHEAT 5") == "DECLINED vacation"
    tell(["HOME"])
    expect_status("element=none")
    expect ask("STAGGER") == "OK minutes=20 left_s=1200"
    press(["ADVANCE 20"])
    expect_status("element=lower")
  })
}

test "a wait follows a pause even if the tank needs no heat, and its end starts none" {
  with_empty_house(() => {
    tell(["STAGGER 20", "PAUSE 10"])
    press(["ADVANCE 10"])
    expect ask("STAGGER") == "OK minutes=20 left_s=1200"
    press(["ADVANCE 20"])
    expect_status("element=none usable_l=286")
    expect ask("STAGGER") == "OK minutes=20 left_s=0"
  })
}

test "when callers set the delay and end a pause at once, the wait is one whole delay" {
  with_server(() => {
    tell(["STAGGER 1", "PAUSE 60"])
    lines = ["STAGGER 2", "RESUME", "RESUME"]
    for i in 0..3 { sign_in("caller-{i}") }
    replies = simulate(only: [], () => tasks.map_index(3, i => send("caller-{i}", lines[i])))
    expect replies.all(reply => reply == "OK")
    expect ask("STAGGER") is "OK minutes=2 left_s=60" | "OK minutes=2 left_s=120"
  })
}

// ## With bookings

test "a booked pause is followed by a wait, which its record doesn't count" {
  with_empty_house(() => {
    tell(["STAGGER 45"])
    expect ask("BOOK 1 06:00 240") == "OK id=1"
    press(["ADVANCE 360", "TAP 150", "ADVANCE 240"])
    expect_status("element=none usable_l=191")
    expect ask("STAGGER") == "OK minutes=45 left_s=2700"
    press(["ADVANCE 44"])
    expect_status("element=none")
    press(["ADVANCE 1"])
    expect_status("element=lower")
    record = ask("BOOKING 1")
    expect record.ends_with(" state=done paused_s=14400 cuts=0 preheat_wh=3437 window_wh=0")
  })
}

test "the next booking's preheat ends a wait, and a CANCEL that ends a pause starts one" {
  with_empty_house(() => {
    tell(["STAGGER 45"])
    expect ask("BOOK 1 06:00 60") == "OK id=1" and ask("BOOK 1 08:00 60") == "OK id=2"
    press(["ADVANCE 360", "TAP 150", "ADVANCE 60"])
    expect_status("element=lower usable_l=195 event=preheat event_left_s=3600")
    expect ask("STAGGER") == "OK minutes=45 left_s=0"
    press(["ADVANCE 70"])
    tell(["CANCEL 2"])
    expect_status("event=none ended=resumed")
    expect ask("STAGGER") == "OK minutes=45 left_s=2700"
  })
}

test "a delay takes nothing from what a cut booking delivers" {
  with_empty_house(() => {
    tell(["STAGGER 120"])
    expect ask("BOOK 1 06:00 240") == "OK id=1"
    press(["ADVANCE 360", "TAP 260", "ADVANCE 240"])
    expect_record(1, "state=done paused_s=10730 cuts=2 preheat_wh=3437 window_wh=4587")
    expect_status("element=none usable_l=239 ended=completed")
    expect ask("STAGGER") == "OK minutes=120 left_s=7200"
  })
}

test "STAGGER overrides no booking, and even a tripped heater accepts it" {
  with_empty_house(() => {
    expect ask("BOOK 1 00:10 60") == "OK id=1"
    press(["ADVANCE 15"])
    tell(["STAGGER 5"])
    expect_status("event=pause event_left_s=3300")
    expect_record(1, "state=active")

    overheat()
    tell(["STAGGER 6"])
    expect ask("STAGGER") == "OK minutes=6 left_s=0" and status("tripped") == "yes"
  })
}

// ## When the household needs heat

test "a wait doesn't come back once the household has needed heat" {
  with_empty_house(() => {
    tell(["STAGGER 120", "PAUSE 60"])
    press(["TAP 200", "ADVANCE 110"])
    expect_status("element=none usable_l=265 ended=low_water")
    expect ask("STAGGER") == "OK minutes=120 left_s=0"
    press(["TAP 200", "ADVANCE 17"])
    expect_status("usable_l=75")
    expect ask("LAYERS").starts_with("OK 49.9 ")
  })
}

test "a pause that low water ends as a vacation rewarms leaves hot water for the homecoming" {
  with_empty_house(() => {
    tell(["STAGGER 120"])
    press(["ADVANCE 800"])
    tell(["VACATION 3"])
    press(["ADVANCE 3900"])
    tell(["PAUSE 1440"])
    press(["ADVANCE 420"])
    expect_status("usable_l=257 element=lower ended=low_water vacation=off")
    expect ask("STAGGER") == "OK minutes=120 left_s=0"
  })
}

test "a wait counts down while a vacation cools an empty tank, and ends as the rewarming starts" {
  with_empty_house(() => {
    tell(["STAGGER 120", "VACATION 4"])
    press(["ADVANCE 5340", "MINIMUM 0"])
    tell(["PAUSE 1"])
    press(["ADVANCE 1", "MINIMUM 120"])
    expect_status("element=none usable_l=0 vacation=cooling")
    expect ask("STAGGER") == "OK minutes=120 left_s=7200"
    press(["ADVANCE 58"])
    expect ask("STAGGER") == "OK minutes=120 left_s=3720"
    press(["ADVANCE 1"])
    expect_status("element=upper vacation=rewarming")
    expect ask("STAGGER") == "OK minutes=120 left_s=0"
  })
}
