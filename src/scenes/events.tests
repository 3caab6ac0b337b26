// What a caller is shown of the tank, and the pauses and preheats that it asks for.
import tasks
import server/scenarios { becomes_true, wait }
import ../replies { number }
import ./helpers {
  ask, at_panel, expect_status, press, send, sign_in, status, tell, with_empty_house, with_server,
  with_server_at,
}

with scenarios

test "a new tank is hot from top to bottom" {
  with_server(() => {
    expect ask("LAYERS") == "OK" + " 55.0".repeat(12)
    expect ask("STATUS")
      == "OK day=1 time=00:00 element=none usable_l=288 minimum_l=120 stored_wh=10047"
        + " room_wh=3069 event=none event_left_s=0 ended=none vacation=off vacation_left_s=0"
        + " tripped=no alarms=none"
    expect ask("ENERGY") == "OK initial_j=36169200 heated_j=0 stored_j=36169200 used_j=0 lost_j=0"
  })
}

test "the energy that's reported adds up, and each figure is under its own name" {
  with_server(() => {
    press(["AWAY", "TAP 60"])
    tell(["PREHEAT 10"])
    press(["ADVANCE 10"])
    reply = ask("ENERGY")
    expect number(reply, "heated_j") == 4_500 * 600
    expect number(reply, "used_j") / 100_000 == 75  // 60 liters warmed by 30 degrees is 7.5 MJ.
    expect number(reply, "initial_j") + number(reply, "heated_j")
      == number(reply, "stored_j") + number(reply, "used_j") + number(reply, "lost_j")
  })
}

test "a preheat stores the room that the status offered, even in a tank at 66 degrees" {
  with_empty_house(() => {
    tell(["PREHEAT 60"])
    press(["ADVANCE 660"])
    expect status("room_wh") == "818"

    heated = number(ask("ENERGY"), "heated_j")
    tell(["PREHEAT 60"])
    press(["ADVANCE 60"])
    expect (number(ask("ENERGY"), "heated_j") - heated) / 3_600 is 818..=1_000
  })
}

test "a pause that was accepted at dawn ends during the morning's showers" {
  with_server_at(3_600, () => {
    wait(5s)
    tell(["PAUSE 1440"])
    expect status("event") == "pause"
    expect becomes_true(20s, () => status("ended") == "low_water")
    expect status("event") == "none"
  })
}

test "a new heater keeps enough water that an overnight pause leaves the showers warm" {
  with_server(() => {
    press(["ADVANCE 2760"])
    tell(["PAUSE 720"])
    press(["ADVANCE 558"])
    expect ask("LAYERS").starts_with("OK 43.6 ")
    expect_status("time=07:18 element=upper usable_l=34 minimum_l=120 ended=low_water")
  })
}

test "of callers that ask at once, one's request stands whole" {
  with_server(() => {
    for i in 0..3 { sign_in("caller-{i}") }
    replies = simulate(only: [], () => tasks.map_index(3, i => send("caller-{i}", "PAUSE {i + 1}")))
    expect replies.all(reply => reply == "OK")
    expect status("event_left_s") is "60" | "120" | "180"
  })
}

test "a pause that races with a long bath never outlives the minimum" {
  with_server(() => {
    press(["TAP 300"])
    sign_in("utility")
    (reply, _) = simulate(
      only: [],
      () => tasks.all(() => send("utility", "PAUSE 600"), () => at_panel("ADVANCE 25")),
    )
    expect (reply, status("ended")) is ("OK", "low_water") | ("DECLINED low_water", "none")
    expect status("event") == "none"
  })
}
