// What callers see of a heater that has something broken.
import server/scenarios
import ../replies { number }
import ./helpers { ask, expect_status, press, status, tell, with_empty_house, with_server }

with scenarios

test "callers hear of faults only once the sensors have shown them" {
  with_server(() => {
    press(["BREAK leak", "BREAK upper_element"])
    expect status("alarms") == "none"

    tell(["PREHEAT 60"])
    press(["ADVANCE 10"])
    expect status("alarms") == "upper_element,leak" and status("ended") == "fault"
    expect ask("PAUSE 5") == "DECLINED fault"
  })
}

test "a stuck relay goes unnoticed if the lower element has burned out" {
  with_empty_house(() => {
    press(["BREAK stuck_relay", "BREAK lower_element", "ADVANCE 60"])
    expect_status("element=lower tripped=no alarms=none")
    expect number(ask("ENERGY"), "heated_j") == 0
    tell(["PAUSE 5"])
  })
}

// ## With an element out

fn burn_out_lower() {
  press(["AWAY", "BREAK lower_element", "TAP 60", "ADVANCE 10"])
}

test "the upper element heats to 70 degrees from the lower one's alarm, and that's no event" {
  with_server(() => {
    burn_out_lower()
    expect_status("element=upper usable_l=223 alarms=lower_element")
    press(["ADVANCE 50"])
    expect_status("element=none usable_l=238 event=none")
    expect ask("LAYERS").starts_with("OK 70.3 70.2 70.1 70.0 54.6 ")
    expect ask("PAUSE 10") == "DECLINED fault" and ask("PREHEAT 10") == "DECLINED fault"
  })
}

test "the upper element by itself starts again below 65 degrees" {
  with_server(() => {
    burn_out_lower()
    press(["ADVANCE 50", "ADVANCE 764"])
    expect_status("element=none")
    press(["ADVANCE 1"])
    expect_status("element=upper")
    press(["ADVANCE 5"])
    expect_status("element=none usable_l=230")
  })
}

test "a repair brings the target back to 55 degrees at once" {
  with_server(() => {
    burn_out_lower()
    press(["REPAIR"])
    expect_status("element=lower alarms=none")
    press(["ADVANCE 50"])
    expect_status("element=none usable_l=280")
    expect ask("LAYERS").starts_with("OK 62.8 62.7 62.3 62.1 55.3 ")
  })
}

test "a vacation still cools a tank whose lower element is out" {
  with_server(() => {
    burn_out_lower()
    press(["ADVANCE 50"])
    tell(["VACATION 5"])
    press(["ADVANCE 4320"])
    expect_status("element=none usable_l=86 vacation=cooling")
    tell(["HOME"])
    press(["ADVANCE 60"])
    expect_status("element=none usable_l=127")
  })
}

test "with alarms for both elements, neither is switched on" {
  with_server(() => {
    burn_out_lower()
    press(["ADVANCE 50", "BREAK upper_element", "TAP 200", "ADVANCE 60"])
    expect_status("element=none usable_l=17 alarms=lower_element,upper_element")
  })
}

test "the lower element by itself still heats to 55 degrees" {
  with_server(() => {
    press(["AWAY", "BREAK upper_element", "TAP 250", "ADVANCE 240"])
    expect_status("element=none usable_l=261 alarms=upper_element")
    expect ask("LAYERS").starts_with("OK 54.9 ")
  })
}
