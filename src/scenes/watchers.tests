// What a caller that has sent WATCH is told.
import server/scenarios { wait }
import ../replies { number }
import ./helpers {
  ask, expect_notice, expect_status, pause_and_draw, press, receive, send, sign_in, start_watching,
  tell, with_empty_house, with_server,
}

with scenarios

test "a watching caller is told when its pause is ended, however long it has been silent" {
  with_server(() => {
    sign_in("utility")
    expect send("utility", "WATCH").starts_with("OK day=1 ")
    lines = send("utility", "PAUSE 600").lines()
    expect lines is ["OK", notice]
      and notice.starts_with("NOTICE ")
      and notice.contains(" event=pause ")

    press(["ADVANCE 5"])
    wait(9m)
    expect receive("utility") == ""

    press(["TAP 300", "ADVANCE 25"])
    ending = receive("utility")
    expect ending.contains(" ended=low_water ") and ending == "NOTICE {ask("STATUS")[3..]}\n"
  })
}

test "a watcher is told of each phase of a vacation" {
  with_empty_house(() => {
    start_watching()
    tell(["VACATION 2"])
    expect_notice("vacation=waiting")
    for (hours, phase) in [(24, "cooling"), (18, "rewarming"), (6, "off")] {
      press(["ADVANCE {hours * 60 - 1}"])
      expect receive("watcher") == ""
      press(["ADVANCE 1"])
      expect_notice("vacation={phase}")
    }
  })
}

test "a watcher is told of an alarm, a trip, a repair and a reset, each by itself" {
  with_server(() => {
    start_watching()
    press(["BREAK stuck_relay", "ADVANCE 5"])
    expect_notice("alarms=stuck_relay")
    press(["ADVANCE 175"])
    expect_notice("tripped=yes")
    press(["REPAIR"])
    expect_notice("alarms=none")
    press(["TAP 600", "ADVANCE 60", "RESET"])
    expect_notice("tripped=no")
  })
}

test "a watcher is told when another caller's event replaces one, and when that runs out" {
  with_server(() => {
    tell(["PAUSE 60"])
    start_watching()
    tell(["PREHEAT 60"])
    expect_notice("event=preheat")
    press(["ADVANCE 60"])
    expect_notice("ended=completed")
  })
}

test "a watcher is told of a pause's end as the wait starts, and not of a new delay" {
  with_empty_house(() => {
    pause_and_draw()
    start_watching()
    tell(["STAGGER 30"])
    expect receive("watcher") == ""
    press(["ADVANCE 60"])
    expect_notice("ended=completed")
    expect ask("STAGGER") == "OK minutes=30 left_s=1800"
  })
}

test "a watcher isn't told of a vacation's phase that comes and goes inside one ADVANCE" {
  with_empty_house(() => {
    tell(["VACATION 9"])
    press(["ADVANCE 2000"])
    start_watching()
    expect_status("vacation=cooling")

    heated = number(ask("ENERGY"), "heated_j")
    press(["TAP 50", "ADVANCE 1500"])
    expect number(ask("ENERGY"), "heated_j") > heated  // So it was `waiting` in between.
    expect_status("vacation=cooling")
    expect receive("watcher") == ""
  })
}
