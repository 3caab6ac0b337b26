// What callers and the panel are told, and what the clock does, while saves fail.
import sim
import server/scenarios { checkpoint, set_disk_fault, wait }
import ./helpers {
  ask, at_panel, expect_record, overheat, press, send, sign_in, status, with_server, with_server_at,
}

with scenarios

test "a request that can't be saved isn't carried out" {
  with_server(() => {
    set_disk_fault(:full)
    expect ask("PAUSE 5") == "ERR try_later"
    expect status("event") == "none"
  })
}

test "a request that was written but not synced is reported as uncertain" {
  with_server(() => {
    sign_in("utility")
    set_disk_fault(:error)
    expect send("utility", "PAUSE 5") == "ERR uncertain"
  })
}

// The replies to every command that only looks, remote or at the panel.
fn look() -> List<Text> {
  lines = ["STATUS", "LAYERS", "ENERGY", "WATCH", "BOOKINGS", "STAGGER"]
  lines.map(line => ask(line)) + [at_panel("STATUS")]
}

test "a failing disk changes nothing in what callers and the panel are shown" {
  (fault, is_new) = (each(scenarios.DiskFault.full, :error), each(true, false))
  with_server(() => {
    if not is_new { press(["BREAK leak", "ADVANCE 480"]) }
    before = look()
    expect before.all(reply => reply.starts_with("OK "))

    set_disk_fault(fault)
    expect ask("VACATION 5").starts_with("ERR ")
    expect look() == before
  })
}

test "the panel shows whether the heater is still tripped, after a RESET that couldn't be saved" {
  with_server(() => {
    overheat()
    set_disk_fault(:error)
    expect at_panel("RESET") == "ERR uncertain"
    expect at_panel("STATUS").contains(" tripped=yes ")
  })
}

test "a booking runs by the heater's own clock, and its record can be read while saves fail" {
  with_server_at(3_600, () => {
    expect ask("BOOK 1 06:00 240") == "OK id=1"
    wait(12s)
    set_disk_fault(:full)
    expect ask("BOOK 2 06:00 240") == "ERR try_later" and ask("BOOKINGS") == "OK open=none"
    expect_record(1, "state=done paused_s=14400 cuts=0 window_wh=0")
  })
}

test "time stands still while the disk is full, and the log says so once" {
  sim.set_max_delay(0ms)
  with_server_at(60, () => {
    wait(10s + 200ms)
    since = checkpoint()
    set_disk_fault(:full)
    wait(20s)
    expect status("time") == "00:10"
    expect since.log_lines().count(line => line.contains("time stands still")) == 1

    set_disk_fault(:ok)
    wait(10s)
    expect status("time") == "00:20"
  })
}
