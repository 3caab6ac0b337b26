#!/usr/bin/env python3
"""Runs the built server, for what a simulation can't show: real sockets, a real kill, many callers
and the largest commands. PROGRAM is the program's path, and PORT is a free port."""
import os
import signal
import socket
import subprocess
import time

PROGRAM, PORT = os.environ["PROGRAM"], int(os.environ["PORT"])
TOKEN = os.urandom(16).hex()


def start(speed):
    server = subprocess.Popen(
        [PROGRAM, "serve", "--listen", f"127.0.0.1:{PORT}", "--speed", str(speed)],
        env={**os.environ, "TOKENS": f"utility:{TOKEN}"},
        stdout=subprocess.PIPE,
    )
    assert server.stdout.readline().startswith(b"listening on ")
    return server


def fields(reply):
    word, *pairs = reply.split()
    assert word == "OK", reply
    return dict(pair.split("=") for pair in pairs)


def panel(words):
    return fields(subprocess.check_output([PROGRAM, "panel", *words.split()], text=True))


class Caller:
    def __init__(self):
        self.stream = socket.create_connection(("127.0.0.1", PORT), timeout=30).makefile("rw")
        assert self.ask(f"AUTH {TOKEN}") == "OK"

    def send(self, line):
        self.stream.write(line + "\n")
        self.stream.flush()

    def receive(self):
        return self.stream.readline().strip()

    def ask(self, line):
        self.send(line)
        return self.receive()


def many_callers_are_answered_and_told():
    watchers = [Caller() for _ in range(100)]
    callers = [Caller() for _ in range(100)]
    for watcher in watchers:
        assert fields(watcher.ask("WATCH"))["event"] == "none"
    for caller in callers:
        caller.send("PAUSE 1440")
    assert all(caller.receive() == "OK" for caller in callers)

    assert panel("ADVANCE 600")["ended"] == "low_water"
    for watcher in watchers:
        while " ended=low_water " not in (notice := watcher.receive()):
            assert notice.startswith("NOTICE "), notice


def the_longest_vacation_ends_with_hot_water_and_the_energy_adds_up():
    caller = Caller()
    panel("AWAY")
    assert caller.ask("VACATION 365") == "OK"
    for _ in range(52):
        status = panel("ADVANCE 10080")
        assert (status["vacation"], status["alarms"]) == ("cooling", "none"), status
    status = panel("ADVANCE 1440")
    assert status["vacation"] == "off" and int(status["usable_l"]) >= 250, status

    joules = {name: int(value) for name, value in fields(caller.ask("ENERGY")).items()}
    came_in = joules["initial_j"] + joules["heated_j"]
    assert came_in == joules["stored_j"] + joules["used_j"] + joules["lost_j"], joules


def the_fullest_schedule_is_carried_out():
    """Returns the records that are kept, by their ids."""
    caller = Caller()
    panel("BACK")
    for _ in range(6):
        today = int(panel("STATUS")["day"])
        windows = [f"{today + 1} {hour:02}:00 60" for hour in range(15)]
        windows += [f"{today + days} 00:00 1440" for days in range(2, 7)]
        ids = [fields(caller.ask(f"BOOK {window}"))["id"] for window in windows]
        assert caller.ask("BOOKINGS") == "OK open=" + ",".join(ids)
        assert panel("ADVANCE 10080")["alarms"] == "none"
    panel("AWAY")
    today = int(panel("STATUS")["day"])
    for id in range(121, 222):
        assert caller.ask(f"BOOK {today + 2} 06:00 60") == f"OK id={id}"
        assert caller.ask(f"CANCEL {id}") == "OK"

    assert caller.ask("BOOKING 20") == "ERR arguments" == caller.ask("BOOKING 121")
    records = {id: fields(caller.ask(f"BOOKING {id}")) for id in range(21, 121)}
    for record in records.values():
        # An element gives 1.25 watt-hours a second, and only while there's no pause.
        unpaused_s = int(record["minutes"]) * 60 - int(record["paused_s"])
        assert record["state"] == "done" and int(record["window_wh"]) <= unpaused_s * 1.25, record
    return records | {id: fields(caller.ask(f"BOOKING {id}")) for id in range(122, 222)}


def the_records_are_still_there(records):
    caller = Caller()
    assert records == {id: fields(caller.ask(f"BOOKING {id}")) for id in records}


def start_the_longest_wait():
    caller = Caller()
    assert caller.ask("STAGGER 120") == "OK" and caller.ask("PAUSE 60") == "OK"
    panel("TAP 60")
    assert panel("ADVANCE 61")["ended"] == "completed"


def the_wait_is_still_there_until_its_time_is_up():
    assert Caller().ask("STAGGER") == "OK minutes=120 left_s=7140"
    assert panel("ADVANCE 118")["element"] == "none"
    assert panel("ADVANCE 1")["element"] != "none"


def trip():
    panel("BREAK stuck_relay")
    assert panel("ADVANCE 1440")["tripped"] == "yes"
    assert panel("REPAIR")["tripped"] == "yes"


def the_trip_is_still_there_until_the_button_is_pressed():
    caller = Caller()
    assert caller.ask("PREHEAT 60") == "DECLINED tripped"
    assert caller.ask("RESET") == "ERR unknown"

    # At full speed, the tank cools enough in a few seconds.
    panel("TAP 1000")
    caller, deadline = Caller(), time.monotonic() + 30
    while fields(caller.ask("STATUS"))["usable_l"] != "0":
        assert time.monotonic() < deadline
        time.sleep(0.1)
    assert panel("RESET")["tripped"] == "no"


def a_pause_starts_after_a_freeze(server):
    """The server runs at speed 60."""
    caller = Caller()
    panel("MINIMUM 0")
    assert caller.ask("VACATION 1") == "OK"
    server.send_signal(signal.SIGSTOP)
    time.sleep(5)
    caller.send("PAUSE 60")
    thawed = time.monotonic()
    server.send_signal(signal.SIGCONT)
    assert caller.receive() == "OK"
    time.sleep(0.2)

    status = fields(caller.ask("STATUS"))
    most_s = (time.monotonic() - thawed + 1) * 60 + 10
    assert status["event"] == "pause" and 3600 - int(status["event_left_s"]) <= most_s, status
    assert 86400 - int(status["vacation_left_s"]) >= 5 * 60 - 10, status


server = start(speed=0)
try:
    many_callers_are_answered_and_told()
    the_longest_vacation_ends_with_hot_water_and_the_energy_adds_up()
    records = the_fullest_schedule_is_carried_out()
    start_the_longest_wait()
    server.kill()
    server.wait()

    server = start(speed=0)
    the_wait_is_still_there_until_its_time_is_up()
    trip()
    server.kill()
    server.wait()

    server = start(speed=3600)
    the_records_are_still_there(records)
    the_trip_is_still_there_until_the_button_is_pressed()
    server.terminate()
    assert server.wait(timeout=10) == 0

    server = start(speed=60)
    a_pause_starts_after_a_freeze(server)
finally:
    server.kill()
