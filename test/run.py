#!/usr/bin/env python3
"""Runs the built server, for what a simulation can't show: real sockets, a real kill, many callers
and the largest commands. PROGRAM is the program's path, and PORT is a free port.

A check that takes a server gets a new heater at speed 0, and sets up whatever else it needs."""
import contextlib
import os
import signal
import socket
import subprocess
import tempfile
import time

PROGRAM, PORT = os.environ["PROGRAM"], int(os.environ["PORT"])
TOKEN = os.urandom(16).hex()
SERVE = [PROGRAM, "serve", "--listen", f"127.0.0.1:{PORT}"]
SERVER_ENV = {**os.environ, "TOKENS": f"utility:{TOKEN}"}

RECORDS_KEPT = 100  # of the empty ones, and as many again of the others


class Server:
    def start(self, speed):
        self.process = subprocess.Popen(
            [*SERVE, "--speed", str(speed)], env=SERVER_ENV, stdout=subprocess.PIPE
        )
        assert self.process.stdout.readline().startswith(b"listening on ")

    def stop(self):
        self.process.terminate()
        assert self.process.wait(timeout=10) == 0

    def kill(self):
        self.process.kill()
        self.process.wait()


@contextlib.contextmanager
def empty_folder():
    """The server keeps its data and its panel's socket in the current folder."""
    top = os.getcwd()
    with tempfile.TemporaryDirectory(dir=top) as folder:
        os.chdir(folder)
        try:
            yield
        finally:
            os.chdir(top)


@contextlib.contextmanager
def new_heater():
    with empty_folder():
        server = Server()
        try:
            server.start(speed=0)
            yield server
        finally:
            server.kill()


def fields(reply):
    word, *pairs = reply.split()
    assert word == "OK", reply
    return dict(pair.split("=") for pair in pairs)


def panel(words):
    return fields(subprocess.check_output([PROGRAM, "panel", *words.split()], text=True))


class Caller:
    def __init__(self):
        self.stream = socket.create_connection(("127.0.0.1", PORT), timeout=30).makefile("rw")
        assert self.ask(f"AUTH {TOKEN}") == "OK"

    def send(self, line):
        self.stream.write(line + "\n")
        self.stream.flush()

    def receive(self):
        return self.stream.readline().strip()

    def ask(self, line):
        self.send(line)
        return self.receive()


def read_records(ids):
    caller = Caller()
    return {id: fields(caller.ask(f"BOOKING {id}")) for id in ids}


def many_callers_are_answered_and_told(_server):
    """The pause starts at midnight with the family home, so the morning's showers end it."""
    watchers = [Caller() for _ in range(100)]
    callers = [Caller() for _ in range(100)]
    for watcher in watchers:
        assert fields(watcher.ask("WATCH"))["event"] == "none"
    for caller in callers:
        caller.send("PAUSE 1440")
    assert all(caller.receive() == "OK" for caller in callers)

    assert panel("ADVANCE 600")["ended"] == "low_water"
    for watcher in watchers:
        while " ended=low_water " not in (notice := watcher.receive()):
            assert notice.startswith("NOTICE "), notice


def the_longest_vacation_ends_with_hot_water_and_the_energy_adds_up(_server):
    caller = Caller()
    panel("AWAY")
    assert caller.ask("VACATION 365") == "OK"
    for _ in range(52):
        status = panel("ADVANCE 10080")
        assert (status["vacation"], status["alarms"]) == ("cooling", "none"), status
    status = panel("ADVANCE 1440")
    assert status["vacation"] == "off" and int(status["usable_l"]) >= 250, status

    joules = {name: int(value) for name, value in fields(caller.ask("ENERGY")).items()}
    came_in = joules["initial_j"] + joules["heated_j"]
    assert came_in == joules["stored_j"] + joules["used_j"] + joules["lost_j"], joules


def the_fullest_schedule_is_carried_out_and_outlasts_a_kill(server):
    """Returns the records that are kept, by their ids."""
    caller, delivered, cancelled = Caller(), [], []
    panel("BACK")
    while len(delivered) <= RECORDS_KEPT:
        # This is a week with 20 bookings, which is as many as may be open.
        today = int(panel("STATUS")["day"])
        windows = [f"{today + 1} {hour:02}:00 60" for hour in range(15)]
        windows += [f"{today + days} 00:00 1440" for days in range(2, 7)]
        ids = [fields(caller.ask(f"BOOK {window}"))["id"] for window in windows]
        assert caller.ask("BOOKINGS") == "OK open=" + ",".join(ids)
        assert panel("ADVANCE 10080")["alarms"] == "none"
        delivered += ids

    today = int(panel("STATUS")["day"])
    while len(cancelled) <= RECORDS_KEPT:
        next_id = len(delivered) + len(cancelled) + 1
        assert caller.ask(f"BOOK {today + 2} 06:00 60") == f"OK id={next_id}"
        assert caller.ask(f"CANCEL {next_id}") == "OK"
        cancelled.append(next_id)

    for dropped in delivered[:-RECORDS_KEPT] + cancelled[:-RECORDS_KEPT]:
        assert caller.ask(f"BOOKING {dropped}") == "ERR arguments"
    records = read_records(delivered[-RECORDS_KEPT:])
    for record in records.values():
        # An element gives 1.25 watt-hours a second, and only while there's no pause.
        unpaused_s = int(record["minutes"]) * 60 - int(record["paused_s"])
        assert record["state"] == "done" and int(record["window_wh"]) <= unpaused_s * 1.25, record
    records |= read_records(cancelled[-RECORDS_KEPT:])

    server.kill()
    server.start(speed=0)
    assert read_records(records.keys()) == records
    return records


def the_longest_wait_outlasts_a_kill(server):
    caller = Caller()
    panel("AWAY")
    assert caller.ask("STAGGER 120") == "OK" and caller.ask("PAUSE 60") == "OK"
    panel("TAP 60")
    assert panel("ADVANCE 61")["ended"] == "completed"

    server.kill()
    server.start(speed=0)
    assert Caller().ask("STAGGER") == "OK minutes=120 left_s=7140"
    assert panel("ADVANCE 118")["element"] == "none"
    assert panel("ADVANCE 1")["element"] != "none"


def a_trip_outlasts_a_kill_until_the_button_is_pressed(server):
    panel("AWAY")
    panel("BREAK stuck_relay")
    assert panel("ADVANCE 1440")["tripped"] == "yes"
    assert panel("REPAIR")["tripped"] == "yes"

    server.kill()
    server.start(speed=3600)
    caller = Caller()
    assert caller.ask("PREHEAT 60") == "DECLINED tripped"
    assert caller.ask("RESET") == "ERR unknown"

    # At full speed, the tank cools enough in a few seconds.
    panel("TAP 1000")
    caller, deadline = Caller(), time.monotonic() + 30
    while fields(caller.ask("STATUS"))["usable_l"] != "0":
        assert time.monotonic() < deadline
        time.sleep(0.1)
    assert panel("RESET")["tripped"] == "no"


def a_pause_starts_after_a_freeze(server):
    server.stop()
    server.start(speed=60)
    caller = Caller()
    panel("MINIMUM 0")
    assert caller.ask("VACATION 1") == "OK"
    server.process.send_signal(signal.SIGSTOP)
    time.sleep(5)
    caller.send("PAUSE 60")
    thawed = time.monotonic()
    server.process.send_signal(signal.SIGCONT)
    assert caller.receive() == "OK"
    time.sleep(0.2)

    status = fields(caller.ask("STATUS"))
    most_s = (time.monotonic() - thawed + 1) * 60 + 10
    assert status["event"] == "pause" and 3600 - int(status["event_left_s"]) <= most_s, status
    assert 86400 - int(status["vacation_left_s"]) >= 5 * 60 - 10, status


def one_heater_lives_through_them_all(server):
    """So the kills and the freeze also meet a heater that's a year old and full of records."""
    many_callers_are_answered_and_told(server)  # This comes first, since it needs midnight.
    the_longest_vacation_ends_with_hot_water_and_the_energy_adds_up(server)
    records = the_fullest_schedule_is_carried_out_and_outlasts_a_kill(server)
    the_longest_wait_outlasts_a_kill(server)
    a_trip_outlasts_a_kill_until_the_button_is_pressed(server)
    a_pause_starts_after_a_freeze(server)
    assert read_records(records.keys()) == records


def a_server_that_expects_its_data_makes_no_new_heater():
    with empty_folder():
        env = {**SERVER_ENV, "DATA_THERE": "1"}
        ended = subprocess.run(SERVE, env=env, capture_output=True, text=True, timeout=30)
        assert ended.returncode == 2 and "DATA_THERE" in ended.stderr, ended
        assert ended.stdout == "" and os.listdir() == [], ended


a_server_that_expects_its_data_makes_no_new_heater()
for check in [
    many_callers_are_answered_and_told,
    the_longest_vacation_ends_with_hot_water_and_the_energy_adds_up,
    the_fullest_schedule_is_carried_out_and_outlasts_a_kill,
    the_longest_wait_outlasts_a_kill,
    a_trip_outlasts_a_kill_until_the_button_is_pressed,
    a_pause_starts_after_a_freeze,
    one_heater_lives_through_them_all,
]:
    with new_heater() as server:
        check(server)
