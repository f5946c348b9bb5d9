#!/usr/bin/env python3
"""Opens a century of logs, a million lines, in the built program. The date that it saves is checked
against Python's own calendar."""
import fcntl
import json
import os
import pty
import signal
import struct
import subprocess
import termios
from datetime import datetime, timedelta, timezone

COMPUTING = {"atmosphere": 0.5, "ocean": 1.0, "ice": 0.25, "land": 0.125}
STEP, SAVE = timedelta(seconds=1), timedelta(minutes=2)
COUPLING = timedelta(hours=6)
START, REACHED = datetime(1850, 1, 1), datetime(1950, 7, 1)


def steps(clock):
    """Yields each step's start time, its model dates, and whether a save follows it."""
    date = START
    while True:
        after = date + COUPLING
        saves = after.year != date.year
        yield clock, date, after, saves
        clock += STEP + SAVE * saves
        date = after


def write_log(name, launched):
    with open(f"run/{name}.log", "w") as log:
        def write(clock, event, date):
            print(clock.isoformat(), event, date.isoformat(), file=log)

        for clock, date, after, saves in steps(launched):
            write(clock, "compute", date)
            if date == REACHED:
                return
            write(clock + timedelta(seconds=COMPUTING[name]), "wait", after)
            if saves:
                write(clock + STEP, "save", after)
                write(clock + STEP + SAVE, "saved", after)


def last_save_by(deadline, launched):
    for clock, _, after, saves in steps(launched):
        if clock + STEP + SAVE > deadline:
            return last
        if saves:
            last = after


def press(keys, expected):
    os.write(keyboard, keys)
    output = b""
    while expected not in output:
        output += os.read(keyboard, 1 << 16)


signal.alarm(120)
now = datetime.now(timezone.utc)
launched = now - (REACHED - START) // COUPLING * STEP - 100 * SAVE

# The deadline is over ten minutes from any save, so a slow machine gets the same answer.
deadline = now + timedelta(hours=6, minutes=10)
os.mkdir("run")
with open("run/run.json", "w") as file:
    json.dump({
        "name": "century",
        "components": list(COMPUTING),
        "calendar": "proleptic_gregorian",
        "start": "1850-01-01",
        "restart_every": "1 year",
        "booking_ends": (deadline + timedelta(minutes=5)).isoformat(),
    }, file)
for component in COMPUTING:
    write_log(component, launched)

keyboard, terminal = pty.openpty()
fcntl.ioctl(terminal, termios.TIOCSWINSZ, struct.pack("4H", 24, 80, 0, 0))
program = subprocess.Popen([os.environ["PROGRAM"], "run"], stdin=terminal, stdout=terminal)
os.close(terminal)
try:
    press(b"", b"TIME")
    press(b"2", b"Slowest")
    press(b"3", b"1951-01-01")
    press(b"4", b"25%")
    press(b"s", b"stop.json")
    press(b"q", b"\x1b[?1049l")  # This leaves the full screen.
    assert program.wait() == 0
finally:
    program.kill()

with open("run/stop.json") as file:
    saved = json.load(file)
assert saved["stop_date"] == last_save_by(deadline, launched).date().isoformat(), saved
