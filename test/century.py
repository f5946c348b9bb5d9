#!/usr/bin/env python3
"""Opens a century of logs, a million lines, in the built program. The date that it saves is checked
against Python's own calendar. It does that for components side by side, again in turns, again
with whole decades to stop at, and again beside an ice sheet that couples once a year."""
import fcntl
import json
import os
import pty
import signal
import struct
import subprocess
import termios
from datetime import datetime, timedelta, timezone

COMPUTING = {"atmosphere": 0.5, "ocean": 1.0, "ice": 0.25, "land": 0.125}
STEP, SAVE = timedelta(seconds=1), timedelta(minutes=2)
COUPLING = timedelta(hours=6)
START, REACHED = datetime(1850, 1, 1), datetime(1950, 7, 1)


def turn_comes(name, runs_after, saves):
    """How long after an exchange the component begins, if each one `saves` as its turn begins."""
    return max((SAVE * saves + timedelta(seconds=COMPUTING[leader])
                for leader in runs_after.get(name, [])), default=timedelta())


def steps(clock, runs_after):
    """Yields each step's start time, its model dates, and whether it begins with a save."""
    saving_step = SAVE + max(turn_comes(name, runs_after, True) + timedelta(seconds=seconds)
                             for name, seconds in COMPUTING.items())
    date, saves = START, False
    while True:
        after = date + COUPLING
        yield clock, date, after, saves
        clock += saving_step if saves else STEP
        date, saves = after, after.year != date.year


def write_log(name, launched, runs_after):
    turns = {saves: turn_comes(name, runs_after, saves) for saves in (False, True)}
    with open(f"run/{name}.log", "w") as log:
        def write(clock, event, date):
            print(clock.isoformat(), event, date.isoformat(), file=log)

        for clock, date, after, saves in steps(launched, runs_after):
            clock += turns[saves]
            if saves:
                write(clock, "save", date)
                clock += SAVE
                write(clock, "saved", date)
            write(clock, "compute", date)
            if date == REACHED:
                return
            write(clock + timedelta(seconds=COMPUTING[name]), "wait", after)


def write_ice_sheet_log(launched):
    with open("run/icesheet.log", "w") as log:
        def write(clock, event, date):
            print(clock.isoformat(), event, date.isoformat(), file=log)

        for clock, date, _, saves in steps(launched, {}):
            if saves:
                write(clock, "save", date)
                clock += SAVE
                write(clock, "saved", date)
            if saves or date == START:
                write(clock, "compute", date)
                write(clock + STEP, "wait", date.replace(year=date.year + 1))
            if date == REACHED:
                return


def last_save_by(deadline, launched, runs_after, years):
    saving = SAVE + max(turn_comes(name, runs_after, True) for name in COMPUTING)
    for clock, date, _, saves in steps(launched, runs_after):
        if clock + saving > deadline:
            return last
        if saves and (date.year - START.year) % years == 0:
            last = date


def press(keyboard, keys, expected):
    os.write(keyboard, keys)
    output = b""
    while expected not in output:
        output += os.read(keyboard, 1 << 16)


def check(runs_after, stop_years=None, has_ice_sheet=False):
    signal.alarm(120)
    now = datetime.now(timezone.utc)
    reached = next(clock for clock, date, _, _ in steps(now, runs_after) if date == REACHED)
    launched = now - (reached - now)

    # The deadline is over ten minutes from any save, so a slow machine gets the same answer.
    deadline = now + timedelta(hours=6, minutes=10)
    os.makedirs("run", exist_ok=True)
    with open("run/run.json", "w") as file:
        json.dump({
            "name": "century",
            "components": list(COMPUTING) + ["icesheet"] * has_ice_sheet,
            "calendar": "proleptic_gregorian",
            "start": "1850-01-01",
            "restart_every": "1 year",
            "booking_ends": (deadline + timedelta(minutes=5)).isoformat(),
        } | ({"runs_after": runs_after} if runs_after else {})
          | ({"stop_every": f"{stop_years} years"} if stop_years else {}), file)
    for component in COMPUTING:
        write_log(component, launched, runs_after)
    if has_ice_sheet:
        write_ice_sheet_log(launched)

    keyboard, terminal = pty.openpty()
    fcntl.ioctl(terminal, termios.TIOCSWINSZ, struct.pack("4H", 24, 80, 0, 0))
    program = subprocess.Popen([os.environ["PROGRAM"], "run"], stdin=terminal, stdout=terminal)
    os.close(terminal)
    try:
        press(keyboard, b"", b"TIME")
        press(keyboard, b"2", b"Slowest")
        press(keyboard, b"3", b"1951-01-01")
        press(keyboard, b"4", b"25%")
        press(keyboard, b"s", b"stop.json")
        press(keyboard, b"q", b"\x1b[?1049l")  # This leaves the full screen.
        assert program.wait() == 0
    finally:
        program.kill()

    with open("run/stop.json") as file:
        saved = json.load(file)
    os.remove("run/stop.json")
    expected = last_save_by(deadline, launched, runs_after, stop_years or 1)
    assert saved["stop_date"] == expected.date().isoformat(), saved


check({})
check({"atmosphere": ["ice", "land"]})
check({}, stop_years=10)
check({}, has_ice_sheet=True)
