#!/usr/bin/env python3
"""Puts a named pipe in place of a file that the built program reads. Nobody ever writes to it."""
import fcntl
import json
import os
import pty
import select
import stat
import struct
import subprocess
import tempfile
import termios

PATIENCE = 20  # seconds


def write_run():
    """Returns the folder of a job that has saved 1850-02-01 and stopped."""
    folder = os.path.basename(tempfile.mkdtemp(dir="."))
    with open(f"{folder}/run.json", "w") as file:
        json.dump({
            "name": "control",
            "components": ["ocean"],
            "calendar": "360_day",
            "start": "1850-01-01",
            "restart_every": "1 month",
            "booking_ends": "2027-01-08T18:00:00Z",
        }, file)
    with open(f"{folder}/ocean.log", "w") as log:
        for event in ["save", "saved", "stop"]:
            print("2027-01-08T06:00:00Z", event, "1850-02-01", file=log)
    return folder


def replace_with_pipe(path):
    os.mkfifo("pipe")
    os.replace("pipe", path)


class Board:
    def __init__(self, folder):
        self.output = b""
        self.keyboard, terminal = pty.openpty()
        fcntl.ioctl(terminal, termios.TIOCSWINSZ, struct.pack("4H", 24, 80, 0, 0))
        self.program = subprocess.Popen(
            [os.environ["PROGRAM"], folder], stdin=terminal, stdout=terminal, stderr=terminal)
        os.close(terminal)

    def __enter__(self):
        return self

    def __exit__(self, *_):
        self.program.kill()
        self.program.wait()

    def press(self, keys, expected):
        os.write(self.keyboard, keys.encode())
        while expected.encode() not in self.output:
            assert select.select([self.keyboard], [], [], PATIENCE)[0], (expected, self.output)
            self.output += os.read(self.keyboard, 1 << 16)

    def expect_exit(self, code):
        assert self.program.wait(PATIENCE) == code


def warns_and_carries_on(name, is_there_at_start):
    folder = write_run()
    path = f"{folder}/{name}"
    if is_there_at_start:
        replace_with_pipe(path)
    with Board(folder) as board:
        board.press("", "control")
        if not is_there_at_start:
            replace_with_pipe(path)
        board.press("", f"{path}:")
        board.press("s", "Not" if name == "stop.json" or is_there_at_start else "Saved")
        board.press("q", "\x1b[?1049l")  # This leaves the full screen.
        board.expect_exit(0)
    assert stat.S_ISFIFO(os.stat(path).st_mode)


def refuses_to_start(name):
    folder = write_run()
    replace_with_pipe(f"{folder}/{name}")
    with Board(folder) as board:
        board.press("", f"paceboard: {folder}/{name}:")
        board.expect_exit(2)


for name in ["ocean.log", "stop.json"]:
    warns_and_carries_on(name, is_there_at_start=True)
for name in ["ocean.log", "stop.json", "run.json"]:
    warns_and_carries_on(name, is_there_at_start=False)
refuses_to_start("run.json")
