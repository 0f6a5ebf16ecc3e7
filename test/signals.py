#!/usr/bin/env python3
"""Checks that a run that's asked to stop ends by that signal, and leaves no files behind."""
import os
import signal
import subprocess
import sys
import time

sys.dont_write_bytecode = True
from checker import PROGRAM, make_up, write_links

SIGNALS = [signal.SIGINT, signal.SIGTERM, signal.SIGHUP]


def start(command):
    environment = {**os.environ, "TMPDIR": "scratch"}
    return subprocess.Popen([PROGRAM, *command.split()], env=environment, stdout=subprocess.PIPE, stderr=subprocess.PIPE)


def stop(process, number, seconds):
    process.send_signal(number)
    try:
        assert process.wait(seconds) == -number, f"{process.args} ended with {process.returncode}"
    finally:
        process.kill()

    assert b"clusters:" not in process.stderr.read()
    assert os.listdir("scratch") == [], f"{process.args[1:]} left a file after {number.name}"


# A signal that this script ignores would be ignored by the program too.
for number in SIGNALS:
    signal.signal(number, signal.SIG_DFL)

make_up("links", 1_000_000)
write_links("path", ((entry, entry + 1) for entry in range(1_000_000)))
os.mkdir("scratch")

# At the least budget, temporary files are made so often that some of these land in the middle of one.
for command in [
    "find links -m 1K",
    "find links -m 1K -o scratch/out",
    "demo -n 1000000 -m 1K",
    "chain 1 2 links -m 1K -o scratch/out",
]:
    for attempt, number in enumerate(SIGNALS * 20):
        with start(command) as process:
            time.sleep(0.03 + attempt / 1000)
            stop(process, number, seconds=60)

# A search only reads and writes temporary files. It begins with the first line that --verbose prints.
for number in SIGNALS:
    with start("chain 0 1000000 path -m 64K -v -o scratch/out") as process:
        process.stderr.readline()
        stop(process, number, seconds=8)

PRINTING = ["find links", "demo -n 100000", "make-up -n 100000", "chain 0 100000 path"]

# It still stops if it's stuck printing to a reader that has paused.
for command in PRINTING:
    with start(command) as process:
        process.stdout.read(1)
        time.sleep(0.2)
        stop(process, signal.SIGINT, seconds=8)

# It stops quietly if the reader goes away, as after `| head`.
for command in PRINTING:
    with start(command) as process:
        process.stdout.close()
        assert process.wait(60) == -signal.SIGPIPE, f"{command} ended with {process.returncode}"
        assert b"clusters:" not in process.stderr.read(), command
