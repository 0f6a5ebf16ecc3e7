#!/usr/bin/env python3
"""Checks that a run that's asked to stop ends by that signal, and leaves no files behind."""
import itertools
import os
import signal
import subprocess
import sys
import time

sys.dont_write_bytecode = True
from helpers.inputs import make_up, write_links
from helpers.running import PROGRAM

SIGNALS = [signal.SIGINT, signal.SIGTERM, signal.SIGHUP]


def start(command):
    environment = {**os.environ, "TMPDIR": "scratch"}
    pipe = subprocess.PIPE
    return subprocess.Popen([PROGRAM, *command.split()], env=environment, stdin=pipe, stdout=pipe, stderr=pipe)


def stop(process, number, seconds):
    process.send_signal(number)
    try:
        assert process.wait(seconds) == -number, f"{process.args} ended with {process.returncode}"
    finally:
        process.kill()

    assert b"clusters:" not in process.stderr.read()
    assert os.listdir("scratch") == [], f"{process.args[1:]} left a file after {number.name}"


# A signal that this script ignores would be ignored by the program too.
for number in SIGNALS:
    signal.signal(number, signal.SIG_DFL)

make_up("links", 1_000_000)
write_links("path", ((entry, entry + 1) for entry in range(1_000_000)))
os.mkdir("scratch")

# At the least budget, temporary files are made so often that some of these land in the middle of one.
for command in [
    "find links -m 1K",
    "find links -m 1K -o scratch/out",
    "demo -n 1000000 -m 1K",
    "chain 1 2 links -m 1K -o scratch/out",
]:
    for attempt, number in enumerate(SIGNALS * 20):
        with start(command) as process:
            time.sleep(0.03 + attempt / 1000)
            stop(process, number, seconds=60)

# A search only reads and writes temporary files. It begins with the first line that --verbose prints.
for number in SIGNALS:
    with start("chain 0 1000000 path -m 64K -v -o scratch/out") as process:
        process.stderr.readline()
        stop(process, number, seconds=8)

# With a large budget, work can go any time without noticing a signal. So it may be killed, and
# mustn't have a file to remove.
os.symlink("scratch/out", "link")
for command, out, number in itertools.product(["find", "chain 0 1"], ["scratch/out", "link"], SIGNALS):
    with start(f"{command} -m 14G -o {out}") as process:
        process.stdin.write(b"0 1\n" * 100_000)  # That's more than a pipe holds, so the work has begun.
        process.stdin.flush()
        assert os.listdir("scratch") == [], f"{process.args[1:]} has a file that a kill would leave"
        stop(process, number, seconds=8)

# Here a --verbose line that nobody reads stands for a long sort.
for command, number in itertools.product(["find", "chain 0 1"], SIGNALS):
    unread, full = os.pipe()
    os.set_blocking(full, False)
    os.write(full, bytes(1 << 20))
    os.set_blocking(full, True)
    process = subprocess.Popen([PROGRAM, *f"{command} -v -m 14G -o scratch/out".split()], stdin=subprocess.PIPE, stderr=full)
    process.stdin.write(b"0 1\n" * 100_000)
    process.stdin.close()
    time.sleep(0.3)
    process.send_signal(number)
    try:
        assert process.wait(5) == -number and os.listdir("scratch") == [], process.args
    finally:
        process.kill()

PRINTING = ["find links", "demo -n 100000", "make-up -n 100000", "chain 0 100000 path"]

# It still stops if it's stuck printing to a reader that has paused.
for command in PRINTING:
    with start(command) as process:
        process.stdout.read(1)
        time.sleep(0.2)
        stop(process, signal.SIGINT, seconds=8)

# It stops quietly if the reader goes away, as after `| head`.
for command in PRINTING:
    with start(command) as process:
        process.stdout.close()
        assert process.wait(60) == -signal.SIGPIPE, f"{command} ended with {process.returncode}"
        assert b"clusters:" not in process.stderr.read(), command
