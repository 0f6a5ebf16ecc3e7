#!/usr/bin/env python3
"""Checks that a run on 138 million links stops within two seconds of a signal, and leaves no file.

Run it by hand, with the program's full path in PROGRAM. It needs about 16 GB of memory, and 20 GB of disk.
It tries every moment, and then fails if any of them did. The two seconds include the system's time to free
the run's files, so a disk that's slow to do that fails at the end of a save (see README.md).
"""
import itertools
import os
import signal
import subprocess
import sys
import tempfile
import time

sys.dont_write_bytecode = True
sys.path.append(os.path.join(os.path.dirname(os.path.abspath(__file__)), "..", "test"))
from helpers.running import PROGRAM

SIGNALS = [signal.SIGTERM, signal.SIGINT, signal.SIGHUP]
signals_in_turn = itertools.cycle(SIGNALS)
failures = []


def check(command, wait):
    run = [PROGRAM, *command.split(), "links", "-v", "-o", "scratch/out", "--temp", "scratch"]
    with subprocess.Popen(run, stderr=subprocess.PIPE) as process:
        moment = wait(process)
        number, sent = next(signals_in_turn), time.monotonic()
        process.send_signal(number)
        code, seconds, left = process.wait(), time.monotonic() - sent, os.listdir("scratch")

    report = f"{command}, {moment}: ended with {code} in {seconds:.1f} s after {number.name}, and left {left}"
    print(report, flush=True)
    if not (code == -number and seconds < 2 and left == []):
        failures.append(report)
    for name in left:  # Or the next moment would be blamed for it.
        os.remove(f"scratch/{name}")


def until_finishing(process):
    assert any(line.startswith(b"finishing") for line in process.stderr)
    return "as it finishes in memory"


def after(seconds):
    def wait(_process):
        time.sleep(seconds)
        return f"after {seconds:.0f} s"

    return wait


def written():
    try:
        return sum(file.stat().st_size for file in os.scandir("scratch"))
    except FileNotFoundError:  # A temporary file only has its name for a moment.
        return 0


def until_written(size):
    def wait(process):
        while written() < size:
            assert process.poll() is None
            time.sleep(0.001)
        return f"with {size >> 20} MB written"

    return wait


def check_throughout(command):
    start = time.monotonic()
    subprocess.run([PROGRAM, *command.split(), "links", "-o", "answer"], check=True)
    seconds = time.monotonic() - start
    size = os.path.getsize("answer")
    os.remove("answer")
    for tenths in range(1, 8):
        check(command, after(seconds * tenths / 10))
    if command.startswith("find"):
        check(command, until_written(size - 100_000))


# A signal that this script ignores would be ignored by the program too.
for number in SIGNALS:
    signal.signal(number, signal.SIG_DFL)

with tempfile.TemporaryDirectory() as folder:
    os.chdir(folder)
    os.mkdir("scratch")
    subprocess.run('"$PROGRAM" make-up -n 100000000 | shuf > links && sync links', shell=True, check=True)
    check("find -m 14G", until_finishing)
    with open("links") as file:
        ends = file.readline().strip()
    for command in ["find -m 256M", "find -m 4G", f"chain {ends} -m 14G"]:
        check_throughout(command)

if failures:
    sys.exit("\n".join(["These failed:", *failures]))
