#!/usr/bin/env python3
"""Checks that a run gives no answer if its input changes while it's being read."""
import os
import signal
import subprocess
import time
from pathlib import Path

LINES = [b"%d %d\n" % (entry, entry + 1) for entry in range(1_000_000, 1_500_000)]
LINKS = b"".join(LINES)
COMMANDS = ["find", "chain 1000000 1500000"]
CHANGED = (2, b"clusters: the input changed while it was being read\n", b"old")


def start(line, text):
    Path("in").write_bytes(text)
    os.utime("in", ns=(0, 0))  # So a change shows, however coarse the disk's clock is.
    Path("out").write_bytes(b"old")
    return subprocess.Popen(f'exec "$PROGRAM" {line}', shell=True, stderr=subprocess.PIPE)


def bytes_read(process):
    return int(Path(f"/proc/{process.pid}/io").read_text().split()[1])


def pause_when(is_ready, process):
    """Lets the process run a moment at a time. Returns false if it ended before it was ready."""
    while True:
        os.kill(process.pid, signal.SIGSTOP)
        if os.waitid(os.P_PID, process.pid, os.WSTOPPED | os.WEXITED | os.WNOWAIT).si_code != os.CLD_STOPPED:
            return False
        if is_ready():
            return True
        os.kill(process.pid, signal.SIGCONT)
        time.sleep(0.0002)


def pause_while_reading(line, text):
    for _ in range(100):
        process = start(line, text)
        if pause_when(lambda: bytes_read(process) > 500_000, process) and bytes_read(process) < len(LINKS):
            return process
        process.kill()  # On a busy machine, it can get past the moment.
        process.communicate()

    raise AssertionError(f"{line} was never seen reading")


def finish(process):
    process.send_signal(signal.SIGCONT)
    _, messages = process.communicate(timeout=120)
    return process.returncode, messages, Path("out").read_bytes()


def overwrite():
    Path("in").write_bytes(b"".join(reversed(LINES)))


for command in COMMANDS:
    process = pause_while_reading(f"{command} in -o out", LINKS)
    overwrite()
    outcome = finish(process)
    assert outcome == CHANGED, (command, outcome[:2])
