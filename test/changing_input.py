#!/usr/bin/env python3
"""Checks that a run gives no answer if its input changes while it's being read, and otherwise the right one."""
import itertools
import os
import signal
import subprocess
import time
from pathlib import Path

LINES = [b"%d %d\n" % (entry, entry + 1) for entry in range(1_000_000, 1_500_000)]
LINKS = b"".join(LINES)
CHANGED = (2, b"clusters: the input changed while it was being read\n", b"old")

# These read in several lanes, in one, without batches, and a line at a time.
COMMANDS = [
    'env STET_CORES=4 "$PROGRAM" find',
    'env STET_CORES=1 "$PROGRAM" find',
    '"$PROGRAM" find -m 255K',
    '"$PROGRAM" chain 1499990 1500000',
]
SOURCES = ["exec {} in", "exec {} < in", "exec {} /dev/stdin < in", "exec {} <> in", "{{ read first; exec {}; }} < in"]


def start(line, text):
    Path("in").write_bytes(text)
    os.utime("in", ns=(0, 0))  # So a change shows, however coarse the disk's clock is.
    Path("out").write_bytes(b"old")
    return subprocess.Popen(line, shell=True, stderr=subprocess.PIPE)


def bytes_read(process):
    return int(Path(f"/proc/{process.pid}/io").read_text().split()[1])


def pause_when(is_ready, process):
    """Lets the process run a moment at a time. Returns false if it ended before it was ready."""
    while True:
        os.kill(process.pid, signal.SIGSTOP)
        if os.waitid(os.P_PID, process.pid, os.WSTOPPED | os.WEXITED | os.WNOWAIT).si_code != os.CLD_STOPPED:
            return False
        if is_ready():
            return True
        os.kill(process.pid, signal.SIGCONT)
        time.sleep(0.0002)


def pause_while_reading(line, text):
    for _ in range(100):
        process = start(line, text)
        if pause_when(lambda: bytes_read(process) > 500_000, process) and bytes_read(process) < len(LINKS):
            return process
        process.kill()  # On a busy machine, it can get past the moment.
        process.communicate()

    raise AssertionError(f"{line} was never seen reading")


def finish(process):
    process.send_signal(signal.SIGCONT)
    _, messages = process.communicate(timeout=120)
    return process.returncode, messages, Path("out").read_bytes()


def overwrite():
    Path("in").write_bytes(b"".join(reversed(LINES)))


def touch():
    os.utime("in", ns=(0, 10**9))


def grow_unstamped():
    with open("in", "ab") as file:
        file.write(b"1 2\n")
    os.utime("in", ns=(0, 0))


def shrink_unstamped():
    os.truncate("in", len(LINKS) - 3)
    os.utime("in", ns=(0, 0))


def empty():
    os.truncate("in", 0)


def spoil():
    Path("in").write_bytes(LINKS.replace(b" ", b"x"))


def renumber():
    Path("in").write_bytes(LINKS.replace(b"1", b"2"))


def rename_over():
    Path("other").write_bytes(b"1 2\n")
    os.rename("other", "in")


def remove():
    os.remove("in")


def make_private():
    os.chmod("in", 0o600)


def check(process, change, expected):
    change()
    outcome = finish(process)
    assert outcome == expected, (process.args, change.__name__, outcome[:2])
    assert set(os.listdir()) <= {"in", "out"}


for command, source in itertools.product(COMMANDS, SOURCES):
    saving, printing = source.format(f"{command} -o out"), source.format(f"{command} >> out")
    for change in [overwrite, touch, grow_unstamped, shrink_unstamped, empty, spoil, renumber]:
        check(pause_while_reading(saving, LINKS), change, CHANGED)
    check(pause_while_reading(printing, LINKS), overwrite, CHANGED)
    check(pause_while_reading(saving, LINKS + b"bad\n"), touch, CHANGED)

    answered = finish(start(saving, LINKS))
    assert answered[:2] == (0, b""), (saving, answered[:2])
    for change in [rename_over, make_private, remove]:
        check(pause_while_reading(saving, LINKS), change, answered)

    # The first line that --verbose prints comes after the last read.
    process = start(source.format(f"{command} -o out -v"), LINKS)
    process.stderr.readline()
    empty()
    code, _, answer = finish(process)
    assert (code, answer) == (0, answered[2]), f"a later change stopped {process.args}"
