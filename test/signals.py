#!/usr/bin/env python3
"""Checks that a run that's asked to stop leaves no files behind."""
import os
import signal
import subprocess
import sys
import time

sys.dont_write_bytecode = True
from checker import PROGRAM, make_up

# A signal that this script ignores would be ignored by the program too.
signal.signal(signal.SIGINT, signal.SIG_DFL)

make_up("links", 1_000_000)
os.mkdir("scratch")

# At the least budget, temporary files are made so often that some of these land in the middle of one.
for attempt in range(100):
    process = subprocess.Popen([PROGRAM, "find", "links", "-m", "1K", "--temp", "scratch"])
    time.sleep(0.03)
    process.send_signal(signal.SIGINT)
    assert process.wait() == -signal.SIGINT
    assert os.listdir("scratch") == [], f"Ctrl-C left {os.listdir('scratch')}"
