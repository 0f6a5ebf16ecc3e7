#!/usr/bin/env python3
"""Times the built program on about 14 million links, measures its memory, and checks its answers.

Run it by hand, with the program's full path in PROGRAM. It takes about twenty minutes, and
the check needs about 8 GB of memory. GNU time does the measuring.
"""
import os
import subprocess
import sys
import tempfile

sys.dont_write_bytecode = True
sys.path.append(os.path.join(os.path.dirname(os.path.abspath(__file__)), "..", "test"))
from checker import PROGRAM, check_answers, make_up, member_trees, write_links

ENTRIES = 10_000_000
FIXED_MEGABYTES = 8


def measure(links, budgets):
    answers = []
    for megabytes in budgets:
        answers.append(f"answer-{megabytes}")
        find = [PROGRAM, "find", links, "-m", f"{megabytes}M", "-o", answers[-1]]
        timed = subprocess.run(["time", "-f", "%e %M", *find], stderr=subprocess.PIPE, text=True, check=True)
        seconds, kilobytes = timed.stderr.split()
        peak = int(kilobytes) / 1024
        print(f"{links}, --memory {megabytes}M: {seconds} s, and {peak:.0f} MB at the peak", flush=True)
        assert peak <= megabytes + FIXED_MEGABYTES

    check_answers(links, answers)
    print("the answers are right")
    for answer in answers:
        os.remove(answer)


with tempfile.TemporaryDirectory() as folder:
    os.chdir(folder)
    make_up("made-up", ENTRIES)
    measure("made-up", [1, 8, 64, 2048])

    write_links("member-trees", member_trees(ENTRIES))
    measure("member-trees", [1, 8, 64])
