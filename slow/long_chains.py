#!/usr/bin/env python3
"""Times `chain` on ten million links in no order, measures its memory, and checks its answers.

Run it by hand, with the program's full path in PROGRAM. It takes about ten minutes, and the check
needs about 8 GB of memory. GNU time does the measuring.
"""
import os
import random
import sys
import tempfile
from pathlib import Path

sys.dont_write_bytecode = True
sys.path.append(os.path.join(os.path.dirname(os.path.abspath(__file__)), "..", "test"))
from helpers.inputs import scatter, shuffled, write_links
from helpers.measuring import ALLOWANCES, measure
from helpers.models import chain_answer

LINKS = 10_000_000
rng = random.Random(1)

# Each has its links, and FROM. TO is 0.
SHAPES = {
    "one-chain": (((entry, entry + 1) for entry in range(LINKS)), LINKS),
    "ten-strands": (((max(entry - 10, 0), entry) for entry in range(1, LINKS + 1)), LINKS),
    "one-star": (((1, leaf) for leaf in range(LINKS)), 2),
    "at-random": (((entry // 2, rng.randrange(LINKS // 2)) for entry in range(LINKS)), 1),
}

with tempfile.TemporaryDirectory() as folder:
    os.chdir(folder)
    for name, (pairs, other_end) in SHAPES.items():
        links, start, goal = shuffled(pairs), scatter(other_end), scatter(0)
        write_links("links", links)
        expected = chain_answer(links, start, goal)
        for megabytes in [64, 8, 1]:
            seconds, peak = measure("links", megabytes, "answer", 4, f"chain {start} {goal}")
            size = expected.count("link")
            print(f"{name}, --memory {megabytes}M: {size} links in {seconds} s, and {peak:.0f} MB at the peak", flush=True)
            assert Path("answer").read_text() == expected
            assert peak <= megabytes + ALLOWANCES[4] and (megabytes < 64 or seconds < 60)
