#!/usr/bin/env python3
"""Checks that a lone CR is refused alike from a file and a pipe, at any budget and on any cores."""
import itertools
import os
import subprocess
from pathlib import Path

LONE_CR = "a line must end with LF or CR LF, not CR alone"
TOO_LONG = "the line is longer than 64 KiB"

COUNT = 100_000
LINKS = b"".join(b"%d %d\r\n" % (entry, entry + 1) for entry in range(COUNT))
MAC_LINKS = LINKS.replace(b"\n", b"")

# Each has an input, its first bad line, and what's wrong with that.
CASES = {
    "a large Mac file": (b"# links\r" + MAC_LINKS, 1, LONE_CR),
    "a large one, pooled": (LINKS + MAC_LINKS + b"\n" + LINKS, COUNT + 1, LONE_CR),
    "a small one, pooled": (LINKS + b"# tree\r12 7\r7 19\r\n" + LINKS + b"x\n", COUNT + 1, LONE_CR),
    "the last byte": (LINKS + b"\r", COUNT + 1, LONE_CR),
    "a line's 65,536th byte": (LINKS + b"#" * 65_535 + b"\r1 2\n" + LINKS, COUNT + 1, LONE_CR),
    "a line's 65,537th byte": (LINKS + b"#" * 65_536 + b"\r1 2\n" + LINKS, COUNT + 1, TOO_LONG),
    "a CR LF across the limit": (LINKS + b"#" * 65_535 + b"\r\n" + LINKS, COUNT + 1, TOO_LONG),
}

for name, (text, number, message) in CASES.items():
    Path("in").write_bytes(text)
    Path("out").write_text("old")
    for command, source, budget, cores in itertools.product(
        ["find", "chain 0 1"], ["in", "-"], ["16K", "256K", "64M"], ["1", "3", "9"]
    ):
        run = [os.environ["PROGRAM"], *command.split(), source, "-m", budget, "-o", "out"]
        result = subprocess.run(run, input=text, capture_output=True, env={**os.environ, "STET_CORES": cores})
        outcome = (result.returncode, result.stdout, result.stderr.decode(), Path("out").read_text())
        assert outcome == (1, b"", f"clusters: line {number}: {message}\n", "old"), (name, run, cores, outcome)
