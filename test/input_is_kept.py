#!/usr/bin/env python3
"""Checks that --out is refused exactly when it's the input file, however each of them is given."""
import itertools
import os
import pty
import subprocess
from pathlib import Path

LINKS = "# a heading\n2 1\n"
ANSWER = "entry 1 cluster 1\nentry 2 cluster 1\nlink 2 1 cluster 1\n"

COMMANDS = [
    "{find} in",
    "{find} in-symlink",
    "{find} < in",
    "{find} - < in",
    "{find} /dev/stdin < in",
    "{find} <> in",
    "(read heading; {find}) < in",
    "(read heading; {find} -) <> in",
]
NAMES = ["{}", "./{}", "$PWD/{}", "{}-symlink", "{}-hard-link"]


def make_files():
    for name in ["in", "other"]:
        for old in Path().glob(f"{name}*"):
            old.unlink()
        Path(name).write_text(LINKS)
        os.symlink(name, f"{name}-symlink")
        os.link(name, f"{name}-hard-link")


def run(command, out):
    make_files()
    line = command.format(find=f'"$PROGRAM" find --out "{out}"')
    result = subprocess.run(f'{line} && cat "{out}"', shell=True, capture_output=True, text=True)
    assert Path("in").read_text() == LINKS, f"{line} changed its input"
    return result.returncode, result.stdout, result.stderr


for command, name in itertools.product(COMMANDS, NAMES):
    assert run(command, name.format("in")) == (2, "", "clusters: --out would overwrite the input\n"), (command, name)
    assert run(command, name.format("other")) == (0, ANSWER, ""), (command, name)

# Writing to a terminal overwrites nothing, so one can be both.
for source in ["-", "/dev/stdin"]:
    keyboard, terminal = pty.openpty()
    os.write(keyboard, b"2 1\n\x04")
    find = [os.environ["PROGRAM"], "find", source, "--out", "/dev/stdout"]
    subprocess.run(find, stdin=terminal, stdout=terminal, check=True, timeout=60)
