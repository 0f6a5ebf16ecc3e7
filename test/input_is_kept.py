#!/usr/bin/env python3
"""Checks that a run is refused exactly when its answer or messages would go to the input file, however each is given."""
import itertools
import os
import pty
import socket
import subprocess
import sys
from pathlib import Path

sys.dont_write_bytecode = True
from helpers.running import PROGRAM

LINKS = "# a heading\n2 1\n"
ANSWER = "entry 1 cluster 1\nentry 2 cluster 1\nlink 2 1 cluster 1\n"
CHAIN = "entry 1\nlink 2 1 line {}\nentry 2\n"
HARD_LINK_NOTE = "A saved file had other names (hard links), which still have the old contents. (said once an hour)\n"
OVERWRITES = "clusters: --out would overwrite the input\n"
WRITES_INTO = (2, "", "clusters: the answer would be written into the input\n")
SILENT = (2, "", "")

COMMANDS = [
    "{run} in",
    "{run} in-symlink",
    "{run} < in",
    "{run} - < in",
    "{run} /dev/stdin < in",
    "{run} /dev/fd/4 4< in",
    "{run} <> in",
    "(read heading; {run}) < in",
    "(read heading; {run} -) <> in",
]
NAMES = ["{}", "./{}", "$PWD/{}", "{}-symlink", "{}-hard-link"]


def make_files():
    for name in ["in", "other"]:
        for old in Path().glob(f"{name}*"):
            old.unlink()
        Path(name).write_text(LINKS)
        os.symlink(name, f"{name}-symlink")
        os.link(name, f"{name}-hard-link")


def check(line, expected, left=LINKS):
    """Runs a shell line, which has to end as expected, with `left` in the input file."""
    make_files()
    result = subprocess.run(line, shell=True, capture_output=True, text=True)
    outcome = (result.returncode, result.stdout, result.stderr)
    assert Path("in").read_text() == left, f"{line} changed its input"
    assert outcome == expected, (line, outcome)


def line_for(command, options, subcommand="find"):
    return command.format(run=f'"$PROGRAM" {subcommand} {options}')


def answer_to(subcommand, command):
    """A chain's lines are counted from where its input begins."""
    return ANSWER if subcommand == "find" else CHAIN.format(1 if "heading" in command else 2)


def note_on_saving():
    """A development build's runtime has a note for each save over a file with hard links, as ours all have.

    The build that `stet test --thorough` makes has none.
    """
    make_files()
    note = subprocess.run([PROGRAM, "find", "in", "--out", "other"], capture_output=True, text=True, check=True).stderr
    assert note in ("", HARD_LINK_NOTE), note
    return note


NOTE = note_on_saving()

for subcommand, command, name in itertools.product(["find", "chain 1 2"], COMMANDS, NAMES):
    same, other, answer = name.format("in"), name.format("other"), answer_to(subcommand, command)
    check(line_for(command, f'--out "{same}"', subcommand), (2, "", NOTE + OVERWRITES))
    check(line_for(command, f'--out "{other}"', subcommand) + f' && cat "{other}"', (0, answer, NOTE))

    # With an --out, it doesn't matter where standard output goes.
    check(line_for(command, f'--out other >> "{same}"', subcommand) + " && cat other", (0, answer, NOTE))
    check(line_for(command, f'--out /dev/stdout >> "{same}"', subcommand), (2, "", OVERWRITES))

    # The shell empties a file for >, before the program starts.
    for out, (redirection, left, printed) in itertools.product(
        ["", "--out -"], [(">>", LINKS, LINKS + answer), ("1<>", LINKS, answer), (">", "", answer)]
    ):
        check(line_for(command, f'{out} {redirection} "{same}"', subcommand), WRITES_INTO, left)
        check(line_for(command, f'{out} {redirection} "{other}"', subcommand) + " && cat other", (0, printed, ""))

# Standard output may be a copy of another descriptor, or have lost the name that it was opened by.
check('"$PROGRAM" find <> in >&0', WRITES_INTO)
for command in COMMANDS:
    check("exec 5>> in-hard-link; rm in-hard-link; " + line_for(command, ">&5"), WRITES_INTO)
    check("exec 5> gone 6< gone; rm gone; " + line_for(command, ">&5") + " && cat <&6", (0, ANSWER, ""))

check('cat in | "$PROGRAM" find >> other && cat other', (0, LINKS + ANSWER, ""))

# If standard error is the input, nothing is written anywhere, whatever the run would have had to say.
for command, subcommand in itertools.product(COMMANDS, ["find", "chain 1 2", "chain 1 99"]):
    for name, (redirection, left) in itertools.product(NAMES, [("2>>", LINKS), ("2<>", LINKS), ("2>", "")]):
        check(line_for(command, f'-v {redirection} "{name.format("in")}"', subcommand), SILENT, left)

    for options in ["", "-o other", "-o in", ">> in", "-o missing/out", "--temp missing", "-o /dev/stderr"]:
        check(line_for(command, f"{options} 2>> in", subcommand), SILENT)
        assert Path("other").read_text() == LINKS

    check("exec 5>> in-hard-link; rm in-hard-link; " + line_for(command, "-v 2>&5", subcommand), SILENT)

# Any other standard error stops nothing, even one whose path is too long to follow.
for command, redirection in itertools.product(COMMANDS, ["2>> other", "2> /dev/null", "2>&-"]):
    check(line_for(command, f"-v {redirection}"), (0, ANSWER, ""))

DEEP = "/".join(["d" * 250] * 9)
os.makedirs(f"upper/{DEEP}")
os.makedirs(f"lower/{DEEP}")
with open(f"lower/{DEEP}/log", "w") as log:
    os.rename("lower", f"upper/{DEEP}/lower")
    result = subprocess.run([PROGRAM, "find", "in", "-v"], stdout=subprocess.PIPE, stderr=log, text=True)
    os.rename(f"upper/{DEEP}/lower", "lower")
    assert (result.returncode, result.stdout) == (0, ANSWER)

# A wrong command line is still reported, since it doesn't say which file is the input.
complaint = "clusters: unknown option --bogus (see --help)\n"
check('"$PROGRAM" find in --bogus 2>> in', (2, "", ""), LINKS + complaint)

# Only a regular file can be overwritten, so anything else can be both.
check('"$PROGRAM" find < /dev/null > /dev/null', (0, "", ""))
check('"$PROGRAM" find /dev/null > /dev/null', (0, "", ""))
check('"$PROGRAM" find /dev/null -v 2> /dev/null', (0, "", ""))

ours, theirs = socket.socketpair()
ours.sendall(LINKS.encode())
ours.shutdown(socket.SHUT_WR)
subprocess.run([PROGRAM, "find"], stdin=theirs, stdout=theirs, stderr=theirs, check=True, timeout=60)
assert ours.recv(1000).decode() == ANSWER

for source, out in itertools.product(["-", "/dev/stdin"], [[], ["--out", "/dev/stdout"]]):
    keyboard, terminal = pty.openpty()
    os.write(keyboard, b"2 1\n\x04")
    find = [PROGRAM, "find", source, *out]
    subprocess.run(find, stdin=terminal, stdout=terminal, stderr=terminal, check=True, timeout=60)
