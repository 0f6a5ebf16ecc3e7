#!/usr/bin/env python3
"""Runs the built program on over a million made-up links, and on awkward shapes of graph."""
import os
import random
import subprocess
import sys

sys.dont_write_bytecode = True
from checker import PROGRAM, check_answers, make_up, member_trees, write_links


def check(path, budgets):
    os.mkdir("scratch")
    for budget in budgets:
        subprocess.run([PROGRAM, "find", path, "-m", budget, "-o", budget, "--temp", "scratch"], check=True)

    os.rmdir("scratch")  # This fails if a temporary file was left behind.
    check_answers(path, budgets)


make_up("families", 750_000)
check("families", ["1M", "64M"])

write_links("member-trees", member_trees(200_000))
check("member-trees", ["256K", "8M"])

# The answer is the same from a pipe, printed, and on any number of cores.
with open("member-trees", "rb") as links, open("8M", "rb") as saved:
    text, answer = links.read(), saved.read()
assert subprocess.run([PROGRAM, "find", "-m", "8M"], input=text, stdout=subprocess.PIPE, check=True).stdout == answer
for cores in ["1", "3", "9"]:
    find = [PROGRAM, "find", "member-trees", "-m", "8M", "-o", "again"]
    subprocess.run(find, env={**os.environ, "STET_CORES": cores}, check=True)
    with open("again", "rb") as again:
        assert again.read() == answer

# Large trees whose relatives are far apart leave links for the later rounds.
write_links("distant-relatives", member_trees(200_000, generation=200_000))
check("distant-relatives", ["512K", "8M"])

rng = random.Random(1)
size = 30_000
scattered = [rng.getrandbits(64) for _ in range(size)]
shapes = {
    "rising-chain": [(i, i + 1) for i in range(size)],
    "scattered-chain": zip(scattered, scattered[1:]),
    "star-around-the-highest": [(2**64 - 1, entry) for entry in scattered],
    "dense": [(rng.randrange(200), rng.randrange(200)) for _ in range(size)],
    "sparse": [(rng.choice(scattered), rng.choice(scattered)) for _ in range(size // 2)],
}
for name, links in shapes.items():
    write_links(name, links)
    check(name, ["16K", "256K", "2M", "1G"])
