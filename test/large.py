#!/usr/bin/env python3
"""Runs the built program on over a million made-up links, and on awkward shapes of graph."""
import os
import random
import subprocess
import sys

sys.dont_write_bytecode = True
from checker import PROGRAM, check_answers, make_up, member_trees, write_links


def check(path, budgets):
    os.mkdir("scratch")
    for budget in budgets:
        subprocess.run([PROGRAM, "find", path, "-m", budget, "-o", budget, "--temp", "scratch"], check=True)

    os.rmdir("scratch")  # This fails if a temporary file was left behind.
    check_answers(path, budgets)


def check_same_every_way(path, budget):
    """The answer is the same printed or saved, from a file or a pipe, and on any number of cores."""
    with open(path, "rb") as links:
        printed = subprocess.run([PROGRAM, "find", "-m", budget], input=links.read(), stdout=subprocess.PIPE, check=True)

    for cores in ["1", "2", "3", "4", "9"]:
        find = [PROGRAM, "find", path, "-m", budget, "-o", "again"]
        subprocess.run(find, env={**os.environ, "STET_CORES": cores}, check=True)
        with open("again", "rb") as again:
            assert again.read() == printed.stdout, f"{path} at {budget}: {cores} cores differ from a pipe"


# At the smaller budgets, there are more entries than can be sampled and than the bins were meant for.
make_up("families", 1_000_000)
check("families", ["1M", "64M"])
for budget in ["256K", "1M", "64M"]:
    check_same_every_way("families", budget)

write_links("member-trees", member_trees(200_000))
check("member-trees", ["256K", "8M"])
for budget in ["256K", "8M"]:
    check_same_every_way("member-trees", budget)

# Large trees whose relatives are far apart leave links for the later rounds.
write_links("distant-relatives", member_trees(200_000, generation=200_000))
check("distant-relatives", ["512K", "8M"])
check_same_every_way("distant-relatives", "512K")

rng = random.Random(1)
size = 30_000
scattered = [rng.getrandbits(64) for _ in range(size)]
shapes = {
    "rising-chain": [(i, i + 1) for i in range(size)],
    "scattered-chain": zip(scattered, scattered[1:]),
    "star-around-the-highest": [(2**64 - 1, entry) for entry in scattered],
    "dense": [(rng.randrange(200), rng.randrange(200)) for _ in range(size)],
    "sparse": [(rng.choice(scattered), rng.choice(scattered)) for _ in range(size // 2)],
}
for name, links in shapes.items():
    write_links(name, links)
    check(name, ["16K", "256K", "2M", "1G"])
    check_same_every_way(name, "256K")
