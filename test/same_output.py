#!/usr/bin/env python3
"""Checks that the same input and budget give the same output, byte for byte, however it's run."""
import subprocess
import sys

sys.dont_write_bytecode = True
from helpers.inputs import awkward_shapes, make_up, member_trees, write_links
from helpers.running import PROGRAM, run


def check_same_every_way(path, budget):
    """The answer is the same printed or saved, from a file or a pipe, and on any number of cores."""
    with open(path, "rb") as links:
        printed = subprocess.run([PROGRAM, "find", "-m", budget], input=links.read(), stdout=subprocess.PIPE, check=True)

    for cores in [1, 2, 3, 4, 9]:
        run(f"find {path} -m {budget} -o again", cores)
        with open("again", "rb") as again:
            assert again.read() == printed.stdout, f"{path} at {budget}: {cores} cores differ from a pipe"


# At the smaller budgets, there are more entries than can be sampled and than the bins were meant for.
make_up("families", 1_000_000)
for budget in ["256K", "1M", "64M"]:
    check_same_every_way("families", budget)

write_links("member-trees", member_trees(200_000))
for budget in ["256K", "8M"]:
    check_same_every_way("member-trees", budget)

write_links("distant-relatives", member_trees(200_000, generation=200_000))
check_same_every_way("distant-relatives", "512K")

for name, links in awkward_shapes().items():
    write_links(name, links)
    check_same_every_way(name, "256K")
