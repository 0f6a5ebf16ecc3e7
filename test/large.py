#!/usr/bin/env python3
"""Runs the built program on over a million made-up links, and on awkward shapes of graph."""
import os
import subprocess
import sys

sys.dont_write_bytecode = True
from helpers.inputs import awkward_shapes, make_up, member_trees, write_links
from helpers.models import check_answers
from helpers.running import PROGRAM


def check(path, budgets):
    os.mkdir("scratch")
    for budget in budgets:
        subprocess.run([PROGRAM, "find", path, "-m", budget, "-o", budget, "--temp", "scratch"], check=True)

    os.rmdir("scratch")  # This fails if a temporary file was left behind.
    check_answers(path, budgets)


make_up("families", 750_000)
check("families", ["1M", "64M"])

write_links("member-trees", member_trees(200_000))
check("member-trees", ["256K", "8M"])

# Large trees whose relatives are far apart leave links for the later rounds.
write_links("distant-relatives", member_trees(200_000, generation=200_000))
check("distant-relatives", ["512K", "8M"])

for name, links in awkward_shapes().items():
    write_links(name, links)
    check(name, ["16K", "256K", "2M", "1G"])
