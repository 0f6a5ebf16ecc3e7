#!/usr/bin/env python3
"""Measures the built program's memory, on inputs that are many times its budget (NOTES.md, rule 5)."""
import random
import sys

sys.dont_write_bytecode = True
from helpers.inputs import GOLDEN_MULTIPLIER, make_up, member_trees, write_links
from helpers.measuring import ALLOWANCES, check_memory

make_up("families", 3_000_000)
with open("families") as file:
    lines = file.readlines()
random.Random(1).shuffle(lines)
with open("in-no-order", "w") as file:
    file.writelines(lines[:3_000_000])

write_links("distant-relatives", member_trees(1_500_000, generation=1_500_000))
write_links("one-star", ((2**64 - 1, leaf * GOLDEN_MULTIPLIER % 2**64) for leaf in range(1_500_000)))

for links, budgets in {
    "families": [0.25, 1, 4],
    "in-no-order": [4, 16],
    "distant-relatives": [1, 4, 8],
    "one-star": [1, 4],
}.items():
    for megabytes in budgets:
        for cores in ALLOWANCES:
            check_memory(links, megabytes, cores)

# A budget that's too small for batches.
make_up("few-families", 400_000)
check_memory("few-families", 0.125, cores=1)
