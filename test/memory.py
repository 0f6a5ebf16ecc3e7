#!/usr/bin/env python3
"""Measures the built program's memory, on inputs that are many times its budget (NOTES.md, rule 5)."""
import random
import sys

sys.dont_write_bytecode = True
from checker import make_up, measure, member_trees, write_links

# How many megabytes it may take beyond the budget, by the number of cores. Each core's allocator keeps
# some of what it frees. One core's peak hardly varies, so a byte that's held for each link shows there.
FIXED_MEGABYTES = {1: 5, 4: 10}

make_up("families", 3_000_000)
with open("families") as file:
    lines = file.readlines()
random.Random(1).shuffle(lines)
with open("in-no-order", "w") as file:
    file.writelines(lines[:3_000_000])

write_links("distant-relatives", member_trees(1_500_000, generation=1_500_000))
write_links("one-star", ((2**64 - 1, leaf * 0x9E3779B97F4A7C15 % 2**64) for leaf in range(1_500_000)))

for links, budgets in {
    "families": [0.25, 1, 4],
    "in-no-order": [4, 16],
    "distant-relatives": [1, 4, 8],
    "one-star": [1, 4],
}.items():
    for megabytes in budgets:
        for cores, fixed in FIXED_MEGABYTES.items():
            _, peak = measure(links, megabytes, "answer", cores)
            assert peak <= megabytes + fixed, f"{links} at {megabytes}M on {cores} cores took {peak:.1f} MB"

# A budget that's too small for batches.
make_up("few-families", 400_000)
_, peak = measure("few-families", 0.125, "answer", cores=1)
assert peak <= 0.125 + FIXED_MEGABYTES[1], f"without batches, it took {peak:.1f} MB"
