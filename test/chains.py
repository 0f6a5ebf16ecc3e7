#!/usr/bin/env python3
"""Checks the built program's chains against another search and against `find`, and measures its memory."""
import os
import random
import sys
from pathlib import Path

sys.dont_write_bytecode = True
from helpers.inputs import awkward_shapes, member_trees, scatter, shuffled, write_links
from helpers.measuring import check_memory
from helpers.models import chain_answer, listed_clusters
from helpers.running import run


def check(name, links):
    write_links(name, links)
    clusters = listed_clusters(run(f"find {name} --temp scratch"))
    first, last, any_other = links[0][0], links[-1][1], random.Random(1).choice(links)[1]
    for start, goal in [(first, last), (last, first), (any_other, last)]:
        expected, chain = chain_answer(links, start, goal), f"chain {start} {goal} --temp scratch"
        assert expected.startswith("entry") == (clusters[start] == clusters[goal]), f"{name}: find disagrees"
        assert run(chain, text=Path(name).read_text()) == expected, f"{name}: {chain} from a pipe"
        for budget, cores in [("32K", 1), ("256K", 3), ("4M", 9), ("1G", 2)]:
            assert run(f"{chain} {name} -m {budget}", cores) == expected, f"{name}: {chain} at {budget}"


def grid(side):
    """Most of its entries are joined by very many shortest chains, and every link comes twice."""
    across = [(entry, entry + 1) for entry in range(side * side) if (entry + 1) % side]
    down = [(entry, entry + side) for entry in range(side * side - side)]
    return shuffled(2 * (across + down))


os.mkdir("scratch")
for name, links in {**awkward_shapes(), "grid": grid(150), "member-trees": member_trees(100_000)}.items():
    check(name, list(links))
os.rmdir("scratch")  # This fails if a temporary file was left behind.

# Neither this chain nor this entry's neighbors fit in the budget.
SIZE = 1_000_000
for name, pairs in {
    "one-chain": ((entry, entry + 1) for entry in range(1, SIZE)),
    "one-star": ((0, leaf) for leaf in range(1, SIZE + 1)),
}.items():
    links = shuffled(pairs)
    write_links(name, links)
    expected = chain_answer(links, scatter(1), scatter(SIZE))
    for megabytes, cores in [(0.25, 1), (4, 1), (4, 4), (16, 4)]:
        check_memory(name, megabytes, cores, f"chain {scatter(1)} {scatter(SIZE)}")
        assert Path("answer").read_text() == expected, f"{name} at {megabytes}M"
