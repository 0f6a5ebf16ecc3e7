#!/usr/bin/env python3
"""Checks `--without` on long inputs, against a copy of each that has had the links taken out."""
import random
import sys
from pathlib import Path

sys.dont_write_bytecode = True
from helpers.inputs import awkward_shapes, member_trees, write_links
from helpers.measuring import check_memory
from helpers.models import chain_answer, check_answers, listed_clusters
from helpers.running import run


def options_for(pairs):
    return " ".join(f"--without {one},{other}" for one, other in pairs)


def taken_out(links, pairs):
    """Every other link keeps its line, and every entry is still there."""
    named = {frozenset(pair) for pair in pairs}
    kept = [(link[0], link[0]) if frozenset(link) in named else link for link in links]
    return kept + [(link[1], link[1]) for link in links if frozenset(link) in named]


def check(name, links, pair_count):
    rng = random.Random(1)
    pairs = [links[0], links[-1][::-1], *rng.sample(links, pair_count)]
    for pair in pairs[2::2]:
        links.insert(rng.randrange(1, len(links)), pair[::-1])

    remaining, without = taken_out(links, pairs), options_for(pairs)
    write_links(name, links)
    write_links("remaining", remaining)
    text = Path(name).read_text()
    reworded = options_for(2 * [pair[::-1] for pair in reversed(pairs)])
    unlinked = options_for((one, 2**64 - 2) for one, _ in pairs)

    budgets = ["64K", "256K", "64M"]
    for budget in budgets:
        find = f"find {name} -m {budget}"
        run(f"{find} -o {budget} {without}")
        answer = Path(budget).read_text()
        assert run(f"find -m {budget} {without}", text=text) == answer, f"{find}: a pipe differs"
        assert run(f"{find} {reworded}", cores=3) == answer, f"{find}: the same pairs differ on three cores"
        assert run(f"{find} {unlinked}") == run(find), f"{find}: pairs that aren't linked changed it"
    check_answers("remaining", budgets)

    clusters = listed_clusters(answer)
    for start, goal in [pairs[0], pairs[2], (pairs[3][0], pairs[4][1])]:
        expected, chain = chain_answer(remaining, start, goal), f"chain {start} {goal}"
        assert expected.startswith("entry") == (clusters[start] == clusters[goal]), f"{name}: find disagrees"
        assert run(f"{chain} {without}", text=text) == expected, f"{name}: {chain} from a pipe"
        assert run(f"{chain} {name} -m 64K {without}") == expected, f"{name}: {chain} at 64K"


for name, links in awkward_shapes().items():
    check(name, list(links), pair_count=40)
check("member-trees", list(member_trees(60_000)), pair_count=5000)

# Lines that are left out take no more memory than others.
Path("one-link").write_text("12 30\n30,12\n" * 1_000_000)
for command, expected in {
    "find": "entry 12 cluster 12\nentry 30 cluster 30\n",
    "chain 12 30": "no chain joins 12 and 30\n",
}.items():
    for megabytes, cores in [(0.125, 1), (1, 1), (4, 4)]:
        check_memory("one-link", megabytes, cores, f"{command} --without 12,30")
        assert Path("answer").read_text() == expected, f"{command} at {megabytes}M"
