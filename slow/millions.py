#!/usr/bin/env python3
"""Times the built program on about 14 million links, measures its memory, and checks its answers.

Run it by hand, with the program's full path in PROGRAM. It takes about fifty minutes, and
the check needs about 8 GB of memory. GNU time does the measuring.
"""
import filecmp
import os
import sys
import tempfile

sys.dont_write_bytecode = True
sys.path.append(os.path.join(os.path.dirname(os.path.abspath(__file__)), "..", "test"))
from helpers.inputs import make_up, member_trees, write_links
from helpers.measuring import ALLOWANCES, measure
from helpers.models import check_answers

ENTRIES = 10_000_000


def run(links, megabytes, cores, fixed_megabytes):
    answer = f"answer-{megabytes}-{cores}"
    seconds, peak = measure(links, megabytes, answer, cores)
    print(f"{links}, --memory {megabytes}M, {cores} cores: {seconds} s, and {peak:.0f} MB at the peak", flush=True)
    assert peak <= megabytes + fixed_megabytes
    return answer


def check_on_one_core(links, megabytes, answer):
    on_one_core = run(links, megabytes, 1, fixed_megabytes=ALLOWANCES[1])
    assert filecmp.cmp(answer, on_one_core, shallow=False), "one core and four disagree"
    os.remove(on_one_core)


def check(links, budgets, fixed_megabytes=8):
    answers = [run(links, megabytes, 4, fixed_megabytes) for megabytes in budgets]
    for megabytes, answer in zip(budgets, answers):
        check_on_one_core(links, megabytes, answer)

    check_answers(links, answers)
    print("the answers are right")
    for answer in answers:
        os.remove(answer)


with tempfile.TemporaryDirectory() as folder:
    os.chdir(folder)
    make_up("made-up", ENTRIES)
    check("made-up", [1, 8, 64, 2048])

    write_links("member-trees", member_trees(ENTRIES))
    check("member-trees", [1, 8, 64])

    # These go through both kinds of round, and each core keeps some of the memory that it frees.
    write_links("distant-relatives", member_trees(ENTRIES, generation=ENTRIES))
    check("distant-relatives", [4, 6, 8], fixed_megabytes=ALLOWANCES[4])

    # One core and four once disagreed on this. It's too large for the models.
    make_up("made-up", 4 * ENTRIES)
    check_on_one_core("made-up", 1, run("made-up", 1, 4, fixed_megabytes=8))
