"""Checks the built program's answers against SPEC.md, for inputs too large for the plain version."""
import collections
import os
import random
import subprocess

PROGRAM = os.environ["PROGRAM"]


def make_up(path, entries):
    with open(path, "w") as file:
        subprocess.run([PROGRAM, "make-up", "-n", str(entries)], stdout=file, check=True)


def write_links(path, links):
    with open(path, "w") as file:
        file.writelines(f"{first} {second}\n" for first, second in links)


def measure(links, megabytes, answer, cores):
    """Runs `find` with this budget, and returns the seconds and the peak megabytes that GNU time saw."""
    find = [PROGRAM, "find", links, "-m", f"{int(megabytes * 1024)}K", "-o", answer]
    environment = {**os.environ, "STET_CORES": str(cores)}
    timed = subprocess.run(["time", "-f", "%e %M", *find], env=environment, stderr=subprocess.PIPE, text=True)
    assert timed.returncode == 0, f"{links} at {megabytes}M: {timed.stderr}"
    seconds, kilobytes = timed.stderr.split()
    return float(seconds), int(kilobytes) / 1024


def member_trees(entries, generation=40):
    """Yields the links of trees that each have their own block of 12-digit numbers.

    A person's relatives are at most `generation` places back. About 3 links in 10 are a repeat or
    close a loop, and 1 entry in 300 is matched to another tree.
    """
    rng = random.Random(1)
    sizes, left = [], entries
    while left:
        sizes.append(min(left, int(60 * rng.paretovariate(1.1)), entries // 8))
        left -= sizes[-1]

    founders = rng.sample(range(10**11, 10**12, 2 * 10**6), len(sizes))
    trees = list(zip(founders, sizes))
    for founder, size in trees:
        for person in range(founder + 1, founder + size):
            earliest = max(founder, person - generation)
            parent = rng.randrange(earliest, person)
            yield parent, person
            chance = rng.random()
            if chance < 0.3:
                yield person, rng.randrange(earliest, person)
            elif chance < 0.4:
                yield person, parent
            elif chance < 0.4 + 1 / 300:
                other_founder, other_size = rng.choice(trees)
                yield person, other_founder + rng.randrange(other_size)


def awkward_shapes():
    rng = random.Random(1)
    size = 30_000
    scattered = [rng.getrandbits(64) for _ in range(size)]
    return {
        "rising-chain": [(i, i + 1) for i in range(size)],
        "scattered-chain": zip(scattered, scattered[1:]),
        "star-around-the-highest": [(2**64 - 1, entry) for entry in scattered],
        "dense": [(rng.randrange(200), rng.randrange(200)) for _ in range(size)],
        "sparse": [(rng.choice(scattered), rng.choice(scattered)) for _ in range(size // 2)],
    }


def clusters_of(links):
    """Names each entry's cluster, by a search from each lowest entry that's still unnamed."""
    neighbors = collections.defaultdict(list)
    for first, second in links:
        neighbors[first].append(second)
        neighbors[second].append(first)

    names = {}
    for name in sorted(neighbors):
        waiting = [name]
        while waiting:
            entry = waiting.pop()
            if entry not in names:
                names[entry] = name
                waiting.extend(neighbors[entry])

    return names


def check_answers(input_path, answer_paths):
    with open(input_path) as file:
        links = {tuple(map(int, line.split())) for line in file}
    names = clusters_of(links)
    expected_entries = sorted(names.items())
    expected_link_counts = collections.Counter(name for entry, name in names.items() if entry != name)

    for path in answer_paths:
        entries, connecting, link_counts = [], [], collections.Counter()
        with open(path) as file:
            for line in file:
                kind, *numbers, word, name = line.split()
                assert kind in ("entry", "link") and word == "cluster", line
                if kind == "entry":
                    entries.append((*map(int, numbers), int(name)))
                else:
                    link = tuple(map(int, numbers))
                    assert link in links and names[link[0]] == int(name), line
                    connecting.append(link)
                    link_counts[int(name)] += 1

        assert entries == expected_entries, f"{path}: wrong entries or names"
        assert link_counts == expected_link_counts, f"{path}: not one fewer links than entries"
        connecting.extend((name, name) for name in set(names.values()))
        assert clusters_of(connecting) == names, f"{path}: the links don't hold the clusters together"
