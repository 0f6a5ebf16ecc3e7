"""Checks the built program's answers against NOTES.md's rules, for inputs too large for the plain version."""
import collections
import os
import random
import subprocess

PROGRAM = os.environ["PROGRAM"]


def make_up(path, entries):
    with open(path, "w") as file:
        subprocess.run([PROGRAM, "make-up", "-n", str(entries)], stdout=file, check=True)


def write_links(path, links):
    with open(path, "w") as file:
        file.writelines(f"{first} {second}\n" for first, second in links)


def measure(links, megabytes, answer, cores, command="find"):
    """Runs the command with this budget, and returns the seconds and the peak megabytes that GNU time saw."""
    run = [PROGRAM, *command.split(), links, "-m", f"{int(megabytes * 1024)}K", "-o", answer]
    environment = {**os.environ, "STET_CORES": str(cores)}
    timed = subprocess.run(["time", "-f", "%e %M", *run], env=environment, stderr=subprocess.PIPE, text=True)
    assert timed.returncode == 0, f"{links} at {megabytes}M: {timed.stderr}"
    seconds, kilobytes = timed.stderr.split()
    return float(seconds), int(kilobytes) / 1024


def member_trees(entries, generation=40):
    """Yields the links of trees that each have their own block of 12-digit numbers.

    A person's relatives are at most `generation` places back. About 3 links in 10 are a repeat or
    close a loop, and 1 entry in 300 is matched to another tree.
    """
    rng = random.Random(1)
    sizes, left = [], entries
    while left:
        sizes.append(min(left, int(60 * rng.paretovariate(1.1)), entries // 8))
        left -= sizes[-1]

    founders = rng.sample(range(10**11, 10**12, 2 * 10**6), len(sizes))
    trees = list(zip(founders, sizes))
    for founder, size in trees:
        for person in range(founder + 1, founder + size):
            earliest = max(founder, person - generation)
            parent = rng.randrange(earliest, person)
            yield parent, person
            chance = rng.random()
            if chance < 0.3:
                yield person, rng.randrange(earliest, person)
            elif chance < 0.4:
                yield person, parent
            elif chance < 0.4 + 1 / 300:
                other_founder, other_size = rng.choice(trees)
                yield person, other_founder + rng.randrange(other_size)


def awkward_shapes():
    rng = random.Random(1)
    size = 30_000
    scattered = [rng.getrandbits(64) for _ in range(size)]
    return {
        "rising-chain": [(i, i + 1) for i in range(size)],
        "scattered-chain": zip(scattered, scattered[1:]),
        "star-around-the-highest": [(2**64 - 1, entry) for entry in scattered],
        "dense": [(rng.randrange(200), rng.randrange(200)) for _ in range(size)],
        "sparse": [(rng.choice(scattered), rng.choice(scattered)) for _ in range(size // 2)],
    }


def clusters_of(links):
    """Names each entry's cluster, by a search from each lowest entry that's still unnamed."""
    neighbors = collections.defaultdict(list)
    for first, second in links:
        neighbors[first].append(second)
        neighbors[second].append(first)

    names = {}
    for name in sorted(neighbors):
        waiting = [name]
        while waiting:
            entry = waiting.pop()
            if entry not in names:
                names[entry] = name
                waiting.extend(neighbors[entry])

    return names


def check_answers(input_path, answer_paths):
    with open(input_path) as file:
        links = {tuple(map(int, line.split())) for line in file}
    names = clusters_of(links)
    expected_entries = sorted(names.items())
    expected_link_counts = collections.Counter(name for entry, name in names.items() if entry != name)

    for path in answer_paths:
        entries, connecting, link_counts = [], [], collections.Counter()
        with open(path) as file:
            for line in file:
                kind, *numbers, word, name = line.split()
                assert kind in ("entry", "link") and word == "cluster", line
                if kind == "entry":
                    entries.append((*map(int, numbers), int(name)))
                else:
                    link = tuple(map(int, numbers))
                    assert link in links and names[link[0]] == int(name), line
                    connecting.append(link)
                    link_counts[int(name)] += 1

        assert entries == expected_entries, f"{path}: wrong entries or names"
        assert link_counts == expected_link_counts, f"{path}: not one fewer links than entries"
        connecting.extend((name, name) for name in set(names.values()))
        assert clusters_of(connecting) == names, f"{path}: the links don't hold the clusters together"


def scatter(number):
    """Gives each number a different entry, from all over the range."""
    mixed = number * 0x9E3779B97F4A7C15 % 2**64
    return (mixed ^ mixed >> 31) * 0xBF58476D1CE4E5B9 % 2**64


def shuffled(pairs):
    """Returns the pairs as links between scattered entries, in no order and either way round."""
    rng = random.Random(1)
    links = [(scatter(one), scatter(other))[:: rng.choice([1, -1])] for one, other in pairs]
    rng.shuffle(links)
    return links


def chain_answer(links, start, goal):
    """What `chain` should print for an input that has only these links.

    Unlike the program, it searches from FROM. Its queue is in the order of the chains that it stands
    for, so the first chain to reach an entry is the lowest.
    """
    lines = collections.defaultdict(dict)
    for line, (first, second) in enumerate(links, 1):
        lines[first].setdefault(second, line)
        lines[second].setdefault(first, line)

    came_from, queue = {start: None}, [start]
    for entry in queue:
        for neighbor in sorted(lines[entry]):
            if neighbor not in came_from:
                came_from[neighbor] = entry
                queue.append(neighbor)

    if goal not in came_from:
        return f"no chain joins {start} and {goal}\n"

    backward, entry = [f"entry {goal}\n"], goal
    while entry != start:
        line = lines[entry][came_from[entry]]
        entry = came_from[entry]
        first, second = links[line - 1]
        backward.append(f"entry {entry}\nlink {first} {second} line {line}\n")

    return "".join(reversed(backward))
