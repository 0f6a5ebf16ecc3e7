"""Makes inputs of many shapes, which are the same each time."""
import random
import subprocess

from .running import PROGRAM

# This is 2^64 divided by the golden ratio. Multiplying by it spreads numbers over all 64 bits.
GOLDEN_MULTIPLIER = 0x9E3779B97F4A7C15


def make_up(path, entries):
    with open(path, "w") as file:
        subprocess.run([PROGRAM, "make-up", "-n", str(entries)], stdout=file, check=True)


def write_links(path, links):
    with open(path, "w") as file:
        file.writelines(f"{first} {second}\n" for first, second in links)


def member_trees(entries, generation=40):
    """Yields the links of trees that each have their own block of 12-digit numbers.

    A person's relatives are at most `generation` places back. About 3 links in 10 are a repeat or
    close a loop, and 1 entry in 300 is matched to another tree.
    """
    rng = random.Random(1)
    sizes, left = [], entries
    while left:
        sizes.append(min(left, int(60 * rng.paretovariate(1.1)), entries // 8))
        left -= sizes[-1]

    founders = rng.sample(range(10**11, 10**12, 2 * 10**6), len(sizes))
    trees = list(zip(founders, sizes))
    for founder, size in trees:
        for person in range(founder + 1, founder + size):
            earliest = max(founder, person - generation)
            parent = rng.randrange(earliest, person)
            yield parent, person
            chance = rng.random()
            if chance < 0.3:
                yield person, rng.randrange(earliest, person)
            elif chance < 0.4:
                yield person, parent
            elif chance < 0.4 + 1 / 300:
                other_founder, other_size = rng.choice(trees)
                yield person, other_founder + rng.randrange(other_size)


def awkward_shapes():
    rng = random.Random(1)
    size = 30_000
    scattered = [rng.getrandbits(64) for _ in range(size)]
    return {
        "rising-chain": [(i, i + 1) for i in range(size)],
        "scattered-chain": zip(scattered, scattered[1:]),
        "star-around-the-highest": [(2**64 - 1, entry) for entry in scattered],
        "dense": [(rng.randrange(200), rng.randrange(200)) for _ in range(size)],
        "sparse": [(rng.choice(scattered), rng.choice(scattered)) for _ in range(size // 2)],
    }


def scatter(number):
    """Gives each number a different entry, from all over the range."""
    mixed = number * GOLDEN_MULTIPLIER % 2**64
    return (mixed ^ mixed >> 31) * 0xBF58476D1CE4E5B9 % 2**64


def shuffled(pairs):
    """Returns the pairs as links between scattered entries, in no order and either way round."""
    rng = random.Random(1)
    links = [(scatter(one), scatter(other))[:: rng.choice([1, -1])] for one, other in pairs]
    rng.shuffle(links)
    return links
