"""Says what the right answers are, for inputs too large for src/plain.tests. It never runs the program."""
import collections


def clusters_of(links):
    """Names each entry's cluster, by a search from each lowest entry that's still unnamed."""
    neighbors = collections.defaultdict(list)
    for first, second in links:
        neighbors[first].append(second)
        neighbors[second].append(first)

    names = {}
    for name in sorted(neighbors):
        waiting = [name]
        while waiting:
            entry = waiting.pop()
            if entry not in names:
                names[entry] = name
                waiting.extend(neighbors[entry])

    return names


def check_answers(input_path, answer_paths):
    """Checks answers of `find` against rules 1 to 4 of NOTES.md."""
    with open(input_path) as file:
        links = {tuple(map(int, line.split())) for line in file}
    names = clusters_of(links)
    expected_entries = sorted(names.items())
    expected_link_counts = collections.Counter(name for entry, name in names.items() if entry != name)

    for path in answer_paths:
        entries, connecting, link_counts = [], [], collections.Counter()
        with open(path) as file:
            for line in file:
                kind, *numbers, word, name = line.split()
                assert kind in ("entry", "link") and word == "cluster", line
                if kind == "entry":
                    entries.append((*map(int, numbers), int(name)))
                else:
                    link = tuple(map(int, numbers))
                    assert link in links and names[link[0]] == int(name), line
                    connecting.append(link)
                    link_counts[int(name)] += 1

        assert entries == expected_entries, f"{path}: wrong entries or names"
        assert link_counts == expected_link_counts, f"{path}: not one fewer links than entries"
        connecting.extend((name, name) for name in set(names.values()))
        assert clusters_of(connecting) == names, f"{path}: the links don't hold the clusters together"


def listed_clusters(answer):
    """Reads each entry's cluster from an answer of `find`."""
    return {int(words[1]): int(words[3]) for words in map(str.split, answer.splitlines()) if words[0] == "entry"}


def chain_answer(links, start, goal):
    """What `chain` should print for an input that has only these links.

    Unlike the program, it searches from FROM. Its queue is in the order of the chains that it stands
    for, so the first chain to reach an entry is the lowest.
    """
    lines = collections.defaultdict(dict)
    for line, (first, second) in enumerate(links, 1):
        lines[first].setdefault(second, line)
        lines[second].setdefault(first, line)

    came_from, queue = {start: None}, [start]
    for entry in queue:
        for neighbor in sorted(lines[entry]):
            if neighbor not in came_from:
                came_from[neighbor] = entry
                queue.append(neighbor)

    if goal not in came_from:
        return f"no chain joins {start} and {goal}\n"

    backward, entry = [f"entry {goal}\n"], goal
    while entry != start:
        line = lines[entry][came_from[entry]]
        entry = came_from[entry]
        first, second = links[line - 1]
        backward.append(f"entry {entry}\nlink {first} {second} line {line}\n")

    return "".join(reversed(backward))
