# clusters

Finds the connected families among more links than memory holds. It lists each entry's cluster, which
is named for its lowest entry number, and the input links that hold each cluster together.

    stet build -o tmp/clusters
    tmp/clusters demo

The demo makes up 30 entries, gives itself too little memory for their links, and describes each round.
`-n` makes up more, and `--seed` others.

## Using it
Each line of the input is a link: two entry numbers, with spaces, tabs or a comma between them. Blank
lines and lines that start with `#` are skipped. To include an entry that has no relatives, link it to
itself.

    $ printf '12 7\n30 41\n7 19\n55 55\n41 30\n' | tmp/clusters find
    entry 7 cluster 7
    entry 12 cluster 7
    entry 19 cluster 7
    entry 30 cluster 30
    entry 41 cluster 30
    entry 55 cluster 55
    link 12 7 cluster 7
    link 7 19 cluster 7
    link 30 41 cluster 30

The entries come first, in order, and then the connecting links, by cluster. For a large input:

    tmp/clusters make-up -n 10000000 > tmp/links
    tmp/clusters find tmp/links --memory 8M --out tmp/answer --temp tmp --verbose

- `--memory` is the budget, from 1K up, and 64M by default. The program itself takes a few megabytes
  more. Below about 1M, millions of links take a long time.
- `--out` replaces the file only once the whole answer is ready.
- `--temp` is where it sorts, in place of `$TMPDIR` or /tmp. Choose a real disk, since /tmp is kept in
  memory on some systems.

It exits with 1 if a line isn't a link, and with 2 if an option is wrong or a file can't be used.

Those 13.6 million made-up links took this long on four cores, with the temporary files in the
system's cache:

| `--memory` | Rounds | Time | Peak memory |
|-|-:|-:|-:|
| 1M | 4 | 20 s | 6 MB |
| 8M | 3 | 10 s | 14 MB |
| 64M | 3 | 8 s | 36 MB |
| 2G | 0 | 6 s | 669 MB |

## How it works
src/clusters.stet has the outline, and src/rows.stet the one record that every stage sorts.

1. The links are sorted on disk (sorter, tapes and radix), and each entry attaches to its lowest
   neighbor, if that's lower than itself (rounds).
2. One pass follows the attachments to their roots, however long the chains are (roots).
3. The other links are relabeled with their ends' roots, by sorting again. Those within one tree are
   dropped, and so are repeats. Each remembers the input link that it came from (rounds).
4. That repeats until the links fit in memory, where a union-find finishes (finish).
5. The rounds are unwound, last first, so that each entry learns its root's cluster (rounds).

Every entry but a cluster's lowest joins another exactly once, by one input link. Those are the
connecting links.

## What's proved, and what's only tested
Proved:
- For any budget, the planned buffers add up to no more than it, and no merge has more runs than it
  was planned for. That the code holds only those buffers isn't proved. Its memory is measured by
  slow/millions.py, which is run by hand.
- No line of input makes the parser panic. That it reads the right numbers is only tested.
- Two small helpers are right: the comparison of rows, and the one that puts a link's higher end first.

Only tested:
- The answer itself: the clusters, their names, and that the connecting links are real, hold each
  cluster together and are one fewer than its entries. It's compared with a plain version on every
  graph of four entries, and on generated graphs and budgets. A separate checker in Python covers a
  million links and some awkward shapes in test/large.py, and 13.6 million in slow/millions.py.
- Sorting, in memory and on disk, and finding roots, each against a plain version.
- That a kill, a power cut or a failing disk leaves the old output file or the whole new one, on a
  simulated machine.

Checked as it runs: every index and sum that the compiler couldn't prove safe.
