# clusters

Finds the connected families among more links than memory holds. It lists each entry's cluster, which
is named for its lowest entry number, and the input links that hold each cluster together.

    stet build -o tmp/clusters
    tmp/clusters demo

The demo makes up 30 entries, gives itself too little memory for their links, and describes each round.
`-n` makes up more, and `--seed` others.

## Using it
Each line of the input is a link: two entry numbers, with spaces, tabs or a comma between them. Blank
lines and lines that start with `#` are skipped. To include an entry that has no relatives, link it to
itself.

    $ printf '12 7\n30 41\n7 19\n55 55\n41 30\n' | tmp/clusters find
    entry 7 cluster 7
    entry 12 cluster 7
    entry 19 cluster 7
    entry 30 cluster 30
    entry 41 cluster 30
    entry 55 cluster 55
    link 12 7 cluster 7
    link 7 19 cluster 7
    link 30 41 cluster 30

The entries come first, in order, and then the connecting links, by cluster. For a large input:

    tmp/clusters make-up -n 10000000 > tmp/links
    tmp/clusters find tmp/links --memory 8M --out tmp/answer --temp tmp --verbose

- `--memory` is the budget, from 1K up, and 64M by default. The program itself takes a few megabytes
  more, and has been seen to take 10 more. Below 256K, millions of links take a long time.
- `--out` replaces the file only once the whole answer is ready.
- `--temp` is where it sorts, in place of `$TMPDIR` or /tmp. Choose a real disk, since /tmp is kept in
  memory on some systems.

It exits with 1 if a line isn't a link, and with 2 if an option is wrong or a file can't be used.

These are the times on four cores, with the temporary files in the system's cache. The first load is
those 13.6 million made-up links. The second, from slow/millions.py, has each member's tree in its own
block of 12-digit numbers, and most of the trees end up in one cluster.

| `--memory` | Made-up links | Peak memory | Members' trees | Peak memory |
|-|-:|-:|-:|-:|
| 1M | 1.7 s | 7 MB | 2.1 s | 6 MB |
| 8M | 0.7 s | 11 MB | 1.1 s | 14 MB |
| 64M | 0.7 s | 12 MB | 1.1 s | 14 MB |

It's fastest when each tree's links are listed near each other, in a file. The made-up links take about
1.5 s from a pipe, and 8 to 12 s if the lines are in no order.

## How it works
src/clusters.stet has the outline. An input of 4,096 links or more, with a budget of 256K or more,
begins with a round that runs on several cores:

1. The links are read a batch at a time (input and batches). Within a batch, each entry attaches to a
   neighbor, and repeats and the closes of loops are dropped (forest).
2. The batches' entries are sorted on disk (bins, ranges and parts), to find those that are in more
   than one batch (sharing).
3. The other entries are merged into the shared entries and roots above them, and the links that are
   left are relabeled (first_round).

That usually leaves under one link in a hundred. The last two steps are skipped if the batches mostly
share their entries (overlap). What's left goes through rounds that suit any input, and so does all
of a short one. src/rows.stet has the record that they sort.

4. The links are sorted on disk (sorter, tapes and radix), and each entry attaches to its lowest
   neighbor, if that's lower than itself (rounds).
5. One pass follows the attachments to their roots, however long the chains are (roots).
6. The other links are relabeled with their ends' roots, by sorting again. Those within one tree are
   dropped, and so are repeats. Each remembers the input link that it came from (rounds).
7. That repeats until the links fit in memory, where a union-find finishes (finish).
8. The rounds are unwound, last first, so that each entry learns its root's cluster (rounds and
   first_round). After a round of batches, the cores sort the answer a part at a time, and take turns
   to save it (output, turns and pages).

Every entry but a cluster's lowest joins another exactly once, by one input link. Those are the
connecting links.

## What's proved, and what's only tested
Proved:
- For any budget, the buffers that are planned for the round of batches add up to no more than it, and
  so do those for the other rounds. The two together are at most 6M over it. No merge has more runs
  than it was planned for. That the code holds only those buffers isn't proved. Its memory is measured
  by slow/millions.py, which is run by hand.
- The number of cores changes nothing in that plan but how many work at once. That it changes nothing
  in the answer is only tested.
- No line of input makes the parser panic, short of 2^56 lines, and no number makes the code that
  prints its digits panic. That they read and print the right numbers is only tested.
- Two small helpers are right: the comparison of rows, and the one that puts a link's higher end first.

Only tested:
- The answer itself: the clusters, their names, and that the connecting links are real, hold each
  cluster together and are one fewer than its entries. It's compared with a plain version on every
  graph of four entries, and on generated graphs and budgets, both with batches and without. A separate
  checker in Python covers a million links and some awkward shapes in test/large.py, and both of the
  loads above in slow/millions.py.
- Parsing, sorting in memory and on disk, joining a batch, finding shared entries and finding roots,
  each against a plain version.
- That a kill, a power cut or a failing disk leaves the old output file or the whole new one, on a
  simulated machine.

Checked as it runs: every index and sum that the compiler couldn't prove safe.
