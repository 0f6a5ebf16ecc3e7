# clusters

Finds the connected families among more links than memory holds. It lists each entry's cluster, which
is named for its lowest entry number, and the input links that hold each cluster together. It can
also show the shortest chain between two entries, and what either looks like without a disputed link.

    stet build -o tmp/clusters
    tmp/clusters demo

The demo makes up 30 entries, gives itself too little memory for their links, and describes each round.
`-n` makes up more, and `--seed` others.

## Using it
Each line of the input is a link: two entry numbers, with spaces, tabs or a comma between them. Blank
lines and lines that start with `#` are skipped. To include an entry that has no relatives, link it to
itself. Lines end with LF or CR LF. A CR alone, as old Mac programs write, is refused, even in a comment.
One byte-order mark is skipped at the start of any line. Any other is refused, unless it's in a comment.

    $ printf '12 7\n30 41\n7 19\n55 55\n41 30\n' | tmp/clusters find
    entry 7 cluster 7
    entry 12 cluster 7
    entry 19 cluster 7
    entry 30 cluster 30
    entry 41 cluster 30
    entry 55 cluster 55
    link 12 7 cluster 7
    link 7 19 cluster 7
    link 30 41 cluster 30

The entries come first, in order, and then the connecting links, by cluster. For a large input:

    tmp/clusters make-up -n 10000000 > tmp/links
    tmp/clusters find tmp/links --memory 8M --out tmp/answer --temp tmp --verbose

- `--memory` is the budget, from 1K up, and 64M by default. A small budget is exceeded, most at 4M to 8M
  and when relatives are far apart. The allowance is 20 MB, on four cores, for up to 100 million links.
  The excess creeps up with the input, and may be more beyond that. For 14 million links, it's up to about
  5 MB on one core and 11 on four. For 100 million, 7 and 19 have been seen. Below 256K, millions of links
  take a long time.
- `--out` replaces the file only once the whole answer is ready.
- `--temp` is where it sorts, in place of `$TMPDIR` or /tmp. Choose a real disk, since /tmp is kept in
  memory on some systems.

It exits with 1 if a line is bad, and with 2 if an option is wrong or a file can't be used. It also
exits with 2, and writes no answer, if that would go to the input file, as in `find links >> links`.

If standard error is the input file, under any name, and even if `2>` has emptied it, the run writes nothing
anywhere, keeps the old `--out` and exits with 2. A terminal, a pipe, /dev/null or a standard error that
can't be checked stops nothing. A wrong command line is still reported on standard error, so
`find links --bogus 2>> links` does add a line to `links`.

Ctrl-C, SIGTERM or SIGHUP stops a run within about two seconds at any budget, unless it's stuck, and leaves
no temporary file.

These are the times on four cores, with the temporary files in the system's cache. The first load is
those 13.6 million made-up links. The second, from slow/millions.py, has each member's tree in its own
block of 12-digit numbers, and most of the trees end up in one cluster.

| `--memory` | Made-up links | Peak memory | Members' trees | Peak memory |
|-|-:|-:|-:|-:|
| 1M | 1.7 s | 7 MB | 2.1 s | 6 MB |
| 8M | 0.7 s | 11 MB | 1.1 s | 14 MB |
| 64M | 0.7 s | 12 MB | 1.1 s | 14 MB |

It's fastest when each tree's links are listed near each other, in a file. The made-up links take about
1.5 s from a pipe, and 8 to 12 s if the lines are in no order.

## Pooling members' files
`cat a b` is only safe if `a` ends with a line ending. If it ends in a comment that has none, `b`'s first
link becomes part of that comment, and is lost with no warning. This ends each file's last line:

    awk 1 a b > links

## The chain between two entries
One wrong match merges two families. `chain FROM TO [FILE]` shows where to look for it: a chain with the
fewest links from FROM to TO, and each link's line. It may use any input link, either way round.

    $ printf '12 7\n30 41\n7 19\n' | tmp/clusters chain 19 12
    entry 19
    link 7 19 line 3
    entry 7
    link 12 7 line 1
    entry 12

- A link is printed in its line's order, and comments and blank lines count as lines. If several lines
  link the same two entries, the earliest is shown.
- Of several shortest chains, it shows the one whose entry is lower where they first differ, starting from
  FROM. So reordering the input never changes the chain's entries, though swapping FROM and TO may.
- If FROM and TO are the same, the answer is one `entry` line. If nothing joins them, it's
  `no chain joins 12 and 30`, and the exit code is still 0.
- An entry that's in no link exits with 2, gives no answer and keeps the old `--out`.

Its input, options, allowance and other exit codes are as for `find`, and it always reads the whole input.
These are its times for ten million links in no order, from slow/long_chains.py, on four cores:

| Shape | Links in the chain | At 64M | Peak memory | At 1M | Peak memory |
|-|-:|-:|-:|-:|-:|
| Linked at random | 13 | 3 s | 37 MB | 7 s | 5 MB |
| All linked to one entry | 2 | 2 s | 37 MB | 6 s | 5 MB |
| Ten long strands | 1,000,000 | 16 s | 28 MB | 22 s | 6 MB |
| One chain | 10,000,000 | 21 s | 29 MB | 23 s | 5 MB |

The temporary files were in the system's cache. Allow about 160 bytes a link for them. A long chain reads
them out of order, so expect it to be much slower if they don't fit there.

## Leaving out a disputed link
`--without A,B` has `find` or `chain` leave out every line that links entries A and B, either way round.
Such a line joins nothing and is never shown, though other links may still join the two.

    $ printf '12 7\n30 12\n' | tmp/clusters find --without 12,30
    entry 7 cluster 7
    entry 12 cluster 7
    entry 30 cluster 30
    link 12 7 cluster 7

- An entry whose links are all left out is still in the input, as 30 is here. `find` lists it as a cluster
  of its own, and `chain` says that no chain joins it to another.
- `chain` shows the shortest chain among the links that remain. Lines keep their numbers.
- Give the option once for each pair, in any order. A repeat, or a pair that no line links, changes nothing.
- A and B are entry numbers, with one comma and no spaces between them. Anything else exits with 2, shows
  the first bad pair, gives no answer and keeps the old `--out`.

With 48 pairs, the 13.6 million made-up links take about 5% longer. Reading the command line takes up to
1 MB for each thousand pairs, which neither the budget nor the allowance covers.

## If the input changes
If the input is a regular file, named or redirected, and its size or modification time changes between
its opening and the last read, `find` and `chain` exit with 2 and `the input changed while it was being
read`. They give no answer, and keep the old `--out`. A later change stops nothing, and nor does renaming
another file over it. These changes can't be seen, and may give a wrong answer:

- One that keeps both the size and the time. The time may be put back, as by `cp -p` or `touch -r`, or not
  be updated, as by a write through a memory mapping. It also stays the same within one tick of the disk's
  clock, which is a few milliseconds, or 2 s on FAT.
- One that began before the file was opened, if its writer makes no further write until it has been read.
- One that another machine makes on a network disk, until this one hears of it.
- Any change behind a pipe, as in `cat links | clusters find`.
- Any change to a standard input that's partly read already or also open for writing, if /dev/stdin can't
  be followed to its file.

## How it works
src/clusters.stet has the outline of `find`. An input of 4,096 links or more, with a budget of 256K or more,
begins with a round that runs on several cores:

1. The links are read a batch at a time (input and batches). Within a batch, each entry attaches to a
   neighbor, and repeats and the closes of loops are dropped (forest).
2. The batches' entries are sorted on disk (samples, ranges, bins and parts), to find those that are
   in more than one batch (sharing).
3. The other entries are merged into the shared entries and roots above them, and the links that are
   left are relabeled (first_round).

That usually leaves under one link in a hundred. The last two steps are skipped if the batches mostly
share their entries (overlap). What's left goes through rounds that suit any input, and so does all
of a short one. src/rows.stet has the record that they sort.

4. The links are sorted on disk (sorter, tapes and radix), and each entry attaches to its lowest
   neighbor, if that's lower than itself (rounds).
5. One pass follows the attachments to their roots, however long the chains are (roots).
6. The other links are relabeled with their ends' roots, by sorting again. Those within one tree are
   dropped, and so are repeats. Each remembers the input link that it came from (rounds).
7. That repeats until the links fit in memory, where a union-find finishes (finish and union_find).
8. The rounds are unwound, last first, so that each entry learns its root's cluster (rounds and
   first_round). After a round of batches, the cores sort the answer a part at a time, and take turns
   to save it (output, turns and pages).

Every entry but a cluster's lowest joins another exactly once, by one input link. Those are the
connecting links.

`chain` sorts both ends of every link into one file, with an index (neighbors and row_files). It searches
outward from TO a level at a time, sorting each level and adding it to another file. Each entry keeps the
link to its lowest neighbor in the level before, so reading that file backward gives the chain (chains).

As either command reads its input, a link that's left out gives way to a link from each of its entries to
itself (disputes).

## What's proved, and what's only tested
**Neither command's whole answer is proved.** Some steps are, one at a time, and they're listed below. These
gaps apply to all of them:

- Passing data from one step to the next is only tested. That includes writing the temporary files,
  reading them back and merging them.
- A proof says that a step's result is right, and not that the step always finishes.

A "right answer" below is one that keeps rules 1 to 4 of NOTES.md. Entries share a cluster exactly when
links join them, each is listed once, and a cluster is named for its lowest. Its connecting links are real,
hold it together, and are one fewer than its entries. src/answers.stet states that, and the longer proofs
are in src/proofs/.

### Proved
| Step | What's proved | What's only tested |
|-|-|-|
| Reading a line | Two numbers with one space, tab or comma between them are read as those numbers. The quick way of reading lines agrees with the slow way. No line crashes the parser. | Other spacing, comments, refusing other bad lines, and cutting the input into lines for the slow way. |
| A CR alone | A line that has one is never skipped or read as a link. A line is refused for its ending exactly when there's one in its first 65,536 bytes. | That the refusal stops the run, with the right line number. |
| A changing input | The step that reads a regular file fails unless, after each read, it finds the size and time that the file was opened with. | Telling that the input is such a file, looking at the right one, that the failure stops the run, and that an unchanged file is read to its end. |
| `--without` | The step that leaves links out removes just the named ones, either way round. It loses no entry and adds none, and changes nothing if no link is named. | Reading the pairs, that every link goes through this step, and that nothing is shown in place of a link that's left out. |
| One batch of links | `find` gets a right answer for each batch, taken by itself. | Combining the batches' answers. |
| `find`'s finish in memory | It gets a right answer for the relabeled links that are left, provided that their temporary file reads the same twice. | The rounds that attach entries and relabel the links, and unwinding them. |
| Sorting in memory | Both sorts put their records in order, and make none up. The one for rounds drops only repeats, and the one for batches drops nothing. | That the sort for batches keeps ties in order. |
| Finding entries that are in several batches | Each entry is matched to the bin for its range of numbers, and the bins are in order. The quick filter keeps any entry that it's given twice. | The rest of finding them. |
| Packing numbers for the disk | They unpack to the same numbers, if enough bytes were allowed for each. | That enough are allowed, except in the rounds' sorted files, where that's proved. |
| Printing | Each `entry` or `link` line has the right words and digits for the numbers that it's given. | Which lines are printed, and in what order. That includes finding a chain and its line numbers. |
| Cores | Their number changes nothing in the memory plan but how many work at once. The sample that divides entries into bins doesn't depend on how the cores share the same data. | That the answer is the same on any number of cores. |
| The memory plan | `find`'s planned buffers fit the budget, both for the batches and for the other rounds. The two together are at most 6M over it, unless the batches are given up after reading. No merge reads more files, and `chain` keeps no more of its index in memory, than was planned. | The memory that either command really uses. |
| Ctrl-C | Files in the temporary folder are only made inside the function that catches Ctrl-C. | That it does catch the signals, and that no file is then left. |

### Checked on every run
- Each cluster has one fewer link lines than entry lines, by a checksum of the lines as they're made.
  One too few or too many always shows, unless it's the entry that a cluster is named for. A failure ends
  the run with 101, and leaves the old `--out`. It doesn't see an entry that's lost along with its link, a
  cluster that's split in two, or a line that's made and then not written.
- A chain's links lead from FROM to TO, and are as many as the distance that was found. That's checked
  as they're written, and a failure ends the run as above. It doesn't see a shorter chain that was missed.
- When a bin is too large to sort in memory, it's split again. That happens to no record more than 65 times.
- Every index and sum that the compiler couldn't prove safe.

### Only tested
- `find`'s whole answer. It's compared with a plain version on every graph of four entries, and on generated
  graphs and budgets, both with batches and without. That covers what no proof does: shrinking the
  batches to their shared entries, the rounds on disk, and unwinding both. A separate checker in Python
  covers a million links and some awkward shapes in test/large.py.
- `chain`'s whole answer: that there's a chain exactly when the two share a cluster, that it's the shortest
  and lowest, and that its lines are right. It's compared with a plain version on every graph of four
  entries, and on generated graphs and budgets. test/chains.py compares it with another search and with
  `find`, from a file and a pipe, at several budgets and on 1, 2, 3, 4 and 9 cores. It also measures memory,
  on a chain of a million entries and on an entry with a million neighbors.
- Both commands' whole answers with `--without`: that a link that's left out joins nothing and is never
  shown, and that the two agree. They're compared with the plain versions on generated graphs, pairs and
  budgets. test/without.py checks long inputs against copies with the links taken out, from a file and a pipe.
- That `find`'s output is the same byte for byte from a file and a pipe, and on 1, 2, 3, 4 and 9 cores
  (test/same_output.py).
- That a CR alone stops the run at the right line (test/line_endings.py).
- That Ctrl-C, SIGTERM and SIGHUP stop a run and leave no temporary file, at small budgets and large
  (test/signals.py).
- That no answer or message goes to the input file, by `--out`, standard output or standard error, however
  each is given (test/input_is_kept.py).
- That a change to the input stops the run with no answer, however it's given and read, and that a rename or
  a later change doesn't (test/changing_input.py, which needs Linux).
- Real memory, in test/memory.py, which needs GNU time. On millions of links in four shapes, the peak
  may be 5 MB over the budget on one core, and 10 MB on four.
- That a kill, a power cut or a failing disk leaves the old output file or the whole new one, on a
  simulated machine.

slow/millions.py is run by hand. It checks the answers, the memory and one core against four, on 14
million links in three shapes. So is slow/long_chains.py, which checks `chain`'s answers, memory and time,
and slow/stopping.py, which checks that runs on 138 million links stop within two seconds of a signal.
