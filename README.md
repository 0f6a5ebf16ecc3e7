# clusters

`clusters` finds the connected families in a list of links between people's entries in family trees. It's
for an association that has pooled its members' trees, and has more links than memory holds, so it sorts
them on disk. It can also show the shortest chain of links between two entries, and what either answer
would be without a disputed link.

## Finding the families
Build the program, write some links to a file, and run `find` on it:

    $ stet build -o tmp/clusters
    $ printf '12 7\n30 41\n7 19\n55 55\n41 30\n' > tmp/links
    $ tmp/clusters find tmp/links
    entry 7 cluster 7
    entry 12 cluster 7
    entry 19 cluster 7
    entry 30 cluster 30
    entry 41 cluster 30
    entry 55 cluster 55
    link 12 7 cluster 7
    link 7 19 cluster 7
    link 30 41 cluster 30

The answer lists every entry in order with its cluster, which is named for its lowest entry number. Then it
lists the input links that hold each cluster together, by cluster.

Each line of the input has two entry numbers, with spaces, tabs or a comma between them. Blank lines and
lines that start with `#` are skipped. To include an entry that has no relatives, link it to itself. If you
name no file, it reads standard input.

- `--memory 8M` sets the memory budget, which is 64M by default and at least 1K.
- `--out FILE` saves the answer, and only replaces the file once the whole answer is ready.
- `--temp FOLDER` says where to sort, in place of `$TMPDIR` or /tmp. Choose a real disk, since some systems
  keep /tmp in memory.
- `--verbose` describes the work.

It exits with 1 if a line is bad, and with 2 if an option is wrong or a file can't be used.

To watch it work, run `tmp/clusters demo`, which makes up 30 entries and describes each round. `-n` makes up
more, and `--seed` others. `tmp/clusters make-up -n 10000000` prints 13.6 million links to try it on.

## Checking a doubtful match
One wrong match merges two families. `chain FROM TO [FILE]` shows where to look for it, by printing a chain
with the fewest links and the line of each. It reads the whole input, and has `find`'s options and
exit codes.

    $ tmp/clusters chain 19 12 tmp/links
    entry 19
    link 7 19 line 3
    entry 7
    link 12 7 line 1
    entry 12

`--without A,B` has either command leave out every line that links A and B, either way round. Give it once
for each pair. Both entries stay in the input, and other links may still join them.

    $ tmp/clusters chain 19 12 tmp/links --without 7,12
    no chain joins 19 and 12

## What's proved, and what's only tested
**Neither command's whole answer is proved.** The answers are tested against simpler programs, and some of
the steps are proved, one at a time. Passing data from one step to the next is only tested, and that includes
writing, reading and merging the temporary files. No proof says that a step always finishes.

### Proved
A right answer here is one that keeps rules 1 to 4 of NOTES.md, which src/answers.stet states for the prover.

- **Clusters.** `find` gets a right answer for each batch of links, taken by itself. So does its finish in
  memory for the links that are left, if their temporary file reads the same twice. Combining the batches,
  and the rounds that shrink the graph and unwind it, are only tested.
- **Reading a line.** Two numbers with one space, tab or comma between them are read as those numbers. The
  quick way of reading agrees with the slow way, and no line crashes the parser. Other spacing, comments,
  refusing other bad lines and cutting the input into lines for the slow way are only tested.
- **A CR alone.** A line that has one is never skipped or read as a link. It's refused for its ending exactly
  when there's one in its first 65,536 bytes. That this stops the run at the right line is only tested.
- **A changing input.** The step that reads a regular file fails unless, after each read, it finds the size
  and time that the file was opened with. It's only tested that it looks at the right file whenever there is
  one, that its failure stops the run, and that an unchanged file is read to its end.
- **`--without`.** The step that leaves links out removes just the named ones, either way round. It loses no
  entry and adds none, and changes nothing if no link is named. It's only tested that the pairs are read
  rightly, that every link goes through this step, and that nothing is shown in such a link's place.
- **Sorting in memory.** Both sorts put their records in order, and make none up. The one for rounds drops
  only repeats, and the one for batches drops nothing. That the latter keeps ties in order is only tested.
- **Entries that are in several batches.** Each goes to the bin for its range of numbers, the bins are in
  order, and the quick filter keeps any entry that it's given twice. The rest of finding them is only tested.
- **Packing for the disk.** Numbers unpack as they were, if enough bytes were allowed for each. That enough
  are allowed is proved for the rounds' sorted files, and only tested for the others.
- **Printing.** Each `entry` or `link` line has the right words and digits for its numbers. Which lines are
  printed, and in what order, is only tested.
- **Cores.** Their number changes nothing in the memory plan but how many work at once, and the sample that
  divides entries into bins doesn't depend on how they share the data.
- **The memory plan.** `find`'s planned buffers fit the budget, both for the batches and for the other rounds.
  Together they're at most 6M over it, unless the batches are given up after reading. No merge reads more
  files, and `chain` keeps no more of its index in memory, than was planned. Real memory use is only tested.
- **Ctrl-C.** Files in the temporary folder are only made inside the function that catches it. That it does
  catch the signals, and that no file is then left, is only tested.

### Checked on every run
If one of these checks fails, the run exits with 101 and keeps the old `--out`.

- A checksum shows whether each cluster has one fewer link lines than entry lines. It catches any one line
  too few or too many, except for the entry that a cluster is named for. It misses an entry that's lost along
  with its link, a cluster that's split in two, and a line that's made but not written.
- A chain's links have to lead from FROM to TO, and be as many as the distance that was found. That doesn't
  show that no shorter chain was missed.
- No record is dealt into smaller bins more than 65 times, and every index and sum that the compiler couldn't
  prove safe is checked.

### Only tested
`stet test --scripts` runs the tests in src/ and the scripts in test/, which need Linux and GNU time.

- Both commands' whole answers are compared with plain versions, on every graph of four entries and on
  generated graphs, budgets and `--without` pairs. Separate models in Python check about a million links.
- The answers are compared from a file and a pipe, and on 1, 2, 3, 4 and 9 cores.
- On millions of links, memory may peak at 5 MB over the budget on one core, and 10 MB on four.
- On a simulated machine, a kill, a power cut or a failing disk leaves the old `--out` or the whole new one.
- Scripts try signals, line endings, an input that changes, and every way of sending output to the input.

The scripts in slow/ are run by hand. They check `find` on 14 million links, `chain` on 10 million, and
stopping on 138 million.

## Limits
**Memory.** A small budget is exceeded, most at 4M to 8M and when relatives are far apart. The allowance is
20 MB, on four cores, for up to 100 million links, and the excess may be more beyond that. It has reached 5 MB
on one core and 11 on four for 14 million links, and 7 and 19 for 100 million. `--without` pairs take up to
1 MB a thousand on top.

**Time.** Below 256K, millions of links take a long time, and the smallest budgets are slow well short of
that. A run on 100,000 links took 53 s at 1K, and 3 s at 16K. These times are for four cores, with the temporary
files in the system's cache:

| Command and input | At 64M | Peak memory | At 1M | Peak memory |
|-|-:|-:|-:|-:|
| `find`, 13.6 million made-up links | 0.7 s | 12 MB | 1.7 s | 7 MB |
| `find`, as many in members' trees with 12-digit numbers | 1.1 s | 14 MB | 2.1 s | 6 MB |
| `chain` of 13, among 10 million links at random | 3 s | 37 MB | 7 s | 5 MB |
| `chain` of 2, among 10 million links to one entry | 2 s | 37 MB | 6 s | 5 MB |
| `chain` of a million, among ten such strands | 16 s | 28 MB | 22 s | 6 MB |
| `chain` of 10 million | 21 s | 29 MB | 23 s | 5 MB |

`find` is fastest when each tree's links are near each other in a file. The made-up links take about 1.5 s
from a pipe, 8 to 12 s in no order, and 5% longer with 48 `--without` pairs.

**Disk.** Allow about 160 bytes a link for `chain`'s temporary files. A long chain reads them out of order,
so it's much slower if they don't fit in the system's cache.

**Stopping.** Ctrl-C, SIGTERM or SIGHUP stops a run within about two seconds, unless it's stuck, and leaves no
temporary file. Stopping includes the system's time to free the run's files, which can make it longer. At the
end of a 6 GB save, stops took 2.0 to 3.2 s and left nothing, on a disk where `rm` of that answer took 1.8 s.
That's accepted, though it fails slow/stopping.py on such a disk.

## Rare cases
NOTES.md has the finer rules.

### Input that can be misread
- The command can't see behind a pipe. `cat links | clusters find -o links` replaces the links, and a writer
  that dies can give the answer for a part of them.
- An input that's cut within its last number is accepted, and `12,345` is a link between 12 and 345.
- Lines end with LF or CR LF, and a CR alone is refused, even in a comment. A link after U+2028 or U+0085 in a
  comment is part of the comment.
- Pool files with `awk 1 a b > links`. With `cat a b`, `b`'s first link is lost if `a` ends in a comment that
  has no line ending.
- One byte-order mark is skipped at the start of any line. Any other is refused, unless it's in a comment.

### Output that would go into the input
A run exits with 2 if its answer would go to the input file, as in `find links >> links`. If standard error is
that file, it does so in silence and writes nothing. A wrong command line is still reported there, so
`find links --bogus 2>> links` does add a line to `links`.

### An input that changes
If an input file's size or modification time changes between its opening and the last read, the run exits
with 2, gives no answer and keeps the old `--out`. A later change stops nothing, and nor does renaming another
file over it. A change can go unseen, and give a wrong answer, in these cases:

- It keeps both the size and the time, as after `cp -p`, `touch -r` or a write through a memory mapping, or
  within one tick of the disk's clock. That's a few milliseconds, or 2 s on FAT.
- It began before the file was opened, and its writer then pauses until the file has been read.
- Another machine makes it on a network disk, and this one hasn't heard yet.
- It's behind a pipe, or the file is a standard input that's partly read or also open for writing, and
  /dev/stdin can't be followed to it.

### Chains and pairs
- A chain may use a link either way round, and prints it as its line has it. Of several such lines it names
  the earliest, counting comments, blank lines and lines that are left out.
- Of several shortest chains, it shows the one whose entry is lower where they first differ, starting from
  FROM. So reordering the input never changes a chain's entries, though swapping FROM and TO may.
- If FROM and TO are the same, the answer is one `entry` line. If nothing joins them, the exit code is still 0.
  An entry that's in no link exits with 2, gives no answer and keeps the old `--out`.
- An entry whose links are all left out is a cluster of its own. The pairs' order doesn't matter, and a repeat
  or a pair that no line links changes nothing.
- A pair has one comma and no spaces. Anything else exits with 2, shows the first bad pair and keeps the old
  `--out`.

## How it works
The names in brackets are modules in src/. A run starts from the command line (main), finds its answer (jobs)
and sends it out (delivery and output). src/stopping.stet explains why a signal leaves no file.

`find` (clusters) begins with a round on several cores, if it has at least 4,096 links and 256K. That counts
as one of SPEC.md's rounds, though it only sorts the links' ends on disk.

1. The links are read a batch at a time (input, disputes and batches). Within a batch, each entry attaches to
   a neighbor, and repeats and loops are dropped (forest).
2. The batches' entries are sorted on disk (bins), to find those that are in several (sharing).
3. The other entries are merged into those and the roots, and the remaining links are relabeled (first_round).

That usually leaves under one link in a hundred. Steps 2 and 3 are skipped if the batches mostly share their
entries (overlap). What's left, or all of a short input, goes through rounds that suit any graph (rounds).

4. The links are sorted on disk (sorter), and each entry attaches to its lowest neighbor, if that's lower.
5. The attachments are followed to their roots (roots), and the other links are relabeled by sorting again.
6. That repeats until the links fit in memory, where a union-find finishes (finish).
7. The rounds are unwound, last first, so that each entry learns its cluster. After a round of batches, the
   cores take turns to save the answer (turns and syncing).

Every entry but a cluster's lowest joins another exactly once, by one input link, and those are the connecting
links.

`chain` sorts both ends of every link into one indexed file (neighbors), and searches outward from TO a level
at a time (chains).
