# Notes

## Open questions
None.

## Rules that must always hold
In rules 1, 4 and 10, the links are those that `--without` hasn't left out.

1. Two entries share a cluster exactly when a chain of links joins them.
2. `find` lists every entry in the input once, even if all its links are left out, and no other.
3. A cluster is named for its lowest entry number, whatever the budget.
4. A cluster's connecting links are real input links, they hold it together, and there's one fewer
   of them than it has entries.
5. More links never need more memory: the command keeps to its budget, apart from an allowance. That's
   20 MB, on four cores, for up to 100 million links. It holds for `chain` even when the chain, or one
   entry's neighbors, wouldn't fit. It doesn't cover the command line: `--without` pairs may take 1 MB a
   thousand beyond it, and there's no limit on their number.
6. A run that fails says so, and never damages the input or leaves half an answer in the output file.
7. A run that exits with 0 has left out no link but those that `--without` names, whether the lines end
   with LF, CR LF or CR.
8. Given a valid command line, neither an answer nor a message is written into the file that's being read.
9. Given the same pairs, `chain` shows a chain exactly when `find` puts the two entries in one cluster.
10. Each link that `chain` shows is on the line that it names, and no chain between the two is shorter.
11. `chain`'s answer is the same at any budget, on any number of cores, from a file or a pipe.
12. A link that's left out joins nothing and is never shown, at any budget.
13. A run that sees its input change while reading it gives no answer.
14. Ctrl-C leaves no temporary file, whatever the budget.

## Other rules
- An entry number is a whole number with no letters, from 0 to 18,446,744,073,709,551,615. Leading zeros
  are ignored, and not printed. That goes for `chain`'s FROM and TO too, which take no sign or spaces.
- A long input's first round attaches entries a batch at a time, and sorts only the links' ends on disk.
  That counts as SPEC.md's method.
- Where links form a loop, another budget or another order of the lines may choose other connecting links.
- A connecting link is printed with its two entries in the order that the input had them.
- A cluster's connecting links come in no particular order.
- The same input and budget give the same output, on any number of cores, from a file or a pipe.
- From a budget of 256K it uses at most four cores, and from 28M at most eight.
- The first bad line stops the run, with its number and no answer. A line with one number is bad, and
  so is one of more than 64 KiB with its ending, even if it's a comment.
- A line ends at LF or CR LF, and lines are counted by their LFs. One that has a CR with no LF straight
  after it is bad, even if it's a comment or otherwise blank, or the CR is the input's last byte. That's
  reported ahead of anything else that's wrong with the line, if the CR is among its first 65,536 bytes.
  A byte-order mark counts toward those, as it does toward the line's 64 KiB.
- A form feed, U+0085 or U+2028 doesn't end a line, and in a comment it's part of the comment.
- A change to the input is reported ahead of a bad line or an absent entry. But a bad line ends the
  reading, so a change after that isn't seen.
- For `find`, an empty input has an empty answer.
- `chain` reads the whole input first, so a bad line is reported ahead of an entry that's absent. If both
  entries are absent, FROM is named. One that's absent is refused even if it's both FROM and TO.
- `--without 7,7` is allowed, and changes nothing, since a link to itself joins nothing anyway.
- `--without` may change which other links `find` chooses where they form a loop, and their order, unless
  no line links its pair.
- In what `--verbose` says was sorted or finished, a link that's left out counts as two, one from each of
  its entries to itself.
- `--out` is refused if it's the input file, even one that's redirected to standard input. So is
  printing the answer, if standard output is the same regular file as the input, under any name, and even
  if `>` has emptied it. A terminal, a pipe or /dev/null may be both. With an `--out` that names another
  file, standard output isn't checked.
- Standard error is compared with the input first, so that refusal is silent whatever else is wrong. Which
  file it is comes from /dev/stderr, and if that can't be followed, the run goes ahead.
- Which file standard output is comes from /dev/stdout, so that has to exist for the check to be made. If
  it can't be followed, as to a file whose full path is over 4 KiB, the run exits with 2 and no answer.
- Ctrl-C, SIGTERM and SIGHUP leave no temporary files. SIGKILL may leave a hidden, unfinished one beside
  `--out`, or an empty one in the temporary folder.
- At any budget and stage, a run that isn't stuck stops within about two seconds of those three signals.
  With a budget over 256M, one that's still finding its answer after half a second is killed, and the runtime
  prints `stopped: the grace period after a signal ran out`, with a few more lines.
- A run that's stuck, as on a reader that has paused, is killed 1 s after one of those three signals, or
  up to 10 s after if it has an `--out`. A second Ctrl-C kills it at once. One that's waiting for a slow
  disk to sync can't end until that has written up to 128 MB of the answer.
- `--out` is tried before the input is read, but its save only begins once the answer has been found.
- If the answer fails the run's own check of its links, the exit code is 101. As after a kill, a hidden,
  unfinished file may be left beside `--out`.
- The temporary folder is needed even when the links fit in memory. The demo keeps its made-up links
  there too.
- If the answer is printed and the run then fails, part of it may be out. Only the exit code says so.
- The K, M and G of `--memory` are powers of 1,024.
