# Notes

## Open questions
None.

## Rules that must always hold
A link that `--without` leaves out joins nothing and is never shown, at any budget. So in rules 1, 4 and 9,
the links are those that remain.

1. Two entries share a cluster exactly when a chain of links joins them.
2. `find` lists every entry in the input once, even if all its links are left out, and no other.
3. A cluster is named for its lowest entry number, whatever the budget.
4. A cluster's connecting links are real input links, they hold it together, and there's one fewer
   of them than it has entries.
5. More links never need more memory: the command keeps to its budget, apart from an allowance. That's
   20 MB, on four cores, for up to 100 million links. It holds for `chain` even when the chain, or one
   entry's neighbors, wouldn't fit. It doesn't cover the command line: `--without` pairs may take 1 MB a
   thousand beyond it, and there's no limit on their number.
6. A run that fails says so, and never leaves half an answer in the `--out` file. A printed answer may be
   partly out, and then only the exit code says so.
7. A run that exits with 0 has left out no link but those that `--without` names, whether the lines end
   with LF, CR LF or CR. So one that sees its input change while reading it gives no answer.
8. A run never damages its input. Given a valid command line, it's refused if its answer or its messages
   would go to the regular file that's being read, whether that's named or redirected, under any name, and
   even if the shell has emptied it. A terminal, a pipe or /dev/null may be both input and output.
   - Standard error is compared first, so that refusal is silent whatever else is wrong. If /dev/stderr
     can't be followed to its file, the run goes ahead.
   - Then `--out` is compared, or standard output if there's no `--out`. That needs /dev/stdout to exist.
     If it can't be followed, as to a file whose full path is over 4 KiB, the run exits with 2 and no answer.
9. Given the same pairs, `chain` shows a chain exactly when `find` puts the two entries in one cluster.
   Each link that it shows is on the line that it names, and no chain between the two is shorter.
10. The same input and budget give the same answer on any number of cores, from a file or a pipe. `chain`'s
    is also the same at any budget.
11. Ctrl-C, SIGTERM and SIGHUP stop a run and leave no temporary file, at any budget and stage. That takes
    about two seconds at most, with the system's time to free the run's files on top, unless it's stuck.
    - With a budget over 256M, a run that's still finding its answer after half a second is killed, and the
      runtime prints `stopped: the grace period after a signal ran out`, with a few more lines.
    - One that's stuck, as on a reader that has paused, is killed after 1 s, or up to 10 s if it has an
      `--out`. A second Ctrl-C kills it at once. One that's waiting for a slow disk to sync can't end until
      that has written up to 128 MB of the answer.
    - SIGKILL may leave a hidden, unfinished file beside `--out`, or an empty one in the temporary folder.

## Other rules
### The input
- An entry number is a whole number with no letters, from 0 to 18,446,744,073,709,551,615. Leading zeros
  are ignored, and not printed. That goes for `chain`'s FROM and TO too, which take no sign or spaces.
- The first bad line stops the run, with its number and no answer. A line with one number is bad, and
  so is one of more than 64 KiB with its ending and any byte-order mark, even if it's a comment.
- Lines are counted by their LFs, and a form feed doesn't end one. A CR with no LF straight after it makes
  its line bad, even if that's otherwise blank, or the CR is the input's last byte. That's reported ahead of
  the line's other faults, if the CR is among its first 65,536 bytes, counting any byte-order mark.
- A change to the input is reported ahead of a bad line, and a bad line ahead of an entry that's absent. But
  a bad line ends the reading, so a change after that isn't seen.

### The answer
- For `find`, an empty input has an empty answer.
- A cluster's connecting links come in no particular order, each with its two entries in the input's order.
  Where links form a loop, another budget or another order of the lines may choose other ones. So may
  `--without`, which may also reorder them, unless no line links its pair.
- If both of `chain`'s entries are absent, FROM is named. One that's absent is refused even if it's both
  FROM and TO.
- `--without 7,7` is allowed, and changes nothing, since a link to itself joins nothing anyway.
- In what `--verbose` says was sorted or finished, a link that's left out counts as two, one from each of
  its entries to itself.

### Memory, cores and files
- The K, M and G of `--memory` are powers of 1,024.
- From a budget of 256K it uses at most four cores, and from 28M at most eight.
- The temporary folder is needed even when the links fit in memory. The demo keeps its made-up links
  there too.
- `--out` is tried before the input is read, but its save only begins once the answer has been found. If
  the answer then fails the run's own check, a hidden, unfinished file may be left beside `--out`.
