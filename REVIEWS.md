# Reviews

## 2027-01-08, after `--without`

### Bug: an input that's overwritten during a run can give a wrong answer, with exit code 0
`old` and `new` have the same 2,000,000 links, in opposite orders:

    seq 1000000 2999999 | awk '{print $1, $1+1}' > old; tac old > new
    cp old links
    clusters find links -o answer -v & run=$!
    sleep 0.008; kill -STOP $run; cp new links; kill -CONT $run; wait $run

The pause, as by Ctrl-Z, only makes the timing easy. It has to come while the input is being read.

- **The right answer** is 2,000,001 entries in 1 cluster, since both versions give that. Or else the run
  should exit with 2 and keep the old `--out`, as it does when it sees the file get shorter. NOTES.md's
  rules 1, 2 and 7 allow nothing else: a run that exits with 0 has left out no link.
- **What it did,** in three runs of three, was exit with 0 and no warning, and replace `answer` with one
  that fits neither version, such as 1,880,964 entries in 4 clusters.
- **It needs no pause.** With a plain `cp` of the same lines, shuffled, in the first 60 ms of a run:
  - `find links -m 128K` exited with 0 in 4 runs of 30, with 1,983,807 entries in 155,363 clusters.
  - `chain 1000000 3000000 links` printed `no chain joins 1000000 and 3000000` and exited with 0 in 2 runs
    of 30. In 2 more it said that entry 3000000 is not in the input.
  - The other runs were refused with "it's busy".

### For the owner to decide
These look deliberate, or NOTES.md or README.md names them, but each could hurt a user.
- `find links >> links 2>&1` is refused, but the refusal is added to `links`, so the next run stops at a
  bad line. `find links -v -o answer 2>> links` does the same damage, and exits with 0. NOTES.md says that
  standard error isn't checked, while rule 6 says that a failed run never damages the input.
- `cat links | clusters find -o links` replaces the links with the answer. The command can't see where a
  pipe's text comes from, and README.md doesn't warn of that.
- An input that was cut short within its last number is accepted, since the last line needs no ending. If
  `30 41` is cut to `30 4`, entry 30 joins entry 4's family.
- Lines that are added to the file during a run are ignored, with exit code 0. Only a comment in the code
  says so.
- If a comment ends with U+2028 or U+0085, the link after it is lost, with exit code 0. A file that has
  only those endings, and starts with a comment, has an empty answer if it's within 64 KiB.
- 48,000 `--without` pairs peaked at 38 MB at `--memory 1M`, which is NOTES.md's open question.
- The smallest budgets are slow well short of README.md's "millions of links". At 1K, 100,000 random links
  took 24 s, and a million were stopped after 200 s. A million took 29 s at 16K, and 2 s at 255K.

### What else was tried, with no bug found
- About 1,670 generated inputs of up to 300,000 links, against a separate checker for `find` and `chain`.
  They mixed nine shapes, numbers up to 2^64 - 1, doubled files, sizes around 4,096, 64 KiB comments, CR LF,
  byte-order marks, bad lines and up to 200 pairs. Each ran from a file, from a pipe and with `--out`, at
  a budget from 1K to 4G, on 1 to 16 cores.
- Time and memory on twelve shapes of 12 million links, at 1M to 256M, and on two shapes of 100 million at
  7M. The most over budget was 13 MB.
- An input that's cut short, renamed over or a named pipe, and the answer piped back in. An `--out` that's
  a link, a private file or a full device. Closed streams, `nohup`, and limits on open files and file size.
- Odd sizes for `--memory`, and malformed pairs. The message for a bad pair has stray quotes, as in
  `--without "must be two entry numbers …"`, but is clear enough.
