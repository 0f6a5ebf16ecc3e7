# Reviews
Each describes the program as it was then. Both bugs below have since been fixed, as have the messages that
went into the input, byte-order marks in pooled files and the message for a bad pair.

## 2027-01-08, after `--without`

### Bug: an input that's overwritten during a run can give a wrong answer, with exit code 0
`old` and `new` have the same 2,000,000 links, in opposite orders:

    seq 1000000 2999999 | awk '{print $1, $1+1}' > old; tac old > new
    cp old links
    clusters find links -o answer -v & run=$!
    sleep 0.008; kill -STOP $run; cp new links; kill -CONT $run; wait $run

The pause, as by Ctrl-Z, only makes the timing easy. It has to come while the input is being read.

- **The right answer** is 2,000,001 entries in 1 cluster, since both versions give that. Or else the run
  should exit with 2 and keep the old `--out`, as it does when it sees the file get shorter. NOTES.md's
  rules 1, 2 and 7 allow nothing else: a run that exits with 0 has left out no link.
- **What it did,** in three runs of three, was exit with 0 and no warning, and replace `answer` with one
  that fits neither version, such as 1,880,964 entries in 4 clusters.
- **It needs no pause.** With a plain `cp` of the same lines, shuffled, in the first 60 ms of a run:
  - `find links -m 128K` exited with 0 in 4 runs of 30, with 1,983,807 entries in 155,363 clusters.
  - `chain 1000000 3000000 links` printed `no chain joins 1000000 and 3000000` and exited with 0 in 2 runs
    of 30. In 2 more it said that entry 3000000 is not in the input.
  - The other runs were refused with "it's busy".

### For the owner to decide
These look deliberate, or NOTES.md or README.md names them, but each could hurt a user.
- `find links >> links 2>&1` is refused, but the refusal is added to `links`, so the next run stops at a
  bad line. `find links -v -o answer 2>> links` does the same damage, and exits with 0. NOTES.md says that
  standard error isn't checked, while rule 6 says that a failed run never damages the input.
- `cat links | clusters find -o links` replaces the links with the answer. The command can't see where a
  pipe's text comes from, and README.md doesn't warn of that.
- An input that was cut short within its last number is accepted, since the last line needs no ending. If
  `30 41` is cut to `30 4`, entry 30 joins entry 4's family.
- Lines that are added to the file during a run are ignored, with exit code 0. Only a comment in the code
  says so.
- If a comment ends with U+2028 or U+0085, the link after it is lost, with exit code 0. A file that has
  only those endings, and starts with a comment, has an empty answer if it's within 64 KiB.
- 48,000 `--without` pairs peaked at 38 MB at `--memory 1M`, which is NOTES.md's open question.
- The smallest budgets are slow well short of README.md's "millions of links". At 1K, 100,000 random links
  took 24 s, and a million were stopped after 200 s. A million took 29 s at 16K, and 2 s at 255K.

### What else was tried, with no bug found
- About 1,670 generated inputs of up to 300,000 links, against a separate checker for `find` and `chain`.
  They mixed nine shapes, numbers up to 2^64 - 1, doubled files, sizes around 4,096, 64 KiB comments, CR LF,
  byte-order marks, bad lines and up to 200 pairs. Each ran from a file, from a pipe and with `--out`, at
  a budget from 1K to 4G, on 1 to 16 cores.
- Time and memory on twelve shapes of 12 million links, at 1M to 256M, and on two shapes of 100 million at
  7M. The most over budget was 13 MB.
- An input that's cut short, renamed over or a named pipe, and the answer piped back in. An `--out` that's
  a link, a private file or a full device. Closed streams, `nohup`, and limits on open files and file size.
- Odd sizes for `--memory`, and malformed pairs. The message for a bad pair has stray quotes, as in
  `--without "must be two entry numbers …"`, but is clear enough.

## 2027-01-08, a second look, where the first didn't go
The program hasn't changed, so the bug above is still open. Its recipe gave a wrong answer in 1 run of 3.

### Small bug: with a large budget, Ctrl-C or SIGTERM can take 10 s and leave a hidden file
The input has 103 million links, and the run needs several GB of memory:

    clusters make-up -n 75000000 | shuf > links; echo old > answer
    clusters find links -m 10G -o answer -v 2> log & run=$!
    until grep -q finishing log; do sleep 0.1; done; kill $run; wait $run; ls -A

- **The right answer** is to stop and leave only the old `answer`. NOTES.md says that Ctrl-C, SIGTERM and
  SIGHUP leave no temporary files. It lets a stuck run be killed, but this one is working normally.
- **What it did** was work on for 10.3 s, end by the signal, and leave an empty
  `.answer.67cf8608037190df.saving~` beside `answer`. That was in 4 runs of 5 on four cores, two by each
  signal. The fifth stopped cleanly after 8.1 s, so a faster machine may need more links to show it.
- No data was lost, and the old `answer` was kept. A Ctrl-C after the first line of `--verbose` took 0.2 s
  at the default budget. One after "finishing" took 3.7 s at 4G. Neither left a file.

### For the owner to decide
The command can't tell these from input that was meant, but README.md doesn't warn of them.
- If the program that feeds the pipe dies at the end of a line, as in `(head -2 links; exit 1) | clusters
  find -o answer`, the answer for that part replaces `answer`, with exit code 0.
- Pooling members' files by `cat a b` loses b's first link, with exit code 0, if a ends with a comment that
  has no line ending. If b starts with a byte-order mark, the pooled file is refused at that line.
- A list of single entries with thousands separators is read as links: `12,345` joins 12 and 345.

### What else was tried, with no bug found
- `find`'s whole answer on 76 inputs of 400,000 to 4 million links, against a separate checker. They mixed
  14 shapes, such as hubs, grids and files that change shape partway, with seven ways of numbering. Each ran
  at a budget from 256K to 64M on 2 to 8 cores, and gave the same bytes from pipe to pipe with 256 open files.
- Memory at budgets up to 2G, on six shapes of 40 million links. On 103 million in no order, `chain` peaked at
  40 MB at 64M, and `find` at 32 MB at 28M with eight cores allowed.
- `chain`'s disk space with 20-digit numbers. The most was 128 bytes a link, against README.md's 160.
- Ctrl-C or SIGHUP to a whole pipeline, where the input ends as the signal comes. None of 900 runs gave an
  answer or changed `--out`.
- Pauses of 130 s in the writer, in the reader, at named pipes and in the run itself. Input from a terminal,
  a socket, a non-blocking pipe and a partly read file. Eight runs saving to one `--out` at once.
- About 280 runs with limits on open files or file size, chosen to fail at different stages. Each gave the
  whole answer, or failed and kept the old `--out`. None hung or left a file.
- An `--out` in /dev/shm, through a dangling link or a descriptor, or with a 255-byte or non-UTF-8 name. An
  empty, relative or linked `$TMPDIR`. Budgets up to 2^63 - 1, and demos of 0 to 10 entries. UTF-16 text and
  the command's own answer are refused as input.
