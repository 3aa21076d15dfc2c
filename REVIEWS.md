# Reviews

## 2027-01-07, at d348646

Two bugs, both at the edges of input and output. None was found in the finders, the reading of a
file at rest, or the moves.

### Bugs

**1. A file that's being saved in place can be called clear, though both versions have a conflict.**
- Input: two versions of a 22 MB timetable, of the same size. Each has 60,000 clear trains through 20
  blocks, and these four in `block Z 3`:

      place    train   old version      new version
      top      P       Z 10:00 10:02    Z 10:00 10:02
      top      Q       Z 10:03 10:03    Z 10:30 10:30
      bottom   X       Z 12:00 12:02    Z 12:00 12:02
      bottom   Y       Z 12:30 12:30    Z 12:03 12:03

  Save the old one as x.txt, and open it for writing without truncating it. Start `check x.txt`, and
  at once write all of the new one in a single `write` call. This was on ext4, with four cores.
- Right answer: one version's conflict, or a refusal with exit code 2. NOTES.md says that a file that
  changes while it's being read is refused, and its rule 1 that a conflict is always reported.
- What happened: 3 runs of 300 printed `0 conflicts among 60,004 trains` and exited with 0. `retime`
  printed `Trains moved: 0. Conflicts: 0 before` and exited with 0 in 1 run of 300. The other runs
  were right. README.md warned only of a half-saved file that's at rest, and this one was changing.
- It's rare, and takes that kind of save. Saving by a rename, or by truncating first, never gave a
  mix of the two versions.

**2. `retime --timetable` exits with 0 when its list of moves can't be written.** This one is minor.
- Input: `retime examples/night.txt --timetable > mended.txt 2> /dev/full`. README.md saves the list
  in this way, with `2> tmp/moves.txt`.
- Right answer: exit code 2, which README.md gives for "output that can't be written". That's the code
  when the same list can't be written to standard output, without `--timetable`.
- What happened: exit code 0, and the list was lost. The mended timetable was whole.

### For the owner to decide

README.md or NOTES.md allows each of these, and each could hurt a planner. All headways are 3.
1. **`--spare` can give fewer minutes than asked, or none, and the list doesn't say so** (the open
   question in NOTES.md). It can also use up the gap on the other side. With P at `A 10:00 10:02`, R
   at `A 10:12 10:14` and Q at `A 10:04 10:06`, `--spare 5` makes Q 3 min later, which is exactly the
   headway ahead of R. So Q has 2 minutes to spare behind P, and R has none behind Q.
2. **`--spare` can leave a conflict that `retime` would have cleared.** With P at `A 10:11 10:13`, Q at
   `A 10:05 10:07`, R at `A 10:12 10:14` and S at `A 10:11 10:13`, it exits with 0 without the option,
   and with 1 for `--spare 2`. README.md doesn't warn of this.
3. **A file that's cut short at the end of a line is checked as if it were whole.** The first 11 lines
   of examples/night.txt are called clear. So is a file whose trains have all lost their passages.
4. **Two overnight stays in a row are put on the same night.** `A 20:00 07:00` and then `B 20:30 07:30`
   is called clear of a train in B at 21:00 on day 2. Written as `B 44:30 55:30`, it conflicts.
5. **A train that leaves more than 12 hours before it enters isn't rejected.** `A 19:05 07:00`, a slip
   for `19:05 19:07`, is read as a stay overnight.
6. **A daily train can overlap its own next run.** One that's at `A 06:00 31:00` is called clear.

### What was tried

- About 25,000 small random timetables, against a reader, finder and retimer written in Python from
  README.md. They had ties, headways of 0, stays of 0 minutes and of days, midnight, the last allowed
  day, returning trains, CR LF, a byte order mark, and names like keywords. Reports, moves, mended
  text, exit codes and a second `retime` all matched, with varied `--within`, `--spare` and `--keep`.
- The same model on 400 timetables of 100 or 200 trains, on 300 counts from `bench`, and on 145 large
  files, read from a pipe and on one to four cores, some with a repeated train. All matched.
- 60,000 damaged files. None caused a panic, and `check` and `retime` refused the same ones.
- Bad options, pipes, a link, a folder, standard input that's partly read, a full disk, `retime` piped
  into itself, and a file that's renamed over, cut or rewritten while it's read.
- Large inputs: 200,000 blocks, 60,000 `day` lines, 12 million conflicts, the fortnight twice over,
  50,000 `--keep`s and a 60 MB line. None took over 6 seconds. The slowest of all, at 21 seconds, was
  `retime` on 60,000 trains that enter one block within two minutes.

## 2027-01-07, a second review, at bee79ec

One new bug, in reading standard input. This review looked where the first didn't: at kinds of
standard input, `bench`, and the edges of sizes. The two bugs and six cases above weren't tried again,
and the code hasn't changed since.

### Bug

**3. A file on standard input can be called clear while it's being saved, if it was partly read or is
open for writing too.** Unlike bug 1, this takes only an ordinary save, and it isn't rare.
- Input: a 22 MB x.txt. Its first line is `# exported`, and it has 60,000 clear trains through 20
  blocks. It ends with its one conflict, in `block Z 3`: X at `Z 12:00 12:02` and Y at `Z 12:03 12:03`.
  Start either of these, and 3 to 12 ms later save the very same bytes again, truncating first, as
  Python's `open("x.txt", "wb").write(data)` does:

      { read -r header; headway check -; } < x.txt
      headway check - <> x.txt

- Right answer: that conflict, or a refusal with exit code 2 because the file changed. README.md says
  that a file is refused if its size or time changes, and here both do. NOTES.md says so too. Both
  commands find the conflict when the file is at rest.
- What happened: 18 and 21 runs of 100 exited with 0, with a summary such as `0 conflicts among 6,418
  trains`. The rest blamed a line that has no mistake, and none said that the file had changed.
  `retime` said `Conflicts: 0 before` and exited with 0 in 17 and 18 runs of 100.
- **It can lose trains.** With the header read first, `retime - --timetable` exited with 0 in 16 runs
  of 100 after printing a mended timetable that had only 2,056 to 52,766 of the 60,002 trains.
- Under the same save, `x.txt` by name and a plain `- < x.txt` gave no wrong answer in 400 runs.

### For the owner to decide

README.md or NOTES.md allows each of these. They're numbered on from those above.

7. **Following README.md's advice for a timetable that runs only once can hide a conflict.** Add
   `day 3` to the end of examples/night.txt, and 2N14 (leaves Harbour 23:59) and 6F01 (enters 00:01)
   are no longer reported. `retime` then leaves 6F01 alone, and exits with 0. The file's last train is
   taken to run in the first minutes of day 1. Only NOTES.md says that it has to be written as `24:01`.
8. **A train that has lost its `train` line can become part of the one above, and be called clear.**
   With P at `A 10:00 10:02`, then `# train Q` and `A 10:01 10:04`, P is in A twice at once. That's
   accepted, and `check` exits with 0.
9. **A distant last `day` inflates `bench`'s speedup.** On a line of 20 blocks with 240 trains a day
   for 250 days, `-n 3000` gives about 7x. The same trains and conflicts give about 30x if the file
   ends with `day 9999`, and 160x with `day 99999`. And with `day 100` after examples/night.txt,
   `bench` prints six rows, and then refuses the seventh as too long.
10. **`bench` can take minutes or hours with no warning.** One day of 30 metro trains, each doing 12
    laps of 30 blocks, took 161 s at the usual sizes. `-n 1000000` took 165 s, so the largest allowed
    size would take over 4 hours. Nearly all of it is the pairwise finder, which runs about five times
    for each of those rows.

### What else was tried, with no bug found

- Standard input as a terminal, a socket that's reset, a pipe that doesn't block, and a byte at a time
  with a byte order mark. Output and errors to slow pipes that don't block, closed streams, a limit on
  file size, odd file names, and `STET_CORES` from -1 to 100,000.
- `--keep` with names such as `--help`, `--` and `a=b`, and odd or repeated values for `--spare`.
- Nearly every Unicode character in a train's name. The list of moves is the same on either stream.
- 126 timetables at the edges of the sort and the store: blocks of about 80, 4,095 and 65,536 trains,
  32 to 34 in one minute, and stays of about 256, 131,072 and 262,144 minutes. The block's pairs, their
  order and their gaps matched a finder in Python, and `retime` finished on each.
- A year of that metro (4 million lines), which `retime` did in 9 s at most, and README.md's figures
  for the fortnight's time and memory, which hold.
- Whether timing one input over and over flatters `bench`. Up to 3,000 trains, a block takes up to
  twice as long among 1,000 different ones as among five. That's so for both finders, and the speedup
  stays close: 1.0x against 1.4x for 100 trains, and 6.4x against 5.4x for 3,000.
