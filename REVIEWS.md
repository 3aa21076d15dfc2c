# Reviews

## 2027-01-07, at d348646

Two bugs, both at the edges of input and output. None was found in the finders, the reading of a
file at rest, or the moves.

### Bugs

**1. A file that's being saved in place can be called clear, though both versions have a conflict.**
- Input: two versions of a 22 MB timetable, of the same size. Each has 60,000 clear trains through 20
  blocks, and these four in `block Z 3`:

      place    train   old version      new version
      top      P       Z 10:00 10:02    Z 10:00 10:02
      top      Q       Z 10:03 10:03    Z 10:30 10:30
      bottom   X       Z 12:00 12:02    Z 12:00 12:02
      bottom   Y       Z 12:30 12:30    Z 12:03 12:03

  Save the old one as x.txt, and open it for writing without truncating it. Start `check x.txt`, and
  at once write all of the new one in a single `write` call. This was on ext4, with four cores.
- Right answer: one version's conflict, or a refusal with exit code 2. NOTES.md says that a file that
  changes while it's being read is refused, and its rule 1 that a conflict is always reported.
- What happened: 3 runs of 300 printed `0 conflicts among 60,004 trains` and exited with 0. `retime`
  printed `Trains moved: 0. Conflicts: 0 before` and exited with 0 in 1 run of 300. The other runs
  were right. README.md warned only of a half-saved file that's at rest, and this one was changing.
- It's rare, and takes that kind of save. Saving by a rename, or by truncating first, never gave a
  mix of the two versions.

**2. `retime --timetable` exits with 0 when its list of moves can't be written.** This one is minor.
- Input: `retime examples/night.txt --timetable > mended.txt 2> /dev/full`. README.md saves the list
  in this way, with `2> tmp/moves.txt`.
- Right answer: exit code 2, which README.md gives for "output that can't be written". That's the code
  when the same list can't be written to standard output, without `--timetable`.
- What happened: exit code 0, and the list was lost. The mended timetable was whole.

### For the owner to decide

README.md or NOTES.md allows each of these, and each could hurt a planner. All headways are 3.
1. **`--spare` can give fewer minutes than asked, or none, and the list doesn't say so** (the open
   question in NOTES.md). It can also use up the gap on the other side. With P at `A 10:00 10:02`, R
   at `A 10:12 10:14` and Q at `A 10:04 10:06`, `--spare 5` makes Q 3 min later, which is exactly the
   headway ahead of R. So Q has 2 minutes to spare behind P, and R has none behind Q.
2. **`--spare` can leave a conflict that `retime` would have cleared.** With P at `A 10:11 10:13`, Q at
   `A 10:05 10:07`, R at `A 10:12 10:14` and S at `A 10:11 10:13`, it exits with 0 without the option,
   and with 1 for `--spare 2`. README.md doesn't warn of this.
3. **A file that's cut short at the end of a line is checked as if it were whole.** The first 11 lines
   of examples/night.txt are called clear. So is a file whose trains have all lost their passages.
4. **Two overnight stays in a row are put on the same night.** `A 20:00 07:00` and then `B 20:30 07:30`
   is called clear of a train in B at 21:00 on day 2. Written as `B 44:30 55:30`, it conflicts.
5. **A train that leaves more than 12 hours before it enters isn't rejected.** `A 19:05 07:00`, a slip
   for `19:05 19:07`, is read as a stay overnight.
6. **A daily train can overlap its own next run.** One that's at `A 06:00 31:00` is called clear.

### What was tried

- About 25,000 small random timetables, against a reader, finder and retimer written in Python from
  README.md. They had ties, headways of 0, stays of 0 minutes and of days, midnight, the last allowed
  day, returning trains, CR LF, a byte order mark, and names like keywords. Reports, moves, mended
  text, exit codes and a second `retime` all matched, with varied `--within`, `--spare` and `--keep`.
- The same model on 400 timetables of 100 or 200 trains, on 300 counts from `bench`, and on 145 large
  files, read from a pipe and on one to four cores, some with a repeated train. All matched.
- 60,000 damaged files. None caused a panic, and `check` and `retime` refused the same ones.
- Bad options, pipes, a link, a folder, standard input that's partly read, a full disk, `retime` piped
  into itself, and a file that's renamed over, cut or rewritten while it's read.
- Large inputs: 200,000 blocks, 60,000 `day` lines, 12 million conflicts, the fortnight twice over,
  50,000 `--keep`s and a 60 MB line. None took over 6 seconds. The slowest of all, at 21 seconds, was
  `retime` on 60,000 trains that enter one block within two minutes.
