# Notes

## Open questions about the spec
There are none.

## Rules that must always hold
1. Two trains are reported if they're closer in a block than its headway, and never otherwise. A gap of exactly the headway is compliant, and midnight neither hides a conflict nor makes one up.
2. Both finders list each pair once for each block, with the earlier train first, and in the same order. No command shows a pair, a timing or a move unless they agree, which for `retime` is on both the draft and the mended timetable.
3. A train that leaves a block before entering it, or before leaving its previous one, rejects the whole file, with its line number.
4. A timetable with no trains is never called clear.
5. A file that's seen to change while it's read, by name or on standard input, is refused with exit code 2, and nothing on standard output.
6. Each time that `bench` shows is for finding every pair in every block of the timetable.
7. Retiming only mends, and never changes its file. A train moves whole, by `--within` minutes at most with its spare minutes, to where it conflicts with nothing, and never if it's kept or had no conflict. `check` accepts the mended timetable, the list gives just its moves and its trains that are still in conflict, and retiming it with the same options moves nothing.
8. `retime` never exits with 0 or 1 if its list or its timetable couldn't be written.

## Other rules
- Any two trains in a block can conflict, not only neighbours, and trains that overlap conflict even if the headway is 0.
- Of two trains that enter a block in the same minute, the earlier is the one that leaves first, and then the one that's first in the file.
- A train may pass through a block more than once, and never conflicts with itself. Two trains that conflict several times in a block are listed at the first of them.
- A train may not enter a block before it entered the previous one.
- A time from 24:00 on is never carried. `00:03 12:30` is accepted on a train's first line, but rejected once the train has passed midnight. `B 20:30 07:30` after `A 20:00 07:00` is a train that's in both blocks for the first night.
- When `bench` repeats a timetable, each run's trains are new trains, as if it were written out. So it can count a train against its own next run, which `check` doesn't.
- Names are single words, and case matters. A block is declared once, above its first use, and can't be named `block`, `day` or `train`. A train's name is used once on each day.
- Lines end in LF or CR LF. A comment that runs on past another kind of line break, such as CR alone, is rejected, since an editor would show the rest as lines of the timetable.
- Only a file's first mistake is reported, and it's reported in place of the lack of trains. A line that leaves its block before the previous one, and has another mistake too, is rejected for the other. `retime` refuses a timetable just as `check` does.
- A file whose time is less than a second ahead of the clock is waited for, like one that's just been saved. One that's refused because it changed isn't read again.
- A move is ruled out if it takes a time past 1,000,000,000 minutes, or if `check` would read a new time as the next day's. That happens to an entry that comes back to before 24:00, if it's more than 12 hours before the train leaves its previous block.
- Only the place where a train ends up has to be clear, so spare minutes can take it past another train. The list doesn't mark one that got fewer than `--spare`.
- `retime` names a train's day whenever a `day` line goes above 1, even if that day has no trains.
- The word after `--keep` is always a train's name, even if it begins with a dash.
- Times and headways go up to 1,000,000,000 minutes, and `bench` up to 10,000,000 trains, so that the sweep's times fit in 32 bits.
